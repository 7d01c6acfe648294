# Reviews

## 9 January 2027, at 6caa47a

Each case starts afresh on 1 March 2027, with the paper that the tests use. Meera is the editor. Ravi's bureau, Magadh, has Gaya, whose corrections page is 6, and Nawada. Sunita's, Capital, has Patna. Complaint #1 ran on 27 February in Gaya on page 3, Nawada on page 5 and Patna on page 1. Unless a case says otherwise, Meera at once approves a wording and allows 3 days.

### What was tried
- **In scenes:** days with no paper against extensions, page moves and midnight; joins, handovers and strikings out against the record; both of README.md's ways to get a paper recorded; forms left open while someone else works, or reloaded; lost and repeated calls; a crash and a power failure; odd names, searches and addresses; and pictures of a desk and a phone.
- **On the built server:** every export as a stranger, a repeated call, eight callers entering one day at once, and a restart after `kill -9`. With 200 editions and 22,000 complaints, 2,000 of them open in 100 editions each, no call took over 0.6 s.
- **Not tried:** real mail, backups, a damaged data folder, and how Hindi is drawn.

Nothing was resolved too soon, nobody saw or changed what isn't theirs, and nothing panicked.

### Bugs, worst first

**1. Before a day with no paper, a bureau is told the wrong corrections page, and is blamed for using it.**
- **Input.** Meera enters 2 March as Holi, moves Gaya's corrections page to 8 from 3 March, and approves with 1 day. Ravi reads his desk on 1 March, and runs the correction on page 6 of 3 March.
- **Right answer.** Page 8. The desk is headed "For your next paper", and that's the paper of 3 March. NOTES.md does say "tomorrow's paper", but there is none.
- **What it did.** One card said "The paper of 3 Mar 2027 is the first that can carry it", "Due 3 Mar 2027" and "Has to run on pages 1–3, or the corrections page (6)". The printing was then buried, and Magadh's record got both a burial and a missed deadline for Gaya. The desk only changed to page 8 on Holi itself.

**2. The date in "Where else did it run?" changes by itself, and the wrong one is saved.**
- **Input.** Meera presses "List more editions", leaves the date at the suggested 27 February, and types page 7 for Nawada. Meanwhile an admin joins to #1 a complaint about Patna's paper of 26 February. Meera presses "Add to the list".
- **Right answer.** Nawada is listed for 27 February, the date that she had checked, or she's told that it has changed.
- **What it did.** The open form's date turned into 26 February with no message, and it saved "Nawada, page 7, 26 Feb 2027". Listing an earlier paper by hand does the same. A date that she had typed herself stayed.

**3. On Record and Editions, a search for a complaint's number finds nothing.**
- **Input.** On 5 March, open Magadh's entries under Record, where both rows show "Bridge #1", and search for `#1`. On Editions, where every row shows Bridge, search for `#1` or `Bridge`.
- **Right answer.** Those rows. NOTES.md says that a search for # and a number finds the complaint with that number.
- **What it did.** Each search said "No results", as if nothing were owed or missed on that complaint.

### For the owner to decide
Each of these follows a ticket, README.md or NOTES.md, and could still hurt someone. The first two are the likeliest to matter.

1. **A flood that's entered the next morning excuses nobody** (open question 1 in NOTES.md). On 5 March, Meera enters 4 March. All three editions stay overdue, and have missed a paper that never came out. No extension or other change can take those entries away.
2. **Removing a day with no paper can undo part of an extension.** Meera enters 5 March. On 2 March she lists Gaya's paper of 28 February, page 1, which is due on the 6th, and extends Gaya to the 6th. She then removes 5 March. The history says "gave Gaya until 6 Mar 2027", but Gaya is due on the 5th, and on the 6th it's overdue with a missed deadline. Had the day never been entered, it would be due on the 6th.
3. **Joining can make an edition print the same words twice.** Gaya corrects #1 on 2 March. On the 3rd, Meera approves the very same words for #2, and joins #1 to it. Gaya owes again, and its paper of 2 March is refused on #2. Unless it prints again, it misses 6 March.
4. **After a handover, the old bureau's record is in the new bureau's hands.** On 5 March, Meera hands Gaya to Capital. Ravi can no longer record Gaya's paper of 2 March, though the missed deadline is Magadh's. If he had recorded it, Sunita can strike it out, which turns Magadh's "met" into "missed".
5. **A bureau can take its own burial out of its count.** Ravi records page 9 and strikes it out, and Magadh has no burials. The entry is still listed, with his reason.
6. **Setting the clock back can erase missed deadlines for good.** At 00:10 on 5 March, three are missed. The clock goes back 20 minutes, and Meera approves a new wording. They don't return when it catches up.
7. **The first paper is only named on the day of approval.** With no paper on 2 or 3 March, Ravi's desk and the file name none on the 2nd, though the wording still can't run until the 4th.
8. **A search misses a word that has an invisible joiner in it.** क्षेत्र doesn't find a headline where it was typed with a zero-width joiner, and गांव doesn't find गाँव. So an editor who searches for a duplicate can miss it.

## 9 January 2027, a second review, at bff104f

The code is the same as above, and each case starts in the same way. This review looked where that one didn't, and doesn't repeat its findings.

### What was tried
- **In scenes:** finding and joining duplicates; the order in which printings are recorded; screens and forms left open overnight; two people amending or approving at once; being reposted or disabled with a file open; invitations and odd addresses; the tables' filters, order and pages; a history of 210 lines; invisible characters; and random presses.
- **Mail,** from the built server to a local relay: a refused address, a relay that's down during a `kill -9`, a withdrawn invitation, and wrong settings.
- **The data folder:** its files cut short, altered or missing, the folder behind a link, and two servers on it. The server kept everything or refused to start, except when its log was cut in half after a crash. It then started with what was left, and logged that.
- **An upgrade** from data that the first release (7653a2d) wrote. Every stage, verdict and reader was kept.
- **One very large complaint,** with 1,400 appearances, 600 printings and 500 duplicates. No call took over 0.1 s.
- **Not tried:** backups, since `stet deploy docker` doesn't run with this copy of Stet; mail over TLS or with a login; and how Hindi is drawn.

Nobody saw or changed what isn't theirs, and nothing panicked. None of the bugs loses data.

### Bugs, worst first

**1. "Join to another" can't find a story by the headline or number of one of its duplicates.**
- **Input.** Patna ran the story as "Ganga setu cost doubles". Sunita passes that on as #2, and Meera joins it to #1, "Bridge". Another Patna reader's complaint, #3, has #2's very headline, date and page. Meera opens #3, presses "Join to another", and searches for `Ganga setu` and then for `#2`.
- **Right answer.** She's led to #1, where #2 is being dealt with. NOTES.md says that a search for # and a number finds that complaint. On Complaints, `Ganga` does find #2, "as #1".
- **What it did.** Both searches said "No other complaint matches", and the file gave no hint of a duplicate. With five newer complaints, #1 wasn't among the suggestions either. So #3 looks like a new error, and approving it would make Patna print a second correction. A complaint that was turned down gets the same answer, with nothing to say that it exists but can't be joined.

**2. A bureau is told that a page counts, and the printing is then saved as a burial.**
- **Input.** On 2 March, Ravi opens "Record printing" for Gaya and types page 3. Meera lists Gaya's paper of 28 February, page 1. Ravi presses "Record it" before his screen has caught up. That's only a moment on a good line, but it also happened with a request that took 5 seconds, and while he was offline.
- **Right answer.** The press is stopped and he's shown the new advice, as he is for a new wording. NOTES.md says that what a bureau is told before it saves is the verdict that the printing gets. README.md leaves this case out of the proof, but the rule has no exception.
- **What it did.** The form said "To count, it has to be on pages 1–3, or the corrections page (6)", and closed with "Gaya's printing is recorded". Magadh's record had a burial.

**3. On People, a search for a role as it's shown finds nobody.**
- **Input.** Search for `Bureau staff` or `Standards editor`.
- **Right answer.** Ravi and Sunita, or Meera, whose rows show those words. Roles are searched, since `editor` finds Meera.
- **What it did.** "No results". On 5 March, `Missed` got the same on Magadh's entries, where both rows show it.

### For the owner to decide
None of these breaks a written rule, but each could hurt someone. The first four are the likeliest to matter.

1. **One press can end an approved correction that was never printed.** #1 is resolved. #2 is about another mistake in the same story, and Meera has approved "The engineer is Anil Kumar." "Join to another" shows neither wording, and says "Joining adds nothing to its list." Once she joins it, #2 shows Resolved and leaves Ravi's desk. Nothing warns that its words will never run.
2. **Whether a bureau gets a burial depends on the order of typing.** Nawada ran the error on pages 1 and 5, and prints the correction on both on 2 March. If Ravi records page 5 first, Magadh keeps a burial, though the file says that both printings count. With page 1 first, it has none. Likewise, Gaya's page 3 in bug 2 is a burial only if Meera's listing comes before Ravi's entry, though the paper was printed as his desk advised.
3. **The editor's slip stays on the bureau's record.** Patna's page 1 should have been 11, and Sunita prints on page 9 on 2 March. On the 5th, Meera lists page 11 and takes page 1 off. Patna is corrected, but on the 9th Capital has a burial and a missed deadline, beside one that's met.
4. **A form that's left open past midnight still suggests yesterday.** Ravi opens "Record printing" at 23:50 on 4 March, and types the new paper's page at 06:00. Unless he notices the date, it's saved for the 4th, and a missed deadline becomes met. "New complaint" keeps yesterday's date too.
5. **A disabled admin's promotion of an invitee stands.** Meera invites Anil as bureau staff. Vikram, an admin, makes him an admin, and is then disabled. Anil's link still works, and he signs in as an admin.
6. **An invitation that can't work looks like one that can.** People says "Invited" after the relay has refused the address, after the week is over, and after the account is disabled and enabled again. The mail itself names neither the paper nor who invited them.
7. **Two people can have one name, and the history shows only that.** Meera invites a second "Ravi" to Magadh, at an address of her own, and records a burial from it. The history says that Ravi did it.
8. **A complaint that's amended after it's resolved reaches no editor.** #2 is joined to #1, which is resolved. Ravi amends #2 to "The engineer's name is wrong too." It still shows Resolved, and nothing comes to Meera's desk or to #1's history.
9. **An extension can be accepted and leave the edition overdue.** On 5 March, Meera lists another of Gaya's papers, and extends Gaya to the 20th. The history says "gave Gaya until 20 Mar 2027", but Gaya is still overdue for the first.

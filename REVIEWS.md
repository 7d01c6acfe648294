# Reviews

## 9 January 2027, at 6caa47a

Each case starts afresh on 1 March 2027, with the paper that the tests use. Meera is the editor. Ravi's bureau, Magadh, has Gaya, whose corrections page is 6, and Nawada. Sunita's, Capital, has Patna. Complaint #1 ran on 27 February in Gaya on page 3, Nawada on page 5 and Patna on page 1. Unless a case says otherwise, Meera at once approves a wording and allows 3 days.

### What was tried
- **In scenes:** days with no paper against extensions, page moves and midnight; joins, handovers and strikings out against the record; both of README.md's ways to get a paper recorded; forms left open while someone else works, or reloaded; lost and repeated calls; a crash and a power failure; odd names, searches and addresses; and pictures of a desk and a phone.
- **On the built server:** every export as a stranger, a repeated call, eight callers entering one day at once, and a restart after `kill -9`. With 200 editions and 22,000 complaints, 2,000 of them open in 100 editions each, no call took over 0.6 s.
- **Not tried:** real mail, backups, a damaged data folder, and how Hindi is drawn.

Nothing was resolved too soon, nobody saw or changed what isn't theirs, and nothing panicked.

### Bugs, worst first

**1. Before a day with no paper, a bureau is told the wrong corrections page, and is blamed for using it.**
- **Input.** Meera enters 2 March as Holi, moves Gaya's corrections page to 8 from 3 March, and approves with 1 day. Ravi reads his desk on 1 March, and runs the correction on page 6 of 3 March.
- **Right answer.** Page 8. The desk is headed "For your next paper", and that's the paper of 3 March. NOTES.md does say "tomorrow's paper", but there is none.
- **What it did.** One card said "The paper of 3 Mar 2027 is the first that can carry it", "Due 3 Mar 2027" and "Has to run on pages 1–3, or the corrections page (6)". The printing was then buried, and Magadh's record got both a burial and a missed deadline for Gaya. The desk only changed to page 8 on Holi itself.

**2. The date in "Where else did it run?" changes by itself, and the wrong one is saved.**
- **Input.** Meera presses "List more editions", leaves the date at the suggested 27 February, and types page 7 for Nawada. Meanwhile an admin joins to #1 a complaint about Patna's paper of 26 February. Meera presses "Add to the list".
- **Right answer.** Nawada is listed for 27 February, the date that she had checked, or she's told that it has changed.
- **What it did.** The open form's date turned into 26 February with no message, and it saved "Nawada, page 7, 26 Feb 2027". Listing an earlier paper by hand does the same. A date that she had typed herself stayed.

**3. On Record and Editions, a search for a complaint's number finds nothing.**
- **Input.** On 5 March, open Magadh's entries under Record, where both rows show "Bridge #1", and search for `#1`. On Editions, where every row shows Bridge, search for `#1` or `Bridge`.
- **Right answer.** Those rows. NOTES.md says that a search for # and a number finds the complaint with that number.
- **What it did.** Each search said "No results", as if nothing were owed or missed on that complaint.

### For the owner to decide
Each of these follows a ticket, README.md or NOTES.md, and could still hurt someone. The first two are the likeliest to matter.

1. **A flood that's entered the next morning excuses nobody** (open question 1 in NOTES.md). On 5 March, Meera enters 4 March. All three editions stay overdue, and have missed a paper that never came out. No extension or other change can take those entries away.
2. **Removing a day with no paper can undo part of an extension.** Meera enters 5 March. On 2 March she lists Gaya's paper of 28 February, page 1, which is due on the 6th, and extends Gaya to the 6th. She then removes 5 March. The history says "gave Gaya until 6 Mar 2027", but Gaya is due on the 5th, and on the 6th it's overdue with a missed deadline. Had the day never been entered, it would be due on the 6th.
3. **Joining can make an edition print the same words twice.** Gaya corrects #1 on 2 March. On the 3rd, Meera approves the very same words for #2, and joins #1 to it. Gaya owes again, and its paper of 2 March is refused on #2. Unless it prints again, it misses 6 March.
4. **After a handover, the old bureau's record is in the new bureau's hands.** On 5 March, Meera hands Gaya to Capital. Ravi can no longer record Gaya's paper of 2 March, though the missed deadline is Magadh's. If he had recorded it, Sunita can strike it out, which turns Magadh's "met" into "missed".
5. **A bureau can take its own burial out of its count.** Ravi records page 9 and strikes it out, and Magadh has no burials. The entry is still listed, with his reason.
6. **Setting the clock back can erase missed deadlines for good.** At 00:10 on 5 March, three are missed. The clock goes back 20 minutes, and Meera approves a new wording. They don't return when it catches up.
7. **The first paper is only named on the day of approval.** With no paper on 2 or 3 March, Ravi's desk and the file name none on the 2nd, though the wording still can't run until the 4th.
8. **A search misses a word that has an invisible joiner in it.** क्षेत्र doesn't find a headline where it was typed with a zero-width joiner, and गांव doesn't find गाँव. So an editor who searches for a duplicate can miss it.

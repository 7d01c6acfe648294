# Notes

## Open questions
None.

## Rules that always hold

### Who may see and do what
- Nobody gets in without an invitation.
- Disabling someone, or lowering their role, withdraws every invitation that they sent and that hasn't been accepted. An invitation belongs to whoever sent it last. Enabling or promoting them brings none back.
- **Bureau staff** work at one bureau. They see every complaint, pass on new ones, and record printings. Until they're posted to a bureau, they see none.
- **A standards editor** sees every complaint, and can enter one that came straight to the desk. Only an editor lists where a story ran (beyond where the reader saw it), joins duplicates, approves wording, extends deadlines, turns a complaint down, sets up bureaus and editions, and posts people to bureaus.
- Only an editor or an admin enters or removes a day with no paper.
- **An admin** can do all that an editor can, and gives out roles.
- A bureau records printings only for its own editions. An editor who isn't posted to that bureau can't do it for them.
- An editor can post anyone to a bureau, including themselves, and can then record its printings under their own name.
- A complaint's headline, text and reader are amended only by the bureau that took it or by an editor, and the history keeps the earlier headline and text. Any bureau can add a note.
- A printing is struck out only by the edition's own bureau or by an editor.
- A reader's name and contact details are seen only by the bureau that took the complaint, and by editors. A complaint never passes to another bureau.
- Other bureaus may see that a complaint was amended, even if only its reader's details changed. They never see those details.
- There's no limit on what an account adds, since staff can be disabled.
- A complaint that an editor enters is the standards desk's, even if they're posted to a bureau, unless they say that the reader went to that bureau.

### Complaints
- A complaint is resolved only when every affected edition has printed the current wording, on a page no later than the error's or on its corrections page. Nobody can mark one resolved by hand.
- Each edition has its own corrections page, or none, and a printing is judged by the one that was in force on the day it ran.
- Once a day has begun, no edition's corrections page for that day changes, whoever asks. Moves that are already saved stand, even if they were backdated.
- Only the current words count, letter for letter, apart from spaces at either end and differences in how a keyboard encodes a letter. So even a small change of wording makes every edition print again.
- If an edition closes while it owes a correction, the complaint stays open until an editor takes that appearance off the list, with a reason.
- A complaint always has at least one affected edition.
- Joining duplicates never lets an edition off: wherever the duplicate ran is listed on the complaint that it joins. An editor can later take it off that list like any other appearance.
- Every appearance in a duplicate's file is either listed where its joins end, or marked as taken off, with which complaint it was taken off, by whom, when and why. The mark doesn't change the outcome that the duplicate shows.
- No join ends an approved wording in favor of different words unless an editor has seen both and confirmed it. If either complaint gets a new wording meanwhile, the confirmation is refused. Any other join takes one press.
- A join never names the complaint itself or forms a circle, so following joins always ends at a complaint that isn't joined. A release doesn't start on data that breaks this.
- An editor can mark a mistaken complaint "not upheld", with a reason. It's never called resolved.
- Once a wording is approved, the complaint can't be turned down, and that wording is never rewritten. A change is a new wording.
- No printing is accepted for a paper that's dated in the future, or on or before the day its wording was approved. A correction that ran by then can't be recorded, so the edition still owes one. A printing that's already saved with the day of approval keeps its verdict.
- The pages that a bureau is told to use are exactly those that would settle the correction in its next paper, which is on the first day after today that has one.
- What a bureau is told before it saves a printing is the verdict that the printing then gets. So that advice goes by the date, page and wording that are entered, and names no pages for a date that saving would refuse.
- A printing is never saved with a verdict other than the one that its form last showed. If they'd differ, either way, nothing is saved, and the form keeps what was typed and shows the new advice. A change that leaves the verdict alone doesn't stop it, unless it's a new wording.
- A joined complaint takes no printings or strikings out, and nor does an edition that's off the list. A printing on the main complaint doesn't meet a duplicate's entry.
- No complaint is ever deleted. Every change to one is in its history, with who made it, and nobody can alter that.

### Deadlines
- A wording allows 1 to 14 days. Each appearance is due in the paper that many days after the approval, or after its listing if that's later, whether by hand or by a join. A deadline ends when its day does.
- A new wording, even of earlier words, starts every deadline afresh, and separating a duplicate does the same for its own. A burial, a striking out or a change of bureau moves none.
- No deadline is earlier than the first paper that could meet it.
- An extension is for one edition on one complaint, to a day at most 30 days from today, with a reason that goes in the history. It moves the deadlines that are earlier than that day and haven't ended. It's refused if none would move, or if the complaint is joined.
- An edition's deadline is the earliest among the appearances that it hasn't put right. It's shown as overdue exactly when it owes a correction for an appearance whose deadline has ended. A late printing still resolves a complaint.

### Days with no paper
- A day with no paper has a date and a name, and applies to every edition. Any date can be entered, but not the same one twice.
- A deadline that falls on such a day moves to the next day that has a paper, whether it was set before or after the day was entered. Removing the day puts it back. Every screen, the record and extensions go by the moved deadline, but the limits of 14 and 30 days apply before the move.
- No edition is shown as due on a day with no paper.
- Entering a day with no paper never makes a deadline earlier.
- Entering or removing a day that's over moves no deadline.
- Otherwise they're ordinary days. They count among the days allowed and the days overdue, and a printing can be recorded for one.

### Each bureau's record
- Whoever can see Editions can see every bureau's record.
- When a deadline ends, it's entered under its day, against the bureau that then has the edition, even if the server is stopped. One complaint's appearances in one edition make a single entry if they end together. There's none for a deadline that was replaced or moved before it ended, or whose appearance was then off the list, or whose complaint was then joined.
- An entry is met if printings dated that day or earlier put all its appearances right, in the words that were current when it ended. Otherwise it's missed.
- Once a deadline has ended, its entry never goes, and keeps its day and bureau. Only recording or striking out a printing changes whether it was met.
- A burial is a printing whose verdict was buried when it was recorded. It's entered under its paper's date, against the bureau that recorded it, and stays whatever follows. If it's struck out, it's still listed, with who did that and why, but isn't counted.

### Keyboards
- What a search finds never depends on how a keyboard encoded a letter, in the search or in the saved text.
- Wherever someone types a page or a complaint's number, even in a complaint's address, the digits ० to ९ do just what 0 to 9 do.
- The warning before a printing is saved is about the same page number that then gets saved, however it's typed.

## Other rules that a user would notice
- The screens are in English. Whatever people type, such as headlines, names and wordings, can be in Hindi.
- A search finds part of a word, but not part of a letter such as ज़ or ड़. So राज finds राजा, and doesn't find राज़.
- A search for # and a number, and nothing else, finds the complaint with that number. Any other, such as #MeToo, goes by its words. On Editions and in a bureau's entries, it finds the rows that have exactly that complaint.
- On Editions, in a bureau's entries and on People, a search also finds a row by any headline, outcome or role that it shows. Outcomes include "overdue", "Nothing owed", who struck a burial out and why, and a person's "Invited" or "Disabled". An edition's row keeps all its stories and counts.
- Days are India's, wherever the server or the reader is.
- Pages run from 1 to 99.
- Where the reader saw the story is the complaint's first appearance.
- A story can have several appearances in one edition, and each needs a correction. One printing can answer them all.
- A correction answers only errors from earlier days' papers.
- A printing that's too far back is still recorded, and shown as buried. The edition owes the correction until it prints it again.
- A new wording, or a newly listed appearance, reopens a resolved complaint. Going back to earlier words makes their printings count again.
- On the day that a wording is approved, the bureau's desk and the file name the next day that has a paper as the first that can carry it. They don't if the complaint is resolved, as when the editor has gone back to words that every edition has printed.
- In the form for a printing, the wording that's chosen stays chosen if another is approved meanwhile.
- On a bureau's desk, the form for a printing closes if its edition stops owing meanwhile, as when a colleague records one. What was typed is quoted in a notice.
- A corrections page moves from tomorrow's paper, unless the editor enters a later day. A move replaces any other from its day on.
- If an edition moves to another bureau, what it owes goes with it.
- A joined complaint shares the fate of the one that it joined. Its own wording and printings no longer count, and one that has a wording can't join one that has none.
- Approving, turning down or joining is refused if the headline or text of the complaint, or of any of its duplicates, has changed since the editor's screen showed it, or if it has a new wording or other duplicates. They can then press again.
- In "Join to another", a search that matches a duplicate offers the complaint where its joins end, once, and names the matching duplicate with the closest headline. A complaint is never offered to itself.
- The suggestions and the file's hint compare the open complaint's own headline with each other complaint's, and with those of that one's duplicates.
- "Join to another" shows the five likeliest matches. A search then shows up to five more that were turned down, which can't be joined. Those are never suggested or hinted at.
- If a duplicate's appearance was taken off more than once, its mark gives the latest time, from any of the complaints that its joins now lead through.
- Separating a duplicate leaves its appearances listed on both complaints, and takes its own duplicates with it.
- Taking an appearance off the list, or striking out a printing, needs a reason, which stays in the history.
- The form for a wording suggests 3 days, even if the last wording allowed another number.
- An appearance that's on the main complaint already keeps its deadline when a duplicate joins. One that's taken off and listed again gets a new deadline.
- An extension also moves the deadlines of that edition's appearances that are already put right. The file offers one only while the edition owes.
- When entering or removing a day with no paper moves a complaint's deadlines, that's a line in its history.
- If an extension has moved a deadline, removing a day with no paper takes it back no farther than the day that the editor gave.
- A day with no paper may have the same name as another. To rename one, remove it and enter it again.
- On the editor's desk, an overdue edition's days overdue are in bold red, as they are on Editions.
- A bureau's desk is ordered by its own editions' earliest deadline, and then by number.
- The editor's desk and Editions count an edition's overdue correction once for each complaint, however many appearances it has.
- A bureau's entries are ordered by date, complaint number and edition name. Where those tie, burials come first, in the order that they were recorded.
- The file goes on offering to record a printing for a corrected edition while it has a missed deadline on that complaint.
- A burial that's struck out and then recorded again is a second entry.
- A file shows the latest 100 lines of its history, and earlier ones on request.
- Once an edition's last appearance is taken off the list, its printings show only in the history. They count again if it's listed again.
- An edition can't have two printings of one correction on the same date and page.
- Withdrawing an invitation ends its link, frees the address, and takes away the role and the posting. Inviting someone again replaces all three. Neither can be done once they've accepted, and only an admin can do either to an editor or an admin.
- Two bureaus can't have the same name, and nor can two editions. They can be renamed, but not deleted.

# Notes

## Open questions
None.

## Rules that always hold

### Who may see and do what
- Nobody gets in without an invitation. An invitation belongs to whoever sent it last. Disabling that person, or lowering their role, withdraws it for good unless it has been accepted.
- **Bureau staff** see nothing until they're posted to a bureau. They then see every complaint and every bureau's record, pass on new complaints, and add notes.
- **A standards editor** sees and does those things too. Only an editor lists where a story ran (beyond where the reader saw it), joins duplicates, approves wording, extends deadlines, turns a complaint down, enters or removes a day with no paper, sets up bureaus and editions, and posts people to bureaus.
- **An admin** can do all that an editor can, and gives out roles.
- A printing is recorded only by someone who is posted to its edition's bureau, and struck out only by that bureau or an editor. An editor can post anyone, including themselves.
- A complaint stays with the bureau that took it. One that an editor enters is the standards desk's, unless they say that the reader went to the bureau where they're posted.
- Only that bureau and the editors amend a complaint, or see its reader's name and contact details. Other bureaus may see that it was amended.

### Complaints
- A complaint is resolved only when every affected edition has printed the current wording, on a page no later than the error's or on its corrections page. Nobody can mark one resolved by hand.
- A complaint always has at least one appearance. An edition that owes a correction is only let off when an editor takes its appearance off the list, with a reason.
- Only the current words count, letter for letter, apart from spaces at either end and differences in how a keyboard encodes a letter. An approved wording is never rewritten, so a change is a new wording.
- An editor can turn a complaint down, with a reason, until it has a wording. It's then "not upheld", and never resolved.
- No complaint is ever deleted. Every change to one is in its history, with who made it and any earlier headline and text, and nobody can alter that.

### Printings
- A printing is judged by its edition's corrections page on the day that it ran. Once a day has begun, no edition's corrections page for that day changes, whoever asks.
- A printing has to be dated after the day of its wording's approval, and not after today.
- A joined complaint takes no printings or strikings out, and nor does an edition that's off the list. A printing on the main complaint doesn't meet a duplicate's entry in the record.
- The advice that a bureau is given is borne out. The pages that it's told to use are exactly those that would settle the correction in its next paper, on the first day after today that has one. The form's advice goes by the date, page and wording that will be saved, and names no pages for a date that would be refused. If the verdict would differ from the one last shown, or there's a new wording, nothing is saved, and the form keeps what was typed and shows the new advice.

### Joins
- Joining never lets an edition off, since it lists all the duplicate's appearances on the complaint that it joins. If one is later missing where the joins end, the duplicate's file shows its removal: which complaint it was taken off, by whom, when and why.
- No join ends an approved wording in favor of different words unless an editor has seen both and confirmed it. A complaint that has a wording can't join one that has none.
- A join never names the complaint itself or forms a circle.

### Deadlines
- A wording allows 1 to 14 days. Each appearance is due in the paper that many days after the approval, or after it was last listed if that's later, whether by hand or by a join. A deadline ends when its day does, and is never earlier than the first paper that could meet it.
- A new wording, even of earlier words, starts every deadline afresh, and separating a duplicate does the same for its own. Only an extension or a day with no paper moves one.
- An extension is for one edition on one complaint that isn't joined, to a day at most 30 days from today, with a reason. It moves the deadlines that are earlier than that day and haven't ended, and is refused if none would move.
- An edition's deadline is the earliest among the appearances that it hasn't put right. It's overdue exactly when it owes a correction for an appearance whose deadline has ended.

### Days with no paper
- A day with no paper has a date and a name, and applies to every edition. Any date can be entered, but not the same one twice.
- No edition is shown as due on such a day. A deadline that falls on one moves to the next day that has a paper, and goes back if the day is removed. Entering a day makes no deadline earlier, and entering or removing one that's over moves none.
- Every screen, the record and extensions go by the moved deadline, but the limits of 14 and 30 days apply before the move.

### Each bureau's record
- When a deadline ends, it's entered under its day, against the bureau that then has the edition, even if the server is stopped. One complaint's appearances in one edition make a single entry if they end together. There's none for a deadline that was replaced or moved before it ended, or whose appearance was then off the list, or whose complaint was then joined.
- That entry is met if printings dated that day or earlier put all its appearances right, in the words that were current when it ended, and is otherwise missed. It never goes, and keeps its day and bureau. Only recording or striking out a printing changes whether it was met.
- A burial is a printing whose verdict was buried when it was recorded. It's entered under its paper's date, against the bureau that recorded it, and stays whatever follows. If it's struck out, it's still listed, with who did that and why, but isn't counted.

### Keyboards
- What a search finds never depends on how a keyboard encoded a letter, in the search or in the saved text.
- Wherever someone types a page or a complaint's number, even in a complaint's address, the digits ० to ९ do just what 0 to 9 do.

## Other rules that a user would notice

### Complaints and printings
- The screens are in English. Whatever people type, such as headlines, names and wordings, can be in Hindi.
- Days are India's, wherever the server or the reader is.
- Pages run from 1 to 99.
- Where the reader saw the story is the complaint's first appearance.
- A story can have several appearances in one edition. One printing can answer all those from earlier days' papers, and no others.
- An edition can't have two printings of one correction on the same date and page. Striking one out needs a reason.
- A new wording, or a newly listed appearance, reopens a resolved complaint. Going back to earlier words makes their printings count again.
- Once an edition's last appearance is taken off the list, its printings show only in the history. They count again if it's listed again.
- Approving, turning down or joining is refused if the headline or text of the complaint, or of any of its duplicates, has changed since the editor's screen showed it, or if it has a new wording or other duplicates. They can then press again.
- On the day that a wording is approved, unless the complaint is resolved, the bureau's desk and the file name the first paper that can carry it.
- The form for a printing keeps the wording that's chosen if another is approved meanwhile. On a bureau's desk, it closes if its edition stops owing, and a notice quotes what was typed.
- A file shows the latest 100 lines of its history, and earlier ones on request.

### Joins
- A joined complaint shares the fate of the one that it joined, and its own wording is no longer owed.
- Separating a duplicate leaves its appearances listed on both complaints, and takes its own duplicates with it.
- If a duplicate's appearance was taken off more than once, its file shows the latest removal, from any of the complaints that its joins now lead through.
- "Join to another" shows the five likeliest matches, and never the complaint itself. Those and the file's hint compare the open complaint's own headline with each other complaint's, and with those of that one's duplicates.
- A search there that matches a duplicate offers the complaint where its joins end, once, and names the matching duplicate with the closest headline. Only a search shows complaints that were turned down: up to five more, which can't be joined.

### Deadlines and the record
- The form for a wording always suggests 3 days.
- An extension also moves the deadlines of that edition's appearances that are already put right. The file offers one only while the edition owes.
- Removing a day with no paper takes an extended deadline back no farther than the day that the editor gave.
- A day with no paper counts among the days allowed and the days overdue, and a printing can be recorded for one. When it moves a complaint's deadlines, that's a line in the complaint's history.
- A bureau's desk is ordered by its own editions' earliest deadline, and then by number.
- The editor's desk and Editions show days overdue in bold red. They count an edition's overdue correction once for each complaint, however many appearances it has.
- A bureau's entries are ordered by date, complaint number and edition name. Where those tie, burials come first, in the order that they were recorded. One that's struck out and recorded again is a second entry.
- The file goes on offering to record a printing for a corrected edition while it has a missed deadline on that complaint.

### Searches
- A search finds part of a word, but not part of a letter such as ज़ or ड़. So राज finds राजा, and doesn't find राज़.
- A search for # and a number, and nothing else, finds exactly that complaint, or the rows that have it. Any other, such as #MeToo, goes by its words.
- On Editions, in a bureau's entries and on People, a search finds a row by any headline, outcome or role that it shows. Outcomes include "overdue", "Nothing owed", who struck a burial out and why, and a person's "Invited" or "Disabled".

### Setting up
- Two bureaus can't have the same name, and nor can two editions. They can be renamed, but not deleted. To rename a day with no paper, remove it and enter it again.
- A move of a corrections page replaces any other from its day on.
- If an edition moves to another bureau, what it owes goes with it.
- Withdrawing an invitation ends its link, frees the address, and takes away the role and the posting. Inviting someone again replaces all three. Neither can be done once they've accepted, and only an admin can do either to an editor or an admin.

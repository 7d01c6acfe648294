# Correct It Where It Ran

A complaints desk for a Hindi daily. It follows an error into every district edition that printed it, and stays open until each has carried the correction.

A bureau passes on a reader's complaint. The standards editor lists where the story ran, joins duplicates and approves a wording. Each bureau then sees what its editions owe and which pages would count, and records the date and page where it printed the correction. The Editions screen shows who still owes one, who buried it and who is overdue. The Record screen shows each bureau's deadlines met, deadlines missed and burials for any month. NOTES.md has the rules.

Wordings that were approved before the app had deadlines have none, even for appearances that are listed later, and come last on a bureau's desk. To give such a complaint deadlines, approve a different wording. Printings that were recorded before then make no burials in the record.

Under Bureaus, an editor enters the days with no paper, such as the morning after Holi. A deadline that falls on one moves to the next day that has a paper, and goes back if the day is removed. **Enter a flood or a strike by midnight.** A day that's over can still be entered or removed, but that moves no deadline, since the record for that day is closed. Deadlines that were missed on it stay missed, and their editions stay overdue.

Deadlines end by the server's clock. If that's set back past a midnight, the deadlines that ended then are running again until it catches up, even if their day has since been entered as having no paper. One that's replaced or moved meanwhile loses that entry in the record for good.

A printing has to be dated after the day on which its wording was approved. So a wording that's approved after midnight can't be recorded in that same morning's paper, even if it did make the press. The edition has to print it again.

A move of a corrections page starts with tomorrow's paper or a later one. So a page that was set up wrongly can only be put right from tomorrow, and papers up to today's are still judged by the wrong one.

Every search box treats a letter such as ड़ alike, whether it was typed as one character or as a letter and a dot. Spellings that look different, such as जिला and ज़िला, or गांव and गाँव, don't match each other. Nor does text that Unicode counts as different, such as a word with a zero-width joiner in it and the same word without.

## Recording a paper for a joined complaint, or an edition that's off the list

Neither takes printings. If such a paper ran in time, an editor can still have it recorded, so that its missed deadline becomes met:
- **A joined complaint.** Open the duplicate's file and separate it. Have the bureau record the printing there, and not on the main complaint. Then join it again. That lists all its appearances on the main complaint, so take off any that had been taken off before.
- **An edition that's off the list.** Under "List more editions", list the appearance again, with the same date and page. Have the bureau record the printing, and then remove the appearance again.

Separating and listing both start new deadlines. Finish before those end, or they're entered in the record too.

## Starting it

    ADMIN_EMAIL=you@example.com ADMIN_PASSWORD=a-long-password stet run --watch

Open http://127.0.0.1:8081 and sign in. Add bureaus and their editions under Bureaus, and invite people under People. Nobody can join uninvited, and with no mail settings each invitation's link is printed in the terminal. To try it alone, post yourself to a bureau, and complain about a paper from before today. Admins give roles, and any admin can demote or disable another.

Disabling someone, or lowering their role, withdraws the invitations that they sent and that haven't been accepted. Invitations from before the app recorded their senders aren't withdrawn that way, and last their week. They show as Invited under People, where they can be withdrawn by hand.

`stet prove` and `stet test` check it. The tests and `--watch` need Node 22.15 or later, and the test of the month field needs Chromium.

## What's proved

Here an *appearance* is one place where the story ran, a *printing* is one place where its correction ran, and a complaint's *file* is its own screen. "An editor" includes an admin.

These limits apply to every rule below:
- The proofs trust Stet's store, and that its sign-in says who is asking. They don't rule out a call that fails by a panic or a full disk.
- They stop at what the server sends. How the screens draw it is only tested, and so are the names, headlines and readers' words beside each result.
- The rules about deadlines and past days assume that the server's clock is never set back past a midnight.

**The policy** (src/progress.stet and share/):
- A complaint that's neither joined nor turned down is resolved exactly when every listed appearance has been put right. That takes a printing of the current words in a later paper of the same edition, on a page no later than the error's or on that day's corrections page.
- Once it has a wording, and unless it's joined, the editions that owe are exactly those with an appearance that hasn't been put right.
- A printing counts exactly when it puts an error right, and leaves none from its edition's earlier papers still owed. Nothing is called buried unless it ran farther back than an error, and not on the corrections page.
- A new edition has the corrections page that it was given. A move sets the page from its day on, and changes no earlier day, no other edition and no recorded printing. Renaming an edition or handing it to another bureau leaves its page alone.
- A day begins at midnight in India.

**Deadlines** (src/deadlines.stet, and the claims on each export):
- Approving a wording makes every appearance due in the days that it allows, or in the next paper if that day has none. Separating a duplicate does the same for its own. Listing or joining gives those days to the new appearances, and the others on the list keep theirs.
- An extension moves exactly that edition's deadlines that are earlier than its day and haven't ended. They go to that day, or to the next paper if it has none, and its reason is in the history.
- Recording or striking out a printing moves no deadline.
- An edition's deadline is the earliest among the appearances that it hasn't put right. It's overdue exactly when it owes a correction for an appearance whose deadline has ended, and by the days since then.
- A deadline is always after the day of its error, and after the day of its wording's approval.

**Days with no paper** (src/calendar.stet, src/shifts.stet and src/no_paper.stet):
- An editor can enter any date that isn't listed, and remove any that's still listed as they saw it. No other day changes.
- Entering today or a later day moves exactly the deadlines that fall on it, to the next day that has a paper. Removing such a day brings back exactly those that had been moved off it or past it. Nothing else in a complaint changes, and each one that's affected gets a line of history.
- Entering or removing a day that's over moves nothing.
- Entering a day makes no deadline earlier.
- A deadline that hasn't ended is never on a day with no paper, and is moved no farther than it has to be. An overdue edition may have been due on such a day, and that it's shown with no date is only tested.

**Each bureau's record** (src/results.stet, src/records.stet and src/lasting.stet):
- Deadlines that ended in a month make exactly one entry for each complaint, edition and day. It's met exactly when printings dated by then put all its appearances right, in the words that were current then.
- No deadline is left running for an earlier wording, an appearance that's off the list or a joined complaint.
- Once a deadline has ended, no change removes its entry, or alters its day or its bureau. Whether it was met only changes when that complaint's printings do. That the bureau is the one that had the edition that night is only tested.
- Recording a printing saves a burial, against the sender's bureau, exactly when the printing is buried. Striking it out marks that burial with who and why. Nothing else alters or removes a burial.
- Every burial in a month makes an entry. Putting those and the deadlines' entries into one list, with each just once, is only tested.
- The record has every bureau, and each one's counts are those of its entries, leaving out the burials that are struck out.

**What people are told** (src/board.stet, src/desk.stet, src/files.stet and src/foresight.stet):
- The file, a bureau's desk and Editions have each edition's true deadline and days overdue. The editor's desk has the true deadlines, but what it calls overdue is only tested.
- Editions has every edition, and lists and counts exactly the corrections that each owes, and which of those are buried or overdue.
- A bureau's desk has exactly what its own editions owe, each once. An editor's has exactly the open complaints, each with the editions that owe.
- A file has the complaint's true stage, such as Resolved, and every affected edition, with whether it owes. Once there's a wording, and unless the complaint is joined, it has every printing of those editions, with whether it counts.
- A duplicate shows the stage of its main complaint, which is the last in its chain of joins. A file lists exactly the complaints that are joined to it, directly or through others.
- A duplicate's file marks exactly those of its appearances that aren't listed on its main complaint. Each mark has who last took it off, when and why, as the history has them. No change can leave a mark without those.
- The wordings on a desk and in a file are the approved ones, each with its own number and day of approval.
- On the day that a wording is approved, if any edition owes it, the file names the first paper that can carry it, skipping days with no paper. It names none on later days. That the desk does the same is only tested.
- A file has at most 100 lines of history. That the rest can all be read is only tested.
- The pages that an edition is told to use are exactly those that would settle it in its next paper, on the first day after today that has one. That the desk and the file pass those pages on unchanged is only tested.
- A printing is only saved with the verdict of the advice that's sent with it, and advice that's up to date always has the right verdict. The advice objects to exactly the dates that saving would refuse, but doesn't warn of a printing that's recorded already. That the form's advice follows its fields, and that the form sends the advice which it shows, is only tested.

**Every change that the server can make** (src/rules.stet):
- A printing is recorded only by someone posted to its edition's bureau, and struck out only by that bureau or an editor. An editor can post anyone, including themselves.
- A new printing is dated after the day of its wording's approval, and not after today. It's saved with its edition's corrections page for that day.
- Once a day has begun, no edition's corrections page for that day changes.
- Only an editor enters or removes a day with no paper, sets up bureaus, editions and postings, or sets someone else's name.
- Only an editor approves a wording, sets or moves a deadline, joins or turns down a complaint, or changes its appearances after the first.
- Only an editor can be saved as an invitation's sender, and nobody can put another's name there.
- A bureau amends only the complaints that it took, and a complaint never passes to another bureau.
- Joining a duplicate lists all its appearances on the complaint that it joins. An editor can take them off afterwards.
- Joins never form a circle (src/joins.stet). That the code which follows them always finishes, and lists no complaint twice, is only tested.
- A wording is saved with who approved it, and the day. It's never rewritten, and its complaint isn't turned down.
- No complaint, bureau or edition is deleted. Each change to a complaint adds a line of history in the name of whoever made it, and no line is ever altered.
- The history keeps any earlier headline and text, and any appearance or printing that was taken off, with a reason. That it's the reason which the person typed is only tested.

**That valid requests are accepted** (the claims on each export):
- A printing is accepted, and saved as it was entered, exactly when all of these hold:
  - It comes from its edition's bureau, and the sender had seen the latest wording.
  - The complaint is neither joined nor turned down.
  - Its date is after its wording's approval and one of the edition's errors, and not after today.
  - That date and page aren't recorded already.
  - The advice that the sender was shown has the verdict that it gets.
- There's an exact condition of the same kind for passing on a complaint, adding a note, listing and unlisting an appearance, approving, extending, turning down, reopening, joining, separating, striking out and moving a corrections page. Noticing that a complaint has changed since an editor read it is only tested.
- A join that would end a wording in favor of different words is accepted only if the request confirms both complaints' current words. That the page shows both and asks first is only tested.
- Editions, Record, Complaints and a complaint's file open exactly for editors and for people who are posted to a bureau.

**A reader's name and contact details** (src/privacy.stet and src/main.stet):
- Nothing that another bureau reads, and no answer to its try at amending the complaint, depends on them. The queries that a bureau may use are listed by hand for this proof.
- The compiler checks that no other code opens them. It wouldn't stop new code from testing an exact guess at them.
- Passing on or amending a complaint keeps them out of its text and its history. Apart from their private row, they're also in an amendment's reply, which the store keeps for a while to answer a repeat. So blanking them doesn't at once erase every copy.
- A new complaint's reader is open to no bureau but the sender's, and if the sender is an editor, to none unless they say so.
- This doesn't cover timing, or a name that someone types into a complaint's text or a note. Other bureaus do see that a complaint was amended.

## What's checked as it runs

- That a story ran only in editions that exist is checked at every change.
- For data from earlier releases, that a duplicate's marks can be found in the history is checked as its file is opened.
- A new release checks the saved data for editions that don't exist, for circles of joins, for bureaus that don't exist, for deadlines that are too early and for readers filed under the wrong bureau. It doesn't start if it finds one.

## What's only tested

- That amendments, the rest of the paper's set-up and changes to people are accepted when they should be, and the words of refusals and of the history.
- Invitations, withdrawing them, roles and signing in. Of withdrawing, it's only proved that the person's name and posting go.
- That disabling or demoting someone withdraws exactly their open invitations. The compiler checks that no other export disables anyone or gives them a role, apart from inviting them.
- That an export for editors is refused to everyone else, and that a colleague's email address reaches no bureau.
- Everything on the screens, with their order, page strips, the ages of errors and other counts. So are which rows a table's search finds, and which complaints "Join to another" offers or suggests, including by their duplicates.
- That a printing which an earlier release saved on its wording's own day still counts.
- That Bureaus lists every day with no paper, by date.
- Deadlines, days with no paper and the record from end to end, against a model that writes the record up each night, and across a stopped server.
- That the wordings and printings in an earlier release's data make no deadlines or burials, and that the deadlines in it move like any others.
- That a long search doesn't tie the server up.
- That no search depends on which way a letter was typed, and that Hindi digits work as 0 to 9 do.
- Screens that are out of date, people acting at once, lost replies, crashes and restarts.

The app takes a bureau's word for what it printed. Hindi text is tested as data, but hasn't been seen drawn, since the machine that this was built on has no Devanagari font.

## Reading the code

Start with src/complaint.stet and src/progress.stet, which have the data and the policy. src/deadlines.stet and src/results.stet add when a correction is due, and whether it came in time, and src/shifts.stet moves it for a day with no paper. src/rules.stet has what no change may break, and src/access.stet says who may see and do what. Most other files in src/ export what the screens in site/src/ call. share/ has what both sides need. src/foresight.stet, src/lasting.stet, src/privacy.stet and src/join_lemmas.stet are only proofs.

The page uses Stet's look, data tables, diff view, dialogs, menus, toasts, icons and avatars. It leaves out three parts that might have fitted:
- **The combobox.** Editions are a plain select with the bureau's own first. A possible duplicate has to be read in full before it's joined, which an option in a list doesn't allow.
- **A data table for a complaint's editions, for the desk and for the days with no paper.** Each row of the first two has its own list of facts and buttons, and there's nothing to sort. The days are a short list that's always by date, like the editions above them.
- **The data table's toolbar, on Editions, Record and People.** Its box shows the very text that's searched for, so it would change a letter's encoding while someone was typing. site/src/searchable_table.stet draws the same toolbar around a box of its own.

## Putting it online
Stet's pages are experimental.

For a hosting service, run `stet release --verify --target x86_64-linux-gnu` and then `stet deploy docker`, which adds a Dockerfile and out/backup. Ship everything in out/, and give it these settings. `stet doc DEPLOY BACKUPS` has the rest.
- HOST=0.0.0.0 serves other machines, and PORT is 8080 by default. HOSTS lists the names that people call it by, separated by commas, such as notes.example.com or a router's nas.lan or nas.fritz.box. The server refuses any other, apart from an address or a local name such as localhost.
- STET_BEHIND_PROXY=https says that a proxy in front of it handles TLS. With no proxy, as on a local network, set it to `none`. Passwords and cookies then travel unencrypted.
- DATA is the folder that it saves in, which has to be on a disk that lasts. After the first start, set DATA_THERE=1, so that it won't start empty if that disk is missing. Back it up with `out/backup --from FOLDER --to NEW_FOLDER`, and never with cp.
- ADMIN_EMAIL and ADMIN_PASSWORD add an admin. Use an address that's yours, since its mail can reset the password. If no admin can sign in, a new address adds another.
- SMTP is the mail relay's HOST:PORT, and SMTP_LOGIN is user:password@HOST if it needs a login. MAIL_FROM is the sender's address, and SITE_URL is where a mail's links lead.

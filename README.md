# Correct It Where It Ran

This is a complaints desk for a Hindi daily. A story often runs in several district editions, on a different page in each. When a reader finds an error in one, the desk follows it into every edition that printed it, and keeps the complaint open until each has carried the correction.

A district bureau passes on the reader's complaint. The standards editor lists where the story ran, joins any duplicates and approves the correction's wording. Each bureau then records where it printed those words. A correction has to run no farther back than the error did, or else on the edition's corrections page. Anywhere else it's *buried*, and the edition still owes it. The Editions screen shows who owes a correction, who buried one and who is overdue, and Record counts each bureau's deadlines met, deadlines missed and burials by the month.

## Starting it

    ADMIN_EMAIL=you@example.com ADMIN_PASSWORD=a-long-password stet run --watch

Open http://127.0.0.1:8081, and sign in with that address and password. `--watch` needs Node 22.15 or later.

## From an empty desk to a resolved complaint

You can try this alone, since an admin can do an editor's work and can also be posted to a bureau. **It takes two days, because the printing has to wait for the next day's paper.**

1. Under **Bureaus**, press **New bureau**, and add `Magadh`. Press **Add an edition**, and add `Gaya` with corrections page `6`. Add `Nawada` in the same way, with no corrections page.
2. Under **People**, open the menu at the end of your own row, and choose **Post to a bureau**. Choose Magadh, and save.
3. Under **Desk**, press **New complaint**. Enter the headline `Bridge` and page `3`, and leave the edition as Gaya and the date as today. Say that `The cost is wrong.`, and press **Pass it on**. This opens the complaint's own screen, which is called its *file*.
4. Press **List more editions**, enter page `5` for Nawada, and press **Add to the list**.
5. Enter the wording `The bridge cost 12 crore.`, and press **Approve wording**. The complaint is now "Being corrected", and both editions owe the correction within 3 days.
6. Wait until after midnight in India. Today's paper is already out, so the desk won't accept a printing in it.
7. Open the complaint from your **Desk**. Beside Gaya, press **Record printing**, enter page `6`, and press **Record it**. That's its corrections page, so Gaya is "Corrected".
8. Do the same for Nawada with page `2`, which is ahead of its error. The complaint is now "Resolved".

At a real paper, invite the editors and each bureau's staff under People, since nobody can sign up. With no mail settings, each invitation's link is printed in the terminal. Admins give out roles, and any admin can demote or disable another. Under Bureaus, an editor also enters the days with no paper, such as the morning after Holi, and a deadline that falls on one moves to the next paper. NOTES.md has the rules in full.

## Limits, and the ways round them

**Dates**
- A printing has to be dated after the day of its wording's approval. Words that are approved after midnight can't be recorded in that morning's paper, even if they made the press, so the edition has to print them again.
- A form's suggested date can be wrong. In "Where else did it run?" it changes if a colleague lists an earlier paper meanwhile, and in a form that's left open past midnight it's yesterday's. Check the date before you save. One that you've typed yourself doesn't change.
- A corrections page can only move from tomorrow's paper or a later one. If it was set up wrongly, papers up to today's are still judged by the wrong page.

**Deadlines**
- Enter a flood or a strike by midnight. Entering or removing a day that's over moves no deadline, so those that were missed on it stay missed, and their editions stay overdue.
- Removing a day with no paper can undo part of an extension. A deadline that the day had already moved far enough wasn't extended, and so it goes back. Extend the edition again before that deadline ends.
- Deadlines end by the server's clock, so never set it back past a midnight. The deadlines that ended then would run again until it caught up, even on a day that has since been entered as having no paper. One that's replaced or moved meanwhile loses its entry in the record for good.

**A bureau's record**
- The desk takes a bureau's word for what it printed.
- A burial can depend on the order of typing. If an edition ran the error on pages 1 and 5 and corrects it on both, recording page 5 first makes a burial. Record the page nearest the front first, or else strike the burial out and record it again.
- An editor's slip in an error's page stays on the bureau's record after the list is put right. Striking out the printing and recording it again takes the burial out of the count, but a missed deadline stays missed.
- After an edition is handed to another bureau, only the new bureau can record its papers, even those that answer the old one's deadlines. Record them before the handover, or ask the new bureau to.
- A joined complaint takes no printings. To record a paper that met its deadline, separate it, have the bureau record the printing there, and join it again. That lists all its appearances on the main complaint, so remove any that had been removed before.
- An edition that's off the list takes no printings either. List it again with the same date and page, have the bureau record the printing, and remove it again. Listing and separating both start new deadlines, so finish before those end.

**Complaints**
- Joining can make an edition print the same words again, since a duplicate's printings stop counting. Where you can, keep the complaint that has been printed as the main one. A paper that's dated after the main complaint's wording was approved can also be recorded again there.
- Amending a resolved complaint alerts no editor. If the reader has found another error, pass it on as a new complaint.
- A search treats a letter such as ड़ alike however it was typed, but spellings that look different don't match, such as जिला and ज़िला, or गांव and गाँव. Nor does a word with a zero-width joiner match the same word without. Try each spelling, or another word.
- Every bureau can read a complaint's text and notes, so keep the reader's name out of them. Blanking a reader's details doesn't erase every copy at once, since the server keeps its reply to an amendment for a while.

**People**
- "Invited" outlasts the link, which ends after a week or when the account is disabled. It's also shown if the mail was refused. Enable the account if it's disabled, and invite the person again.
- Disabling or demoting someone withdraws the invitations that they sent, but a disabled admin's promotions stand. Check everyone's role under People afterwards.
- Two people can have one name, and the history shows only names. Give each a different name when you invite them.

**Data from earlier releases**
- A wording from before there were deadlines has none, even for editions that are listed later, and comes last on a bureau's desk. Approve a different wording to give it deadlines. Printings from that time make no burials.
- A printing that was saved on its wording's own day still counts, and a move of a corrections page that was backdated still stands.
- Invitations from before the desk recorded their senders last their week, whatever happens to the sender. Withdraw them by hand under People.

## What's proved

`stet prove` shows that the server keeps these rules for every input. An *appearance* is one place where the story ran, and "an editor" includes an admin.

- **Resolving.** A complaint that's neither joined nor turned down is resolved exactly when every appearance has been put right. That takes a printing of the current words in a later paper of that edition, no farther back than the error or on that day's corrections page. Nothing is called buried unless it ran farther back than an error, on another page than that one.
- **Who does what.** Only an edition's own bureau records its printings, and only that bureau or an editor strikes one out. Only an editor sets up the paper, approves a wording, moves a deadline, joins or turns down a complaint, or changes where it ran.
- **Valid requests are accepted.** Passing on, listing, unlisting, approving, extending, turning down, reopening, joining, separating, recording and striking out each succeed whenever the conditions in their claims are met, so the rules aren't kept by refusing everything. A call to sign up is always refused.
- **Advice.** The pages that are worked out for an edition are exactly those that would settle its correction in its next paper. A printing is only saved with the verdict of the advice that's sent with it, and advice that's up to date has the right verdict.
- **Deadlines.** Approving, listing, joining, separating and extending set the deadlines that NOTES.md says. A day with no paper moves exactly the deadlines that it should, and none that's still running falls on such a day. An edition is overdue exactly when it owes a correction whose deadline has ended.
- **The record.** A deadline's entry is met exactly when it was put right in time. Once it has ended, the entry never goes or changes its day or bureau. A burial is saved exactly when a printing is buried as it's recorded, and can then only be struck out.
- **Joins.** Joining lists all of a duplicate's appearances on the main complaint, and never forms a circle. It ends a wording in favor of different words only if the request confirms both.
- **What's sent to the screens.** The editor's desk, Editions and a file say exactly which editions owe, with their true deadlines and days overdue, and so does a bureau's desk for its own. A duplicate has its main complaint's stage, and its file says who removed any appearance that's missing there, and why.
- **The past.** No complaint is deleted, and no wording or line of history is rewritten. Each change to a complaint adds a line in the name of whoever made it. No corrections page changes for a day that has begun.
- **Readers.** No answer that another bureau gets from a query, or from trying to amend a complaint, depends on the reader's name or contact details. The queries are listed by hand for this proof, and it doesn't cover timing.

The proofs trust Stet's store and its sign-in, and assume that the clock is never set back past a midnight. They don't rule out a call that fails by a panic or a full disk, or one that never ends.

## What's only tested

`stet test` covers the rest. It needs Node too, and Chromium for one test.

- Everything that the screens draw and send is only tested. That includes the example above, the counts on the editor's desk, the pages and advice that a bureau is shown, the question before a join, and the names, headlines and messages beside each result.
- So are all the searches and suggested duplicates, and that Hindi letters and digits work however they're typed. Nobody has seen Hindi drawn, since the machine that this was built on has no Devanagari font.
- So are signing in, invitations, roles, and that an editor's screens and a colleague's email address are closed to bureaus.
- So is the acceptance of amendments, of changes to people, and of new or edited bureaus and editions.
- So are putting a month's entries into one list, and that each missed or met deadline goes to the bureau that had the edition that night. These are compared with a model that writes up the record every midnight.
- So are screens that are out of date, people acting at once, lost replies, crashes, long searches and earlier releases' data.

That a story ran only in editions that exist is checked at every change. A new release also checks the saved data, and won't start if it finds a missing edition or bureau, a circle of joins, a deadline that's too early or a reader under the wrong bureau.

## Reading the code

Start with src/complaint.stet and src/progress.stet, which have the data and the policy. src/deadlines.stet and src/results.stet add when a correction is due and whether it came in time, and src/shifts.stet moves it for a day with no paper. src/rules.stet has what no change may break, and src/access.stet says who may see and do what. src/foresight.stet, src/lasting.stet, src/privacy.stet and src/join_lemmas.stet are only proofs. share/ has what both the server and the page need.

Most other files in src/ export what a screen calls, and three of them go by another name than their screen's.

| Screen | In src/ | In site/src/ |
|-|-|-|
| Desk | desk.stet | desk_screen.stet |
| Complaints | register.stet | register_screen.stet |
| A complaint's file | files.stet | complaint_screen.stet |
| Editions | board.stet | board_screen.stet |
| Record | records.stet | record_screens.stet |
| Bureaus | setup.stet | setup_screen.stet |
| People | people.stet | people_screen.stet |

The page uses Stet's look, data tables, diff view, dialogs, menus, toasts, icons and avatars. It leaves out three parts that might have fitted:
- **The combobox.** Editions are a plain select with the bureau's own first. A possible duplicate has to be read in full before it's joined, which an option in a list doesn't allow.
- **A data table for a complaint's editions, for the desk and for the days with no paper.** Each row of the first two has its own list of facts and buttons, and there's nothing to sort. The days are a short list that's always by date, like the editions above them.
- **The data table's toolbar, on Editions, Record and People.** Its box shows the very text that's searched for, so it would change a letter's encoding while someone was typing. site/src/searchable_table.stet draws the same toolbar around a box of its own.

## Putting it online
Stet's pages are experimental.

For a hosting service, run `stet release --verify --target x86_64-linux-gnu` and then `stet deploy docker`, which adds a Dockerfile and out/backup. Ship everything in out/, and give it these settings. `stet doc DEPLOY BACKUPS` has the rest.
- HOST=0.0.0.0 serves other machines, and PORT is 8080 by default. HOSTS lists the names that people call it by, separated by commas, such as notes.example.com or a router's nas.lan or nas.fritz.box. The server refuses any other, apart from an address or a local name such as localhost.
- STET_BEHIND_PROXY=https says that a proxy in front of it handles TLS. With no proxy, as on a local network, set it to `none`. Passwords and cookies then travel unencrypted.
- DATA is the folder that it saves in, which has to be on a disk that lasts. After the first start, set DATA_THERE=1, so that it won't start empty if that disk is missing. Back it up with `out/backup --from FOLDER --to NEW_FOLDER`, and never with cp.
- ADMIN_EMAIL and ADMIN_PASSWORD add an admin. Use an address that's yours, since its mail can reset the password. If no admin can sign in, a new address adds another.
- SMTP is the mail relay's HOST:PORT, and SMTP_LOGIN is user:password@HOST if it needs a login. MAIL_FROM is the sender's address, and SITE_URL is where a mail's links lead.

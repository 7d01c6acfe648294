# Correct It Where It Ran

A complaints desk for a Hindi daily. It follows an error into every district edition that printed it, and stays open until each has carried the correction.

A bureau passes on a reader's complaint. The standards editor lists where the story ran, joins duplicates and approves a wording. Each bureau then sees what its editions owe and which pages would count, and records the date and page where it printed the correction. The Editions screen shows who still owes one, and who buried it. NOTES.md has the rules.

Every search box treats a letter such as ड़ alike, whether it was typed as one character or as a letter and a dot. Spellings that look different, such as जिला and ज़िला, or गांव and गाँव, don't match each other. Nor does text that Unicode counts as different, such as a word with a zero-width joiner in it and the same word without.

## Starting it

    ADMIN_EMAIL=you@example.com ADMIN_PASSWORD=a-long-password stet run --watch

Open http://127.0.0.1:8081 and sign in. Add bureaus and their editions under Bureaus, and invite people under People. Nobody can join uninvited, and with no mail settings each invitation's link is printed in the terminal. To try it alone, post yourself to a bureau, and complain about a paper from before today. Admins give roles, and any admin can demote or disable another.

`stet prove` and `stet test` check it. The tests and `--watch` need Node 22.15 or later.

## What's proved

For any saved complaint (src/progress.stet):
- It's resolved exactly when it's neither joined nor turned down, and each listed appearance has a later printing in its edition, of the current words, on a page no later than the error's or on the corrections page that was saved with the printing.
- Once it has a wording, and unless it's joined, the editions that owe are exactly those that lack such a printing.
- An edition is only called buried if it printed behind an error, and off its corrections page.

For every change that the server can make (src/rules.stet), trusting Stet's store and sign-in:
- A printing is recorded only by someone posted to its edition's bureau, and struck out only by that bureau or an editor.
- A printing isn't dated after today or before its wording's approval, and is saved with its edition's corrections page for that day. Working out India's date, and which page was in force, are only tested.
- Only an editor or an admin sets up bureaus, editions and postings, approves wording, joins or turns down a complaint, or changes its appearances after the first. A bureau writes only the complaints and readers that it took.
- When a duplicate is joined, all its appearances are on the complaint that it joins.
- An approved wording is never rewritten, and its complaint isn't turned down.
- No complaint is deleted. Each change to one adds a line of history in the name of whoever made it, and no line is ever altered.

One function opens a reader's saved name and contact details, and it's proved to do so only for an editor or the bureau that took the complaint. Working out who is asking is only tested.

## What's only tested

- That the server accepts what it should and saves what was entered, and the words of its refusals and its history.
- Everything on the screens, with their counts, lists and page strips, the verdict beside each printing, search, and the suggested duplicates.
- That no search depends on which way a letter was typed, that Hindi digits work as 0 to 9 do, and that the warning before a printing is about the page that gets saved.
- What each role may read, and that no reply gives a reader's contact details to another bureau.
- Screens that are out of date, people acting at once, lost replies, crashes and restarts.

The app takes a bureau's word for what it printed. Hindi text is tested as data, but hasn't been seen drawn, since the machine that this was built on has no Devanagari font.

## Reading the code

Start with src/complaint.stet and src/progress.stet, which have the data and the policy. src/rules.stet has what no change may break, and src/access.stet says who may see and do what. Most other files in src/ export what the screens in site/src/ call. share/ has what both sides need.

The page uses Stet's look, data tables, diff view, dialogs, menus, toasts, icons and avatars. It leaves out three parts that might have fitted:
- **The combobox.** Editions are a plain select with the bureau's own first. A possible duplicate has to be read in full before it's joined, which an option in a list doesn't allow.
- **A data table for a complaint's editions, and for the desk.** Each of those rows has its own list of facts and buttons, and there's nothing to sort.
- **The data table's toolbar, on Editions and People.** Its box shows the very text that's searched for, so it would change a letter's encoding while someone was typing. site/src/searchable_table.stet draws the same toolbar around a box of its own.

## Putting it online
Stet's pages are experimental.

For a hosting service, run `stet release --verify --target x86_64-linux-gnu` and then `stet deploy docker`, which adds a Dockerfile and out/backup. Ship everything in out/, and give it these settings. `stet doc DEPLOY BACKUPS` has the rest.
- HOST=0.0.0.0 serves other machines, and PORT is 8080 by default. HOSTS lists the names that people call it by, separated by commas, such as notes.example.com or a router's nas.lan or nas.fritz.box. The server refuses any other, apart from an address or a local name such as localhost.
- STET_BEHIND_PROXY=https says that a proxy in front of it handles TLS. With no proxy, as on a local network, set it to `none`. Passwords and cookies then travel unencrypted.
- DATA is the folder that it saves in, which has to be on a disk that lasts. After the first start, set DATA_THERE=1, so that it won't start empty if that disk is missing. Back it up with `out/backup --from FOLDER --to NEW_FOLDER`, and never with cp.
- ADMIN_EMAIL and ADMIN_PASSWORD add an admin. Use an address that's yours, since its mail can reset the password. If no admin can sign in, a new address adds another.
- SMTP is the mail relay's HOST:PORT, and SMTP_LOGIN is user:password@HOST if it needs a login. MAIL_FROM is the sender's address, and SITE_URL is where a mail's links lead.

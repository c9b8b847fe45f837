# Corrections to the Minutes

Residents of Marrowby select words in the council's draft minutes, and tell the clerk what they should say. She finds their requests gathered in the margin of her own copy, recommends a wording or declines with a reason, and issues one amendment sheet. After the vote she records what carried, and the minutes are approved and closed. NOTES.md has the rules.

## Trying it

    ADMIN_EMAIL=clerk@example.com ADMIN_PASSWORD=a-long-password stet run --watch

Open http://127.0.0.1:8081, sign in as that clerk, and load the sample meetings from her desk. To be a resident, create an account in a private window. The code that would be mailed is printed in the terminal.

`stet prove` proves the claims, and `stet test --scripts` runs the tests. They need Node 22.15 or later, Chromium and Python 3.

## What's proved
These hold for every mutation, and are also checked as each is saved (src/state.stet):
- A published draft is never altered or taken down, and nothing saved about approved minutes' words, votes or dates ever changes.
- Two amendments that touch the same words never both carry.
- The votes are on the sheet as it was issued. Two of the samples are loaded already approved.
- No sheet is issued while a request is unanswered, and no request or ruling changes while it's out or after approval.
- Nobody rewords a request, or sends or withdraws someone else's, apart from the loading of the samples.
- Only a clerk or an admin changes minutes, recommendations, notes and rulings. A ruling goes with its request if that's withdrawn.

And of what people are sent:
- The approved minutes are the draft with each carried amendment's words put in place of those that it strikes, and every other word kept. The results that are saved are those that the server was given.
- The queries for the list of meetings, a draft, its sheet and its approved minutes answer just as they would if every name, request, ruling and note were erased (src/secrecy.stet). This doesn't cover what goes into a sheet, which is tested, or a name that the clerk puts in a wording, for which she gets a warning.
- A saved request, ruling or note can be opened only for its owner or for a clerk. The compiler checks that just two functions open them, and one of those needs a clerk.

## What's only tested
- That no other route tells an outsider about a request, a name, a note, an early ruling or an unpublished draft (src/secrecy.tests and src/access.tests). Ids contain a counter, so they hint at how busy the site has been.
- That the sheet has the clerk's recommendations and words them rightly, and that each resident is given the right outcome.
- Deadlines and limits, reading typed minutes into paragraphs, and gathering requests by sentence.
- Screens that are out of date, people acting at once, lost replies and restarts.
- Everything about the page.

## Reading the code
- share/ has the text and how it's amended. Start with amending.stet.
- src/ is the server. state.stet has the data and its rules, and access.stet says who may see what. The minutes then pass through drafting, requests, settling, sheets and approval. The samples are in src/marrowby/.
- site/ is the page, which starts in site/src/app.stet. The town's name and time zone are in share/town.stet.

The page uses Stet's look, icons, dialogs, menus, tabs, toasts and data table. It leaves out extra/diff_view, which works out a difference of its own, where a motion has to show exactly the words that it strikes. The amendment sheet isn't a data table, since it's a paper to print in a fixed order. A meeting's papers are joined by links and not by the tabs widget, so that each has an address.

Anyone can join, with a code that's mailed to their address, unless share/joining.stet says otherwise. Clerks can invite residents and disable them. Admins also give roles, and can demote or disable each other.

## Putting it online
Stet's pages are experimental, and `stet doc KNOWN.pages` lists their known bugs.

For a hosting service, run `stet release --verify --target x86_64-linux-gnu` and then `stet deploy docker`, which adds a Dockerfile and out/backup. Ship everything in out/, and give it these settings. `stet doc DEPLOY BACKUPS` has the rest.
- HOST=0.0.0.0 serves other machines, and PORT is 8080 by default. HOSTS lists the names that people call it by, separated by commas, such as notes.example.com or a router's nas.lan or nas.fritz.box. The server refuses any other, apart from an address or a local name such as localhost.
- STET_BEHIND_PROXY=https says that a proxy in front of it handles TLS. With no proxy, as on a local network, set it to `none`. Passwords and cookies then travel unencrypted.
- DATA is the folder that it saves in, which has to be on a disk that lasts. After the first start, set DATA_THERE=1, so that it won't start empty if that disk is missing. Back it up with `out/backup --from FOLDER --to NEW_FOLDER`, and never with cp.
- ADMIN_EMAIL and ADMIN_PASSWORD add an admin. Use an address that's yours, since its mail can reset the password. If no admin can sign in, a new address adds another.
- SMTP is the mail relay's HOST:PORT, and SMTP_LOGIN is user:password@HOST if it needs a login. MAIL_FROM is the sender's address, and SITE_URL is where a mail's links lead.

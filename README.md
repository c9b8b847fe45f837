# Corrections to the Minutes

Residents of Marrowby select words in the council's draft minutes, and tell the clerk what they should say. She finds their requests gathered in the margin of her own copy, recommends a wording or declines with a reason, and issues one amendment sheet. On the night of the vote she saves each result as it comes, with any amendments that councillors move from the floor, and can carry the rest in one vote. Then the minutes are approved and closed. NOTES.md has the rules.

## Trying it

    ADMIN_EMAIL=clerk@example.com ADMIN_PASSWORD=a-long-password stet run --watch

Open http://127.0.0.1:8081, sign in as that clerk, and load the sample meetings from her desk. To be a resident, create an account in a private window. The code that would be mailed is printed in the terminal.

`stet prove` proves the claims, and `stet test --scripts` runs the tests. They need Node 22.15 or later, Chromium and Python 3.

## What's proved
The proofs are about the server. They trust Stet's store, and that sign-in finds the right person. Unless a line says otherwise, they say nothing of a call that crashes.

**Every change keeps these rules,** which are also checked as it's saved (src/state.stet):
- A published draft is never altered or taken down, and nothing saved about approved minutes' words, votes or dates ever changes.
- No approved minutes have two carried amendments that touch the same words, whether from the sheet or the floor.
- Saved results and floor amendments change only from the day of the vote, while a sheet is out, and a change to them leaves that meeting's public record as it was. They're put away when that sheet is recalled or approved, and floor amendments join the public record only with approval.
- Minutes begin in review. A sheet's amendments change only with a new edition number, and are issued in the order of the text. The votes are on the sheet as it was issued. Minutes that are added while nothing has been published are excepted, since that's how the samples arrive with their sheets and votes.
- No minutes have a last day for requests, or a vote, before their day of publication. Older minutes that lack that day are left out.
- Each publication, issue and recall is saved with the day that it happens, and that's never changed or dropped. The samples bring their own days, by the same exception as their sheets.
- No sheet is issued while a request is unanswered, and no request or ruling changes while it's out or after approval.
- Nobody rewords a request, or sends or withdraws someone else's, apart from the loading of the samples.
- Only a clerk or an admin changes minutes, recommendations, notes, rulings, results and floor amendments. A ruling goes with its request if that's withdrawn.

**Every change leaves the saved rows in agreement** (src/soundness.stet):
- Each request, note, recommendation and amendment, from the sheet or the floor, is about words that are in its published draft.
- A ruling belongs to whoever sent its request. If it takes that up, its wording is recommended, and a sheet has all of the recommended wordings and no others.
- So writing out the public record, the next sheet or a resident's requests can't crash (src/answering.stet). For the last two, that leaves out finding their rows in the store, and loading the town's time zone.

**What's valid is accepted, and saved as it was sent.** Publishing a draft, sending or withdrawing a request, recommending, declining, reopening, issuing or recalling the sheet, entering or clearing a result, carrying the rest, adding, correcting or removing a floor amendment, and approving are each refused only for the reasons in NOTES.md, or because the screen was out of date. The limit on a sheet's size is outside these proofs. A ruling reaches just the requests that the clerk named. Which day it is in the town, how typing is split into words and paragraphs, and which names count as blank or as the same, are only tested.

**The night of the vote** (src/voting.stet, src/moving.stet and src/approval.stet):
- No result, saved or approved, contradicts its count. That's a condition of the types that hold results, so it's also checked as one is made or read (share/votes.stet).
- A result, a correction or a removal reaches only an amendment with the id, words, wording and names that the clerk's page sent, and every other amendment keeps its result. That no id is used twice is only tested.
- No entry leaves two rivals carried. A new floor amendment goes last, a correction keeps its result only if it strikes and inserts what it did, and later ones keep their order after a removal.
- "Carry the rest" works only if the amendments, names, results and counts that her page sent are the saved ones. It then records each one that had no result as carried, with her count, and changes no saved result and nothing else. It never carries the rival of another that's carried. That the page sends what it had when the question opened, and how it writes the numbers there, are only tested.
- Approval puts on record just the amendments, names, results and counts that her page sent, and only if those are the saved ones and none lacks a result. A recall makes the same comparison, and discards them. That the page sends what it showed is only tested.

**What people are sent is right:**
- The sheet that the clerk issues is the one that she previewed, with each recommended wording once.
- Each amendment's number, item, heading, words to strike, words to insert and rivals are those of the change that's applied if it carries. The result and count beside it are the ones that were approved for it. The same goes for a floor amendment, with its mover and seconder. Writing its number as F1 or F2 is only tested.
- The public record has the day of publication as it was saved, and at every stage lists each edition, oldest first, with just the days that were saved for it.
- The approved minutes are the draft with each carried amendment's words, from the sheet or the floor, put in place of those that it strikes, and every other word kept.
- A resident gets each of their requests once, and nobody else's. It's shown as waiting until the sheet is issued, and then with the clerk's reason, or with the amendment that answers it and that amendment's result. With it come just the floor amendments on record that carried and touch its words, and whether each is exactly what was asked for.

**Secrets are kept** (src/secrecy.stet):
- The queries for the list of meetings, a draft, its sheet and its approved minutes answer just as they would if every resident's name, request, ruling and note were erased, along with every result and floor amendment that isn't approved yet. They aren't given the accounts, where the addresses are.
- Issuing a sheet makes public only its wordings, its edition number and the day. The same wordings make the same sheet, whoever asked and in whatever order the clerk worked. This doesn't cover a name or an address that's typed into a wording, or as a mover or seconder. Her warning about names is only tested.
- A resident's lists of their requests, and the answer when they send or withdraw one, depend on nobody else's rows, on no note or recommendation, on no ruling before its sheet is issued, and on no result or floor amendment before approval. This doesn't cover what the clerk writes in a reason, or a request's id, which shows when it was sent.

## What's checked, and not proved
- The compiler checks that only three things open a private row: a function for its owner, one that needs a clerk, and the audit of the saved rows.
- That audit runs when a new release starts on older data, which it refuses if the rows disagree (src/audit.stet). It's proved to pass just the rows that agree.
- As each change is saved, it's checked that only a clerk sets someone else's name. As the samples are loaded, it's checked that their sheets leave no request unanswered.

## What's only tested
- That no other route tells an outsider about a request, a name, an address, a note, an early ruling, wording, result or floor amendment, or an unpublished draft (src/secrecy.tests, src/senders.tests and src/access.tests). Nothing checks how long a reply takes.
- That the running server accepts the same calls as a plain model, and shows the same things, through generated histories with restarts and with several people acting at once (src/histories.tests).
- What the clerk's desk and margin show, including each sender's address, the order of the lists, and that she can save a manuscript, move the dates, take a wording back and keep notes.
- The warning about a name in a reason, the question before a move ends requests, and a sheet's remark that it was issued after the vote.
- The totals in the list of meetings, the rivals on the clerk's votes screen, and the words about a casting vote.
- That minutes which were saved without their days, or without counts, still open (src/dates.tests and src/uncounted.tests).
- That typing loses no words, and keeps no invisible mark that could reorder them.
- Which appearance of repeated words an amendment names, the sentence that's quoted around it, and gathering requests by sentence.
- Limits on lengths, accounts, lost replies, and everything about the page.

## Reading the code
- share/ has the text and how it's amended. Start with amending.stet.
- src/ is the server. state.stet has the data and its rules, and access.stet says who may see what. The minutes then pass through drafting, requests, settling, sheets, voting and moving, and approval, and standing.stet tells residents what came of their requests. Until approval, the night's entries are in a private *tally* (share/tally.stet and tallies.stet). terms.stet has the words that the claims use. The samples are in src/marrowby/.
- site/ is the page, which starts in site/src/app.stet. The town's name and time zone are in share/town.stet.

The page uses Stet's look, icons, dialogs, menus, tabs, toasts and data table. It leaves out extra/diff_view, which works out a difference of its own, where a motion has to show exactly the words that it strikes. The amendment sheet isn't a data table, since it's a paper to print in a fixed order. A meeting's papers are joined by links and not by the tabs widget, so that each has an address.

Anyone can join, with a code that's mailed to their address, unless share/joining.stet says otherwise. Clerks can invite residents and disable them. Admins also give roles, and can demote or disable each other.

## Putting it online
Stet's pages are experimental, and `stet doc KNOWN.pages` lists their known bugs.

For a hosting service, run `stet release --verify --target x86_64-linux-gnu` and then `stet deploy docker`, which adds a Dockerfile and out/backup. Ship everything in out/, and give it these settings. `stet doc DEPLOY BACKUPS` has the rest.
- HOST=0.0.0.0 serves other machines, and PORT is 8080 by default. HOSTS lists the names that people call it by, separated by commas, such as notes.example.com or a router's nas.lan or nas.fritz.box. The server refuses any other, apart from an address or a local name such as localhost.
- STET_BEHIND_PROXY=https says that a proxy in front of it handles TLS. With no proxy, as on a local network, set it to `none`. Passwords and cookies then travel unencrypted.
- DATA is the folder that it saves in, which has to be on a disk that lasts. After the first start, set DATA_THERE=1, so that it won't start empty if that disk is missing. Back it up with `out/backup --from FOLDER --to NEW_FOLDER`, and never with cp. Do that before an upgrade too, since an earlier release won't start on data that has what it doesn't know, such as counts and floor amendments.
- ADMIN_EMAIL and ADMIN_PASSWORD add an admin. Use an address that's yours, since its mail can reset the password. If no admin can sign in, a new address adds another.
- SMTP is the mail relay's HOST:PORT, and SMTP_LOGIN is user:password@HOST if it needs a login. MAIL_FROM is the sender's address, and SITE_URL is where a mail's links lead.

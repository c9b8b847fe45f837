# Corrections to the Minutes

Residents of Marrowby select words in the council's draft minutes, and tell the clerk what they should say. She finds their requests gathered in the margin of her own copy, recommends a wording or declines with a reason, and issues one amendment sheet. On the night of the vote she saves each result as it comes, with any amendments that councillors move from the floor, and can carry the rest in one vote. Then the minutes are approved and closed. NOTES.md has the rules.

## Trying it

    ADMIN_EMAIL=clerk@example.com ADMIN_PASSWORD=a-long-password stet run --watch

Open http://127.0.0.1:8081, sign in as that clerk, and load the sample meetings from her desk. To be a resident, create an account in a private window. The code that would be mailed is printed in the terminal.

`stet prove` proves the claims, and `stet test --scripts` runs the tests. They need Node 22.15 or later, Chromium and Python 3.

## What's proved
The proofs are about the server, and they all have these limits:
- They trust Stet's store, and that sign-in finds the right person. Unless a line says otherwise, they say nothing of a call that crashes.
- They go by what the page sends. That it sends what the clerk was looking at, and draws what it's sent, is only tested.
- Which day it is in the town, how typing is split into words and paragraphs, and which names count as blank or as the same, are only tested.

**Every change keeps these rules,** which are also checked as it's saved (src/state.stet). The samples are the one exception, since they arrive with their own days, requests, sheets and votes. They can be loaded only while nothing has been published.
- A published draft is never altered or taken down. Approved minutes' words, votes and dates never change.
- No approved minutes have two carried amendments that touch the same words, whether from the sheet or the floor.
- Minutes begin in review. A sheet's amendments are issued in the order of the text, and change only with a new edition number. The votes are on the sheet as it was issued.
- No sheet is issued while a request is unanswered, and no request or ruling changes while it's out or after approval.
- Results and floor amendments change only from the day of the vote, while a sheet is out. They join the public record only with approval, and a recall discards them.
- Each publication, issue and recall is saved with the day that it happens, and that's never changed or dropped.
- The last day for requests and the vote are never before the day of publication, where that was saved.
- Nobody rewords a request, or sends or withdraws someone else's.
- Only a clerk or an admin changes minutes, recommendations, notes, rulings, results and floor amendments. Withdrawing a request also removes its ruling.

**Every change leaves the saved data in agreement** (src/soundness.stet):
- Each request, note, recommendation and amendment is about words that are in its published draft.
- A ruling belongs to whoever sent its request. A request that was taken up has a recommended wording, and a sheet has all of the recommended wordings and no others.
- So writing out the public record, the next sheet or a resident's requests can't crash (src/answering.stet). For the last two, that leaves out finding their rows in the store, and loading the town's time zone.

**What's valid is accepted, and saved as it was sent.** Each of these is refused only for a reason in NOTES.md, because the screen was out of date, or because it's too long:
- Publishing a draft, and sending or withdrawing a request.
- Recommending, declining and reopening. A ruling reaches just the requests that the clerk named.
- Issuing or recalling the sheet.
- Entering or clearing a result, carrying the rest, adding, correcting or removing a floor amendment, and approving.

The limits on length are outside these proofs. They include 2,000 characters for a wording, 1,000 for a reason or an explanation, and 2 MB for a sheet.

**The night of the vote** (src/voting.stet, src/moving.stet and src/approval.stet):
- No result, saved or approved, contradicts its count. That's also checked whenever one is made or read (share/votes.stet).
- A result, a correction or a removal reaches only the amendment that the clerk chose, and only if it still has the same id, words, wording and names. Every other amendment keeps its result. That no id is used twice is only tested.
- No entry leaves two amendments carried that touch the same words.
- A new floor amendment goes last, and after a removal the later ones keep their order. A corrected one keeps its result only if it strikes and inserts what it did.
- Carrying the rest, approving and recalling each work only if the saved amendments, names, results and counts are the ones that the clerk saw. Something that was changed and then put back counts as the same.
- "Carry the rest" records every amendment that had no result as carried, with her count, and changes nothing else. If that would carry two that touch the same words, it records none.
- Approval needs a result for every amendment, and puts on record just the amendments, names, results and counts that she saw.

**What people are sent is right:**
- The sheet that the clerk issues is the one that she previewed, with each recommended wording once.
- Each amendment's number, item, heading, words to strike and words to insert are those of the change that's made if it carries. After approval, it comes with its own result and count, and a floor amendment with its mover and seconder. Writing a number as F1 or F2 is only tested.
- An amendment on the sheet names just the others there that touch its words. A floor amendment names those from the floor too.
- The public record has the day of publication, and lists each edition, oldest first, with the days that were saved for it.
- The approved minutes are the draft with each carried amendment's words, from the sheet or the floor, put in place of those that it strikes, and every other word kept.
- A resident gets each of their requests once, and nobody else's. It's shown as waiting until the sheet is issued, and then with the clerk's reason, or with the amendment that answers it. That's marked as their wording exactly when it strikes the very words that they chose and inserts what they asked for, and as a change to other words exactly when it strikes none of theirs. After approval they also get that amendment's result, and each floor amendment that carried and touches their words, with whether it's exactly what they asked for.

**Secrets are kept** (src/secrecy.stet):
- The list of meetings, a draft, its sheet and its approved minutes would be just the same if every resident's name, request and ruling were erased, along with the clerk's notes and every result and floor amendment that isn't approved yet. They aren't given the accounts, where the addresses are.
- Issuing a sheet makes public only its wordings, its edition number and the day. The same wordings make the same sheet, whoever asked and in whatever order the clerk worked.
- A resident learns nothing private from their lists of requests, or from the answer when they send or withdraw one. That covers other people's requests, the clerk's notes, her rulings and wordings until the sheet is issued, and results and floor amendments until approval. A request's id does show when it was sent.

No proof stops a name or an address that's typed into a wording, into a reason, or as a mover or seconder. The clerk's warning about names is only tested, and doesn't look for addresses.

## What's checked, and not proved
- The compiler checks that only three things open a private row: a function for its owner, one that needs a clerk, and the audit of the saved rows.
- That audit runs when a new release starts on older data, which it refuses if the rows disagree (src/audit.stet). It's proved to pass just the rows that agree.
- As each change is saved, it's checked that only a clerk sets someone else's name. As the samples are loaded, it's checked that their sheets leave no request unanswered.

## What's only tested
- That no other route tells an outsider about a request, a name, an address, a note, an early ruling, wording, result or floor amendment, or an unpublished draft (src/secrecy.tests, src/senders.tests and src/access.tests). Nothing checks how long a reply takes.
- That the running server accepts the same calls as a plain model, and shows the same things, through generated histories with restarts and with several people acting at once (src/histories.tests).
- What the clerk's desk and margin show, including each sender's address, the order of the lists, and that she can save a manuscript, move the dates, take a wording back and keep notes.
- The warning about a name in a reason, the question before a move ends requests, and a sheet's remark that it was issued after the vote.
- The totals in the list of meetings, the rivals on the clerk's votes screen, and the words about a casting vote.
- That minutes which were saved without their days, or without counts, still open (src/dates.tests and src/uncounted.tests).
- That typing loses no words, and keeps no invisible mark that could reorder them.
- That no name reorders the text beside it, and that each address reads as it was confirmed. test/reading_order.py measures where Chromium draws each character.
- That each click and key shows within half a second on minutes of 100,000 characters, in 1,600 paragraphs, 580 or one (test/quick_pages.py). The time still grows with the number of paragraphs. Opening or saving a form passes half a second at about 3,500, and 50,000 of one letter each take up to six seconds. Only headless Chromium has been timed.
- The sentence that a resident reads for each kind of answer, and how taps choose words.
- Which appearance of repeated words an amendment names, the sentence that's quoted around it, and gathering requests by sentence.
- Limits on lengths, accounts, lost replies, and everything about the page.

## Known limits
- A line such as "1998. It leaks." becomes an item, and "3.Finance" becomes a paragraph, with no warning. Read a draft over, since it can't be altered once it's published.
- On a slow connection, a clerk's quick second entry on one amendment is refused as someone else's change.
- The name warning misses addresses, names without their accents, and someone who has withdrawn their request.
- When a sign-in ends, an open dialog is covered, but its text stays in the page.
- A zero-width space counts as a letter, so two wordings or names that look the same can count as different.
- A long web address in the draft makes "Settle" scroll sideways on a phone.
- A sheet of over 2 MB is refused with only "the request is too large".
- Past 200 paragraphs, a margin note can leave a gap in the text.

## Reading the code
- share/ has the text and how it's amended. Start with amending.stet.
- src/ is the server. state.stet has the data and its rules, and access.stet says who may see what. The minutes then pass through drafting, requests, settling, sheets, voting and moving, and approval, and standing.stet tells residents what came of their requests. Until approval, the night's entries are in a private *tally* (share/tally.stet and tallies.stet). terms.stet has the words that the claims use. The samples are in src/marrowby/.
- site/ is the page, which starts in site/src/app.stet. Draw anyone's name or address with names.stet. The town's name and time zone are in share/town.stet.

The page uses Stet's look, icons, dialogs, menus, tabs, toasts and data table. It leaves out extra/diff_view, which works out a difference of its own, where a motion has to show exactly the words that it strikes. The amendment sheet isn't a data table, since it's a paper to print in a fixed order. A long draft doesn't use `row_height`, since a phone's Find would then miss most of it. A meeting's papers are joined by links and not by the tabs widget, so that each has an address.

Anyone can join, with a code that's mailed to their address, unless share/joining.stet says otherwise. Clerks can invite residents and disable them. Admins also give roles, and can demote or disable each other.

## Putting it online
Stet's pages are experimental, and `stet doc KNOWN.pages` lists their known bugs.

For a hosting service, run `stet release --verify --target x86_64-linux-gnu` and then `stet deploy docker`, which adds a Dockerfile and out/backup. Ship everything in out/, and give it these settings. `stet doc DEPLOY BACKUPS` has the rest.
- HOST=0.0.0.0 serves other machines, and PORT is 8080 by default. HOSTS lists the names that people call it by, separated by commas, such as notes.example.com or a router's nas.lan or nas.fritz.box. The server refuses any other, apart from an address or a local name such as localhost.
- STET_BEHIND_PROXY=https says that a proxy in front of it handles TLS. With no proxy, as on a local network, set it to `none`. Passwords and cookies then travel unencrypted.
- DATA is the folder that it saves in, which has to be on a disk that lasts. After the first start, set DATA_THERE=1, so that it won't start empty if that disk is missing. Back it up with `out/backup --from FOLDER --to NEW_FOLDER`, and never with cp. Do that before an upgrade too, since an earlier release won't start on data that has what it doesn't know, such as counts and floor amendments.
- ADMIN_EMAIL and ADMIN_PASSWORD add an admin. Use an address that's yours, since its mail can reset the password. If no admin can sign in, a new address adds another.
- SMTP is the mail relay's HOST:PORT, and SMTP_LOGIN is user:password@HOST if it needs a login. MAIL_FROM is the sender's address, and SITE_URL is where a mail's links lead.

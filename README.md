# Corrections to the Minutes

This web app lets the residents of Marrowby, an invented town, correct their council's draft minutes. A resident selects the words that are wrong, and privately tells the clerk what they should say. The clerk answers each request, and issues one sheet of amendments for the councillors to vote on. She records each result, along with any amendments that are moved from the floor. The approved minutes are then the draft plus exactly what carried, and nobody can change them.

SPEC.md is the owner's brief, and NOTES.md has the rules.

## Trying it
You need Stet and Node 22.15 or later. Start the app in this folder:

    ADMIN_EMAIL=clerk@example.com ADMIN_PASSWORD=a-long-password stet run --watch

These steps take one correction from the draft to the approved minutes.

1. Open http://127.0.0.1:8081, press "Sign in or join", and sign in with that address and password.
2. Go to "Clerk's desk", and press "New minutes". Enter "Full Council" as the council and "The Corn Hall" as the place. Give today's date, as it is in London, for all three dates. Type these two lines as the minutes:

       1. The geese
       Six geese chased the vicar.

3. Press "Save and read over", "Publish the draft" and "Publish".
4. Open the same site in a private window, to be a resident. Press "Sign in or join" and "Create an account", and join with any name and address. The code that would be mailed is printed in the terminal.
5. Press "Read and correct the draft", click the word "Six", and press "Propose a correction". Change the wording to "Nine", choose "I spoke", and press "Send to the clerk".
6. Back in the clerk's window, open "Review". Press "Settle the next passage", "Use this wording" and "Recommend for 1 request".
7. Press "Preview the sheet", "Issue the sheet" and "Issue it".
8. Open "Votes", and press "Carried", "Approve the minutes" and "Approve and close".

The approved minutes now read "Nine geese chased the vicar.", and the resident's "My requests" says that their wording carried.

The clerk's desk also offers four sample meetings, but only until something has been published. The app saves in the folder data/, so stop it and delete that folder to start again.

To check the program, run `stet prove` and `stet test --scripts`. The tests also need Chromium and Python 3.

## What's proved
The proofs are about the server. They trust Stet's store, and that sign-in finds the right person. They go by what the page sends, and say nothing of a call that crashes unless a line here does.

**Every change keeps the rules of the record** (src/state.stet). The sample meetings are an exception, since they arrive with their own days, requests, sheets and votes.
- A published draft is never altered or taken down, and approved minutes never change.
- No approved minutes have two carried amendments that touch the same words.
- No sheet is issued while a request is unanswered, and requests and rulings don't change while it's out or after approval. Its amendments change only with a new edition, and the votes are on the sheet as it was issued.
- Results and floor amendments change only from the day of the vote, while a sheet is out. They go public only with approval, and a recall discards them.
- Each publication, issue and recall keeps the day that it happened. Where a day of publication was saved, the last day for requests and the vote are never before it.
- Nobody rewords a request, or sends or withdraws someone else's. Only a clerk or an admin changes minutes, recommendations, notes, rulings, results and floor amendments, except that a withdrawn request takes its ruling with it.

**The saved data agrees with itself** (src/soundness.stet). Each request, note, recommendation and amendment is about words that are in its draft, and a sheet has exactly the recommended wordings. So writing out the public record, the next sheet or a resident's requests can't crash. For the last two, that leaves out finding their rows in the store, and loading the town's time zone.

**What's valid is accepted, and saved as it was sent.** This covers publishing, sending and withdrawing a request, recommending, declining and reopening, issuing and recalling the sheet, entering and changing results and floor amendments, and approval. Each is refused only for a reason in NOTES.md, because the screen was out of date, or because it's too long.

**The clerk's entries on the night of the vote land where she meant them to** (src/voting.stet, src/moving.stet and src/approval.stet).
- A result, a correction or a removal reaches only the amendment that she saw. No entry leaves two rivals carried, and no result contradicts its count.
- "Carry the rest" carries all the amendments that had no result, or none, and changes nothing else.
- Carrying the rest, approving and recalling work only if the amendments, names, results and counts are the ones that she saw. Approval puts just those on record.

**What people are sent is right** (src/minutes.stet, src/sheets.stet and src/standing.stet).
- The approved minutes are the draft with each carried amendment's words in place of those that it strikes, and every other word kept.
- The sheet that's issued is the one that the clerk previewed. Each amendment states the change that's made if it carries, and after approval it comes with its own result.
- A resident gets each of their own requests once, and nobody else's. An answer is marked as their wording exactly when it strikes the very words that they chose, and inserts what they asked for.

**Secrets are kept** (src/secrecy.stet).
- The public record would be just the same if every resident's name, request and ruling were erased, along with the clerk's notes and her unapproved entries. The same wordings make the same sheet, whoever asked for them.
- Listing, sending and withdrawing requests tell a resident nothing of other people's requests, the clerk's notes, her rulings before the sheet is issued, or her entries before approval. A request's id does show when it was sent.

No proof stops a name or an address that's typed into a wording, into a reason, or as a mover or seconder.

## What's checked, and not proved
- The compiler checks that a private row is opened only for its owner, for a clerk, or by the audit of the saved rows.
- That audit runs when a new release starts on older data, which it refuses if the rows disagree (src/audit.stet).
- Each change is checked, as it's saved, so that only a clerk sets someone else's name. The samples are checked, as they're loaded, so that their sheets leave no request unanswered.

## What's only tested
- Everything about the page is only tested. That includes choosing words, sending what the clerk was looking at, the questions that it asks, the name warning and the sentences that a resident reads.
- Tests check that no other route tells an outsider anything private (src/secrecy.tests, src/senders.tests and src/access.tests). Nothing checks how long a reply takes.
- The running server is compared with a plain model, through generated histories with restarts and with several people acting at once (src/histories.tests).
- The proofs rely on some things that are only tested: which day it is in the town, how typing is split into words and paragraphs, which names count as blank or as the same, and that no amendment's id is used twice.
- No proof covers what the clerk's desk and margin show, or that she can save a manuscript, move the dates, take a wording back and keep notes. None covers the order and totals of the lists, numbers such as F1, which appearance of repeated words an amendment names, or the sentence that's quoted around it.
- Tests cover accounts, lost replies, minutes that an early release saved, and the limits on length. Those include 2,000 characters for a wording, and 1,000 for a reason or an explanation.
- test/reading_order.py measures where Chromium draws each character, to check that no name reorders the text beside it.
- test/quick_pages.py checks that each click and key shows within half a second, on minutes of 100,000 characters in 1,600 paragraphs, 580 or one. Only headless Chromium has been timed.

## Known limits
- A line such as "1998. It leaks." becomes an item, and "3.Finance" becomes a paragraph, with no warning. Read a draft over, since it can't be altered once it's published.
- On a slow connection, a clerk's quick second entry on one amendment is refused as someone else's change.
- The name warning misses addresses, names without their accents, and someone who has withdrawn their request.
- When a sign-in ends, an open dialog is covered, but its text stays in the page.
- A zero-width space counts as a letter, so two wordings or names that look the same can count as different.
- A long web address in the draft makes "Settle" scroll sideways on a phone.
- A sheet of over 2 MB is refused with only "the request is too large".
- Past 200 paragraphs, a margin note can leave a gap in the text.
- The page slows as paragraphs are added. Opening or saving a form takes over half a second at about 3,500, and up to six seconds with 50,000 of one letter each.

## Reading the code
- share/ has the text and how it's amended. Start with amending.stet. The town's name and time zone are in town.stet.
- src/ is the server. state.stet has the data and its rules, and access.stet says who may see what. The minutes then pass through drafting, requests, settling, sheets, voting and moving, and approval, and standing.stet tells residents what came of their requests. Until approval, the night's entries are in a private *tally*, which comes from tallies.stet. terms.stet has the words that the claims use, and the samples are in src/marrowby/.
- site/ is the page, which starts in site/src/app.stet. Use choosable.stet wherever words are chosen, form_dialog.stet for a form that asks before it loses typing, and names.stet to draw anyone's name or address.
- The tests in src/ are filed by subject. They share scenes.tests for the calls, towns.tests for the starting points, and page_steps.tests for the clicks. example.tests follows the steps above, and the scripts in test/ run the built server.

The page uses Stet's look, icons, dialogs, menus, tabs, toasts and data table. It leaves out extra/diff_view, which works out a difference of its own, where a motion has to show exactly the words that it strikes. The amendment sheet isn't a data table, since it's a paper to print in a fixed order. A long draft doesn't use `row_height`, since a phone's Find would then miss most of it. A meeting's papers are joined by links and not by the tabs widget, so that each has an address.

Anyone can join, with a code that's mailed to their address, unless share/joining.stet says otherwise. Clerks can invite residents and disable them. Admins also give roles, and can demote or disable each other.

## Putting it online
Stet's pages are experimental, and `stet doc KNOWN.pages` lists their known bugs.

For a hosting service, run `stet release --verify --target x86_64-linux-gnu` and then `stet deploy docker`, which adds a Dockerfile and out/backup. Ship everything in out/, and give it these settings. `stet doc DEPLOY BACKUPS` has the rest.
- HOST=0.0.0.0 serves other machines, and PORT is 8080 by default. HOSTS lists the names that people call it by, separated by commas, such as notes.example.com or a router's nas.lan or nas.fritz.box. The server refuses any other, apart from an address or a local name such as localhost.
- STET_BEHIND_PROXY=https says that a proxy in front of it handles TLS. With no proxy, as on a local network, set it to `none`. Passwords and cookies then travel unencrypted.
- DATA is the folder that it saves in, which has to be on a disk that lasts. After the first start, set DATA_THERE=1, so that it won't start empty if that disk is missing. Back it up with `out/backup --from FOLDER --to NEW_FOLDER`, and never with cp. Do that before an upgrade too, since an earlier release won't start on data that has what it doesn't know, such as counts and floor amendments.
- ADMIN_EMAIL and ADMIN_PASSWORD add an admin. Use an address that's yours, since its mail can reset the password. If no admin can sign in, a new address adds another.
- SMTP is the mail relay's HOST:PORT, and SMTP_LOGIN is user:password@HOST if it needs a login. MAIL_FROM is the sender's address, and SITE_URL is where a mail's links lead.

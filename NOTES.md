# Notes

## Rules that must always hold
Who may see and do what:

- **A visitor,** or a councillor, reads published drafts, issued amendment sheets and approved minutes, with no account.
- **A resident** also sends and withdraws their own requests, and sees what came of them. Anyone who confirms an email address is a resident.
- **The clerk** also prepares and publishes drafts, reads every request, keeps notes, recommends or declines, issues the sheet, and records floor amendments and the votes. Nobody else does.
- **An admin** is a clerk who also gives out roles.

The record:

1. A published draft is never altered or taken down.
2. The approved minutes are the published draft plus exactly the amendments that carried, from the sheet or the floor.
3. Approved minutes are closed. Their words, votes and dates never change.
4. Two amendments that touch the same words never both carry, wherever they came from.
5. The votes that are approved are on the sheet as it was issued and on the floor amendments, with one result for each amendment.
6. Nobody sends or withdraws a request in someone else's name, and nobody rewords one. The only exception is loading the samples, whose residents are invented.
7. No request is sent or withdrawn while the sheet is out, or after approval.
8. No sheet is issued while a request is unanswered.
9. A sheet has exactly the recommended wordings, each once, and states each as it would be applied. They change only with a new edition.
10. Every saved passage lies in its draft, and a request that was taken up has a recommended wording.

Privacy:

11. A resident sees all of their own requests and outcomes, and nobody else's.
12. Who asked for anything never goes public. A sheet's order says nothing of it, and nothing public links a floor amendment to a request.
13. Nobody but the clerk sees a draft before it's published, a ruling before the sheet is issued, or a result or a floor amendment before approval.
14. The clerk's notes never reach a public page or a resident, and a requester's address never reaches a public page or another resident.

Dates:

15. A day of publication, issue or recall is the day that it happened, the samples apart, and is never changed or dropped afterwards.
16. No minutes are dated as closed to requests, or as approved, before the day that their draft is shown as published.

The night of the vote:

17. No result, saved or approved, contradicts its count.
18. Results and floor amendments change only from the day of the vote, while a sheet is out. They never alter that sheet's wordings, numbers or edition, and none outlasts its recall.
19. An entry from an out-of-date screen never lands on a different amendment, and what's approved is just what the clerk's screen showed.
20. "Carry the rest" records every amendment that its question listed, or none of them, and never any other. So it never changes a result that's already saved.

What the page says:

21. An address is always shown as it was confirmed, whatever anyone's name is.
22. A resident is told that an amendment has their wording exactly when it strikes the very words that they chose, and inserts what they asked for.

## Other rules that a user would notice

### The text
- The clerk types up to 100,000 characters. A line such as "4. The duck pond" begins an item, items are numbered in rising order, and every other line is a paragraph.
- A word is whatever lies between spaces, with its punctuation. Invisible marks that set the direction of text are dropped.
- A request or an amendment covers a run of words in one paragraph or heading. An empty wording strikes them, and one that changes nothing is refused. To add words, choose a neighbouring word and keep it in the wording.
- However long a draft is, all of it is on the page, to search and to print.

### Choosing words and typing
- A first tap chooses one word, and a second takes in everything between. Words never count as a first tap if a form opened on them, "Use this wording" or "Use again" chose them, or they've just been recommended.
- "Words to insert" follows the chosen words until it has a wording of its own.
- Closing a request, a ruling, a floor amendment or a count with something typed in it asks first, unless that's by Cancel.

### Dates
- Days go by the town's clock (Europe/London), and stay in this order: meeting, publication, last day for requests, vote. Equal days are fine. So minutes can't be published before their meeting, or after their last day.
- The last day and the day of the vote can be moved until approval, even into the past, with no new edition. A move that breaks the order is refused, with a message that gives the day of publication. Moving the vote later keeps the results and floor amendments, which can't be changed or approved until the new day.
- Requests are taken to the end of their last day. The clerk may end them early, by moving that day or by issuing the sheet, and the page asks her first.
- A draft's public page gives its day of publication. A sheet, printed or not, gives its day of issue, and says so if that's after the day of the vote as it now stands.
- Older minutes that were saved without a day of publication, issue or recall show none, and the order leaves it out.

### Requests and their answers
- A resident can't have two requests on the same words, or more than 25 on one set of minutes. A request can be withdrawn until the sheet is issued.
- The margin gathers everything that touches the same sentence, and its waiting requests start ticked. If the clerk chooses words herself, only the requests about those words do. Other people's changes reach an open margin within about two seconds.
- A request has one answer at a time, which the clerk can reopen. A wording answers only requests about its own paragraph, and taking it back reopens them.
- The clerk may recommend a correction that nobody asked for, and a recommendation stays if the requests behind it are withdrawn. Recommending the same wording for the same words twice makes one amendment.
- A resident reads an answer that isn't their own wording as "a different wording" if it touches the words that they chose, and otherwise as "a change to other words". Both show the amendment, and which appearance it strikes if the sheet says so.
- After approval a resident is shown, beneath the clerk's answer, each floor amendment that carried and touches their words, even if they were declined. It says so if it has the very wording that they asked for, for the same words.

### Names and addresses
- Wherever the clerk reads a request with its sender's name, she sees their confirmed email address too, or that there's none. On People each address has a line of its own, under the name.
- A name may be in any script, and nothing in it changes how the text beside it reads, whether it's a resident's, a mover's or a committee's. It's shown without its invisible direction marks, however it was saved.
- The clerk is warned if a wording, a reason for declining, or a mover's or seconder's name has any part of the name of someone with a request on those minutes. She's warned as she types, and again on the sheet's preview or beside the saved floor amendment. It stops nothing, since minutes do name people.
- A reason's warning leaves out a person whose own requests are the only ones that it answers, and there's none while nothing is ticked. Two accounts with one name are two people.

### The sheet
- Amendments are numbered in the order of the text, and wordings for the very same words by their spelling, with capitals first. If the words to strike appear twice in their paragraph, with all the punctuation that's quoted, the sheet says which is meant.
- A sheet with amendments says "The clerk puts forward these amendments to the draft minutes.", and nothing of how they're voted on.
- A sheet of over 2 MB, counting the sentences that it quotes, is refused when it's issued. So is an approval, a recall or "Carry the rest" if the amendments, names and results come to that much.
- Recalling a sheet takes back the answers that residents were given, and lets requests in again if their last day hasn't passed. The page first says how many results and floor amendments it will discard.
- The sheet's public page always lists every edition, oldest first, with its day of issue and any day of recall. A recalled edition's wordings aren't public.

### Floor amendments
- The clerk enters up to 50 on her votes screen, even if the sheet is empty. They're numbered F1, F2 and so on, in the order entered.
- Their words and wording follow the same rules as a recommendation's. The same wording for the same words as another amendment is refused, with that one's number.
- The mover and seconder have up to 100 characters each, can't be blank, and must differ, ignoring case and spaces around them. A run of spaces in a name counts as one.
- She can correct or remove one. Changing what it strikes or inserts clears its result. After a removal the later ones move up, with their results.

### Results and approval
- An amendment is carried, lost or not put. Each result is saved as it's entered, other clerks see it, and it can be changed or cleared. Approval needs one for every amendment.
- Carried and lost may have a count of for, against and abstaining: all three, each from 0 to 99, with at least one vote for or against. More for than against is carried, and fewer is lost. A tie may be either, and if carried is shown as "on the chair's casting vote". Pressing another result keeps the count only if that still fits.
- "Carry the rest" records as carried every amendment that has no result, after a question that lists their numbers. One count may be given, which is saved with each. It's disabled when no amendment lacks a result.
- On the votes screen "Count" stays on a line with "Clear", and "Correct" with "Remove", down to 360 pixels wide.
- After approval the sheet's page, printed or not, gives each count, and any floor amendments under "Moved from the floor". The approved minutes, their margin and the totals in the list of meetings include those amendments.

### Rivals
- Amendments that share a word are rivals, and those on neighbouring words aren't. Rivals may both be proposed, and each says that it can't carry with the other. The votes screen names every rival, but on the public page the sheet's own amendments name just those that they were issued with.
- An entry that would leave two rivals carried is refused, with the rival's number. "Carry the rest" never leaves them out to carry the others: its question names the first such pair, and can't be confirmed. A rival that was lost or not put stops nothing.

### Out-of-date screens
- An entry on one amendment is refused if that has been corrected or removed since the screen showed it, or its sheet replaced. So is one that would replace or clear a result that the screen hadn't shown.
- "Carry the rest", approval and a recall are refused if any amendment, name, result or count differs from when their question opened. Something that was changed and then put back doesn't differ.

### The samples
- The sample meetings can be loaded only while nothing has been published, and they then stay, like any other record. Each is dated as published the day after its meeting, with any sheet issued the day after requests closed.

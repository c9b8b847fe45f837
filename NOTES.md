# Notes

## Open questions
There are none.

## Rules that must always hold
Who may see and do what:

- **A visitor,** or a councillor, reads published drafts, issued amendment sheets and approved minutes, with no account.
- **A resident** also sends and withdraws their own requests, and sees what came of them. Anyone who confirms an email address is a resident.
- **The clerk** also prepares and publishes drafts, reads every request, keeps notes, recommends or declines, issues the sheet, and records floor amendments and the votes. Nobody else does.
- **An admin** is a clerk who also gives out roles.

The record:

1. A published draft is never altered or taken down.
2. The approved minutes are the published draft plus exactly the amendments that carried, from the sheet or the floor.
3. Approved minutes are closed. Their words, votes and dates never change.
4. Two amendments that touch the same words never both carry, wherever they came from.
5. The votes that are approved are on the sheet as it was issued and on the floor amendments, with one result for each amendment.
6. Nobody sends or withdraws a request in someone else's name, and nobody rewords one. The only exception is loading the samples, whose residents are invented.
7. No request is sent or withdrawn while the sheet is out, or after approval.
8. No sheet is issued while a request is unanswered.
9. A sheet has exactly the recommended wordings, each once, and states each as it would be applied. They change only with a new edition.
10. Every saved passage lies in its draft, and a request that was taken up has a recommended wording.

Privacy:

11. A resident sees all of their own requests and outcomes, and nobody else's.
12. Who asked for anything never goes public.
13. Nobody but the clerk sees a draft before it's published, or a ruling before the sheet is issued.
14. The clerk's notes never reach a public page or a resident, and a sheet's order says nothing of who asked.
15. A requester's address never reaches a public page or another resident.

Dates:

16. No minutes are dated as closed to requests, or as approved, before the day that their draft is shown as published.
17. A day of publication, issue or recall is the day that it happened, the samples apart, and is never changed or dropped afterwards.

The night of the vote:

18. No result, saved or approved, contradicts its count.
19. Only the clerk sees results and floor amendments until approval. They never alter the issued sheet's wordings, numbers or edition.
20. Results and floor amendments change only from the day of the vote, while a sheet is out, and none outlasts its sheet's recall.
21. An entry from an out-of-date screen never lands on a different amendment, and what's approved is just what the clerk's screen showed.
22. Nothing public links a floor amendment to a request.
23. "Carry the rest" never changes a result that's already saved.
24. It records every amendment that its question listed, or none of them, and never any other.

What the page says:

25. An address is always shown as it was confirmed, whatever anyone's name is.
26. A resident is told that an amendment has their wording exactly when it strikes the very words that they chose, and inserts what they asked for.

## Other rules that a user would notice
- The clerk types up to 100,000 characters. A line such as "4. The duck pond" begins an item, items are numbered in rising order, and every other line is a paragraph.
- A word is whatever lies between spaces, with its punctuation. Invisible marks that set the direction of text are dropped. A request or an amendment covers a run of words in one paragraph or heading.
- A first tap chooses one word, and a second takes in everything between. Words never count as a first tap if a form opened on them, "Use this wording" or "Use again" chose them, or they've just been recommended.
- On the longest minutes, each click or key shows within half a second, and the whole draft is on the page, to search and to print. README.md says where that still falls short.
- An empty replacement strikes the words. To add words, choose a neighbouring word and keep it in the replacement. A replacement that changes nothing is refused.
- Requests are taken to the end of their last day, by the town's clock (Europe/London). One can be withdrawn until the sheet is issued.
- A resident can't have two requests on the same words, or more than 25 on one set of minutes.
- The margin gathers everything that touches the same sentence, and its waiting requests start ticked. If the clerk chooses words herself, only the requests about those words do.
- Other people's changes reach an open margin within about two seconds.
- Wherever the clerk reads a request with its sender's name, she sees their confirmed email address too. If there's none, as for the samples' residents, it says so.
- On People each address has a line of its own, under the name.
- Nothing in a name changes how the text beside it reads, whether it's a resident's, a mover's or a committee's. Names are shown without their invisible direction marks, however they were saved, and may be in any script.
- A request has one answer at a time, which the clerk can reopen. A wording answers only requests about its own paragraph, and taking it back reopens them.
- A resident reads an answer that isn't their own wording as "a different wording" if it touches the words that they chose, and otherwise as "a change to other words". Both show the amendment, and which appearance it strikes if the sheet says so.
- The clerk may recommend a correction that nobody asked for. A recommendation stays if the requests behind it are withdrawn.
- A wording may name someone who asked, since minutes do name people. If it has any part of the name of someone with a request on those minutes, the clerk is warned as she writes it and again on the sheet's preview.
- A reason for declining gets the same warning, in both places, and it stops nothing. It leaves out a person whose own requests are the only ones that the reason answers. Two accounts with one name are two people, and there's no warning while nothing is ticked.
- Recommending the same wording for the same words twice makes one amendment.
- Rival wordings may both go on the sheet, which says that they can't both carry. Amendments to neighbouring words aren't rivals.
- Amendments are numbered in the order of the text, and wordings for the very same words by their spelling, with capitals first. If the words to strike appear twice in their paragraph, with all the punctuation that's quoted, the sheet says which is meant.
- The clerk may issue the sheet before the last day for requests, even on the day of publication. She's warned first that this ends them early.
- A sheet of over 2 MB, counting the sentences that it quotes, is refused as too large when it's issued. So is an approval, a recall or "Carry the rest" if the amendments, names and results come to that much.
- Recalling a sheet takes back the answers that residents were given, and lets requests in again if their last day hasn't passed. It discards the results and floor amendments, after the page has said how many of each, and is refused if they've changed since. The next sheet has a new edition number.
- The sheet's public page lists every edition, oldest first, with its day of issue and any day of recall, also while the sheet is recalled and after approval. A recalled edition's wordings aren't public.
- A sheet with amendments says "The clerk puts forward these amendments to the draft minutes.", and nothing of how they're voted on.
- The sheet, printed or not, gives its day of issue, and says so if that's after the day of the vote as it now stands.
- The clerk enters a floor amendment on her votes screen, even if the sheet is empty. Its words and wording follow the same rules as a recommendation's.
- Its mover and seconder have up to 100 characters each, can't be blank, and must differ, ignoring case and spaces around them. A run of spaces in a name counts as one. Both names and the wording get the name warning, as she types and beside the saved amendment, and it stops nothing.
- Floor amendments are numbered F1, F2 and so on, in the order entered, up to 50. The same wording for the same words as another amendment is refused, with that one's number.
- She can correct or remove one. Changing what it strikes or inserts clears its result. After a removal the later ones move up, with their results.
- Her votes screen names every rival of each amendment. On the public page, the sheet's own amendments name just the rivals that they were issued with.
- An amendment is carried, lost or not put. Each result is saved as it's entered, other clerks see it, and it can be changed or cleared. Marking one carried while a rival is carried is refused, with the rival's number.
- Carried and lost may have a count of for, against and abstaining: all three, each from 0 to 99, with at least one vote for or against. More for than against is carried, and fewer is lost. A tie may be either, and if carried is shown as "on the chair's casting vote".
- Pressing another result keeps the count if that still fits, as a tie does, and otherwise drops it.
- An entry is refused if its amendment has been corrected or removed since the screen showed it, or its sheet replaced. So is one that would replace or clear a result that the screen hadn't shown.
- "Carry the rest" records as carried every amendment that has no result, from the sheet or the floor, after a question that lists their numbers. One count may be given, which is saved with each. They're then ordinary results, and the minutes still have to be approved. It's disabled when no amendment lacks a result.
- It's refused, and the clerk is told to look again, if any amendment, name, result or count differs from when the question opened. Something that was changed and then put back doesn't differ.
- It's also refused if it would carry two rivals, or the rival of one that has carried. It never leaves them out to carry the others. The question names the first such pair, and can't be confirmed. A rival that was lost or not put stops nothing.
- On the votes screen "Count" stays on a line with "Clear", and "Correct" with "Remove", down to 360 pixels wide.
- Approval needs a result for every amendment. It's refused if any amendment, name, result or count differs from what the screen showed when she pressed Approve.
- After approval the sheet's page, printed or not, gives each count, and any floor amendments under "Moved from the floor". The approved minutes, their margin and the totals in the list of meetings include them. Older minutes have no counts.
- After approval a resident is shown, beneath the clerk's answer, each floor amendment that carried and touches their request's words, even if they were declined. It says so if it has the very wording that they asked for, for the same words.
- Minutes can't be published before their meeting, or with a last day for requests that has passed.
- A draft's public page gives the day that it was published, by the town's clock.
- The last day for requests and the day of the vote can be moved until approval, even into the past. They stay in order: meeting, publication, last day, vote. Equal days are fine. A move that breaks the order is refused, with a message that gives the day of publication.
- If requests are open and a move would end them at once, the page asks the clerk first.
- Where older minutes were saved without a day of publication, issue or recall, none is shown. With no day of publication, their order is just meeting, last day, vote.
- Moving the vote needs no new edition. Moving it later keeps the results and floor amendments, which can't be changed or approved until the new day.
- Closing a request, a ruling, a floor amendment or a count with something typed in it asks first, unless that's by Cancel.
- The sample meetings can be loaded only while nothing has been published, and they then stay, like any other record. Each is dated as published the day after its meeting, with any sheet issued the day after requests closed.

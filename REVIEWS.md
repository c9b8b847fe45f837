# Reviews

## 8 January 2027, of 3ea71b1
Two bugs were found, both in the page. Nothing was found that changes the record wrongly, loses saved work or shows anyone what isn't theirs.

**What was tried,** on the built server and in Chromium:
- "Carry the rest" with bad counts, rivals, a second clerk's change, 40 three-way races, a repeat after a kill, no network, double clicks and taps, a held Enter, and 200 amendments at 360 pixels.
- A visitor and a resident on the clerk's calls, Back after signing out, and an invitation to an address that's taken.
- Emoji, Hebrew, markup and invisible characters, passages outside the draft, and the years 1 and 9999.
- Forms that are open through a reload or a restart, minutes that are published while another clerk edits them, the sheet as it's printed, the longest minutes with 200 requests, and 130 approved meetings.

### Bugs
**1. On long minutes, the page freezes for seconds at every click and key.**
- **Input:** publish "1. Geese" and then 1,600 lines of "Six geese chased the vicar across the green. Nobody was hurt." That's 99,208 characters, which is within the limit. As a resident, click "Six" and "vicar", press "Propose a correction", type "Nine" a key at a time, choose "I spoke", and send it.
- **Right:** each step answers at once, as it does on short minutes. Choosing words is how a resident uses the app, and NOTES.md allows minutes this long.
- **Seen:** each of the nine steps froze the page for 8 to 15 seconds, 85 in all. A click on a word took 8 seconds on the clerk's review screen, and 7 in "Add from the floor", which she uses while the meeting moves on. The request was saved correctly.

| Lines | Characters | One click on a word | The nine steps |
|-|-|-|-|
| 100 | 6,208 | 0.1 s | 0.9 s |
| 300 | 18,608 | 0.5 s | not timed |
| 800 | 49,608 | 2.4 s | 22 s |
| 1,600 | 99,208 | 8 s, and up to 19 s in another run | 85 s |

With longer paragraphs it's less, but still there. With 580 of 171 characters, a click took 3 seconds or more. Keys that are typed without a pause show in batches, so there 20 seconds of typing took 22 to 25. These times are from headless Chromium on 8 cores, and no phone was tried.

**2. Tapping the first and the last word chooses only the last, in a form that opens with one word chosen.**
- **Input:** 2.1 is "Six geese chased the vicar across the green.", and F1 is "common." for "green.". Press F1's "Correct". The form says "Select the words to strike, or tap the first and the last". Tap the first "the", then "vicar", and save.
- **Right:** F1 strikes "the vicar", as the form said it would.
- **Seen:** the first tap chose everything from "the" to "green.", and the second chose "vicar" alone. F1 was saved as striking only "vicar". The form's highlight does show that before she saves. The clerk's "Settle" dialog does the same when it opens on a request about one word.

### For the owner to decide
Each is a gap that README.md or NOTES.md names, or follows from a rule there. Each was tried.

1. **Withdrawing a request removes the warning about its sender's name, but not their wording.** Ann Ash asks for "Ann Ash counted nine", and the clerk recommends it. Ann withdraws, and isn't told that it may still be used. The preview's warning disappears, and the wording goes on the public sheet.
2. **The warning misses a name without its accents, and an address.** With a request from José Núñez, whose address is duckman@example.com, wordings with "Jose Nunez" and with that address were both issued unwarned.
3. **After "Carry the rest", the public sheet misdescribes the vote.** It says "each to be voted on separately", and gives the one count under each amendment, with nothing to say that they were taken together. One tie reads as several casting votes by the chair.
4. **"Carry the rest" accepts a change that was put back.** While the question is open, a second clerk marks 2 as lost and then clears it. Confirming carries 2, where the ticket says that any change refuses it. No saved result is overwritten.
5. **One pair of rivals with no result stops "Carry the rest" altogether.** That's the open question in NOTES.md, and it behaves as described there.
6. **A paragraph that begins with a number and a full stop becomes a heading.** In the last item, "2027. That was it." was published as item 2027, with the later paragraphs under it. Only reading it over would catch that, and a published draft can't be altered.
7. **An invisible character makes the same words count as different.** "Six" plus a zero-width space is accepted as a correction of "Six". "Pike" plus one can second "Pike".
8. **A sheet of over 2 MB is refused with only "the request is too large".** It took 25 one-word amendments to a single sentence of 95,000 characters, so it's unlikely in real minutes.

## 8 January 2027, a second review, of baedbfa
Two more bugs were found, both in what the page shows. Nothing was found that changes the record wrongly or loses saved work. No code has changed since the review above, so its two bugs are still open.

**What was tried,** on the built server and in Chromium, where that review hadn't looked:
- The People screen, odd names, joining at an invited address, and a clerk who is demoted or a resident who is disabled with a page open.
- A session that ends under an open form, and then the same person or another signing in.
- Data saved by the release at 28e8d74, which opened intact and went on to approval. That release then refused the newer data, and this one refused a data file that was cut short.
- The votes screen on a slow connection, presses queued while offline, a 45-second outage under a floor amendment, and oddly typed counts.
- Dragging backwards and across paragraphs, repeated words and sentences, odd line endings, long item numbers and web addresses on a phone, and printing in dark mode.
- Two clerks editing one manuscript, leaving one unsaved, a wording that arrives while "Issue this sheet?" is open, and 300 requests from 60 residents.
- In scenes, pages left open over midnight, as requests close and as the day of the vote begins.

### Bugs
**1. A stranger can make the People screen show someone else's address as theirs, and so be made a clerk by mistake.**
- **Input:** Ed Brown joins as ed.brown@example.com. A stranger joins with the name "Ed Brown " followed by the invisible U+202E, and confirms their own address, moc.elpmaxe@nworb.de. The admin opens People to make Ed a clerk.
- **Right:** the stranger's row shows moc.elpmaxe@nworb.de. Anyone can choose any name, so the confirmed address is all that the admin has to go by.
- **Seen:** both rows read "Ed Brown (ed.brown@example.com)", and look the same. One press of "Make clerk" on the stranger's row, with no question, let them read Ann's request, name, address and explanation. Had Ed not joined yet, the stranger's would be the only such row.
- **Limits:** the admin has to press the button. The stranger needs a mailbox whose address, read backwards, is the one that they're imitating.

**2. A resident is told that their wording carried, when the sentence that they disputed is unchanged.**
- **Input:** 1.1 is "The motion was put. It was carried. The second was put. It was carried." Ann asks for "lost." in place of the first "carried.". The clerk answers her request with "lost." for the second "carried.", as she might if she thought that Ann had the wrong motion. The sheet is issued, the amendment carries, and the minutes are approved.
- **Right:** Ann is told that the clerk recommended something other than what she asked for, as she is for any other change of words or wording. Her request would have the first motion lost, and the amendment has the second lost.
- **Seen:** "My requests" says "The clerk recommended your wording as amendment 1.", first with "Going to a vote" and then with "Carried". The approved minutes still have the first motion carried. The sheet itself is right, and names the 2nd appearance.
- **Limits:** it takes the same sentence twice in one paragraph.

### For the owner to decide
1. **On a slow connection, the clerk's own entry is blamed on someone else.** With replies taking a second, she presses "Carried" and then "Count" 0.7 s later, and types 5, 2 and 0. Saving is refused with "Someone else has changed this amendment", and she has to cancel and type it again. "Carried" and then "Lost" leaves it carried, with a notice that the second press didn't go through. The refusals follow NOTES.md, but there was no other clerk. With replies taking 0.4 s, both worked.
2. **When a session ends, an open dialog is covered but not hidden.** With "Settle" open, the clerk changes her password elsewhere, and the tab shows only the sign-in form. A PDF printed from that tab looks the same, but its text has Ann's name, address and explanation. It takes someone at the clerk's own browser.
3. **A heading that's typed a little differently becomes a paragraph, with no warning.** "3.Finance", "5) Finance" and "6 Finance" are the forms that were tried, and "4." with its title on the next line. Their paragraphs are numbered under the item before, and so would be cited that way on the sheet. Only reading it over would catch that, and a published draft can't be altered.
4. **A long web address in the draft makes the "Settle" dialog scroll sideways on a phone.** At 360 pixels, the words to strike ran about 100 pixels past its edge. The resident's form and the margins wrap it.

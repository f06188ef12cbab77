# Reviews

## 2027-01-09, at commit 3b417ca

### What was tried
All of it ran on the built server, by its routes and in Chromium, at widths of 320 to 1,200 pixels.

- 300 random walks and 200 random searches in the page, on a street with numbers, letters, flats and named houses. Each agreed with an answer that was worked out separately.
- A stranger and a volunteer on the secretary's routes, malformed claims and reports, a report sent again after a kill and a restart, two people claiming one door at once, and two secretaries demoting each other at once.
- Some 35 odd pasted lists, house names with `&`, `#`, `%`, quotes and emoji, and dates up to the year 9999.
- Double clicks, Back, reloading, signing out, printing, removing a household while it's being edited, and closing and reopening a round.
- 4,000 households over 120 rounds, and one street of 9,999. Each screen of the first loaded in about a second or less, and the second's board took 0.3 s.

The server never miscounted a door, lost a saved change or let the wrong person in. Both bugs are in the page.

### Bugs
In both, Mill Lane has subscribers at 1, 3, 5, 17, 17A and 41, a round is open, and Ann has claimed all six.

**1. "Only some" forgets the doors that were tapped as skipped, and doesn't say so.**
- Input: Ann presses "Only some" and taps 17. The form says "from 1 to 41, except 17", with 5 doors. She looks at Streets and presses Back, or else she reloads. Then she presses "Send the report".
- Right answer: 17 is still excepted, or she's told that her taps were lost. A report covers its range "minus its exceptions", and the form invites her to tap them. An exception that she typed does come back after Back.
- What it did: the form came back filled in and ready to send, with Except empty, all 6 doors lit, and no notice. The report was saved as "Odd side of Mill Lane from 1 to 41". So 17 counts as delivered, and nobody will be sent there.
- A walk that's tapped out on the plain form is also lost in a reload with no notice, but that form comes back empty.

**2. For ten seconds after a report is saved, the page says that it may not have been.**
- Input: Ann presses "All delivered", or sends the form, and sees "Thank you. That's 6 doors reported." While that shows, she reloads or signs out.
- Right answer: the page reloads, or signs her out, with no warning, since the report is saved and nothing is waiting to be sent. Once the toast has gone, a reload does just that.
- What it did: the browser asked whether to leave, and the reloaded page said "Your last change may not have been saved before you left. Please check." Signing out said "Please keep this page open while your changes are sent", and left her signed in for some eight seconds, until the toast's time was up.

### For the owner to decide
Each of these was seen, and follows from a rule or a limit that README.md or NOTES.md gives, or from a gap in one.

1. **Should a pasted list's new streets need a tick, as its notes and house names do?** With both boxes off, `65 Mill Lane Mrs Ash, Side gate`, which lacks a comma, and `67, Mr Oak, Dog`, which lacks a street, were accepted. Volunteers then saw streets called "Mill Lane Mrs Ash" and "Mr Oak". The preview did list both as new streets, but NOTES.md says that a volunteer never sees a subscriber's name.
2. **Is the preview enough once the box for notes is ticked?** An address with one more part puts the subscriber's name in the note. `1 Rose Cottages, Mill Lane, Mrs Ash` and `71 Mill Lane, Little Snoring, Mrs Ash` each saved the note "Mrs Ash". With the box for house names ticked, a spreadsheet's heading row also becomes a household.
3. **Should a search see past brackets, slashes and quotation marks?** `birch` doesn't find Mr & Mrs Ash/Birch, `rear` doesn't find Old Bakery (rear), and `beware` doesn't find the note `“Beware” of the dog`. Nor does `zoe` find Zoë. The page says "No door matches", so the secretary may tell a caller that they don't subscribe.
4. **Should a list that gives one door to two people be refused?** `83 Mill Lane, Mr Oak` and `83 Mill Lane, Ms Yew` were both in the preview, and only Mr Oak was saved. The toast counted Ms Yew as "already listed", without naming her. If her number was a slip, she never gets a newsletter.
5. **Should a name be allowed to turn its own letters round?** Bo renamed himself to U+202E followed by `nnA`, and his report showed as "delivered by Ann", exactly as hers did. `Ann.` and `The secretary.` were accepted too.
6. **Should a tap on an unplaced house take in the rest of the street?** On both sides, tapping 3 and then The Forge, which has no place, ticked every door from 3 to the street's end. The form lists them, but The Forge may really be next door to 3.
7. **Should a volunteer be able to search by name?** This is the open question in NOTES.md. It's right to refuse, if names are to stay private.

## 2027-01-09, second review, at commit 5f1ba88
The code hasn't changed since the review above, so its bugs and questions still stand. This one looked where that one didn't.

### What was tried
All of it ran on the built server, by its routes and in Chromium.

- Changes under an open screen: a house that moves, two secretaries editing or removing one household, a household that's replaced, a round that's closed and another opened, and an account that's demoted or disabled.
- Sending a report and pressing Undo with no signal, jumping through the browser's history, and a second person signing in on the same browser.
- A mail relay on this machine that refused an address, hung on another, and was down until after a restart. Every mail that the relay would take arrived, and its link worked.
- Inviting someone twice, old links, and restarting with ADMIN_EMAIL set to a demoted, disabled, invited or volunteer's address. Nobody gained a role that way.
- Each data file cut short, emptied, deleted or changed by one bit, and two servers on one folder. The server kept everything, or refused to start, or said in its log that it had dropped the journal's end.
- 36 more pasted lists, mostly spreadsheets' rows, and one of 4,000 lines and 800 KB, whose preview took a second.

Not tried: a relay with TLS or a login, and `stet deploy docker` and its backup, which this machine's toolchain lacks.

The server never lost a saved change or let the wrong person in. All three bugs are in the page.

### Bugs

**1. If a house is placed while "Only some" is open, the form takes in other people's doors, with no warning.**
- Input: Mill Lane has 1 to 20, and The Forge, Old Barn and Rose Cottage, added in that order with no place. Bo has claimed the even side from 2 to 16. Ann claims the three named houses, presses "Only some" and taps Old Barn. The form says "That's 2 doors". The secretary places The Forge after 1, and then Ann presses "Send the report".
- Right answer: the report covers The Forge and Rose Cottage, or else Ann is stopped or warned, as she is about a newcomer. NOTES.md says that "Only some" works "even after one of its houses has been moved", and leaves out "everyone else's" doors. It does so if the form is opened after the move.
- What it did: the drawing and the list of doors grew to 21, while her ends, her exception and the form's heading stayed the same, and no notice appeared. The report was saved for all 21. So 2 to 20 count as delivered, nobody will be sent there, and Bo's claim is no longer listed.
- Moving a placed house does it too. Ann's form for Rose Cottage (after 3), 5 and 7 became 7 to 19 and Rose Cottage once that was placed after 19, and a reload left it so.

**2. Changing "What kind of door?" raises a false alarm, which covers the Add button.**
- Input: in "Add a household", at 390 by 800 or 1,366 by 650 pixels, the secretary types the number 9 and a name, chooses "A flat", and types `Flat 2`. She then chooses "A house with only a name", types its name, and presses Add.
- Right answer: the house is added, with no warning, since she chose to change the fields and hasn't asked to save anything yet.
- What it did: a notice said "This page has changed, and your text may not have been saved", and quoted 9 and Flat 2. It lay over Add, so the press saved nothing. Each further change of kind that drops some typing adds another. On a taller screen the house is added, and the warning stays beside "Added to the list."

**3. Going back to one report form from another keeps the wrong street.**
- Input: Ann has claims on Mill Lane and Church Row. She presses "Only some" for Mill Lane and types an exception, goes to Round, and presses "Only some" for Church Row. She then goes back two pages at once, as from the Back button's menu.
- Right answer: the form for Mill Lane, which is what the page's address now asks for.
- What it did: the form stayed on Church Row, with all its doors lit and ready to send. A notice quoted her exception for Mill Lane. Streets' "Report a walk" links do the same.

The first review's bug 1 loses the side's buttons too. Bo pressed "Only some" for the even side from 2 to 16, pressed "Both sides", went to Streets and pressed Back. The form was on the even side again, with no notice.

### For the owner to decide
1. **Should Enter send a report that's half typed?** Ann typed 1 and 7 as the ends, and pressed Enter in "To number". All four doors were saved before she reached Except. The toast does offer Undo, but on a phone that key is easily taken for "next".
2. **Should the secretary be told when an invitation can't be delivered?** The relay refused one address for good. The invitation was accepted like any other, the person stayed "Invited", and only the server's log said that the mail had been given up.
3. **Should a pasted list take a spreadsheet that has a column for house names and another for numbers?** The row `Flat 2 | 9 | Mill Lane | Mrs Ash` is accepted. But a row with no house name is refused with "start with a house number", and one with no number with "give the street", although each has it.
4. **Should a pasted list take `9 Flat 2`, as the report form does?** With the box for notes ticked, `9 Flat 2, Mill Lane, Mrs Ash` added a street called "Flat 2", with the note "Mrs Ash" for every volunteer. This is another way into the first review's questions 1 and 2.

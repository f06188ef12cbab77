# Reviews

## 2027-01-09, at commit 3b417ca

### What was tried
All of it ran on the built server, by its routes and in Chromium, at widths of 320 to 1,200 pixels.

- 300 random walks and 200 random searches in the page, on a street with numbers, letters, flats and named houses. Each agreed with an answer that was worked out separately.
- A stranger and a volunteer on the secretary's routes, malformed claims and reports, a report sent again after a kill and a restart, two people claiming one door at once, and two secretaries demoting each other at once.
- Some 35 odd pasted lists, house names with `&`, `#`, `%`, quotes and emoji, and dates up to the year 9999.
- Double clicks, Back, reloading, signing out, printing, removing a household while it's being edited, and closing and reopening a round.
- 4,000 households over 120 rounds, and one street of 9,999. Each screen of the first loaded in about a second or less, and the second's board took 0.3 s.

The server never miscounted a door, lost a saved change or let the wrong person in. Both bugs are in the page.

### Bugs
In both, Mill Lane has subscribers at 1, 3, 5, 17, 17A and 41, a round is open, and Ann has claimed all six.

**1. "Only some" forgets the doors that were tapped as skipped, and doesn't say so.**
- Input: Ann presses "Only some" and taps 17. The form says "from 1 to 41, except 17", with 5 doors. She looks at Streets and presses Back, or else she reloads. Then she presses "Send the report".
- Right answer: 17 is still excepted, or she's told that her taps were lost. A report covers its range "minus its exceptions", and the form invites her to tap them. An exception that she typed does come back after Back.
- What it did: the form came back filled in and ready to send, with Except empty, all 6 doors lit, and no notice. The report was saved as "Odd side of Mill Lane from 1 to 41". So 17 counts as delivered, and nobody will be sent there.
- A walk that's tapped out on the plain form is also lost in a reload with no notice, but that form comes back empty.

**2. For ten seconds after a report is saved, the page says that it may not have been.**
- Input: Ann presses "All delivered", or sends the form, and sees "Thank you. That's 6 doors reported." While that shows, she reloads or signs out.
- Right answer: the page reloads, or signs her out, with no warning, since the report is saved and nothing is waiting to be sent. Once the toast has gone, a reload does just that.
- What it did: the browser asked whether to leave, and the reloaded page said "Your last change may not have been saved before you left. Please check." Signing out said "Please keep this page open while your changes are sent", and left her signed in for some eight seconds, until the toast's time was up.

### For the owner to decide
Each of these was seen, and follows from a rule or a limit that README.md or NOTES.md gives, or from a gap in one.

1. **Should a pasted list's new streets need a tick, as its notes and house names do?** With both boxes off, `65 Mill Lane Mrs Ash, Side gate`, which lacks a comma, and `67, Mr Oak, Dog`, which lacks a street, were accepted. Volunteers then saw streets called "Mill Lane Mrs Ash" and "Mr Oak". The preview did list both as new streets, but NOTES.md says that a volunteer never sees a subscriber's name.
2. **Is the preview enough once the box for notes is ticked?** An address with one more part puts the subscriber's name in the note. `1 Rose Cottages, Mill Lane, Mrs Ash` and `71 Mill Lane, Little Snoring, Mrs Ash` each saved the note "Mrs Ash". With the box for house names ticked, a spreadsheet's heading row also becomes a household.
3. **Should a search see past brackets, slashes and quotation marks?** `birch` doesn't find Mr & Mrs Ash/Birch, `rear` doesn't find Old Bakery (rear), and `beware` doesn't find the note `“Beware” of the dog`. Nor does `zoe` find Zoë. The page says "No door matches", so the secretary may tell a caller that they don't subscribe.
4. **Should a list that gives one door to two people be refused?** `83 Mill Lane, Mr Oak` and `83 Mill Lane, Ms Yew` were both in the preview, and only Mr Oak was saved. The toast counted Ms Yew as "already listed", without naming her. If her number was a slip, she never gets a newsletter.
5. **Should a name be allowed to turn its own letters round?** Bo renamed himself to U+202E followed by `nnA`, and his report showed as "delivered by Ann", exactly as hers did. `Ann.` and `The secretary.` were accepted too.
6. **Should a tap on an unplaced house take in the rest of the street?** On both sides, tapping 3 and then The Forge, which has no place, ticked every door from 3 to the street's end. The form lists them, but The Forge may really be next door to 3.
7. **Should a volunteer be able to search by name?** This is the open question in NOTES.md. It's right to refuse, if names are to stay private.

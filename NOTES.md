# Notes

## Open questions
There are none. The reviews' questions in REVIEWS.md are settled as this file and README.md describe the app.

## Rules that always hold

### Who may see and do what
- A visitor sees nothing but the forms for signing in. Nobody joins without the secretary's invitation.
- A volunteer sees the open round: its doors, their notes, and everyone's reports and claims.
- A volunteer never sees a subscriber's name, or anyone's email address. Nor does a subscriber's name change what a volunteer's search finds, so only a secretary finds a door by one.
- Nothing in a pasted list becomes a note for volunteers unless the secretary has said that the list has notes.
- Nothing in a pasted list becomes a flat's label or a house's name unless the secretary has said that the list has them.
- Only a secretary changes the addresses or a house's place, opens or closes a round, looks at a closed one, or manages accounts. A secretary can also do all that a volunteer can.
- Nobody reports or claims under someone else's account.
- No change gives an account a name that another account has, even an invited or disabled one. Names are the same if they differ only in case, spacing or invisible characters, so Jo Ann is Joann.
- Only its author or a secretary can withdraw a report. Only its holder or a secretary can release a claim.

### Reports
- A report covers only subscribers within its range and on its stated side, minus its exceptions. It covers all of those, flats and named houses included.
- A report never covers a household that was added after it, even if another at the same door was reported and has left since.
- Overlapping reports count a door once.
- Withdrawing a report leaves every other report's deliveries intact.
- A report is never edited or erased. It can only be withdrawn.
- A report form never loses or changes its author's choices, or the doors that they cover, without telling her.

### Stretches and claims
- Every missed door that nobody has claimed is in exactly one stretch, and no other door is in any.
- Two volunteers can't hold claims on the same door, and nobody can take over another's claim.
- Nobody can claim a door that has had its newsletter.
- Every saved claim is in the open round, and on a subscriber's door.

### Rounds and addresses
- At most one round is open, and only that one takes reports, withdrawals and claims.
- A round closes with exactly the addresses of that moment, and their streets stay listed.
- A closed round's figures stay as they were, whatever happens to the addresses.
- Changing a house's place never changes whether it has had its newsletter, who has claimed it, or any closed round.
- No door and no street is listed twice. Two flats at one number can't share a label, nor two houses on one street a name.

### The page
- The page says that something may not have been saved only when that's so.

### Finding a door
- A door that's found is delivered, claimed or missed just as its street's drawing shows it.
- Searching changes nothing that's saved.

## Other rules that a user would notice
- A house number is from 1 to 9999, and may end in one letter.
- A flat has a number and a label, and a named house has only a name. Number 9 and each of its flats are separate doors.
- Labels and names start with a letter, have up to 40 characters and no comma, and are compared as street names are. Extra spaces in one are dropped.
- The secretary may place a named house after a number, such as 17 or 17A, which needn't subscribe, and may change or clear its place at any time. It's on that number's side, or on neither if it has no place. Addresses marks the unplaced houses.
- A street runs in this order: 17, the flats at 17, the houses after 17, 17A, and so on, with the unplaced houses last. Ties go in the order that the households were added.
- 41A comes after 41, so "3 to 41" doesn't include it. It does include 17A, and "except 17" doesn't leave that out.
- As an end or an exception, a number stands for itself and all its flats, but not for a house after it. `9 itself` means that door without its flats.
- A flat or a named house can be an end or an exception. It's typed as `9 Flat 2` or `Rose Cottage`, with commas between exceptions, and is refused if it doesn't subscribe. A list of plain numbers needs no commas.
- A label or a name that would read as something else, such as a flat called Itself or And 11, is typed in single quotes: `9 'Itself'`.
- A range takes in all that its ends stand for, and everything between them, on its side. So an unplaced house is covered only by a walk on both sides that has an unplaced house as an end.
- A tap means just the door that was tapped. Tapping one door of an excepted number takes back that door alone.
- A range can run either way, so 41 to 3 is the same as 3 to 41. A number at its end needn't be a subscriber's.
- Until a volunteer chooses a side, the form takes the side of its first end, or both if that's an unplaced house or the street is numbered in sequence. A first tap on an unplaced house takes both sides even if one was chosen, while typing its name leaves the chosen side. Once a walk has begun, a tap never changes its side. With no second end, a report is of all that the first stands for.
- Changing the report form's street clears its ends and exceptions. Its side stays as it was chosen.
- After Back, Forward or a reload, an unsent report form has that page's own street, side, ends, exceptions and remark, whether they were typed or tapped. They're kept in the page's address. A link opens a new form, and sending or canceling one leaves its page empty. A form that's still showing while the next screen loads is disabled.
- A report is refused if it covers no subscriber, or if an exception isn't on the walk, since either is probably a slip. A number is on the walk if any part of what it stands for is.
- Each of a report's exceptions is saved once, in door order. A report is refused if more than 100 different exceptions stand for no subscriber's door on that street. Reports that were saved before this rule stay as they are.
- There's no limit on the subscribers' doors that a report excepts, or on the number of reports.
- A report is refused if the households that it would cover are no longer the ones that its author was shown, even if a newcomer has only taken another's door. A house that has moved meanwhile only matters if it changes which those are, or takes an exception off the walk.
- If placing, moving or unplacing a house changes which doors an unsent walk covers, the form says that a house has moved, and which doors have come in or gone out. It can't be sent until its author accepts that or changes the walk, or the doors are as they were again. A remark, a stray comma, leaving or a reload changes nothing. The same goes for a change of the street's numbering, which can change a side that she hasn't chosen.
- A household that joins an unsent walk is only warned of as new, unless it's moved on to the walk or off it after the form has heard of it. If households on the walk stop subscribing, the form says how many, and can still be sent.
- The form calls a household new just if it was added after the round first opened, whatever the server's clock said. A round that was saved before this rule still goes by the clock.
- A stretch is on one side of one street, has at most 8 doors, and spans at most 40 house numbers. It ends only where the next missed door won't fit. On a street that's numbered in sequence, such as a green, it takes odd and even numbers together.
- Stretches follow the street's order. Each flat is one door, and a placed house counts as its number for the span. Unplaced houses make stretches of their own, of up to 8.
- "All delivered" and "Only some" work for every claim, even after one of its houses has been moved. The walk then runs from its first door to its last, on both sides if need be, except for everyone else's.
- A claim takes all of a stretch's doors or none.
- Anyone may report a door that someone else has claimed. If that report is withdrawn, the claim stands again, unless it has been released.
- A claimed door that's left out of a report stays claimed, until it's delivered or given back.
- A claim never runs out, since its holder may be out walking it. Everyone sees how old it is, and the secretary can release it.
- Closing a round releases all claims. Disabling an account releases that person's, and keeps their reports.
- A round can't be given a date that has passed in every time zone, but stays open after its date until the secretary closes it.
- The latest round can be reopened, and then follows today's addresses. Reopen asks first, and says how many households have joined and left since it closed. One that replaced another at the same door counts as one of each, and one that joined and left again isn't counted. Nor is a house that has only changed its place. If those counts change before the secretary accepts, the round stays closed.
- Changing the kind of door in "Add a household" keeps the subscriber's name and the note, and the number if the new kind has one. The other fields are emptied, with no notice.
- A household's address can't be edited, and that includes its label or its name. If it moves, remove it and add the new address.
- Someone who subscribes during a round is missed until they're reported. So to correct a name, edit the household: one that's removed and added again counts as new.
- Two street names are the same street when they differ only in case, spacing, apostrophes, full stops, commas, hyphens or invisible characters. So St. Mary’s Close is St Marys Close. But "Mill Ln" isn't Mill Lane, and Greenway isn't Green Way. Twins that were saved before this rule stay, until the secretary moves their households or renames one.
- A street can be removed only if it has no subscribers and no round mentions it.
- A pasted list of addresses is added whole or not at all. Addresses that are already listed are left as they are, so a house keeps its place.
- A pasted list takes `Flat 2, 9 Mill Lane, Mr Oak`, `Rose Cottage, Mill Lane, Mrs Ash` and `Rose Cottage (after 17), Mill Lane, Mrs Ash`. `Rose Cottage, 9 Mill Lane` is a flat at 9. In a spreadsheet's row, such an address may be one cell or two. The preview shows each label, name and place.
- The box that says that a pasted list has house names or flats is off whenever the dialog opens. While it's off, a list with a line that starts with a letter is refused, even if that address is already listed.
- In a pasted list, each household is on one line. A line with tabs is a spreadsheet's row. In any other, plain or curly quotes keep a comma inside a name or a note.
- The box that says that a pasted list has notes is off whenever the dialog opens. While it's off, a list with anything in the cell after a name is refused, even if that address is already listed. The refusal names the first line with this or any other mistake.
- Above its households, a pasted list's preview names each street that it will add, once and as it's first spelled, with its number of households. A door that's in the list twice counts once. If no street is new, it says so.
- A pasted list adds the streets that are new, but is refused if one's name starts like the rest of a house number, as in "17 A Mill Lane" or "17 & 19 Mill Lane". A street that's really called so, such as Y Maes, has to be added first.
- While a round is open, Streets has a box called "Find a door". It looks in each door's address and its note, and for a secretary in its subscriber's name too. The address is the number, the label or the house's name, and the street, but not a house's place.
- A door is found if each typed word is the start of one of its words, in any order. A typed word that begins with a digit has to be a whole word, so 17 finds neither 170 nor 17A.
- A search ignores case, spacing and apostrophes, so `obrien` finds O'Brien, but accents count. Every other punctuation mark or symbol separates words as a space does, in what's typed too. So `birch` finds Ash/Birch, and `flat-2` finds Flat 2.
- The results follow the typing and the round, and take the drawings' place. Each has the door's full address, its note, how it stands and by whom, but never a subscriber's name. They're in the order of Streets. The first 50 are shown, with how many more there are, or else the page says that no door matches.
- A volunteer's results say that only the secretary can search by name. If a secretary's page can't fetch the names, it says so, and searches the addresses and notes.
- With no word in the box, Streets has its drawings, and prints without the box. The figures at its top are always the whole round's.
- What's typed in the box is kept neither in the page's address nor on the device, since it may be a subscriber's name.
- The toast that thanks a volunteer offers Undo for ten seconds. A reload or signing out ends the offer, with no warning, and the report can still be withdrawn under Reports.
- On a phone, labels and names can be read in full wherever a door is drawn, and toasts leave the bottom navigation clear.
- The sample village can only be loaded into an empty address book.
- People may respell their own name, and an address can be invited again under the name that it has. A withdrawn invitation frees its name.
- Accounts that were saved with the same name both work, and each can respell it. Once one has taken another name, it can't go back.
- A secretary that ADMIN_EMAIL adds is never refused for their name. They get the first free one of "The secretary", "The secretary 2", "The secretary 3" and so on.

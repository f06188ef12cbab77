# Notes

## Rules that always hold
- Nobody joins without a secretary's invitation, and a visitor sees nothing but the forms for signing in.
- A volunteer sees the open round, with its doors, their notes, and everyone's reports and claims. They never see a subscriber's name or anyone's email address, and a subscriber's name never changes what their search finds.
- Nothing in a pasted list becomes a note, a flat's label or a house's name unless the secretary has said that the list has those.
- Only a secretary changes the addresses, opens or closes a round, looks at a closed one, or manages accounts. A secretary can also do all that a volunteer can.
- Nobody reports or claims under someone else's account. Only a report's author or a claim's holder, or else a secretary, can take it back.
- No change gives an account a name that another has, even an invited or disabled one.
- No door and no street is listed twice, under any spelling.
- A report covers exactly the subscribers within its range and on its stated side, minus its exceptions. It never covers a household that was added after it, even at a door that had another.
- A report is never edited or erased, but only withdrawn. Overlapping reports count a door once, and withdrawing one leaves the others' deliveries intact.
- Every missed door that nobody has claimed is in exactly one stretch, and no other door is in any.
- Two volunteers can't hold claims on the same door, nobody can take over another's claim, and nobody can claim a door that has had its newsletter. Every saved claim is in the open round, and on a subscriber's door.
- At most one round is open, and only that one takes reports, withdrawals and claims.
- A round closes with exactly the addresses of that moment. Its streets stay listed, and its figures stay as they were, whatever happens to the addresses.
- Changing a house's place never changes whether it has had its newsletter, who has claimed it, or any closed round.
- A report form never loses or changes its author's choices, or the doors that they cover, without telling her.
- The page says that something may not have been saved only when that's so.
- A search changes nothing that's saved, and a door that it finds is delivered, claimed or missed just as its street's drawing shows it.

## Other rules that a user would notice

### Addresses
- **Doors.** A house number is from 1 to 9999, and may end in one letter. A flat has a number and a label, and is a separate door from its number. A named house has only a name. A label or a name starts with a letter, has up to 40 characters and no comma, and loses any extra spaces.
- **Places.** The secretary may place a named house after any number, such as 17A, even one that doesn't subscribe, and may change or clear that at any time. The house is then on that number's side. Addresses marks the unplaced houses. Flats or houses that tie go in the order that they were added, and 17A comes after all of 17's.
- **Spellings.** Two streets, labels or house names are the same if they differ only in case, spacing, apostrophes, full stops, commas, hyphens or invisible characters. So St. Mary’s Close is St Marys Close, but Greenway isn't Green Way.
- **Changes.** A household's address can't be edited, so one that moves is removed and added again, and then counts as new. A street can be removed only if it has no subscribers and no round mentions it. The sample village loads only into an empty address book.
- **"Add a household".** Changing the kind of door keeps the subscriber's name and the note, and the number if the new kind has one. The other fields are emptied, with no notice.
- **Writing a pasted list.** Each household is on one line, as in `Flat 2, 9 Mill Lane, Mr Oak`, `Rose Cottage, Mill Lane, Mrs Ash` or `Rose Cottage (after 17), Mill Lane, Mrs Ash`. `Rose Cottage, 9 Mill Lane` is a flat at 9. A line with tabs is a spreadsheet's row, where such an address may be one cell or two. In any other line, plain or curly quotes keep a comma inside a name or a note.
- **Adding a pasted list.** It's added whole or not at all, and a refusal names the first line with a mistake. The boxes for notes and for house names and flats are off whenever the dialog opens, and a line that needs one is a mistake even if its door is already listed. A new street is refused if it starts like the rest of a number, as in "17 A Mill Lane" or "17 & 19 Mill Lane", so one such as Y Maes has to be added first. The preview names each new street once, as it's first spelled and with its number of different doors, or says that there's none. It then shows each label, name and place.

### Reports
- **Ranges.** A range runs either way, and takes in all that its ends stand for and everything between them, on its side. With no second end, it's all that the first stands for. A number at an end needn't subscribe. "3 to 41" has 17A but not 41A, and an unplaced house is covered only by a walk on both sides that has one as an end.
- **Ends and exceptions.** `9` stands for its flats too, but not for 9A or a house after it, and `9 itself` for that door alone. A flat or a house is typed as `9 Flat 2` or `Rose Cottage`, and has to subscribe. One that would read as something else goes in single quotes, as in `9 'Itself'`. Exceptions need commas between them unless they're plain numbers, and are saved in door order.
- **Taps and sides.** A tap means just its door, even one of an excepted number's, and never changes the side of a walk that has begun. Until a side is chosen, the form takes that of its first end, or both if that's an unplaced house or the street is numbered in sequence. A first tap on an unplaced house takes both sides even if one was chosen, but typing its name doesn't.
- **Refusals.** A report is refused if it covers no subscriber, or if no part of an exception is on the walk. It's also refused if the households that it would cover aren't the ones that its author was shown, even if a newcomer has only taken another's door. A house that has only moved along the walk doesn't matter.
- **An unsent form.** Back, Forward and a reload bring back each page's own form, whether it was typed or tapped. A link opens a new one, and sending or canceling leaves its page empty. Changing the street clears the ends and the exceptions, and keeps a chosen side and the remark. The form is disabled while the next screen loads.
- **Changes under a form.** If a house's place or the street's numbering changes a walk's doors, the form says so, and names those that have come in or gone out. It can't be sent until its author accepts that or changes the walk, or the doors are as they were again. A remark, a stray comma, leaving or a reload doesn't count. The form says how many of its households have stopped subscribing, and can still be sent.
- **Newcomers.** The form calls a household new just if it was added after the round first opened. The clock decides that only for a round from an earlier release. One that joins an unsent walk gets just that warning, unless it's moved on to the walk or off it after the form has heard of it.
- **Undo.** The toast that thanks a volunteer offers Undo for ten seconds. A reload or signing out ends the offer with no warning, and the report can still be withdrawn under Reports.

### Claims and rounds
- **Claiming.** A claim takes all of a stretch's doors or none, and each flat is one door. On a street that's numbered in sequence, a stretch takes odd and even numbers together. "All delivered" and "Only some" work even after one of the claim's houses has moved. The walk then runs from its first door to its last, on both sides if need be, except for everyone else's.
- **How long a claim lasts.** It never runs out, and everyone sees how old it is. Anyone may report a claimed door, and the claim stands again if that report is withdrawn, unless it has been released. A door that's left out of a report stays claimed. Disabling an account releases its claims, and keeps its reports.
- **A round's date.** It can't be set to a day that has passed in every time zone. The round stays open after it, until the secretary closes it.
- **Reopening.** The latest round can be reopened, and then follows today's addresses. Reopen asks first, and says how many households have joined and left since it closed. A replacement at the same door counts as one of each, while one that joined and left again, or only changed its place, isn't counted. If the counts change before the secretary accepts, the round stays closed.

### Finding a door
- **What's searched.** While a round is open, "Find a door" looks in each door's number, label or name, street and note, but not in a house's place. The words may be in any order. Case and apostrophes are ignored, and any other punctuation mark or symbol separates words as a space does. So `obrien` finds O'Brien, `birch` finds Ash/Birch, and `flat-2` finds Flat 2.
- **What's shown.** The results follow the typing and the round, and take the drawings' place under the whole round's figures. Each has its full address, its note, and how it stands and by whom, but never a subscriber's name. The page says if no door matches. It tells a volunteer that only the secretary can search by name, and a secretary if it couldn't fetch the names and has searched without them.
- **The box.** What's typed in it is kept neither in the page's address nor on the device. With no word in it, Streets has its drawings, and prints without the box.

### People and phones
- **People's names.** Two are the same if they differ only in case, spacing or invisible characters, so Jo Ann is Joann. People may respell their own, but an earlier release's twin who takes another name can't go back. An address can be invited again under the name that it has, and a withdrawn invitation frees its name.
- **On a phone,** labels and names can be read in full wherever a door is drawn, and toasts leave the bottom navigation clear.

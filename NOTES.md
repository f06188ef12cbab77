# Notes

## Open questions
The brief doesn't settle these. Each says what the app does today.

- **What about a house with a name and no number?** A range needs numbers. The secretary lists it under its neighbour's number with a letter, and puts its name in the note for volunteers.
- **Is Jo Ann the same name as Joann?** Yes. Names that differ only in spacing are the same, and a space can be too thin to see, so none counts. Streets differ here, since Greenway isn't Green Way.

## Rules that always hold

### Who may see and do what
- A visitor sees nothing but the forms for signing in. Nobody joins without the secretary's invitation.
- A volunteer sees the open round: its doors, their notes, and everyone's reports and claims.
- A volunteer never sees a subscriber's name, or anyone's email address.
- Nothing in a pasted list becomes a note for volunteers unless the secretary has said that the list has notes.
- Only a secretary changes the addresses, opens or closes a round, looks at a closed one, or manages accounts. A secretary can also do all that a volunteer can.
- Nobody reports or claims under someone else's account.
- No change gives an account a name that another account has, even an invited or disabled one. Names are the same if they differ only in case, spacing or invisible characters.
- Only its author or a secretary can withdraw a report. Only its holder or a secretary can release a claim.

### Reports
- A report covers only subscribers within its range and on its stated side, minus its exceptions. It covers all of those.
- A report never covers a household that was added after it, even if another at the same door was reported and has left since.
- Overlapping reports count a door once.
- Withdrawing a report leaves every other report's deliveries intact.
- A report is never edited or erased. It can only be withdrawn.

### Stretches and claims
- Every missed door that nobody has claimed is in exactly one stretch, and no other door is in any.
- Two volunteers can't hold claims on the same door, and nobody can take over another's claim.
- Nobody can claim a door that has had its newsletter.
- Every saved claim is in the open round, and on a subscriber's door.

### Rounds and addresses
- At most one round is open, and only that one takes reports, withdrawals and claims.
- A round closes with exactly the addresses of that moment, and their streets stay listed.
- A closed round's figures stay as they were, whatever happens to the addresses.
- No door and no street is listed twice.

## Other rules that a user would notice
- A house number is from 1 to 9999, and may end in one letter.
- 41A comes after 41, so "3 to 41" doesn't include it. It does include 17A, and "except 17" leaves out only 17.
- A range can run either way, so 41 to 3 is the same as 3 to 41. Its ends needn't be subscribers.
- Until a volunteer chooses a side, the form takes the side of the first number, or both on a street that's numbered in sequence. Once a walk has begun, a tap never changes its side. With no second number, a report is of one door.
- A report is refused if it covers no subscriber, or if an exception isn't on the walk, since either is probably a slip.
- Each of a report's exceptions is saved once, in door order. A report is refused if more than 100 different exceptions aren't subscribers' doors on that street. Reports that were saved before this rule stay as they are.
- There's no limit on the subscribers' doors that a report excepts, or on the number of reports.
- A report is refused if the households that it would cover are no longer the ones that its author was shown, even if a newcomer has only taken another's door.
- The form calls a household new just if it was added after the round first opened, whatever the server's clock said. A round that was saved before this rule still goes by the clock.
- A stretch is on one side of one street, has at most 8 doors, and spans at most 40 house numbers. It ends only where the next missed door won't fit. On a street that's numbered in sequence, such as a green, it takes odd and even numbers together.
- A claim takes all of a stretch's doors or none.
- Anyone may report a door that someone else has claimed. If that report is withdrawn, the claim stands again, unless it has been released.
- A claimed door that's left out of a report stays claimed, until it's delivered or given back.
- A claim never runs out, since its holder may be out walking it. Everyone sees how old it is, and the secretary can release it.
- Closing a round releases all claims. Disabling an account releases that person's, and keeps their reports.
- A round can't be given a date that has passed in every time zone, but stays open after its date until the secretary closes it.
- The latest round can be reopened, and then follows today's addresses. Reopen asks first, and says how many households have joined and left since it closed. One that replaced another at the same door counts as one of each, and one that joined and left again isn't counted. If those counts change before the secretary accepts, the round stays closed.
- A household's address can't be edited. If it moves, remove it and add the new address.
- Someone who subscribes during a round is missed until they're reported. So to correct a name, edit the household: one that's removed and added again counts as new.
- Two street names are the same street when they differ only in case, spacing, apostrophes, full stops, commas, hyphens or invisible characters. So St. Mary’s Close is St Marys Close. But "Mill Ln" isn't Mill Lane, and Greenway isn't Green Way. Twins that were saved before this rule stay, until the secretary moves their households or renames one.
- A street can be removed only if it has no subscribers and no round mentions it.
- A pasted list of addresses is added whole or not at all. Addresses that are already listed are left as they are.
- In a pasted list, each household is on one line. A line with tabs is a spreadsheet's row. In any other, plain or curly quotes keep a comma inside a name or a note.
- The box that says that a pasted list has notes is off whenever the dialog opens. While it's off, a list with anything in the cell after a name is refused, even if that address is already listed. The refusal names the first line with this or any other mistake.
- Above its households, a pasted list's preview names each street that it will add, once and as it's first spelled, with its number of households. A door that's in the list twice counts once. If no street is new, it says so.
- A pasted list adds the streets that are new, but is refused if one's name starts like the rest of a house number, as in "17 A Mill Lane" or "17 & 19 Mill Lane". A street that's really called so, such as Y Maes, has to be added first.
- The sample village can only be loaded into an empty address book.
- People may respell their own name, and an address can be invited again under the name that it has. A withdrawn invitation frees its name.
- Accounts that were saved with the same name both work, and each can respell it. Once one has taken another name, it can't go back.
- A secretary that ADMIN_EMAIL adds is never refused for their name. They get the first free one of "The secretary", "The secretary 2", "The secretary 3" and so on.

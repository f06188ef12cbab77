# Every Door on the Street

This app is for a village society that delivers its newsletter by hand. The secretary keeps the addresses, and opens a round for each issue. Volunteers report as they walk, such as "the odd side of Mill Lane from 3 to 41, except 17". The app works out the exact doors that are still missed, and groups them into short stretches to claim for an evening stroll. A door may be a number, a flat or a named house.

## Try it
You need Stet, and Node 22.15 or later. Start the server from this folder.

    ADMIN_EMAIL=secretary@example.com ADMIN_PASSWORD=a-village-password stet run --watch

1. Open http://127.0.0.1:8081, and sign in with that address and that password. You're now the secretary.
2. Under Addresses, press "Load a sample village". It has 61 households.
3. Under Issues, name the issue Spring, choose any day from today on to deliver it by, and press "Open its round".
4. Under Round, press "Report a walk". Choose Mill Lane, press "Odd side", and type 3 in "From number", 41 in "To number" and 17 in "Except". The form says "That's 12 doors: 3, 5, 9, 11, 15, 17A, 21, 25, 29, 33, 37 and 41."
5. Press "Send the report". Round now shows 12 of 61 delivered. It offers what's left of Mill Lane as two stretches, with 17 and 45 on the odd side, and eight doors from 2 to 34 on the even.
6. Under Streets, Mill Lane says "Not delivered: 2, 4, 8, 12, 17, 18, 22, 28, 34 and 45". "Find a door", at the top, says how any one door stands.

Ctrl-C stops the server, which has saved all this in the folder data/. Remove that folder to start again, and paste your own list under Addresses.

Nobody joins without an invitation, which a secretary sends under People. `stet run` prints each one in place of mailing it. Any secretary can demote or disable another. NOTES.md has the rules that this file doesn't.

## Limits
- The notes in a pasted list aren't checked for names. Once the secretary ticks its box, every volunteer sees whatever is in the cell after the name.
- Nor are its flats' labels and house names checked for people's names. Once the secretary ticks the box for those, a first cell that starts with a letter becomes one, and every volunteer sees it.
- Nor are its new streets, which need no box. A line that lacks a comma or its street, such as `67, Mr Oak, Dog`, adds a street with the subscriber's name, and every volunteer sees it.
- A pasted heading row can become a household, once the box for house names and flats is ticked.
- A door that's pasted twice keeps its first line. The second is counted as already listed, and its name and note aren't saved.
- "Mill Ln" isn't Mill Lane. A pasted list's preview names the streets that it will add, and it's for the secretary to spot a slip there.
- Only a secretary can find a door by its subscriber's name. A volunteer who could would learn who lives where.
- Accents count in a search, so `zoe` doesn't find Zoë.
- An invitation that bounces shows only in the server's log. People still lists that person as invited.
- An unsent report is kept in the page's address, so the browser's history has it, with its remark. After some 50 keys or taps in ten seconds, the address can be half a second behind, and a reload in that moment loses the latest of them. A reload is refused if the address is over 256 KB, which takes thousands of exceptions, or over a proxy's own limit.
- Names that merely look alike are different names, such as Zoe and Zoë, or Ann with a Latin A and with a Cyrillic one.

## What's proved
`stet prove` shows these for every input. It takes Stet's store on trust, and no change may skip a proof. Four gaps run through them all.
- The proofs take it as given who is signed in, and who is a secretary.
- They don't show that a valid request is accepted, and saved as it was sent.
- They don't say which spellings of a street, a flat, a house or a person's name count as the same.
- They don't cover how the page reads typing, taps and tick boxes, or what it shows.

### Reports
- A report is saved on the street that was sent, with the same side, ends and exceptions.
- It covers exactly that street's subscribers within its range and on its side, minus its exceptions. A number stands for its flats too, and an unplaced house is on neither side. An end that's a flat or a named house has to subscribe.
- Each exception is saved once, and at most 100 of them are for doors that don't subscribe.
- A report is saved under its author's account, and is never edited or erased. Only they or a secretary can withdraw it.
- A household that has just been added has had no newsletter, even if an earlier one at its door had.

### Claims
- A door has at most one claim, which is saved under its holder's account and can't be taken over. Only they or a secretary can release it.
- A door can't be claimed once it has had its newsletter.
- No claim is left behind when its round closes or its household leaves.
- "All delivered" works out a walk that covers the doors it's given, and no other subscriber. That it's given the claim's doors is only tested.

### Rounds and addresses
- Only a secretary changes the addresses or the rounds.
- At most one round is open.
- A round closes with exactly the doors of that moment. Those and its reports then can't change unless it's reopened. Its streets can't be removed, but one that's renamed shows its new name there too.
- Changing a house's place doesn't change whether it has had its newsletter, who has claimed it, or any saved round or report.
- No door has two households. No street, flat or named house is added under a second spelling, and no street is renamed to another's name.
- A pasted list adds or changes no note unless it's said to have notes, and adds no flat or named house unless it's said to have those.
- A pasted list leaves a household that's already listed with its note and its place. That it keeps its subscriber's name is only tested.

### How a round stands
- A round lists each of its households and no other door, with each street once, under its own name. An open round has no door twice.
- A street's doors are in order: a number, its flats, the houses after it, and so on, with the unplaced houses last. A closed round goes by the places that it closed with.
- A door is delivered just when a report in that round covers its household and hasn't been withdrawn. So overlaps count once, and withdrawing one report leaves the others' deliveries. Any other door is claimed if someone holds it in that round, and missed if not.
- Each missed door is in exactly one stretch, and no other door is in any.
- A stretch has 1 to 8 doors, goes at most 40 numbers past its first, and keeps to one side where odd and even face each other. A placed house counts as its number, and unplaced houses have stretches of their own.
- A stretch ends only where no later door on its side would fit, provided that the doors are grouped in the street's order. That they are is only tested.

### Finding a door
- A door that's found has the same street, status, people and note as in the round's list.
- A search gives the first 50 doors that match, in that list's order, and counts the rest.
- A door matches if each typed word starts one of its words, or is a whole one if it begins with a digit. Which words a door has, how text is split into words, and what counts as a digit are only tested.

### Names
- Only a secretary's request can read the name that's saved for a subscriber. That no name is copied to where volunteers can see it is only tested, and a pasted list can put one there (see Limits).
- No account is given a name that another has.

The server also checks most of the rules about saved data on every change, and checks that all its rows agree when a new release first starts. It lets through what an earlier release saved: two streets with one name, long lists of exceptions, and two people with one name, each of whom may respell it.

## What's only tested
Everything else is only tested, by `stet test --scripts`. That includes the four gaps above, and these things.
- Tests check who may call what, that a disabled account's claims are released, and which name ADMIN_EMAIL's secretary gets.
- They check that an unsent report comes back as it was left, says which of its doors a move has changed, and can't be sent until that's accepted.
- They check that the page doubts only what really may not have been saved, and that a search saves nothing.
- They check that a report is refused if its screen is out of date, or if an exception isn't on the walk.
- They check which round is shown, its figures, its lists of reports and claims, the order of a report's exceptions, the names and the note beside a door, and who is new.
- They check how addresses and pasted lists are read, that a list is refused if its box isn't ticked, and which new streets its preview names.
- They check the question that's asked before a round is reopened, and its counts.

The main tests are these.
- src/model.tests compares the server with a plain model, over three streets, lettered houses, flats, named houses that move, late reports, many rounds and a clock that jumps. It compares each person's searches too.
- src/races.tests races claims, reports, moves and names against each other and the secretary, each some 200 times under `--thorough`.
- src/state.tests breaks each rule and invariant on purpose.
- src/access.tests looks for any reply that tells a volunteer a subscriber's name or an email address.
- src/finding.tests searches as a secretary and as a volunteer, on a phone, on paper and with no signal.
- src/walk_history.tests edits report forms at random between links, Back, Forward and reloads, and src/walk_moves.tests changes the street at random under one.
- src/alarms.tests presses the buttons on each screen and reloads, looking for a false alarm. src/household_form.tests does so as it changes the kind of door.
- src/importing.tests reports the walk of "Try it" in the sample village.
- Other scenes cover lost replies, stale screens and restarts, and test/large_village.py runs the built server with 4,000 subscribers. test/many_names.py gives it 4,000 named houses and 4,000 flats on one street.
- test/earlier_twin_names.py runs it on data that an earlier release saved, with two volunteers called Ann, and test/earlier_plain_numbers.py on data from before there were flats and named houses.

## The code
- share/ has what both sides work out. Start with walk.stet and stretch.stet. house.stet says which door is which, home.stet where it stands, term.stet how a volunteer names it, and spelling.stet which names are the same. search.stet finds doors on the board that the page already has, so what's typed is never sent.
- src/ is the server. state.stet has the data, and lookups.stet finds its rows. rules.stet says how they may change, invariants.stet how they agree, promises.stet what people rely on, and access.stet who may do what. tally.stet turns reports into doors.
- site/ is the page, with a file for each screen. walk_screen.stet keeps the report form in its address, and sends it. typed_walk.stet reads its typing and taps, walk_fields.stet and walk_summary.stet draw it, and agreed.stet compares its doors with those that its author last agreed to.

Five types describe a door, each for its own job.

| Type | Where it is | What it says |
|-|-|-|
| `House` | share/house.stet | Which door of a street it is, such as 17A, 9 Flat 2 or Rose Cottage. With a street's id, it's an `Address`. |
| `Home` | share/home.stet | Where a House stands in its street's order. Walks and stretches are worked out from these. |
| `Household` | src/state.stet | What the address book saves for whoever subscribes there now, apart from their name. |
| `Listing` | src/state.stet | Which Household had the door, and where it stood. A closed round keeps these. |
| `Door` | share/standing.stet | How it stands in one round, as the page is told: delivered, claimed or missed, and by whom. |

After changing a saved type, run `stet accept`.

The page uses Stet's look, data table, dialogs, menus, toasts, tooltips, relative times, avatars and icons. It leaves these parts that might fit. A village's streets fit in a plain select, which suits a phone better than a combobox. Exceptions are typed as they're said, or tapped on the drawing, so they don't need MultiSelect's chips. Each screen has an address, so there are links in place of tabs. "Find a door" has nothing to pick, so it isn't a combobox, and its results have one order and no pages, so they're a list and not a data table.

## Putting it online
Stet's pages are experimental, and `stet doc KNOWN.pages` lists their known bugs.

For a hosting service, run `stet release --verify --target x86_64-linux-gnu` and then `stet deploy docker`, which adds a Dockerfile and out/backup. Ship everything in out/, and give it these settings. `stet doc DEPLOY BACKUPS` has the rest.
- HOST=0.0.0.0 serves other machines, and PORT is 8080 by default. HOSTS lists the names that people call it by, separated by commas, such as notes.example.com or a router's nas.lan or nas.fritz.box. The server refuses any other, apart from an address or a local name such as localhost.
- STET_BEHIND_PROXY=https says that a proxy in front of it handles TLS. With no proxy, as on a local network, set it to `none`. Passwords and cookies then travel unencrypted.
- DATA is the folder that it saves in, which has to be on a disk that lasts. After the first start, set DATA_THERE=1, so that it won't start empty if that disk is missing. Back it up with `out/backup --from FOLDER --to NEW_FOLDER`, and never with cp.
- ADMIN_EMAIL and ADMIN_PASSWORD add the first secretary. Use an address that's yours, since its mail can reset the password. If no secretary can sign in, a new address adds another, under the first free name, such as "The secretary 2".
- SMTP is the mail relay's HOST:PORT, and SMTP_LOGIN is user:password@HOST if it needs a login. MAIL_FROM is the sender's address, and SITE_URL is where a mail's links lead.

# Every Door on the Street

A check-in for a village society that delivers its newsletter by hand. Volunteers report as they walk, such as "the odd side of Mill Lane from 3 to 41, except 17". The app works out the exact doors that are still missed, and groups them into short stretches to claim for an evening stroll. A door may be a number, a flat or a named house. "Find a door", on Streets, says how any one of them stands.

    ADMIN_EMAIL=you@example.com ADMIN_PASSWORD=… stet run --watch

Open http://127.0.0.1:8081 and sign in, as the secretary. Under Addresses, paste your list or load the sample village. Open a round under Issues, and invite volunteers under People. `stet run` prints each invitation in place of mailing it. It needs Node 22.15 or later.

Nobody joins without an invitation. Any secretary can demote or disable another. NOTES.md has the rules and the open questions.

## Limits
- The notes in a pasted list aren't checked for names. Once the secretary ticks its box, every volunteer sees whatever is in the cell after the name.
- Nor are its flats' labels and house names checked for people's names. Once the secretary ticks the box for those, a first cell that starts with a letter becomes one, and every volunteer sees it.
- "Mill Ln" isn't Mill Lane. A pasted list's preview names the streets that it will add, and it's for the secretary to spot a slip there.
- Only a secretary can find a door by its subscriber's name. A volunteer who could would learn who lives where.
- Names that merely look alike are different names, such as Zoe and Zoë, or Ann with a Latin A and with a Cyrillic one.

## What's proved
`stet prove` shows these for every input. It takes Stet's store on trust, and no mutation may skip a proof.

Of every change that's saved:
- A new report covers exactly the street's saved subscribers that are within its range and on its side, minus its exceptions. That includes flats and named houses: a number stands for its flats, an unplaced house is on neither side, and an end that's a flat or a house has to subscribe.
- Its exceptions are saved once each, in door order, and at most 100 of them stand for no subscriber's door.
- A change that moves a house, or clears its place, leaves its newsletters, its claim, and every round and report as they were.
- A household that has just been added has had no newsletter, even if an earlier one at its door had.
- A report is saved under its author's account, and is never edited or erased. Only they or a secretary can withdraw it.
- A door has at most one claim, which is saved under its holder's account and can't be taken over. Only they or a secretary can release it.
- A door can't be claimed once it has had its newsletter. Every saved claim is in the open round and on a subscriber's door, so none is left behind when the round closes or the household leaves.
- At most one round is open. It closes with exactly the addresses of that moment. Those and its reports then can't change unless it's reopened, and their streets can't be removed.
- No door, as it's spelled, has two households. No street is added or renamed to a spelling of another's name. Which spellings count as the same is only tested.
- No account is given a name that another has, though twins that were already saved may respell theirs. Which names count as the same is only tested.
- Only a secretary changes the addresses or the rounds.

`State.rules` and `State.invariants` also check these at run time, on every change, and the store itself refuses a second open round, or a second spelling of a flat or a named house. The invariants are checked on all the saved rows when a new release first starts. Twin streets, twin names and long lists of exceptions that an earlier release saved are let through.

Of a request:
- A pasted list adds or changes no note, unless it's sent as having notes. That the page's box is off when it opens, and that such a list is refused, are only tested.
- A pasted list adds no flat's label or house's name, unless it's sent as having those. Here too the box and the refusal are only tested.
- A pasted list changes no household that's already listed, so a house keeps its place.
- Neither a pasted list nor the form for one household adds a second spelling of a flat or a named house. Which spellings count as the same is only tested.
- A report is saved on the street that was sent, with a walk that covers just the doors that the one that was sent does.

Of what's worked out from those rows:
- A round's board has each of its households, and no other door. Each street is on it once, under its own name. In an open round, no street has a door twice.
- Each street's doors are in order: a number, its flats, the houses after it, and so on, with the unplaced houses last. A closed round goes by the places that it closed with.
- A door on it is delivered just when a standing report of that round covers that household. Otherwise it's claimed just when someone holds it in that round. So overlaps count once, and a withdrawal leaves the other reports' deliveries.
- Each missed door on it is in exactly one stretch, and no other door is in any.
- Each stretch on it has 1 to 8 doors, spans at most 40 numbers, and keeps to one side where odd and even face each other. A placed house counts as its number, and an unplaced one shares a stretch only with others like it.
- Given a street's missed doors in order, a stretch ends only where no later door on its side would fit. That the board passes them in order is only tested.
- The walk that's worked out for "All delivered" covers the given doors, and no other subscriber, wherever on the street they are.
- A door that a search finds is one of the board's, under its own street, with the same status, people and note.
- A search shows the first 50 doors that match, in the board's order, and counts the rest. A door matches if each typed word starts one of its words, or is a whole one if it begins with a digit. What a door's words are, how text is split into words, and which words begin with a digit are only tested.
- One function alone can read a saved subscriber's name, and it refuses anyone but a secretary. That a name isn't copied elsewhere as it's saved is only tested.

## What's only tested
Everything else is left to `stet test --scripts`. That includes that a valid request is accepted and saved as it was sent, refusing a report from a screen that's out of date, choosing which round to show, adding up the figures, the lists of reports and claims, the names beside a door, releasing a disabled account's claims, reading typed numbers, labels, names, places, taps and pasted lists, refusing an exception that isn't on the walk, the new streets in a preview, the question before reopening and its counts, who is new in a round, the name that ADMIN_EMAIL's secretary gets, who may call what, that a search saves nothing, and all that the page shows.

- src/model.tests compares the server with a plain model, over three streets, lettered houses, flats, named houses that move, late reports, many rounds and a clock that jumps. It compares each person's searches too.
- src/races.tests races claims, reports, moves and names against each other and the secretary, each some 200 times under `--thorough`.
- src/state.tests breaks each rule and invariant on purpose.
- src/access.tests looks for any reply that tells a volunteer a subscriber's name or an email address.
- src/finding.tests searches as a secretary and as a volunteer, on a phone, on paper and with no signal.
- Other scenes cover lost replies, stale screens and restarts, and test/large_village.py runs the built server with 4,000 subscribers. test/many_names.py gives it 4,000 named houses and 4,000 flats on one street.
- test/earlier_data.py runs it on data that an earlier release saved, with two volunteers called Ann, and test/numbered_data.py on data from before there were flats and named houses.

## The code
- share/ has what both sides work out. Start with walk.stet and stretch.stet. house.stet says which door is which, home.stet where it stands, and term.stet how a volunteer names it. search.stet finds doors on the board that the page already has, so what's typed is never sent.
- src/ is the server. state.stet has the data, and lookups.stet finds its rows. rules.stet says how they may change, invariants.stet how they agree, promises.stet what people rely on, and access.stet who may do what. tally.stet turns reports into doors.
- site/ is the page, with a file for each screen.

After changing a saved type, run `stet accept`.

The page uses Stet's look, data table, dialogs, menus, toasts, tooltips, relative times, avatars and icons. It leaves these parts that might fit. A village's streets fit in a plain select, which suits a phone better than a combobox. Exceptions are typed as they're said, or tapped on the drawing, so they don't need MultiSelect's chips. Each screen has an address, so there are links in place of tabs. "Find a door" has nothing to pick, so it isn't a combobox, and its results have one order and no pages, so they're a list and not a data table.

## Putting it online
Stet's pages are experimental, and `stet doc KNOWN.pages` lists their known bugs.

For a hosting service, run `stet release --verify --target x86_64-linux-gnu` and then `stet deploy docker`, which adds a Dockerfile and out/backup. Ship everything in out/, and give it these settings. `stet doc DEPLOY BACKUPS` has the rest.
- HOST=0.0.0.0 serves other machines, and PORT is 8080 by default. HOSTS lists the names that people call it by, separated by commas, such as notes.example.com or a router's nas.lan or nas.fritz.box. The server refuses any other, apart from an address or a local name such as localhost.
- STET_BEHIND_PROXY=https says that a proxy in front of it handles TLS. With no proxy, as on a local network, set it to `none`. Passwords and cookies then travel unencrypted.
- DATA is the folder that it saves in, which has to be on a disk that lasts. After the first start, set DATA_THERE=1, so that it won't start empty if that disk is missing. Back it up with `out/backup --from FOLDER --to NEW_FOLDER`, and never with cp.
- ADMIN_EMAIL and ADMIN_PASSWORD add the first secretary. Use an address that's yours, since its mail can reset the password. If no secretary can sign in, a new address adds another, under the first free name, such as "The secretary 2".
- SMTP is the mail relay's HOST:PORT, and SMTP_LOGIN is user:password@HOST if it needs a login. MAIL_FROM is the sender's address, and SITE_URL is where a mail's links lead.

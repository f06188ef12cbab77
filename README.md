# Every Door on the Street

A check-in for a village society that delivers its newsletter by hand. Volunteers report as they walk, such as "the odd side of Mill Lane from 3 to 41, except 17". The app works out the exact doors that are still missed, and groups them into short stretches to claim for an evening stroll.

    ADMIN_EMAIL=you@example.com ADMIN_PASSWORD=… stet run --watch

Open http://127.0.0.1:8081 and sign in, as the secretary. Under Addresses, paste your list or load the sample village. Open a round under Issues, and invite volunteers under People. `stet run` prints each invitation in place of mailing it. It needs Node 22.15 or later.

Nobody joins without an invitation. Any secretary can demote or disable another. NOTES.md has the rules and the open questions.

## What's proved
`stet prove` shows these for every input. The first six are also checked on every change that's saved.

- A new report covers exactly the street's subscribers that are within its range and on its side, minus its exceptions. Looking up a street's subscribers is only tested.
- A report is in its author's name, and is never edited or erased. Only they or a secretary can withdraw it.
- A door has at most one claim, which is in its holder's name and can't be taken over. Only they or a secretary can release it.
- A door can be claimed only if it subscribes, the round is open, and none of the reports that were found has delivered to it.
- A closed round and its reports can't change, unless it's reopened.
- Only a secretary changes the addresses or the rounds.
- Given a street's subscribers, reports and claims, each subscriber is one door, which is delivered just when a standing report covers it. So overlaps count once, and a withdrawal leaves the other reports' deliveries. Each door that's neither delivered nor claimed is in exactly one stretch, and no other is in any.
- A stretch has 1 to 8 doors and spans at most 40 numbers. Where odd and even face each other, it keeps to one side.
- The walk that's worked out for "All delivered" covers the given doors, and no other subscriber.
- One function alone can read a saved subscriber's name, and it refuses anyone but a secretary.

## What's only tested
Everything else is left to `stet test --scripts`. That includes finding a street's reports and claims in the store, adding up the figures, reading typed numbers and pasted lists, having one round open at a time, who may read what, and all that the page shows. The scenes cover races, lost replies, stale screens and restarts. src/model.tests compares the server with a plain model, and test/large_village.py runs the built server with 4,000 subscribers.

## The code
- share/ has what both sides work out. Start with walk.stet and stretch.stet.
- src/ is the server. state.stet has the data, rules.stet the rules on it, and access.stet who may do what. tally.stet turns reports into doors.
- site/ is the page, with a file for each screen.

After changing a saved type, run `stet accept`.

The page uses Stet's look, data table, dialogs, menus, toasts, tooltips, relative times, avatars and icons. It leaves three parts that might fit. A village's streets fit in a plain select, which suits a phone better than a combobox. Exceptions are typed as they're said, or tapped on the drawing, so they don't need MultiSelect's chips. Each screen has an address, so there are links in place of tabs.

## Putting it online
Stet's pages are experimental, and `stet doc KNOWN.pages` lists their known bugs.

For a hosting service, run `stet release --verify --target x86_64-linux-gnu` and then `stet deploy docker`, which adds a Dockerfile and out/backup. Ship everything in out/, and give it these settings. `stet doc DEPLOY BACKUPS` has the rest.
- HOST=0.0.0.0 serves other machines, and PORT is 8080 by default. HOSTS lists the names that people call it by, separated by commas, such as notes.example.com or a router's nas.lan or nas.fritz.box. The server refuses any other, apart from an address or a local name such as localhost.
- STET_BEHIND_PROXY=https says that a proxy in front of it handles TLS. With no proxy, as on a local network, set it to `none`. Passwords and cookies then travel unencrypted.
- DATA is the folder that it saves in, which has to be on a disk that lasts. After the first start, set DATA_THERE=1, so that it won't start empty if that disk is missing. Back it up with `out/backup --from FOLDER --to NEW_FOLDER`, and never with cp.
- ADMIN_EMAIL and ADMIN_PASSWORD add the first secretary. Use an address that's yours, since its mail can reset the password. If no secretary can sign in, a new address adds another.
- SMTP is the mail relay's HOST:PORT, and SMTP_LOGIN is user:password@HOST if it needs a login. MAIL_FROM is the sender's address, and SITE_URL is where a mail's links lead.

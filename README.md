# Hearing Days Worth Claiming

Community groups claim for the time that their representatives spend at a public hearing. The registrar records when each topic was really heard, and which topics each group is funded for. The app marks the eligible minutes as a claim is typed, and the registrar accepts or returns it. A later correction flags an accepted claim, and doesn't change it.

[NOTES.md](NOTES.md) has the rules, and the questions that the brief leaves open.

## Starting it

    ADMIN_EMAIL=you@example.com ADMIN_PASSWORD='a long password' stet run --watch

Open http://127.0.0.1:8081 and sign in. You're then the registrar, and the first screen lists what to set up. The server also starts with no settings, but has no registrar until it's given those two. `stet run` prints the mail that it would send, such as an invitation. It needs Node 22.15 or later.

Anyone can make an account, but sees only the terms and the timetable until a registrar puts them in a group. Admins appoint registrars, and can demote or disable each other.

    stet prove            # proves the claims in the code
    stet test --scripts   # runs the tests, a few of which need Chromium
    stet accept           # records the saved types, after they change

## What's proved

For every change that the server can make:
- An accepted claim never changes, and no claim is removed.
- No minute counts twice for a representative, within a claim or across claims and groups. A representative here is one entry in the register. Matching a typed name to an entry is only tested.
- A claim is accepted only for minutes that it lists and that are eligible by that day's timetable, at the rate then in force, to the nearest cent. Looking up the group's funding and the wait limit is only tested.
- Only a group's own people write its claims, and one can't be edited while it stays handed in. Only a registrar who hasn't worked on a claim decides it, and a returned claim says why.
- Only a registrar changes the terms, topics, timetable, groups, representatives, or who is in a group.
- Each change to the timetable adds a line to that day's log, and no line is ever edited. What the line says is only tested.

The store also checks each of those before it saves anything. These are proved of single functions:
- Given a day's funded sittings, a representative's attendance and what's already been counted, a minute counts exactly when they were there, it hasn't been counted, and a topic was being heard or it lies in a gap between two that's within the limit. The total has each such minute once.
- An accepted claim is flagged if any minute that it lists has become eligible or has stopped being so. Fetching today's record for that comparison, and the minutes lost and gained that a flag reports, are only tested.
- The one function through which a query can read a saved claim opens it for registrars and for its own group, and for nobody else. A registrar isn't given a draft.

The proofs take Stet's store and its accounts on trust.

## What's only tested

- That one group can't tell what another has claimed from any other reply, such as a count or an estimate. Open question 4 in NOTES.md has the one exception.
- That a valid claim can be handed in and accepted, and that a decision from a screen that's out of date is refused.
- People acting at once, lost replies, crashes and restarts.
- Everything on the page, and the spreadsheet.

With 1,800 claims (30 groups, 60 days, three people each), the slowest query that was tried by hand took 135 ms. That was the registrar's list of claims, which is sent whole.

## The code

- share/ has what both sides use. Start at share/eligibility.stet, which says which minutes count.
- src/ is the server. state.stet and claim_row.stet are the saved data, rules.stet and claim_rules.stet are the rules on it, and access.stet says who may see and do what.
- site/src/ is the page, with a file for each screen. The .tests files in src/ drive it as several people would.

The page uses Stet's look, data_table, dialog, toasts, tabs, menus, tooltips and combobox. These parts were left out:
- MultiSelect, since a hearing has few topics, and checkboxes show the unfunded ones too.
- extra/zoomable, since a day fits the screen, and a claim's table has the exact times.
- extra/diff_view, which compares prose or code, where a correction is two times.
- data_table, for the short lists of names and sittings, which have no columns to sort.

## Putting it online
Stet's pages are experimental, and `stet doc KNOWN.pages` lists their known bugs.

For a hosting service, run `stet release --verify --target x86_64-linux-gnu` and then `stet deploy docker`, which adds a Dockerfile and out/backup. Ship everything in out/, and give it these settings. `stet doc DEPLOY BACKUPS` has the rest.
- HOST=0.0.0.0 serves other machines, and PORT is 8080 by default. HOSTS lists the names that people call it by, separated by commas, such as notes.example.com or a router's nas.lan or nas.fritz.box. The server refuses any other, apart from an address or a local name such as localhost.
- STET_BEHIND_PROXY=https says that a proxy in front of it handles TLS. With no proxy, as on a local network, set it to `none`. Passwords and cookies then travel unencrypted.
- DATA is the folder that it saves in, which has to be on a disk that lasts. After the first start, set DATA_THERE=1, so that it won't start empty if that disk is missing. Back it up with `out/backup --from FOLDER --to NEW_FOLDER`, and never with cp.
- ADMIN_EMAIL and ADMIN_PASSWORD add an admin. Use an address that's yours, since its mail can reset the password. If no admin can sign in, a new address adds another.
- SMTP is the mail relay's HOST:PORT, and SMTP_LOGIN is user:password@HOST if it needs a login. MAIL_FROM is the sender's address, and SITE_URL is where a mail's links lead.

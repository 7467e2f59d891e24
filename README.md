# Hearing Days Worth Claiming

Community groups claim for the time that their representatives spend at a public hearing. The registrar records when each topic was really heard, and which topics each group is funded for. The app marks the eligible minutes as a claim is typed, and the registrar accepts or returns it. A later correction flags an accepted claim, and doesn't change it. The registrar can deduct what it has lost, and pays the groups in runs.

Names are matched by one simple rule, which ignores case, spacing and the kind of apostrophe or dash. It can't spot a misspelling, so "Tomm" and "Tom" are two people, and a minute can be paid under each with no notice. A registrar who finds that renames one to the other, which offers to join them, and flags whatever was counted twice.

[NOTES.md](NOTES.md) has the rules.

## Starting it

    ADMIN_EMAIL=you@example.com ADMIN_PASSWORD='a long password' stet run --watch

Open http://127.0.0.1:8081 and sign in. You're then the registrar, and the first screen lists what to set up. The server also starts with no settings, but has no registrar until it's given those two. `stet run` prints the mail that it would send, such as an invitation. It needs Node 22.15 or later.

Anyone can make an account, but sees only the terms and the timetable until a registrar puts them in a group. Admins appoint registrars, and can demote or disable each other.

    stet prove            # proves the claims in the code
    stet test --scripts   # runs the tests, a few of which need Chromium
    stet accept           # records the saved types, after they change

## Accepting a day's claims together

A day's screen has an "Accept all" button while any of its claims is handed in. It lists them in the order that they were last handed in, with what each will be accepted for, and lists apart those that it won't accept. If two have the same person at the same time, the first gets those minutes. So to give them to the other, accept that one by itself first.

## Paying the groups

The Payments screen has the next run: each group's accepted claims, less its deductions, plus its repayments. Make the run, download its spreadsheet, and pay from that. The app moves no money itself, and a run can't be undone.

**If you've already paid claims by hand, record them as a first run.** Every claim that an earlier build accepted starts unpaid, so it would otherwise be paid twice. A run takes all that's waiting, so do this before you accept any more:
1. If a claim that you've paid is "Held", review its flag, but don't deduct yet.
2. Make a run. Of its claims, pay only those that you haven't paid already.
3. Now deduct whatever was overpaid, which the group then owes. If it has already paid that back, or you took it off another payment, record that as a repayment.

## What's proved

**For every change that the server can make** (src/rules.stet, join_rules.stet and payment_rules.stet). The store also checks each of these before it saves anything.
- An accepted claim never changes, and nor does its currency. No claim, group or representative is removed.
- No minute counts twice for a representative, within a claim or across claims and groups. Here and below, a minute that's deducted from a claim no longer counts on it. A representative here is one entry in the register. Matching a typed name to an entry is only tested.
- Once two entries are joined, no claim is accepted for a minute that either has counted, and every count after a minute's first is flagged. A join is never undone, and nor is what it has flagged, which says who made it and when.
- A claim is accepted for exactly the minutes that are due: those that it lists, that are eligible by the timetable, funding and wait limit then in force, and whose every earlier count for that person has been deducted. Where claims are accepted together, that includes the counts of those ahead of it. A minute is marked "already counted" just when that's the only reason that it isn't due. The amount is at the rate then in force, to the nearest cent.
- Only a group's own people write its claims, and one can't be edited while it stays handed in. Only a registrar who hasn't worked on a claim accepts it, returns it, reviews its flag or deducts from it. A registrar who returns a claim says why, and it then never leaves their sight.
- A claim's history gains one step for each change of status, with who made it and when. No step is ever edited or dropped, and nor is a review's note.
- Only a registrar changes the terms, topics, timetable, groups, representatives, who is in a group, or someone else's name.
- A deduction, a repayment and a run never change, and each says who made it and when. Only a registrar makes one. An item goes into a run only as that's made, and nothing is in two.
- A deduction is of exactly the minutes that still count on the claim and are doubled or no longer eligible. Its amount is the worth of all the minutes ever deducted from that claim, less its earlier deductions. Adding up those minutes is only tested. That no more is deducted than was accepted is checked on every call, and isn't proved.
- Each change to the timetable adds a line to that day's log, with the old and new sitting, who changed it, and a reason for a correction or a removal. No line is ever edited.

**Of the mutations on a claim** (src/claims.stet, decisions.stet and flags.stet):
- Handing in, taking back, giving up, accepting, returning, reviewing and deducting each go through exactly when that person may do it and their screen is up to date. Accepting also needs a minute that counts, reviewing needs an open flag, and deducting needs a lost minute. So a valid request isn't refused, and one from an old screen is.
- A deduction is for the figure that was on the flag, and saves a review too. A plain review saves nothing else.
- A claim is only accepted for the minutes, the amount and the currency that were sent to the registrar's screen, whatever has changed since. A draft saves the people, times and note that were typed. Turning a time into a minute of the day, and which drafts are refused, are only tested.

**Of "Accept all"** (src/batches.stet):
- Only a registrar gets the list. It has every one of that day's claims that's handed in, and no others, and its total is the sum of the amounts to accept.
- A confirmation accepts every claim that it was sent, in that order, for the minutes, the amount and the currency that it was sent, or else it changes nothing. Each has to be handed in for that day, and unchanged. It changes no other claim, and answers with their number and total.
- Putting the list in order, which claims go apart and why, that a list which is up to date isn't refused, and the number that still wait are only tested. So is "all or none" when the server stops partway, which rests on Stet's store.

**Of payments** (src/payments.stet, balances.stet and balance_rules.stet):
- Every cent is accounted for once. In what the Payments screen is sent, a group's accepted claims, less deductions, plus repayments, equal what its runs have paid, plus what's waiting or held. Each item is listed where it belongs, with its saved amount, and each total is the sum of its items. No group that the reader may see is left out if it has an item.
- An item is held just when it hasn't been in a run, and it's an unpaid claim with an open flag, or one of that claim's deductions.
- A run goes through exactly when a registrar asks, their screen is up to date, and it isn't empty. It takes all that's waiting for each group whose total isn't below zero, and nothing else.
- A repayment goes through exactly when a registrar asks, their screen is up to date, and it's from 0.01 up to what the group owes. It's saved as it was typed.

**Of a join** (src/joins.stet and doubles.stet):
- It goes through exactly when a registrar asks, and their screen has what they'd be offered now. It joins just those two people, and touches no claim.
- It flags exactly that person's counts that an earlier one has too, and adds to the flags of just those claims where one of them is new. "Earlier" goes by the turn that's saved as a claim is accepted, or by the time for one that an older build accepted. Saving that turn is only tested.

**Of the queries** (src/statements.stet, ledger.stet and privacy.stet):
- A claim's screen and the lists of claims send exactly the flag that's due. It's open if any minute that the claim lists has changed between heard, an eligible wait and ineligible since its newest review, or since it was accepted if it has none, or if a join has flagged one of its minutes since then. Otherwise it's reviewed if such a minute differs from when it was accepted, a join has ever flagged one, or it has a deduction. The full list leaves out none of the reader's claims, apart from discarded drafts.
- They send an accepted claim's minutes and amount as they were accepted, and whether it's unpaid, held or paid, with its run. A claim's screen is sent the newest reason that it was returned for, and who gave it.
- No query's reply or refusal depends on another group's claims, reviews, flagged minutes, deductions, repayments or payments, on a run that the reader's group wasn't in, or for a registrar, on a draft. That covers each query that reads the hearing's data, apart from the registrar's list of accounts. A new query has to be added to src/privacy.stet by hand.

**Of the function that marks minutes,** which the page uses too (share/eligibility.stet): given a day's funded sittings, the attendance and what's already been counted, a minute counts exactly when they were there, it hasn't been counted, and a topic was being heard or it lies in a gap between two that's within the limit. The total has each such minute once.

**Where the proofs stop.** They take Stet's store and its accounts on trust, including who is signed in, their role, and that a later id sorts after an earlier one, which is how the newest review is found. A person there is an account, so they don't stop someone who has two. They say nothing of a call that panics, or of how long a reply takes. The rules are about this build's changes, so of rows that another build saved, only "no minute counts twice" is checked, when the server starts.

## What's only tested

- That a group learns nothing of another's claims or money from a mutation's answer or from a spreadsheet. It does learn which of its own minutes were counted elsewhere, when its claim is accepted or a join flags it, and a gap in its runs' numbers shows that there were others. Those are saved with its own rows, so the proof about queries doesn't cover them.
- That the timetable, the funding and the terms are saved as the registrar typed them. The proofs about minutes begin from what's saved.
- A group's estimate, and the numbers of minutes lost and gained that a flag reports. src/model.tests compares those, the "Accept all" list and each group's payments with a plain model, on generated hearings. The causes that a flag gives are tested by examples.
- A run's date, picking one run out for its screen, and the order of its groups.
- The names, groups and number of minutes that a registrar is shown before a join, and each group's list after it.
- Who may read a group's funding, representatives and accounts, and who may give a role.
- The limits on what's typed, such as a time that's still to come.
- People acting at once, lost replies, crashes and restarts.
- Everything on the page, including the totals over groups, and the spreadsheets' cells.

With 1,800 claims (30 groups, 60 days, three people each), the registrar's list of claims, which is sent whole, took 0.2 s when tried by hand. It took 0.5 s once a new wait limit meant checking every one for a flag. test/crowded_day.mjs checks that thousands of claims for one day don't stall it.

test/large_run.mjs checks that with 2,000 accepted claims from 30 groups, the server sends the next run, and makes it, in under two seconds each. In Chromium, by hand, the screen took 0.5 s and the run 0.3 s. A run's request lists its items, so it can have about 100,000.

test/large_day.mjs checks the same two seconds for listing and accepting 200 claims together. In Chromium, by hand, the list took 0.1 s and confirming it 0.2 s. The time grows with the square of their number, so 2,000 took 6 s, during which other changes wait. The server's limits on one request's time and size stop it at a little over 2,000 claims of three people each, or 85 of a hundred people, and none is accepted then.

## The code

- share/ has what both sides use. Start at share/eligibility.stet, which says which minutes count.
- src/ is the server. state.stet, claim_row.stet and payment_rows.stet are the saved data, rules.stet, claim_rules.stet, join_rules.stet and payment_rules.stet are the rules on it, and access.stet says who may see and do what. balances.stet works out each group's money. privacy.stet, its lemmas and balance_rules.stet are only proofs.
- site/src/ is the page, with a file for each screen. The .tests files in src/ drive it as several people would.

The page uses Stet's look, data_table, dialog, drafts, toasts, tabs, menus, tooltips and combobox. These parts were left out:
- MultiSelect, since a hearing has few topics, and checkboxes show the unfunded ones too.
- extra/zoomable, since a day fits the screen, and a claim's table has the exact times.
- extra/diff_view, which compares prose or code, where a correction is two times.
- data_table's groups, on the Payments screen, since each group's table needs its own pages, and one that owes money needs a button.
- data_table, for the short lists of names, sittings, a claim's deductions and the claims that "Accept all" leaves out, which have no columns to sort.

## Putting it online
Stet's pages are experimental, and `stet doc KNOWN.pages` lists their known bugs.

Back up before you run a new build, since an older one refuses the data once this one has saved it.

A new build won't start if it takes two saved names for the same one, as it may if the rule on names has been tightened. It changes nothing, and logs which table they're in. Rename one of them in the old build. If they're one person, then join them in the new one.

For a hosting service, run `stet release --verify --target x86_64-linux-gnu` and then `stet deploy docker`, which adds a Dockerfile and out/backup. Ship everything in out/, and give it these settings. `stet doc DEPLOY BACKUPS` has the rest.
- HOST=0.0.0.0 serves other machines, and PORT is 8080 by default. HOSTS lists the names that people call it by, separated by commas, such as notes.example.com or a router's nas.lan or nas.fritz.box. The server refuses any other, apart from an address or a local name such as localhost.
- STET_BEHIND_PROXY=https says that a proxy in front of it handles TLS. With no proxy, as on a local network, set it to `none`. Passwords and cookies then travel unencrypted.
- DATA is the folder that it saves in, which has to be on a disk that lasts. After the first start, set DATA_THERE=1, so that it won't start empty if that disk is missing. Back it up with `out/backup --from FOLDER --to NEW_FOLDER`, and never with cp.
- ADMIN_EMAIL and ADMIN_PASSWORD add an admin. Use an address that's yours, since its mail can reset the password. If no admin can sign in, a new address adds another.
- SMTP is the mail relay's HOST:PORT, and SMTP_LOGIN is user:password@HOST if it needs a login. MAIL_FROM is the sender's address, and SITE_URL is where a mail's links lead.

# Hearing Days Worth Claiming

Community groups claim for the time that their representatives spend at a public hearing. The registrar records when each topic was really heard, and which topics each group is funded for. The app marks the eligible minutes as a claim is typed, and the registrar accepts or returns it. A later correction flags an accepted claim, and doesn't change it. The registrar can deduct what it has lost, and pays the groups in runs.

Names are matched by one simple rule, which ignores case, spacing and the kind of apostrophe or dash. It can't spot a misspelling, so "Tomm" and "Tom" are two people, and a minute can be paid under each with no notice. A registrar who finds that renames one to the other, which offers to join them, and flags whatever was counted twice.

[NOTES.md](NOTES.md) has the rules.

## Starting it

    ADMIN_EMAIL=you@example.com ADMIN_PASSWORD='a long password' stet run --watch

Open http://127.0.0.1:8081 and sign in. You're then the registrar, and the first screen lists what to set up. The server also starts with no settings, but has no registrar until it's given those two. `stet run` prints the mail that it would send, such as an invitation. It needs Node 22.15 or later.

Anyone can make an account, but sees only the terms and the timetable until a registrar puts them in a group. Admins appoint registrars, and can demote or disable each other.

    stet prove            # proves the claims in the code
    stet test --scripts   # runs the tests, a few of which need Chromium
    stet accept           # records the saved types, after they change

## Accepting a day's claims together

A day's screen has an "Accept all" button while any of its claims is handed in. It lists them in the order that they were last handed in, with what each will be accepted for, and lists apart those that it won't accept. Each that it will accept shows its note, and anyone who is no longer one of the group's representatives, and a line above the list says how many need a look for that. If two have the same person at the same time, the first gets those minutes. So to give them to the other, accept that one by itself first.

**How long the list can be.** Confirming sends back each person's minutes, stretch by stretch, and that may come to 8 MB. With three people on each claim, there all day, that's about 680 claims on a day of 40 sittings, 1,100 on one of 24, or 8,000 on a day with one. With a hundred people on each, it's 20 claims on a day of 40 sittings. Long notes take room too. The server also gives up after ten seconds' work, which a shorter list only reaches if hundreds of its claims have the same people: 1,400 claims for the same twenty did. Beyond either limit none is accepted, and the screen says to accept some claims singly first. It says so on confirming, or in place of a list that's well over the size.

## Paying the groups

The Payments screen has the next run: each group's accepted claims, less its deductions, plus its repayments. Make the run, download its spreadsheet, and pay from that. The app moves no money itself, and a run can't be undone.

**If you've already paid claims by hand, record them as a first run.** Every claim that an earlier build accepted starts unpaid, so it would otherwise be paid twice. A run takes all that's waiting, so do this before you accept any more:
1. If a claim that you've paid is "Held", review its flag, but don't deduct yet.
2. Make a run. Of its claims, pay only those that you haven't paid already.
3. Now deduct whatever was overpaid, which the group then owes. If it has already paid that back, or you took it off another payment, record that as a repayment.

## What's proved

These are proved of the server's code. What the page shows and sends is only tested, and so are the spreadsheets that you pay from.

Two words have a narrow meaning here. A minute *counts* on a claim if the claim was accepted for it, and it hasn't been deducted there. A *representative* is one entry in the register of names, so a person who is entered twice is two until they're joined.

**Rules that every change keeps** (src/rules.stet, join_rules.stet and payment_rules.stet). The server also checks each one before it saves anything.
- An accepted claim never changes, and nor does its currency. No claim, group or representative is removed.
- No minute counts twice for a representative, within a claim or across claims and groups.
- A claim is accepted for exactly the minutes that it lists, that are eligible, and that don't already count for that person. Eligibility goes by the timetable, funding and wait limit at that moment. Claims that are accepted together are taken in turn.
- A minute is marked "already counted" just when that's the only reason to leave it out.
- A claim's amount is its minutes at the rate when it's accepted, to the nearest cent.
- Once two names are joined, no claim is accepted for a minute that counts under either. Wherever a minute already counts more than once, all but the first are flagged. A join is never undone, and nor are its flags, which say who made it and when.
- Only a group's own people write its claims, and one can't be edited while it stays handed in.
- Only a registrar who hasn't worked on a claim accepts it, returns it, reviews its flag or deducts from it. A returned claim says why, and never leaves the registrar's sight.
- A claim's history gains one step for each change of status, with who made it and when. No step is ever edited or dropped, and nor is a review's note.
- No name is newly saved blank, and nor is the reason for a return, a correction or a removal, or the note on a review, a deduction or a repayment. Which characters count as blank is only tested.
- Only a registrar changes the terms, topics, timetable, groups, representatives, who is in a group, or someone else's name.
- Each change to the timetable adds a line to that day's log, with the old and new sitting, who changed it, and a reason for a correction or a removal. No line is ever edited.
- Only a registrar makes a deduction, a repayment or a run. Each says who made it and when, and never changes. Nothing is added to a run later, and nothing is in two.
- A deduction takes exactly the claim's lost minutes: those that count on it, but that a join has flagged or that are no longer eligible. Its amount is the worth of all the minutes ever deducted from that claim, less its earlier deductions. Adding up those minutes is only tested. That no more is deducted than was accepted is checked on every call, and isn't proved.

**Acting on one claim** (src/claims.stet, decisions.stet and flags.stet):
- Handing in, taking back, giving up, accepting, returning, reviewing and deducting each go through exactly when that person may do it and their screen is up to date. Accepting also needs a minute to accept, reviewing needs an open flag, and deducting needs a lost minute. That the first three then set the right status, and leave the claim's lines alone, is only tested.
- A claim is only accepted for the minutes, the amount and the currency that were sent to the registrar's screen.
- A deduction is for the figure that was on the flag, and is also a review. A plain review deducts nothing.
- A draft saves the people, times and note that were typed. Turning a time into a minute of the day, and which drafts are refused, are only tested.

**"Accept all"** (src/batches.stet):
- Only a registrar gets the list, and they're only refused it as too long. It has all of that day's handed-in claims and no others, and its total is the sum of its amounts.
- Confirming accepts every claim that the page sends, in that order and for the minutes, amount and currency that it sends, or else changes nothing. Each has to be unchanged, and still handed in for that day. No other claim changes, and the reply has the right number and total.
- Only tested: which lists are too long, the list's order, its notes and former representatives, which claims go apart and why, that the list's figures are right and so aren't refused, and the number that still wait.

**Payments** (src/payments.stet, balances.stet and balance_spec.stet). An *item* is an accepted claim, a deduction or a repayment.
- Every cent is accounted for once. A group's accepted claims, less deductions, plus repayments, equal what its runs have paid, plus what's waiting or held.
- The Payments screen is sent every item that its reader may see, in the right list and with its saved amount. Each total is the sum of its items.
- A claim is held just when it hasn't been in a run and has an open flag. Its deductions are held with it, and nothing else is.
- A run goes through exactly when a registrar asks, their screen is up to date, and it isn't empty. It takes all that's waiting for each group whose total isn't below zero, and nothing else.
- A repayment goes through exactly when a registrar asks, their screen is up to date, and it's from 0.01 up to what the group owes. It's saved as it was typed.

**Joining two names** (src/joins.stet and doubles.stet):
- A join goes through exactly when a registrar confirms what they'd be offered now. It joins just those two people, and changes no claim. That a join is offered when it should be, and what the offer says, are only tested.
- It flags only that person's minutes that count more than once, and adds to a claim's flag only where it finds a new one. The claim that was accepted first keeps the minute. Saving which was first is only tested.

**What a screen is sent** (src/statements.stet, ledger.stet and privacy.stet):
- An accepted claim's flag is open just when one of two things has happened since its newest review, or since it was accepted if it has none. Either a minute that it lists now differs, as between heard, an eligible wait and ineligible, or a join has flagged one.
- Otherwise it's shown as reviewed if such a minute differs from when it was accepted, a join has ever flagged one, or it has a deduction. Any other claim has no flag.
- An accepted claim comes with the minutes and amount that it was accepted for, and whether it's unpaid, held or paid, with its run. A claim's own screen is sent the newest reason that it was returned for, and who gave it.
- The full list leaves out none of the reader's claims, apart from discarded drafts.
- Nothing that a group's screens load, or are refused, depends on another group's claims, flags or money, or on a run that it wasn't in. Nothing that a registrar's screens load depends on a draft. That leaves out the registrar's list of accounts, and a new query has to be added to src/privacy.stet by hand.
- That proof doesn't cover what's saved on a group's own claims and runs. From those it does learn which of its minutes were counted elsewhere, and a gap in its runs' numbers shows that there were others.

**Marking minutes,** which the page does with the same code (share/eligibility.stet):
- A minute is marked as eligible exactly when the person was there, it doesn't count elsewhere, and a funded topic was being heard or it lies in a gap between two that's within the limit. The total has each such minute once.

**Where the proofs stop:**
- They take Stet's store and its accounts on trust: who is signed in, their role, that a crash saves all of a change or none, and that later ids sort after earlier ones, which is how the newest review is found.
- They go by accounts, so they don't stop someone who has two.
- They say nothing of a call that panics, or that's too large or too slow for the server. Such a call can be refused even where this says that it goes through.
- They're about this build's changes. In data that another build saved, only "no minute counts twice" is checked, when the server starts.

## What's only tested

Besides the gaps that are named above:
- Matching a typed name to an entry in the register.
- That a group learns nothing of another's claims or money from the answer to a change, or from a spreadsheet.
- That the timetable, the funding and the terms are saved as the registrar typed them. The proofs about minutes begin from what's saved.
- A group's estimate, and the numbers of minutes lost and gained that a flag reports. src/model.tests compares those, the "Accept all" list and each group's payments with a plain model, on generated hearings. The causes that a flag gives are tested by examples.
- That the right group's and representatives' names are shown beside a claim or a payment.
- A run's date, picking one run out for its screen, and the order of its groups.
- Each group's list of representatives after a join.
- Who may read a group's funding, representatives and accounts, and who may give a role.
- That the form for a sitting sends just the times that were filled in or left standing, and that a search finds just the rows that show its words.
- That data in which an earlier build saved blank names still opens, and that they can be changed. src/blanks.tests starts the server on such data, from test/blank_data.
- The limits on what's typed, such as a time that's still to come.
- People acting at once, lost replies, crashes and restarts, including "all or none" when the server stops partway through "Accept all".
- The totals over groups, which the page adds up.

With 1,800 claims (30 groups, 60 days, three people each), the registrar's list of claims, which is sent whole, took 0.2 s when tried by hand. It took 0.5 s once a new wait limit meant checking every one for a flag. test/crowded_day.mjs checks that thousands of claims for one day don't stall it.

test/large_run.mjs checks that with 2,000 accepted claims from 30 groups, the server sends the next run, and makes it, in under two seconds each. In Chromium, by hand, the screen took 0.5 s and the run 0.3 s. A run's request lists its items, so it can have about 100,000.

test/large_day.mjs checks the same two seconds for listing and accepting 200 claims together on a day of 40 sittings, and 300 on one of 24. In Chromium, by hand, each step took about 0.2 s. test/longest_lists.mjs confirms lists that fill the 8 MB, which took under two seconds by hand. Other changes wait meanwhile.

## The code

- share/ has what both sides use. Start at share/eligibility.stet, which says which minutes count.
- src/ is the server. state.stet, claim_row.stet and payment_rows.stet are the saved data, rules.stet, claim_rules.stet, join_rules.stet and payment_rules.stet are the rules on it, and access.stet says who may see and do what. balances.stet works out each group's money. privacy.stet, its lemmas and balance_spec.stet are only proofs.
- site/src/ is the page, with a file for each screen. The .tests files in src/ drive it as several people would.

The page uses Stet's look, data_table, dialog, drafts, toasts, tabs, menus, tooltips and combobox. These parts were left out:
- MultiSelect, since a hearing has few topics, and checkboxes show the unfunded ones too.
- extra/zoomable, since a day fits the screen, and a claim's table has the exact times.
- extra/diff_view, which compares prose or code, where a correction is two times.
- data_table's groups, on the Payments screen, since each group's table needs its own pages, and one that owes money needs a button.
- data_table, for the short lists of names, sittings, a claim's deductions and the claims that "Accept all" leaves out, which have no columns to sort.

## Putting it online
Stet's pages are experimental, and `stet doc KNOWN.pages` lists their known bugs.

Back up before you run a new build, since an older one refuses the data once this one has saved it.

A new build won't start if it takes two saved names for the same one, as it may if the rule on names has been tightened. It changes nothing, and logs which table they're in. Rename one of them in the old build. If they're one person, then join them in the new one.

For a hosting service, run `stet release --verify --target x86_64-linux-gnu` and then `stet deploy docker`, which adds a Dockerfile and out/backup. Ship everything in out/, and give it these settings. `stet doc DEPLOY BACKUPS` has the rest.
- HOST=0.0.0.0 serves other machines, and PORT is 8080 by default. HOSTS lists the names that people call it by, separated by commas, such as notes.example.com or a router's nas.lan or nas.fritz.box. The server refuses any other, apart from an address or a local name such as localhost.
- STET_BEHIND_PROXY=https says that a proxy in front of it handles TLS. With no proxy, as on a local network, set it to `none`. Passwords and cookies then travel unencrypted. Have a proxy let through requests of 8 MB, or "Accept all" stops at its limit instead.
- DATA is the folder that it saves in, which has to be on a disk that lasts. After the first start, set DATA_THERE=1, so that it won't start empty if that disk is missing. Back it up with `out/backup --from FOLDER --to NEW_FOLDER`, and never with cp.
- ADMIN_EMAIL and ADMIN_PASSWORD add an admin. Use an address that's yours, since its mail can reset the password. If no admin can sign in, a new address adds another.
- SMTP is the mail relay's HOST:PORT, and SMTP_LOGIN is user:password@HOST if it needs a login. MAIL_FROM is the sender's address, and SITE_URL is where a mail's links lead.

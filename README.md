# Hearing Days Worth Claiming

A public hearing pays community groups for the time that their representatives spend at it, but only while their own topics are being heard. This web app checks those claims. The registrar, who keeps the hearing's record, enters when each topic was really heard and which topics each group is funded for. A group hands in its people's times, and the app marks the eligible minutes, including short waits between two of its topics. The registrar accepts or returns each claim, and the app works out what to pay. It moves no money itself, and has no budgets, receipts or travel costs.

## From a first claim to its payment

Start the server from this folder. It needs Stet, and Node 22.15 or later.

    ADMIN_EMAIL=you@example.com ADMIN_PASSWORD='a long password' stet run

Open http://127.0.0.1:8080, and sign in with that address and password. You're now the registrar. A new hearing pays 50 US dollars an hour, allows waits of up to 15 minutes, and keeps time in UTC.

1. Under **Terms**, type `Water` as a new topic, and press **Add topic**.
2. Under **Timetable**, choose 2 March 2026, and press **Record a day**. Record Water from `09:00` to `10:00`, and again from `10:10` to `11:00`.
3. Under **Groups**, press **Add a group**. Name it `River`, tick Water, and press **Add group**. Type `Rosa` as a representative, and press **Add representative**.
4. On the same screen, press **Add an account**, and invite `Ann` at `ann@example.com`. The server prints the invitation in your terminal. Open its link in a private window, set a password such as `another long password`, and sign in as Ann.
5. As Ann, press **Claim** beside 2 March. Choose Rosa, who arrived at `08:30` and left at `11:30`, and press **Save and review**. Two of her three hours are eligible: 110 minutes of Water, and the wait of 10. That comes to **$100.00**. Press **Hand in**.
6. As the registrar, open "River, claim 1" under **Overview**. Press **Accept**, and then **Accept claim**.
7. Under **Payments**, press **Make a run**, and then **Make the run**. A run is one round of payments, and can't be undone. Run 1 pays River **$100.00**, and **Download** gives you the spreadsheet to pay from. Ann's claim now says "Paid in run 1".

The server keeps its data in the folder data/, so stop it and delete that to start afresh.

## The registrar's other jobs

- **Accepting a day's claims together.** Press "Accept all" on the day's screen. If two claims have the same person at the same time, the one that was handed in first gets those minutes, so accept the other by itself first if it should have them. The list shows each claim's note and anyone who is no longer a representative, and says how many claims need a look for that.
- **Correcting the timetable.** A correction never changes an accepted claim, but flags any that it affects, and holds it back if it's unpaid. Review the flag to let the claim stand, or deduct the minutes that it has lost. A group that was overpaid owes the difference until later claims or a repayment cover it.
- **Mending a misspelled name.** The app takes "Tomm" and "Tom" for two people, and would pay both for the same hour with no notice. Rename one to the other, and it offers to join them, and flags whatever was counted twice.
- **Letting people in.** Anyone can make an account, but sees only the terms and the timetable until you put them in a group. Admins appoint registrars, and can demote or disable each other.

[NOTES.md](NOTES.md) has the rest of the rules.

## What's proved

`stet prove` shows that these hold of the server's code, for every input. Here a person is one name in the registrar's list, or several that have been joined.

**Claims**
- A minute is eligible exactly when a funded topic was being heard, or it lies in a wait between two that's within the limit.
- A claim is accepted for exactly the eligible minutes that its people attended, less any that another claim was given first and hasn't had deducted. Its amount is those minutes at the rate of the time, to the nearest cent.
- Nobody is accepted twice for the same minute, on one claim or on several, unless it has been deducted in between. If a join shows that someone was, each time but the first is flagged, and nothing else is.
- A claim is accepted only for the minutes and the money that were sent to the registrar's screen.
- "Accept all" lists all of the day's handed-in claims, unless it refuses the list as too long. Confirming accepts every claim that the page sends back, or changes nothing.
- Only a group's own people write its claims, and not while one is handed in. Only a registrar who hasn't worked on a claim accepts it, returns it, reviews its flag or deducts from it.
- Handing in, taking back, giving up, accepting, returning, reviewing and deducting each go through exactly when that person may do it, their screen is up to date, and there's something to accept, review or deduct.
- A returned claim says why, and stays in the registrar's sight.

**Flags and money**
- An accepted claim's flag is open exactly when the record marks one of its minutes differently than when it was accepted or last reviewed, or a join has flagged one since then.
- A deduction takes exactly the claim's lost minutes, for the amount that was on its flag.
- Every cent is accounted for once. A group's accepted claims, less deductions, plus repayments, equal what its runs have paid, plus what's waiting or held back.
- A run pays all that's waiting for each group that doesn't owe money, and nothing else. An unpaid claim is held back exactly while its flag is open. A repayment is never for more than the group owes.

**The record and privacy**
- Only a registrar changes the terms, the timetable, the groups or the representatives, or makes a run or records a repayment. Every change to the timetable is logged.
- An accepted claim, a step in a claim's history, a line of the log, a review, a deduction, a repayment and a run never change. A join is never undone.
- No name, or required reason or note, is newly saved blank.
- What a group's screens load doesn't depend on another group's claims or money, and what a registrar's load doesn't depend on a draft. A group can still tell from its own claims that a minute was counted elsewhere, and from a gap in its runs' numbers that there were others.

The proofs take Stet's store and its accounts on trust, and can't stop someone who has two accounts. They say nothing of a call that panics, or that's too large or too slow. In data that another build saved, the server only checks that no minute was accepted twice under one name.

## What's only tested

`stet test --scripts` checks the rest, and needs Chromium for a few tests.

- Everything that the page shows and sends is only tested, including the example above, the names beside a claim, and the totals over groups. So are the spreadsheets that you pay from.
- The proofs begin from what's saved. That the times, the funding and the terms are saved as they were typed is only tested, as are the limits on them, matching a name, and which characters are blank.
- A group's estimate, the minutes that a flag reports, the order and the figures of the "Accept all" list, and each group's payments are compared with a plain model, on generated hearings.
- Examples cover a flag's causes, the status after a group's own steps, which claims "Accept all" leaves out and which lists are too long, what a join offers, which claim was accepted first, and a run's date.
- Who may read a group's funding, representatives and accounts, and who may give a role, is only tested. So is that the answer to a change, or the list of accounts, gives nothing away.
- Simulations cover people acting at once, lost replies, crashes and restarts. A test also opens data that an earlier build saved.
- That no more is deducted from a claim than it was accepted for is checked on every call.

## Known bugs

- When two people edit a claim at once, the notice of the conflict names a line by an internal id.
- A flagged claim of 100 people on a day of 240 sittings times out on its own screen.

Stet's pages are experimental, and `stet doc KNOWN.pages` lists their own bugs.

## Limits

- A claim is for one day, and has from 1 to 100 lines. A name can have 100 characters, and a reason or a note 1,000.
- There's no limit on a group's claims. One account can fill the registrar's lists with thousands, which have to be returned one by one and stay listed. Disabling the account stops it.
- Confirming "Accept all" can send 8 MB. With three people on each claim all day, that's about 680 claims on a day of 40 sittings, 1,100 on one of 24, or 8,000 on a day with one. With a hundred people on each, it's 20 claims on a day of 40. Long notes take room too.
- The server gives up after ten seconds' work, as it did on a list of 1,400 claims for the same twenty people. Beyond either limit none is accepted, and the screen says to accept some claims singly first.
- A run can have about 100,000 claims, deductions and repayments.

The scripts in test/ check that a run of 2,000 claims, and accepting 200 together on a day of 40 sittings, each take under two seconds. The registrar's list of 1,800 claims took at most half a second by hand.

## Upgrading

Back up before you run a new build, since an older one refuses the data once this one has saved it.

A new build won't start if it takes two saved names for the same one, as it may if the rule on names has been tightened. It changes nothing, and logs which table they're in. Rename one of them in the old build. If they're one person, then join them in the new one.

Every claim that was accepted before the app had runs starts unpaid. **If you've already paid some by hand, record them as a first run,** before you accept any more, or they'll be paid twice:
1. If a claim that you've paid is "Held", review its flag, but don't deduct yet.
2. Make a run. Of its claims, pay only those that you haven't paid already.
3. Now deduct whatever was overpaid, which the group then owes. If it has already paid that back, or you took it off another payment, record that as a repayment.

## Putting it online

For a hosting service, run `stet release --verify --target x86_64-linux-gnu` and then `stet deploy docker`, which adds a Dockerfile and out/backup. Ship everything in out/, and give it these settings. `stet doc DEPLOY BACKUPS` has the rest.
- HOST=0.0.0.0 serves other machines, and PORT is 8080 by default. HOSTS lists the names that people call it by, separated by commas, such as notes.example.com or a router's nas.lan or nas.fritz.box. The server refuses any other, apart from an address or a local name such as localhost.
- STET_BEHIND_PROXY=https says that a proxy in front of it handles TLS. With no proxy, as on a local network, set it to `none`. Passwords and cookies then travel unencrypted. Have a proxy let through requests of 8 MB, or "Accept all" stops at its limit instead.
- DATA is the folder that it saves in, which has to be on a disk that lasts. After the first start, set DATA_THERE=1, so that it won't start empty if that disk is missing. Back it up with `out/backup --from FOLDER --to NEW_FOLDER`, and never with cp.
- ADMIN_EMAIL and ADMIN_PASSWORD add an admin. Use an address that's yours, since its mail can reset the password. If no admin can sign in, a new address adds another.
- SMTP is the mail relay's HOST:PORT, and SMTP_LOGIN is user:password@HOST if it needs a login. MAIL_FROM is the sender's address, and SITE_URL is where a mail's links lead.

## The code

The server is in src/, the page is in site/, and what both use is in share/. [AGENTS.md](AGENTS.md) says where to start, and what to watch for.

The page uses Stet's look, data_table, dialog, drafts, toasts, tabs, menus, tooltips and combobox. These parts were left out:
- MultiSelect, since a hearing has few topics, and checkboxes show the unfunded ones too.
- extra/zoomable, since a day fits the screen, and a claim's table has the exact times.
- extra/diff_view, which compares prose or code, where a correction is two times.
- data_table's groups, on the Payments screen, since each group's table needs its own pages, and one that owes money needs a button.
- data_table, for the short lists of names, sittings, a claim's deductions and the claims that "Accept all" leaves out, which have no columns to sort.

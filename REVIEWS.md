# Reviews

## 2027-01-09, after "Accept all" (8250d45)

Two small bugs. I found no wrong amount, no lost data, and no way for a group to see another's claims or money.

### Bugs

**1. "Accept all" can't confirm 200 claims on a day with many sittings.**
- Input: record 40 sittings of Water on one day, each of 10 minutes, one every 12 minutes from 09:00. Hand in 200 claims, each for three people of its own, 09:00–17:00. Press "Accept all", and then "Accept 200 claims".
- Right answer: all 200 are accepted, for $239,000.00. The list is up to date, the ticket's case 7 has that many claims and people, and README.md put the limit at "a little over 2,000 claims of three people each".
- What it did: it showed the list, and then said only "the request is too large" (413). There's no way to confirm part of a list, so they have to be accepted singly. With 24 sittings, 260 such claims went through and 300 were refused. The usual thirty a day are far from this.

**2. When two people edit a claim, the form names a line by an internal id.**
- Input: a draft has Tom, 09:00–10:00, and Rosa, 10:00–11:00. Ann and Cy, of the same group, both open Edit. Ann removes Rosa's line. Cy changes its end to 10:45, and saves. Ann saves.
- Right answer: Ann is told that Rosa's line has changed, since she has to choose between "Keep mine" and "Use theirs", and the line is no longer on her screen.
- What it did: it said "“0664a3058a951820ad7f9459932f0657” changed while you were editing, and you've removed it", with no name or times. It shows the id too if Cy removes the line and Ann changes it. Both buttons work.

### For the owner to decide

I tried each of these, and each could hurt someone. NOTES.md allows all but the first, which the ticket doesn't mention.

1. **Should "Accept all" show what a claim's own screen warns of?** Tom was taken off River's list after River's claim was handed in. Its screen says "Tom is no longer one of this group's representatives", but the list has it as a routine $100.00. A group's note to the registrar, such as "Do not accept yet, the times are wrong", isn't shown or hinted at either. Accepting can't be undone.
2. **Should there be a limit on a group's claims?** With a script, one participant handed in 50,000 in 71 seconds, each for ten people, 00:00–23:59, on a day with 12 sittings. The registrar's list of claims, which the Overview needs too, that day's list and the spreadsheet of accepted claims then timed out after 30 seconds. They still did after the account was disabled and the server restarted. With 20,000, each took 11 or 12 seconds. Payments and the other group's list still worked.
3. **Should a group be told when a minute is freed for it?** River was accepted for Rosa, 09:00–11:00, so Farm's claim for her and Femi had her minutes as "already counted". River then lost its funding, and those minutes were deducted. Farm is now due $100.00, but nothing is flagged, and a new claim for them shows Farm $0.00, though it shows the registrar $100.00. Farm has no reason to ask.
4. **Should more spellings count as one name?** "O´Neil", typed with the accent key, and "O'Neil" were each accepted for the same hour on one claim, with no notice. "Ｔｏｍ" in wide letters and "Anne−Marie" with a minus sign are new people too.
5. **Should it take two registrars to put an account in a group?** One registrar invited a second address of their own into River, handed in a claim from it, accepted that, and made the run.

### What I tried

On the built server, by calls and in Chromium:
- 60 random hearings of 120 steps each, against a separate model that goes minute by minute. They had claims, both ways of accepting, changes to the timetable, funding, limit and rate, joins, reviews, deductions, runs, repayments and kills. Every amount, flag and balance agreed.
- "Accept all" with eight confirmations at once, a kill at twelve different moments, a reply lost for 50 seconds, a session that had ended, and data from a build before payments. In a scene, the clock was set back across a restart.
- A change by someone else while the dialog was open to accept, review, deduct, join or make a run, and while a claim was being edited.
- A stranger and another group calling for claims, lists and spreadsheets.
- Odd names, notes, dates, times, amounts and line ids, formulas in the spreadsheets, long tables' later pages, and a phone's width.
- 1,970 claims over 60 days of 24 sittings each. No call took over two seconds, even with every claim to check for a flag.

## 2027-01-09, a second look at the same code (2f8eb3c)

Two more small bugs, both on the page. I found no wrong sum, no lost data and no leak between groups. The two bugs above are still open.

### Bugs

**1. A sitting's start moves while it's being recorded, and is saved with no warning.**
- Input: a day's last sitting ends at 16:00, so the form offers 16:00 as "From". A registrar leaves that, chooses Land, and types 17:00 as "To". Another registrar now records Water, 16:00–16:45. The first presses "Record".
- Right answer: Land is recorded for 16:00–17:00, as the form was filled in, since two topics may be heard at once. Or else the press is stopped once, as "Save correction" is after someone else's change. Every claim for that day is checked against this time.
- What it did: "From" turned to 16:45 with no message, and it recorded Land for 16:45–17:00, which is 45 minutes short. The field does show the new time, if they look at it again. It also moves if one registrar fills in the form and then corrects the last sitting's end. A start that was typed by hand stays.

**2. The search on the Claims screen misses words that its rows show.**
- Input: accept River's claim for Rosa, 09:00–11:00, and make run 1. Correct the sitting to end at 10:30. Its row now reads "Flagged", "$100.00" and "Paid, run 1". Search for "Flagged", then "run 1", then "$100.00".
- Right answer: each finds that claim, as "Handed in", "Held" and "Reviewed" find theirs. A registrar who searches for "Flagged" before a run would otherwise take it that none is.
- What it did: each found no rows. "open", which no row shows, finds the flagged ones. The Flag filter works.

### For the owner to decide

I tried each of these. NOTES.md allows the first five, and doesn't mention the last.

1. **Should there be a way to stop a claim that was accepted by mistake?** With the rate mistyped as 500, a two-hour claim was accepted for $1,000.00. Once the rate was back at 50, the claim had no flag, so it couldn't be held or deducted from, and it was waiting for the next run. A run can't leave out a claim or a group, so paying anyone else takes it too. The same would go for someone who turns out not to have been there.
2. **Should a run warn of an open flag on a claim that's already paid?** River was paid $100.00, and a correction then took $50.00 of that. Neither the Payments screen nor "Pay $100.00 to 1 group?" mentioned it, and River's next claim was paid in full. Deducting afterwards left River owing $50.00, which after the last run has to be asked for.
3. **Should a group still be told of gained minutes once the flag is reviewed?** A correction gave Farm's claim two more hours, and the registrar reviewed the flag, as they must to release its payment. Farm's Overview then had "Flagged 0" and nothing that needed attention. Only that claim's own screen offered the other $100.00.
4. **Should a record keep the name that its author had then?** A registrar called Reg accepted a claim and made a run, and then renamed their own account "Admin". The history and the run now both say "Admin", who is someone else, and neither shows an address. A participant can likewise take an invisible name, which leaves "Handed in by" blank.
5. **Should the registrar be asked before a new name is taken for an old one?** River had "Li Na". Adding "Lina" to Farm put Li Na on Farm's list, with no question, so two people would share one set of minutes. The only signs are the spelling and "Also acts for River".
6. **Should the registrar be told that an invitation bounced?** The relay refused one address for good. Inviting had succeeded, and the server gave up after three tries with a line in its log, which no screen reports.

### What I tried

On the built server, by calls and in Chromium, keeping to what the first review left:
- Accounts: inviting again, withdrawing, odd addresses, a registrar acting on an invited admin, two admins demoting each other at once, and `ADMIN_EMAIL` set to a new or a member's address.
- Mail: none set up, and a relay that was down across a restart and refused one address among good ones.
- The data folder: each file cut short or missing, reached through a link, and opened by two servers. It either kept every run or refused to start. Data from the build before joins, with two names that now clash, upgraded as README.md says, and then joined, deducted and paid correctly.
- Typing that's left in a claim's form: in two tabs, across a colleague's edit, a representative's removal, a move to another group, and someone else signing in.
- Dialogs left open across Back, a new sign-in and a restart. Two registrars changing the funding, correcting a sitting or recording a repayment at once. Double clicks, fifteen tabs, and a repeated call after a kill.
- Rates typed in four languages, browsers in far time zones, and the Claims table's search, filters, order and odd addresses.
- Another group's calls to change a claim, which are answered just as for one that doesn't exist.
- A claim of 100 people on a day of 30 sittings. Showing, accepting and deducting from it each took under two seconds.

I couldn't try out/backup, since this copy of Stet lacks the tool that `stet deploy docker` needs.

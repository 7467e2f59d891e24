# Reviews

## 2027-01-09, after "Accept all" (8250d45)

Two small bugs. I found no wrong amount, no lost data, and no way for a group to see another's claims or money.

### Bugs

**1. "Accept all" can't confirm 200 claims on a day with many sittings.**
- Input: record 40 sittings of Water on one day, each of 10 minutes, one every 12 minutes from 09:00. Hand in 200 claims, each for three people of its own, 09:00–17:00. Press "Accept all", and then "Accept 200 claims".
- Right answer: all 200 are accepted, for $239,000.00. The list is up to date, the ticket's case 7 has that many claims and people, and README.md put the limit at "a little over 2,000 claims of three people each".
- What it did: it showed the list, and then said only "the request is too large" (413). There's no way to confirm part of a list, so they have to be accepted singly. With 24 sittings, 260 such claims went through and 300 were refused. The usual thirty a day are far from this.

**2. When two people edit a claim, the form names a line by an internal id.**
- Input: a draft has Tom, 09:00–10:00, and Rosa, 10:00–11:00. Ann and Cy, of the same group, both open Edit. Ann removes Rosa's line. Cy changes its end to 10:45, and saves. Ann saves.
- Right answer: Ann is told that Rosa's line has changed, since she has to choose between "Keep mine" and "Use theirs", and the line is no longer on her screen.
- What it did: it said "“0664a3058a951820ad7f9459932f0657” changed while you were editing, and you've removed it", with no name or times. It shows the id too if Cy removes the line and Ann changes it. Both buttons work.

### For the owner to decide

I tried each of these, and each could hurt someone. NOTES.md allows all but the first, which the ticket doesn't mention.

1. **Should "Accept all" show what a claim's own screen warns of?** Tom was taken off River's list after River's claim was handed in. Its screen says "Tom is no longer one of this group's representatives", but the list has it as a routine $100.00. A group's note to the registrar, such as "Do not accept yet, the times are wrong", isn't shown or hinted at either. Accepting can't be undone.
2. **Should there be a limit on a group's claims?** With a script, one participant handed in 50,000 in 71 seconds, each for ten people, 00:00–23:59, on a day with 12 sittings. The registrar's list of claims, which the Overview needs too, that day's list and the spreadsheet of accepted claims then timed out after 30 seconds. They still did after the account was disabled and the server restarted. With 20,000, each took 11 or 12 seconds. Payments and the other group's list still worked.
3. **Should a group be told when a minute is freed for it?** River was accepted for Rosa, 09:00–11:00, so Farm's claim for her and Femi had her minutes as "already counted". River then lost its funding, and those minutes were deducted. Farm is now due $100.00, but nothing is flagged, and a new claim for them shows Farm $0.00, though it shows the registrar $100.00. Farm has no reason to ask.
4. **Should more spellings count as one name?** "O´Neil", typed with the accent key, and "O'Neil" were each accepted for the same hour on one claim, with no notice. "Ｔｏｍ" in wide letters and "Anne−Marie" with a minus sign are new people too.
5. **Should it take two registrars to put an account in a group?** One registrar invited a second address of their own into River, handed in a claim from it, accepted that, and made the run.

### What I tried

On the built server, by calls and in Chromium:
- 60 random hearings of 120 steps each, against a separate model that goes minute by minute. They had claims, both ways of accepting, changes to the timetable, funding, limit and rate, joins, reviews, deductions, runs, repayments and kills. Every amount, flag and balance agreed.
- "Accept all" with eight confirmations at once, a kill at twelve different moments, a reply lost for 50 seconds, a session that had ended, and data from a build before payments. In a scene, the clock was set back across a restart.
- A change by someone else while the dialog was open to accept, review, deduct, join or make a run, and while a claim was being edited.
- A stranger and another group calling for claims, lists and spreadsheets.
- Odd names, notes, dates, times, amounts and line ids, formulas in the spreadsheets, long tables' later pages, and a phone's width.
- 1,970 claims over 60 days of 24 sittings each. No call took over two seconds, even with every claim to check for a flag.

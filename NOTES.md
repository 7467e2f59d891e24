# Notes

## Open questions
None.

## Rules that always hold

### Who may see and do what
- **Anyone who is signed in** sees the hearing's terms, its topics, and the timetable with its corrections.
- **A participant** belongs to at most one group, and the registrar puts them in it. They write its claims, hand them in, take them back and withdraw them. They see its funding, representatives, claims and payments, and never another group's claims or money.
- **A registrar** keeps the terms, the topics, the timetable, the groups and their representatives. They see every claim that has been handed in, but no draft, and can't write one. Only they decide claims, see the "Accept all" list, answer flags, join names, make runs and record repayments. An admin is a registrar who also appoints the others.
- **Nobody decides a claim that they worked on,** reviews its flag or deducts from it, even if they've since become a registrar.

### What's saved
- **Nothing is done from a screen that's out of date.** That covers handing in, accepting, returning, reviewing, deducting, joining, repaying and paying. So a claim is accepted for just the minutes, the amount and the currency that the registrar was looking at. A join is confirmed with both names, each one's groups, and the number of minutes that it will flag.
- **The record only grows.** An accepted claim, a step in a claim's history, a line of the timetable's log, a join, a deduction, a repayment and a run never change, and are never removed.
- **A required name, reason or note is never newly saved blank.** Text is blank if it has only spacing and invisible characters. A return, a correction and a removal need a reason, and a review, a deduction and a repayment need a note.
- **A sitting is recorded with just the times that the registrar filled in or left standing,** and every change to the timetable is logged.

### Claims
- **A minute is eligible** only if one of the group's topics was being heard, or it was part of a wait between two of them, on one day, that's no longer than the limit. A claim is accepted for just the eligible minutes that its representatives attended, and that don't already count for them.
- **No minute counts twice for a representative:** not within a claim, across claims or groups, or under two names that have been joined. It counts on the claim that's accepted for it first, until it's deducted there. If a join finds that one already counts more than once, it flags every count after the first.
- **A claim can't be edited while it's with the registrar,** and never leaves their sight once it has been returned.
- **A correction that affects an accepted claim flags it.** Neither that nor a join changes the claim's minutes or amount.
- **"Accept all" accepts all of the claims that it listed for acceptance, or none,** however long the list is, and even if the server stops partway. It takes them in the order that they were last handed in, changes no other claim, and refuses a list with none to accept.

### Payments
- **Every cent is accounted for once.** Nothing is in two runs, and a group's accepted claims, less deductions, plus repayments, always equal what its runs have paid plus what hasn't been in one.
- **A deduction takes all of a flag's lost minutes.** Its amount is the worth of all the minutes ever deducted from that claim, at its rate, less its earlier deductions.
- **A run pays each group whatever hasn't been in a run,** even if that comes to zero. An unpaid claim with an open flag is held back, along with its deductions. If a group's total is below zero, it owes that much, and all of it waits. An empty run is refused.
- **A repayment is from 0.01 up to what the group owes.**

## Other rules that people will notice

### The timetable and the terms
- Times are whole minutes on the hearing room's clock, from 00:00 to 23:59. Nothing runs past midnight, and a change of the clocks isn't allowed for. Nobody can record or claim a time that's still to come in the hearing's time zone, which is only checked when the time is saved.
- Two topics may be heard at once, but a topic can't overlap itself. A topic can be removed only if no group is funded for it and it has never been in the timetable. A group can't be removed.
- The form for a new sitting offers the day's latest end as its start, and follows that until anything is entered. If that end has moved when a half-filled form is opened again, it starts afresh, and "Continue here" brings back all that it had.
- A wait counts even if an unfunded topic is heard during it, and a break in one topic is a wait too. None of a wait that's over the limit counts. A representative gets the minutes of a wait that they attended, even if they weren't there on both sides of it.
- Funding and the wait limit apply to past days too, so changing either can flag claims. One rate applies to everyone, as it stands when a claim is accepted, and changing it flags nothing. The currency can't change once a claim has been accepted.

### Claims
- A claim's day can't be changed. A group may make several claims for a day, and has no deadline. Its claims are numbered from 1, and a discarded draft leaves a gap. One with no eligible minutes can be handed in, but not accepted.
- What's typed in a claim's form, or a new sitting's, stays on that device until it's saved or canceled, even after signing out. It's only shown to that account.
- A claim that's taken back is a private draft again, unless it has ever been returned. Then it's "Returned" again, with the newest reason and who gave it, and can be withdrawn but not discarded. One that an earlier build let become a draft stays so until it's next handed in.
- A group's estimate ignores other groups' claims and deductions, so it may be too high or too low, and the registrar sees what's really due. An accepted claim shows its group which minutes were "already counted", or counted twice, but not where. They stay so in its estimates until they're next deducted from a claim of its own that had them first.
- "Accept all" lists a claim apart if the registrar worked on it, or if no eligible minute is left for it. Such a claim takes no minute from the others, and a change to it doesn't stop them. Nor does taking someone off a group's list. The list stays as it was shown until the registrar looks again, but the claims that "still wait" afterwards include any that came meanwhile.
- A search on the Claims or People screen finds the rows that show every word that was typed, even as part of a longer word. A day is found only as its row writes it, and a hidden column isn't searched.

### Flags
- A claim is affected if a minute that it lists starts or stops being eligible, or changes between "heard" and "wait". Only the newest review counts, and any change to those minutes since then opens the flag again. The flag goes if the change is undone before a review, or once the undoing has been reviewed too. It never goes from a claim that has a deduction, or that a join has flagged.
- A plain review deducts nothing, so an unpaid claim is then paid in full. Lost minutes can still be deducted afterwards, and a deduction counts as a review. The claim shows each one, with who made it, when and why.
- A group can claim the minutes that it has gained. A deduction stays even if its correction is undone, and its minutes can't be lost on that claim again. Any eligible claim can then be accepted for them, but none is flagged for that.
- When a join finds a minute counted twice, the claim that was accepted first keeps it, even if a correction has made it ineligible there or it's deducted there later. Each further count is lost once, at its own claim's rate. The join opens the flags of just those claims with a newly doubled minute, and each says who joined the names, when, and which minutes.

### Payments
- An accepted claim is "Unpaid", "Held" or "Paid". One that waits because its group owes money is "Unpaid". One that's paid stays so if it's flagged later, and its deductions are never held.
- Any registrar can make a run or record a repayment, even for a group that they once acted for. A run's screen is out of date if anything that's waiting or held has changed, even for a group that's left out. A repayment's goes by its own group's.
- Runs are numbered from 1, and say who made them and when. A run keeps the date that it was at the hearing then, even if the time zone is changed. A group sees only the runs that it was in.
- A run's spreadsheet has a row for each of its groups, in order of name, and a group's copy has only its own. In the spreadsheet of accepted claims, Deducted includes what hasn't been in a run.

### Names and people
- Names that differ only in case, spacing, invisible characters, or the kind of apostrophe (' ‘ ’ ʼ) or dash (- ‐ ‑ – —) are the same, as "J. R. O'Neil" and "j.r. o’neil" are. That goes for groups and topics too. Two people who share a name need something to tell them apart. Renaming shows everywhere, even on accepted claims and past runs.
- After a join, the taken name stays and the old one is free again. The person is listed once for each group that had either, and can be joined again. Their lines count as one person's, but a claim that was accepted under both names still shows each one's minutes. On a line that hadn't been saved, they have to be chosen again.
- Someone who is taken off a group's list stays on the claims that name them, and can go on a new one only for a day that has been accepted for them. If they're on no list, they have to be added to one before they can be renamed.
- A blank name, reason or note that an earlier build saved stays until it's changed, but a form that has such a name isn't saved until it's replaced. Someone with a blank name can be joined to another, but nobody can be joined to them. If they're on no list, any group's screen offers to rename them. A claim's note that's blank isn't shown.
- Someone who becomes a registrar leaves their group. One registrar can put an account in a group by themselves, even a second account of their own.

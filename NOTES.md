# Notes

## Open questions
None.

## Rules that always hold

### Who may see and do what
- **Anyone who is signed in** sees the hearing's terms, its topics, and the timetable with its corrections.
- **A participant** belongs to at most one group, and the registrar puts them in it. They see that group's funding, representatives, claims and payments. They write its claims, hand them in, take them back and withdraw them.
- **A registrar** keeps the terms, the topics, the timetable, the groups and their representatives. They see every claim that has been handed in, and accept or return it. They make runs, and record repayments. They don't see drafts, and can't write a claim.
- **An admin** is a registrar who also appoints the other registrars.
- A group sees only its own claims, and never another's money.
- Nobody decides a claim that they worked on, reviews its flag or deducts from it, even if they've since become a registrar.

### Names, reasons and notes
- A required name, reason or note is never newly saved blank. Text is blank if it has only spacing and invisible characters, which are the ones that names are compared without.

### Which minutes count
- A minute counts only if the representative was there, and one of the group's topics was being heard or it was part of an eligible wait.
- A wait is eligible only if it falls between two of the group's topics on one day, and is no longer than the limit.
- No minute counts twice for a representative: not within a claim, not on two claims, and not for two groups. A minute that's deducted no longer counts on that claim.
- A claim is accepted for a person's minute only if every earlier count of it has been deducted.

### Joining two names
- Only a registrar joins two people in the register, and a join can't be undone. They first confirm both names, each one's groups, and how many accepted minutes it will flag. It's refused if any of that has changed.
- Once two names are joined, no claim is accepted for a minute that still counts for either, and every count after a minute's first is flagged. A join ignores the counts that have been deducted.
- A join changes no accepted claim's minutes or amount, and shows no group another's claim.

### Claims and corrections
- A claim can't be edited while it's with the registrar.
- A claim is accepted for every minute that's due, and for just the minutes, the amount and the currency that the registrar was looking at.
- Nothing is handed in, decided, reviewed, deducted, repaid or paid from a screen that's out of date.
- A claim that's returned never leaves the registrar's sight, and always says why. A claim's history never loses a step.
- An accepted claim never changes, and is never removed.
- A correction that affects an accepted claim flags it.
- A sitting is recorded with just the times that the registrar filled in or left standing.
- Every change to the timetable is logged, and the log is never edited.

### Accepting a day's claims together
- Only a registrar sees the list of a day's handed-in claims, or confirms it. They're listed and accepted in the order that they were last handed in, each for the minutes, the amount and the currency on the list.
- One confirmation accepts all of the claims that it listed for acceptance, or none of them, however long the list is, and even if the server stops partway. It changes no other claim.
- None is accepted if any of those claims, or its figures, has changed since the list was shown. A list with none to accept is refused.

### Payments
- Every cent is accounted for once. Nothing is in two runs, and a group's accepted claims, less deductions, plus repayments, always equal what its runs have paid plus the items that haven't been in one.
- A run, a deduction and a repayment never change, and are never removed.
- A deduction takes all of a flag's lost minutes, and needs a note. Its amount is the worth of all the minutes ever deducted from that claim, at its rate, less its earlier deductions.
- A group's next payment is its accepted claims, less its deductions, plus its repayments, leaving out whatever has been in a run. An unpaid claim with an open flag is held back, along with its deductions.
- A run pays every group's next payment, even one that comes to zero. If it's below zero, the group owes that much, and all of its items wait. An empty run is refused.
- A repayment needs a note, and is from 0.01 up to what the group owes.

## Other rules that people will notice
- A claim is for one day, which can't be changed. It has from 1 to 100 lines, and a group may make several claims for a day.
- What's typed in a claim's form, or a new sitting's, stays on that device until it's saved or canceled, even after signing out. It's only shown to that account.
- Times are whole minutes on the hearing room's clock, from 00:00 to 23:59. Nothing runs past midnight, and a change of the clocks during a sitting isn't allowed for.
- Nobody can record or claim a time that's still to come in the hearing's time zone. That's checked when the time is saved, and not again if the zone is changed. There's no deadline for claiming.
- The form for a new sitting offers the day's latest end as its start, and follows that until anything is chosen or typed in it. If that end has moved by the time a half-filled form is opened again, the form starts afresh, and "Continue here" brings back all that it had.
- Two topics may be heard at once, but a topic can't overlap itself. A correction or a removal needs a reason, which everyone can read.
- A wait counts even if a topic that the group isn't funded for is heard during it.
- None of a wait that's over the limit counts. A break in the middle of one topic is a wait too.
- A representative needn't be there on both sides of a wait. They get the minutes of it that they attended.
- If one person acts for two groups, a minute that both claim goes to the claim that's accepted first. A group's estimate ignores other groups' claims, so it may be too high. Once its claim is accepted, it sees that those minutes were "already counted", but not where.
- A minute that a correction takes from an accepted claim stays counted on it until it's deducted. Once no count of it remains, any claim that's eligible can be accepted for it, and no other claim is flagged for that.
- A group's estimate allows only for its own deductions, so it may be too low as well. A minute that it was told was "already counted", or counted twice, stays so in its estimates until that minute is next deducted from a claim of its own that had it first. It can still hand in a claim for the minute, and the registrar sees what's really due.
- One hourly rate applies to everyone, as it stands when the claim is accepted. There are no budgets, receipts or travel costs.
- Funding and the wait limit apply to every day, including past ones. Changing either flags the accepted claims that it affects, as a correction does. Changing the rate flags nothing.
- A claim is affected if a minute that it lists starts or stops being eligible, or changes between "heard" and "wait". The flag goes if the change is undone before it's reviewed. After a review, any further change to those minutes opens it again, and only the newest review counts.
- A flagged claim stands, and the registrar notes what was done. A group can claim minutes that it has gained. A plain review deducts nothing, so an unpaid claim is then paid in full.
- Lost minutes can be deducted even after a review, and a deduction counts as a review. The claim keeps its minutes and amount, and shows each deduction, with who made it, when and why. Its flag never goes, and a deducted minute can't be lost there again.
- If a correction is undone, its deduction stays, and the group can claim those minutes again.
- An accepted claim is "Unpaid", "Held" or "Paid". One that's paid stays so, even if it's flagged later, and its deductions are never held. One that waits because its group owes money is "Unpaid". Claims that an earlier build accepted start unpaid.
- Any registrar can make a run or record a repayment, even for a group that they once acted for. The app moves no money itself.
- Runs are numbered from 1, and say who made them and when. A run's date is the day in the hearing's time zone when it was made, and stays if the zone is changed. A group sees only the runs that it was in, so their numbers may have gaps.
- A run's screen is out of date if any group's waiting or held items have changed, even a group that's left out of it. A repayment's goes by its own group's.
- A run's spreadsheet has a row for each of its groups, in order of name, and a group's copy has only its own. In the spreadsheet of accepted claims, Deducted is all that has been deducted from the claim, whether or not that has been in a run.
- A claim with no eligible minutes can be handed in, but not accepted.
- If two claims on an "Accept all" list have the same minute for one person, the one that was handed in first gets it. So the later one may be listed for less than its own screen shows.
- "Accept all" lists a claim apart if the registrar worked on it, or if it has no eligible minutes, or none that another claim doesn't count first. Such a claim takes no minute from the others, and a change to it doesn't stop them.
- A claim that "Accept all" will accept "needs a look" if it has a note that isn't blank, or anyone who is no longer on its group's list. Its row shows those, and a line above the list counts such claims on every page. They're accepted like the rest, and taking someone off a list doesn't make the screen out of date.
- The list stays as it was shown until the registrar looks again. Afterwards, the claims that "still wait" are all of that day's that are handed in, including any that came meanwhile.
- A claim that's taken back is a private draft again, unless it has ever been returned. Then it's "Returned" again, with the newest reason and the registrar who gave it, and its history shows that the group took it back. It stays in the registrar's sight while the group edits it, and can be withdrawn but not discarded.
- A returned claim that an earlier build let its group take back stays a draft, or discarded. Once it's handed in again, it counts as one that has been returned.
- There's no limit on a group's claims. One account can fill the registrar's lists with thousands, which have to be returned one by one and stay listed. Disabling the account stops it.
- A search on the Claims or People screen finds the rows that show every word that was typed, in any of their cells and even as part of a longer word. A day is found only as its row writes it, and a column that has been hidden isn't searched.
- Each group's claims are numbered from 1. A discarded draft leaves a gap.
- Representatives whose names differ only in case, spacing, invisible characters, or the kind of apostrophe (' ‘ ’ ʼ) or dash (- ‐ ‑ – —) are the same person, as "J. R. O'Neil" and "j.r. o’neil" are. "ONeil" is someone else. Two people who share a name need something to tell them apart. Groups' and topics' names are compared in the same way.
- A blank name, reason or note that an earlier build saved stays until it's changed. The form for a group's name and funding, or for the hearing's terms, isn't saved until such a name is replaced. Someone with a blank name can be joined to another, but nobody can be joined to them. If they're on no group's list, a registrar can rename them from any group's screen. A claim's note that's blank isn't shown.
- Renaming someone to a name that's taken offers to join the two. The taken name stays, and the old one is free again. They're then one person, who is listed once for each group that had either, and can be joined again. Someone who is on no group's list has to be added to one before they can be renamed.
- On a claim that isn't accepted yet, lines under joined names count as one person's. One that was accepted under both still shows each one's minutes as they were accepted, under the one name. If the old name was chosen on a line that hadn't been saved, the person has to be chosen again.
- Where accepted claims have counted a joined person's minute more than once, the claim that was accepted first keeps it, even if a correction has taken it from that claim, unless it was deducted there before the join. Each further count, on that claim or another, is a lost minute on its own claim's flag, at that claim's rate. It's lost only once, even if a correction takes it too. It still shows as lost if the earlier count is deducted after the join.
- A join opens the flag of just those claims on which it finds a newly doubled minute, even if they'd been reviewed. The flag says who joined the names, when, and which minutes were counted twice, but not where. It's reviewed like any other, and never goes.
- Someone who is taken off a group's list stays on the claims that name them. They can go on a new claim only for a day that has been accepted for them.
- Renaming a group, a topic or a person shows everywhere, even on accepted claims and past runs.
- A topic can be removed only if no group is funded for it and it has never been in the timetable. A group can't be removed.
- A new hearing has a wait limit of 15 minutes, a rate of 50 US dollars and the time zone UTC. The currency can't change once a claim has been accepted.
- One registrar can put an account in a group by themselves. So they can invite another address of their own, read that group's drafts, write a claim, and accept it. The history shows two accounts.
- Someone who becomes a registrar leaves their group.

# Notes

## Open questions
The brief doesn't settle these. Each says what the app does until the owner decides otherwise.

1. **Does a wait that's over the limit count up to the limit?** No. None of it counts.
2. **Is a break in the middle of one topic a wait?** Yes. It lies between two sittings that the group is funded for, so it counts if it's short enough.
3. **Must a representative be there on both sides of a wait?** No. They get the minutes of it that they attended.
4. **If one person acts for two groups, who gets a minute that both claim?** The claim that's accepted first. A group's estimate ignores other groups' claims, so it may be too high. Once its claim is accepted, it sees that those minutes were "already counted", but not where.
5. **What's a minute worth?** One hourly rate applies to everyone, as it stands when the claim is accepted. There are no budgets, receipts or travel costs.
6. **What happens after a flag?** The accepted claim stands, and the registrar notes what was done. A group can claim minutes that it has gained. Money that was overpaid is settled outside the app.

## Rules that always hold

### Who may see and do what
- **Anyone who is signed in** sees the hearing's terms, its topics, and the timetable with its corrections.
- **A participant** belongs to at most one group, and the registrar puts them in it. They see that group's funding, representatives and claims. They write its claims, hand them in, take them back and withdraw them.
- **A registrar** keeps the terms, the topics, the timetable, the groups and their representatives. They see every claim that has been handed in, and accept or return it. They don't see drafts, and can't write a claim.
- **An admin** is a registrar who also appoints the other registrars.
- A group sees only its own claims.
- Nobody decides a claim that they worked on, even if they've since become a registrar.

### Which minutes count
- A minute counts only if the representative was there, and one of the group's topics was being heard or it was part of an eligible wait.
- A wait is eligible only if it falls between two of the group's topics on one day, and is no longer than the limit.
- No minute counts twice for a representative: not within a claim, not on two claims, and not for two groups.

### Claims and corrections
- A claim can't be edited while it's with the registrar.
- A claim is accepted for just the minutes and the amount that the registrar was looking at.
- A returned claim always says why.
- An accepted claim never changes, and is never removed.
- A correction that affects an accepted claim flags it.
- Every change to the timetable is logged, and the log is never edited.

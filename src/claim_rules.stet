// How one claim may change. `State.rules` tests every change to a claim with these.
import ../share/clock { Span, covers, minutes_per_day }
import ../share/eligibility { Entitlement, Stretch, is_counted, is_eligible }
import ../share/money { worth }
import ../share/tally { Presence, spans_of, total_minutes }
import ./claim_row { Assessment, Claim }

// Whether a group could have made this change. `was` is none for a new claim.
pub fn is_groups_step(was: Claim?, now: Claim, user_id: Str) -> Bool {
  if not now.author_ids.has(user_id) { return false }
  earlier = was else return now.status is :draft
  if now.date != earlier.date or not earlier.author_ids.all(id => now.author_ids.has(id)) {
    return false
  }

  match (earlier.status, now.status) {
    (:draft, :draft | :handed_in | :discarded) => true
    (:returned, :returned | :handed_in | :withdrawn) => true
    (:handed_in, :draft) => true
    else => false
  }
}

// Whether a registrar could have made this change. A claim that's returned has to say why.
pub fn is_decision(was: Claim?, now: Claim, user_id: Str) -> Bool {
  earlier = was else return false
  earlier.status is :handed_in
    and now.status is :accepted | :returned
    and now.history.last() is some(step)
    and (now.status is :accepted or not step.comment.is_empty())
    and not earlier.author_ids.has(user_id)
    and (now.date, now.visits, now.note, now.author_ids)
      == (earlier.date, earlier.visits, earlier.note, earlier.author_ids)
}

// Whether each minute that's counted was attended and eligible, and the amount is what they're
// worth.
pub fn is_earned(award: Assessment, attended: [Presence]) -> Bool {
  day = award.basis.entitlement()
  award.tallies.all(
    tally => counts_only_due(day, spans_of(attended, tally.representative_id), tally.stretches)
  )
    and award.minutes == total_minutes(award.tallies)
    and award.amount == worth(award.minutes, award.hourly_rate)
}

fn counts_only_due(day: Entitlement, attended: [Span], stretches: [Stretch]) -> Bool {
  claim result == every minute: Int {
    if is_counted(stretches, minute) { covers(attended, minute) and is_eligible(day, minute) }
  }

  for minute in 0..minutes_per_day {
    is_paid = stretches.any(stretch => stretch.mark.counts and stretch.span.has(minute))
    if is_paid and not (covers(attended, minute) and day.mark(minute).counts) { return false }
  }

  true
}

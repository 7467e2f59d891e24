// How one claim may change. `State.rules` tests every change to a claim with these.
import ../share/clock { covers }
import ../share/money { worth }
import ../share/tally { Presence, spans_of, total_minutes }
import ./claim_row { Assessment, Claim }

// Whether a group could have made this change. `was` is none for a new claim.
pub fn is_groups_step(was: Claim?, now: Claim, user_id: Str) -> Bool {
  if not now.author_ids.has(user_id) { return false }
  earlier = was else return now.status is :draft
  if now.date != earlier.date or not earlier.author_ids.all(id => now.author_ids.has(id)) {
    return false
  }

  match (earlier.status, now.status) {
    (:draft, :draft | :handed_in | :discarded) => true
    (:returned, :returned | :handed_in | :withdrawn) => true
    (:handed_in, :draft) => true
    else => false
  }
}

// Whether a registrar could have made this change. A claim that's returned has to say why.
pub fn is_decision(was: Claim?, now: Claim, user_id: Str) -> Bool {
  earlier = was else return false
  earlier.status is :handed_in
    and now.status is :accepted | :returned
    and now.history.last() is some(step)
    and (now.status is :accepted or not step.comment.is_empty())
    and not earlier.author_ids.has(user_id)
    and (now.date, now.visits, now.note, now.author_ids)
      == (earlier.date, earlier.visits, earlier.note, earlier.author_ids)
}

// Whether each minute that's counted was attended and eligible, and the amount is what they're
// worth.
pub fn is_earned(award: Assessment, attended: [Presence]) -> Bool {
  day = award.basis.entitlement()
  for presence in award.counted() {
    spans = spans_of(attended, presence.representative_id)
    for minute in presence.span.from..presence.span.to {
      if not (covers(spans, minute) and day.mark(minute).counts) { return false }
    }
  }

  award.minutes == total_minutes(award.tallies)
    and award.amount == worth(award.minutes, award.hourly_rate)
}

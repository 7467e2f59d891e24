// How one claim may change. `State.rules` tests every change to a claim with these.
import ../share/clock { Span, covers, minutes_per_day }
import ../share/eligibility { Entitlement, Stretch, is_counted, is_eligible, is_repeat }
import ../share/money { worth }
import ../share/tally { Presence, Tally, are_exact, repeats_a_minute, spans_of, total_minutes }
import ../share/words { is_blank }
import ./claim_row { Assessment, Basis, Claim, Deduction, Doubling, Filed, cost_of }

// Whether a group could have made this change. `was` is none for a new claim.
pub fn is_groups_step(was: Claim?, now: Claim, user_id: Str) -> Bool {
  if not now.author_ids.has(user_id) { return false }
  earlier = was else return now.status is :draft
  if now.date != earlier.date or not earlier.author_ids.all(id => now.author_ids.has(id)) {
    return false
  }

  match (earlier.status, now.status) {
    (:draft, :draft | :handed_in | :discarded) => true
    (:returned, :returned | :handed_in | :withdrawn) => true
    (:handed_in, :draft) => not earlier.was_returned()
    (:handed_in, :returned) => earlier.was_returned() and now.history.last()?.comment == ""
    else => false
  }
}

// Whether a registrar could have made this change. A claim that's returned has to say why.
pub fn is_decision(was: Claim?, now: Claim, user_id: Str) -> Bool {
  // Nobody decides a claim that they worked on.
  claim if result { not now.author_ids.has(user_id) }

  earlier = was else return false
  earlier.status is :handed_in
    and now.status is :accepted | :returned
    and now.history.last() is some(step)
    and (now.status is :accepted or not is_blank(step.comment))
    and not earlier.author_ids.has(user_id)
    and (now.date, now.visits, now.note, now.author_ids)
      == (earlier.date, earlier.visits, earlier.note, earlier.author_ids)
}

// Whether the history is as it was, with one more step if the status has changed. That step says
// who changed it, and when.
pub fn keeps_history(was: Claim?, now: Claim, user_id: Str, at: Moment) -> Bool {
  earlier = was else return now.history.is_empty()
  if now.status == earlier.status { return now.history == earlier.history }
  step = now.history.last() else return false
  now.history[..now.history.size - 1] == earlier.history
    and step.status == now.status
    and step.by == user_id
    and step.at == at
}

// Whether the doublings are as they were, and any new one says who made the join, and when.
pub fn adds_doublings(was: [Doubling], now: [Doubling], user_id: Str, at: Moment) -> Bool {
  claim result
    == (now.size >= was.size and every i, it in now {
      if i < was.size { it == was[i] } else { it.by == user_id and it.at == at }
    })

  now.size >= was.size
    and now[..was.size] == was
    and now[was.size..].all(it => it.by == user_id and it.at == at)
}

// Whether a registrar could have made this deduction, going by `today`'s record.
pub fn is_deduction(filed: Filed, today: Basis, made: Deduction, user_id: Str, at: Moment) -> Bool {
  award = filed.saved.award else return false
  not filed.saved.author_ids.has(user_id)
    and made.by == user_id
    and made.at == at
    and not is_blank(made.note)
    and not made.minutes.is_empty()
    and made.minutes == filed.lost(today.entitlement())
    and made.amount == cost_of(made.minutes, filed.deductions, award.hourly_rate)
}

// Whether the award counts every minute that's due and no other, says "already counted" of just
// those that are `taken`, and is for what they're worth.
pub fn is_earned(award: Assessment, attended: [Presence], taken: [Presence]) -> Bool {
  claim result
    == (are_exact(award.tallies, award.basis.entitlement(), attended, taken)
      and has_everyone(award.tallies, attended)
      and not repeats_a_minute(award.tallies)
      and award.minutes == total_minutes(award.tallies)
      and award.amount == worth(award.minutes, award.hourly_rate))

  day = award.basis.entitlement()
  has_everyone(award.tallies, attended)
    and not repeats_a_minute(award.tallies)
    and award.tallies.all(tally => {
      id = tally.representative_id
      is_marked_right(day, spans_of(attended, id), spans_of(taken, id), tally.stretches)
    })
    and award.minutes == total_minutes(award.tallies)
    and award.amount == worth(award.minutes, award.hourly_rate)
}

fn has_everyone(tallies: [Tally], attended: [Presence]) -> Bool {
  attended.all(it => tallies.any(tally => tally.representative_id == it.representative_id))
}

fn is_marked_right(
  day: Entitlement,
  attended: [Span],
  taken: [Span],
  stretches: [Stretch],
) -> Bool {
  claim result == every minute: Int {
    is_claimable = covers(attended, minute) and is_eligible(day, minute)
    is_counted(stretches, minute) == (is_claimable and not covers(taken, minute))
      and is_repeat(stretches, minute) == (is_claimable and covers(taken, minute))
  }

  for minute in 0..minutes_per_day {
    is_paid = stretches.any(it => it.mark.counts and it.span.has(minute))
    is_passed_over = stretches.any(it => it.mark is :already_counted and it.span.has(minute))
    is_claimable = covers(attended, minute) and day.mark(minute).counts
    is_taken = is_claimable and covers(taken, minute)
    if is_paid != (is_claimable and not is_taken) or is_passed_over != is_taken { return false }
  }

  true
}

// The tests behind the store's rules on the hearing's record, on claims and on their reviews. Each
// compares the State before a change with the State after it.
part of state

// ## Names, and the hearing's record

// An earlier build may have saved a blank one, which can stay until it's changed.
fn are_names_visible(before: State, after: State) -> Bool {
  (after.terms.title == before.terms.title or not is_blank(after.terms.title))
    and after.names.all_new_values(before.names, name => name, name => not is_blank(name))
    and after.topics.all_new_values(before.topics, it => it.name, name => not is_blank(name))
    and after.groups.all_new_values(before.groups, it => it.name, name => not is_blank(name))
    and after.representatives.all_new_values(
      before.representatives,
      it => it.name,
      name => not is_blank(name),
    )
}

// The record is everything but people's names and the claims.
fn is_record_untouched(before: State, after: State) -> Bool {
  // A new table won't compile until it's listed here.
  State {
    terms,
    topics,
    sittings,
    amendments,
    groups,
    representatives,
    seats,
    reviews,
    doublings,
    deductions,
    repayments,
    runs,
    paid,
    names: _,
    claims: _,
  } = after

  terms == before.terms
    and topics.all_changes(before.topics, (_, _, _) => false)
    and sittings.all_changes(before.sittings, (_, _, _) => false)
    and amendments.all_changes(before.amendments, (_, _, _) => false)
    and groups.all_changes(before.groups, (_, _, _) => false)
    and representatives.all_changes(before.representatives, (_, _, _) => false)
    and seats.all_changes(before.seats, (_, _, _) => false)
    and reviews.all_changes(before.reviews, (_, _, _) => false)
    and doublings.all_changes(before.doublings, (_, _, _) => false)
    and deductions.all_changes(before.deductions, (_, _, _) => false)
    and repayments.all_changes(before.repayments, (_, _, _) => false)
    and runs.all_changes(before.runs, (_, _, _) => false)
    and paid.all_changes(before.paid, (_, _, _) => false)
}

fn is_logged(before: State, after: State, user_id: Str) -> Bool {
  has_new_line = after.sittings.all_changes(before.sittings, (key, was, became) => {
    after.amendments.all().under(key.0).keys().any(line_key => {
      not before.amendments.has(line_key)
        and after.amendments.get(line_key) is some(line)
        and line.was == was
        and line.became == became
        and line.by == user_id
        and (was is none or not is_blank(line.reason))
    })
  })

  has_new_line and after.amendments.all_old_rows(before.amendments, _ => false)
}

// An accepted claim doesn't hold its own currency or names, so it would change along with them.
fn keeps_what_claims_refer_to(before: State, after: State) -> Bool {
  (after.terms.currency == before.terms.currency or not has_accepted_claim(before))
    and after.groups.all_changes(before.groups, (_, _, now) => now is not none)
    and after.representatives.all_changes(before.representatives, (_, _, now) => now is not none)
}

fn has_accepted_claim(db: State) -> Bool {
  claim result == any key: ClaimKey { db.claim_at(key)?.status == :accepted }

  db.claims.all()
    .keys()
    .any(key => db.claims.get(key) is some(stored) and opened(stored).status is :accepted)
}

// ## Claims

fn are_steps_allowed(before: State, after: State, user_id: Str, is_registrar: Bool) -> Bool {
  after.claims.all_changes(before.claims, (key, was, now) => {
    stored = now else return false
    (earlier, later) = (was.map(row => opened(row)), opened(stored))
    is_in_group = before.seats.get(user_id) == stored.owner
    stored.owner == key.0
      and ((is_in_group and claim_rules.is_groups_step(earlier, later, user_id))
        or (is_registrar and claim_rules.is_decision(earlier, later, user_id)))
  })
}

fn are_histories_kept(before: State, after: State, user_id: Str, at: Moment) -> Bool {
  after.claims.all_changes(before.claims, (_, was, now) => {
    later = opened(now else return false)
    claim_rules.keeps_history(was.map(row => opened(row)), later, user_id, at)
  })
}

// An earlier build may have left a draft that was once returned. It's covered once it's handed in.
fn are_returns_in_sight(before: State, after: State) -> Bool {
  after.claims.all_changes(before.claims, (_, was, now) => {
    (earlier, later) = (opened(was else return true), opened(now else return false))
    later.status is not (:draft | :discarded)
      or earlier.status is :draft | :discarded
      or (earlier.status is :handed_in
        and not earlier.history.any(step => step.status is :returned))
  })
}

fn follows_record(before: State, after: State) -> Bool {
  after.claims.all_changes(before.claims, (key, _, now) => {
    later = opened(now else return true)
    award = later.award else return true
    is_what_record_gives(before, after, key.0, later, award)
  })
}

fn is_what_record_gives(
  before: State,
  after: State,
  group_id: Str,
  saved: Claim,
  award: Assessment,
) -> Bool {
  claim result
    == (acceptance.is_assessed(before, group_id, saved.date, saved.visits, award)
      and acceptance.is_in_turn(before, after, saved, award))

  attended = before.by_person(saved.attended())
  ids = award.tallies.map(tally => tally.representative_id)
  taken =
    minutes_of_people(before, saved.date, ids) + minutes_in_earlier_turns(before, after, saved, ids)
  prove every id: Text {
    every minute: Int {
      is_present(attended, id, minute) == acceptance.attended(before, saved.visits, id, minute)
        and (ids.has(id)
          or not (counts(award.tallies, id, minute) or repeats(award.tallies, id, minute)))
    }
  }

  prove every id in ids {
    every minute: Int {
      is_present(taken, id, minute)
        == (before.counts_for_person(saved.date, id, minute)
          or any key: ClaimKey { counts_ahead(before, after, key, saved, id, minute) })
    }
  }

  // Anyone else's minutes make no difference, since the award has none of theirs.
  prove acceptance.is_in_turn(before, after, saved, award) == every id: Text {
    every minute: Int { award.allows_for(is_present(taken, id, minute), id, minute) }
  }

  award.basis == before.basis(group_id, saved.date)
    and award.hourly_rate == before.terms.hourly_rate
    and claim_rules.is_earned(award, attended, taken)
}

// This one is behind `State.invariants`.
fn counts_once(before: State, after: State) -> Bool {
  after.claims.all_changes(before.claims, (key, _, now) => {
    saved = opened(now else return true)
    award = saved.award else return true
    not repeats_a_minute(award.tallies) and not is_counted_elsewhere(after, key, saved.date)
  })
}

fn is_counted_elsewhere(db: State, key: ClaimKey, date: Date) -> Bool {
  claim result == acceptance.shares_a_minute(db, key, date)

  keys = claims_with_any_entry(db, date, opened(db.claims.get(key) else return false).awarded_ids())
  own = minutes_on_claim(db, key)
  keys.any(other_key => other_key != key and share_a_minute(own, minutes_on_claim(db, other_key)))
}

// ## Reviews of a flag

// A review closes a flag, so it's a decision on the claim, and has to be of today's record.
fn are_reviews_fair(before: State, after: State, user_id: Str) -> Bool {
  after.reviews.all_changes(before.reviews, (key, _, now) => {
    stored = now else return false
    (review, saved) = (opened(stored), opened(before.claims.get((key.0, key.1)) else return false))
    stored.owner == key.0
      and saved.status is :accepted
      and not saved.author_ids.has(user_id)
      and review.by == user_id
      and not is_blank(review.note)
      and review.basis == before.basis(key.0, saved.date)
      and review.doubling_count == doublings_on(before, (key.0, key.1)).size
  })
}

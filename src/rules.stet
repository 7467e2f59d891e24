// The tests behind `State.rules` and `State.invariants`. Each compares the State before a change
// with the State after it.
part of state

// The record is everything but people's names and the claims.
fn is_record_untouched(before: State, after: State) -> Bool {
  // A new table won't compile until it's listed here.
  State {
    terms,
    topics,
    sittings,
    amendments,
    groups,
    representatives,
    seats,
    reviews,
    doublings,
    deductions,
    repayments,
    runs,
    paid,
    names: _,
    claims: _,
  } = after

  terms == before.terms
    and topics.all_changes(before.topics, (_, _, _) => false)
    and sittings.all_changes(before.sittings, (_, _, _) => false)
    and amendments.all_changes(before.amendments, (_, _, _) => false)
    and groups.all_changes(before.groups, (_, _, _) => false)
    and representatives.all_changes(before.representatives, (_, _, _) => false)
    and seats.all_changes(before.seats, (_, _, _) => false)
    and reviews.all_changes(before.reviews, (_, _, _) => false)
    and doublings.all_changes(before.doublings, (_, _, _) => false)
    and deductions.all_changes(before.deductions, (_, _, _) => false)
    and repayments.all_changes(before.repayments, (_, _, _) => false)
    and runs.all_changes(before.runs, (_, _, _) => false)
    and paid.all_changes(before.paid, (_, _, _) => false)
}

fn is_logged(before: State, after: State, user_id: Str) -> Bool {
  has_new_line = after.sittings.all_changes(before.sittings, (key, was, became) => {
    after.amendments.all().under(key.0).keys().any(line_key => {
      not before.amendments.has(line_key)
        and after.amendments.get(line_key) is some(line)
        and line.was == was
        and line.became == became
        and line.by == user_id
        and (was is none or not line.reason.is_empty())
    })
  })

  has_new_line and after.amendments.all_old_rows(before.amendments, _ => false)
}

// An accepted claim doesn't hold its own currency or names, so it would change along with them.
fn keeps_what_claims_refer_to(before: State, after: State) -> Bool {
  (after.terms.currency == before.terms.currency or not has_accepted_claim(before))
    and after.groups.all_changes(before.groups, (_, _, now) => now is not none)
    and after.representatives.all_changes(before.representatives, (_, _, now) => now is not none)
}

fn has_accepted_claim(db: State) -> Bool {
  claim result == any key: ClaimKey { db.claim_at(key)?.status == :accepted }

  db.claims.all()
    .keys()
    .any(key => db.claims.get(key) is some(stored) and opened(stored).status is :accepted)
}

fn are_steps_allowed(before: State, after: State, user_id: Str, is_registrar: Bool) -> Bool {
  after.claims.all_changes(before.claims, (key, was, now) => {
    stored = now else return false
    (earlier, later) = (was.map(row => opened(row)), opened(stored))
    is_in_group = before.seats.get(user_id) == stored.owner
    stored.owner == key.0
      and ((is_in_group and claim_rules.is_groups_step(earlier, later, user_id))
        or (is_registrar and claim_rules.is_decision(earlier, later, user_id)))
  })
}

fn are_histories_kept(before: State, after: State, user_id: Str, at: Moment) -> Bool {
  after.claims.all_changes(before.claims, (_, was, now) => {
    later = opened(now else return false)
    claim_rules.keeps_history(was.map(row => opened(row)), later, user_id, at)
  })
}

// An earlier build may have left a draft that was once returned. It's covered once it's handed in.
fn are_returns_in_sight(before: State, after: State) -> Bool {
  after.claims.all_changes(before.claims, (_, was, now) => {
    (earlier, later) = (opened(was else return true), opened(now else return false))
    later.status is not (:draft | :discarded)
      or earlier.status is :draft | :discarded
      or (earlier.status is :handed_in
        and not earlier.history.any(step => step.status is :returned))
  })
}

// A review closes a flag, so it's a decision on the claim, and has to be of today's record.
fn are_reviews_fair(before: State, after: State, user_id: Str) -> Bool {
  after.reviews.all_changes(before.reviews, (key, _, now) => {
    stored = now else return false
    (review, saved) = (opened(stored), opened(before.claims.get((key.0, key.1)) else return false))
    stored.owner == key.0
      and saved.status is :accepted
      and not saved.author_ids.has(user_id)
      and review.by == user_id
      and not review.note.is_empty()
      and review.basis == before.basis(key.0, saved.date)
      and review.doubling_count == doublings_on(before, (key.0, key.1)).size
  })
}

fn follows_record(before: State, after: State) -> Bool {
  after.claims.all_changes(before.claims, (key, _, now) => {
    later = opened(now else return true)
    award = later.award else return true
    is_what_record_gives(before, key.0, later, award, accepted_ahead(before, after, later))
  })
}

// One change may accept several of a day's claims. These are the awards whose turn came first.
fn accepted_ahead(before: State, after: State, saved: Claim) -> List<Assessment> {
  earlier = Set.of(before.claims.all_with_key(it => it.accepted, saved.date).keys())
  var ahead = List<Assessment>()
  for key in after.claims.all_with_key(it => it.accepted, saved.date).keys() {
    if earlier.has(key) { continue }
    other = opened(after.claims.get(key) else panic("it was just listed"))
    if other.turn < saved.turn and other.award is some(award) { ahead.push(award) }
  }

  ahead
}

// Whether these lines have this person at this minute, under any of their names.
spec fn State.was_there(self, visits: [Visit], person_id: Str, minute: Int) -> Bool {
  opaque

  any id: Text {
    @person_at(id) == person_id and was_there(visits, id, minute)
  }
}

// All that has to be true of the figures that a claim is accepted with. `ahead` is those of the
// claims that are accepted along with it, and before it.
pub spec fn State.is_due(
  self,
  group_id: Str,
  date: Date,
  visits: [Visit],
  award: Assessment,
  ahead: [Assessment],
) -> Bool {
  opaque

  // Each minute that's attended and eligible either counts, or has been counted and says so.
  has_exact_marks = every id: Text {
    every minute: Int {
      is_claimable =
        @was_there(visits, id, minute) and is_eligible(award.basis.entitlement(), minute)
      is_taken = @has_counted_for(date, id, minute) or is_awarded(ahead, id, minute)
      counts(award.tallies, id, minute) == (is_claimable and not is_taken)
        and repeats(award.tallies, id, minute) == (is_claimable and is_taken)
    }
  }

  has_everyone = every visit in visits {
    any tally in award.tallies {
      tally.representative_id == @person_at(visit.representative_id)
    }
  }

  award.basis == @basis(group_id, date)
    and has_exact_marks
    and has_everyone
    and not repeats_a_minute(award.tallies)
    and award.minutes == total_minutes(award.tallies)
    and award.hourly_rate == @terms.hourly_rate
    and award.amount == worth(award.minutes, award.hourly_rate)
}

fn is_what_record_gives(
  db: State,
  group_id: Str,
  saved: Claim,
  award: Assessment,
  ahead: [Assessment],
) -> Bool {
  claim result == db.is_due(group_id, saved.date, saved.visits, award, ahead)

  attended = db.by_person(saved.attended())
  taken = db.by_person(counted_on(db, saved.date)) + ahead.flat_map(it => it.counted())
  prove every id: Text {
    every minute: Int {
      is_present(attended, id, minute) == db.was_there(saved.visits, id, minute)
        and is_present(taken, id, minute)
          == (db.has_counted_for(saved.date, id, minute) or is_awarded(ahead, id, minute))
    }
  }

  award.basis == db.basis(group_id, saved.date)
    and award.hourly_rate == db.terms.hourly_rate
    and claim_rules.is_earned(award, attended, taken)
}

// Every minute of this day that still counts on any group's accepted claim.
fn counted_on(db: State, date: Date) -> List<Presence> {
  claim every id: Text {
    every minute: Int {
      is_present(result, id, minute) == db.has_counted(date, id, minute)
    }
  }

  keys = db.claims.all_with_key(it => it.accepted, date).keys()
  prove every it in keys {
    db.claims.row(it) is some(stored) and opened(stored).date == date
  }

  prove every it: ClaimKey {
    if db.claims.row(it) is some(stored)
        and opened(stored).date == date
        and opened(stored).status is :accepted {
      keys.has(it)
    }
  }

  var counted = List<Presence>()
  for done, key in keys {
    invariant every id: Text {
      every minute: Int {
        is_present(counted, id, minute) == any i in 0..done { db.counts_at(keys[i], id, minute) }
      }
    }

    counted.append(counted_at(db, key))
  }

  counted
}

fn counted_at(db: State, key: ClaimKey) -> List<Presence> {
  claim every id: Text {
    every minute: Int {
      is_present(result, id, minute) == db.counts_at(key, id, minute)
    }
  }

  filed_at(db, key)?.counted() else []
}

fn counts_once(before: State, after: State) -> Bool {
  after.claims.all_changes(before.claims, (key, _, now) => {
    saved = opened(now else return true)
    award = saved.award else return true
    not repeats_a_minute(award.tallies) and not is_counted_elsewhere(after, key, saved.date)
  })
}

fn is_counted_elsewhere(db: State, key: ClaimKey, date: Date) -> Bool {
  claim result == any other_key: ClaimKey {
    other_key != key and db.claim_at(other_key)?.date == date and any id: Text {
      any minute: Int {
        db.counts_at(key, id, minute) and db.counts_at(other_key, id, minute)
      }
    }
  }

  keys = db.claims.all_with_key(it => it.accepted, date).keys()

  // Without these two steps, the proof needs a long search.
  prove every it in keys {
    db.claims.row(it) is some(stored) and opened(stored).date == date
  }

  prove every it: ClaimKey {
    if db.claims.row(it) is some(stored)
        and opened(stored).date == date
        and opened(stored).status is :accepted {
      keys.has(it)
    }
  }

  own = counted_at(db, key)
  keys.any(other_key => other_key != key and share_a_minute(own, counted_at(db, other_key)))
}

// The rules have to read every group's claims. A claim in main.stet stops anything else from
// calling this.
fn opened<T: Copy>(stored: Private<T>) -> T {
  stored.read(private_rows.read_as(stored.owner)) else panic("its owner can read it")
}

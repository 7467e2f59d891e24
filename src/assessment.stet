// What a claim is worth, going by the record as it is now.
import time { Date }
import server/backend { User }
import ../share/money { worth }
import ../share/tally { Presence, is_present, without, tallies_for, total_minutes }
import ./acceptance
import ./access
import ./claim_row { Assessment, Claim, ClaimKey, Filed, is_deducted }
import ./state { State }

// A registrar's answer allows for every group's accepted claims and deductions. A group's allows
// only for its own, since the difference would show what another group has claimed.
pub fn assess(db: State, user: User, group_id: Str, saved: Claim) -> Assessment {
  // A registrar's is what the claim is due with no other ahead of it.
  claim acceptance.is_assessed(db, group_id, saved.date, saved.visits, result)
  claim if user.role >= 1 { acceptance.is_in_turn(db, db, saved, result) }

  assess_given(db, group_id, saved, taken_on(db, user, saved.date))
}

// `taken` is the minutes that other claims count, under the ids that people go by now.
pub fn assess_given(db: State, group_id: Str, saved: Claim, taken: [Presence]) -> Assessment {
  claim acceptance.is_assessed(db, group_id, saved.date, saved.visits, result)
  claim every id: Text {
    every minute: Int { result.allows_for(is_present(taken, id, minute), id, minute) }
  }

  basis = db.basis(group_id, saved.date)
  tallies = tallies_for(basis.entitlement(), db.by_person(saved.attended()), taken)
  (minutes, hourly_rate) = (total_minutes(tallies), db.terms.hourly_rate)
  Assessment { basis, tallies, minutes, hourly_rate, amount: worth(minutes, hourly_rate) }
}

// An accepted claim's figures are the ones that it was accepted with.
pub fn current(db: State, user: User, group_id: Str, saved: Claim) -> Assessment {
  saved.award else assess(db, user, group_id, saved)
}

// Whether this minute still counts on an accepted claim that this user can see.
pub spec fn is_taken(db: State, user: User, date: Date, id: Str, minute: Int) -> Bool {
  opaque

  any key: ClaimKey {
    access.visible_at(db, user, key) is some(saved)
      and saved.date == date
      and saved.counts(id, minute)
      and not is_deducted(access.deductions_at(db, user, key), id, minute)
  }
}

// A group can't see another's claim or deduction, but remembers what it was told on its own claims.
// That holds until it gives up the minute itself, since the count that it was told of may be that.
spec fn is_remembered(db: State, claims: [Filed], person_id: Str, minute: Int) -> Bool {
  opaque

  any own in claims { is_remembered_on(db, own, claims, person_id, minute) }
}

spec fn is_remembered_on(
  db: State,
  own: Filed,
  claims: [Filed],
  person_id: Str,
  minute: Int,
) -> Bool {
  opaque

  was_told = any id: Text { db.person_at(id) == person_id and own.tells_of(id, minute) }
  was_told and not any id: Text {
    db.person_at(id) == person_id and any it in claims { it.frees(own.saved.turn, id, minute) }
  }
}

pub fn taken_on(db: State, user: User, date: Date) -> List<Presence> {
  claim every person_id: Text {
    every minute: Int {
      is_counted = any id: Text {
        db.person_at(id) == person_id and is_taken(db, user, date, id, minute)
      }

      is_present(result, person_id, minute)
        == (is_counted
          or (user.role < 1 and is_remembered(db, filed_on(db, user, date), person_id, minute)))
    }
  }

  claim every id: Text {
    every minute: Int {
      if user.role >= 1 {
        is_present(result, id, minute) == db.counts_for_person(date, id, minute)
      }
    }
  }

  prove every id: Text {
    every minute: Int {
      if user.role >= 1 {
        is_taken(db, user, date, id, minute) == db.counts_for_entry(date, id, minute)
      }
    }
  }

  claims = filed_on(db, user, date)
  prove every id: Text {
    every minute: Int {
      (any it in claims { it.counts(id, minute) }) == is_taken(db, user, date, id, minute)
    }
  }

  taken_by(db, user, claims)
}

pub fn taken_by(db: State, user: User, claims: [Filed]) -> List<Presence> {
  claim every person_id: Text {
    every minute: Int {
      is_counted = any id: Text {
        db.person_at(id) == person_id and any it in claims { it.counts(id, minute) }
      }

      is_present(result, person_id, minute)
        == (is_counted or (user.role < 1 and is_remembered(db, claims, person_id, minute)))
    }
  }

  counted = db.by_person(counted_by(claims))
  if access.is_registrar(user) { counted } else { counted + remembered(db, claims) }
}

pub fn filed_on(db: State, user: User, date: Date) -> List<Filed> {
  claim result.strictly_sorted((x, y) => x.key < y.key)
  claim every it in result { is_filed_on(db, user, date, it) }
  claim every key: ClaimKey {
    if access.visible_at(db, user, key) is some(saved)
        and saved.date == date
        and saved.award is not none {
      any it in result { it.key == key }
    }
  }

  var found = access.accepted_on(db, user, date), claims = List<Filed>()
  spec listed = found
  for done, (key, saved) in take found {
    invariant claims.size == done
      and every i, it in claims { it.key == listed[i].0 and is_filed_on(db, user, date, it) }

    claims.push(access.filed(db, user, key, saved))
  }

  claims
}

pub spec fn is_filed_on(db: State, user: User, date: Date, filed: Filed) -> Bool {
  identical(access.visible_at(db, user, filed.key), some(filed.saved))
    and filed.saved.date == date
    and filed.saved.award is not none
    and identical(filed.doublings, access.doublings_at(db, user, filed.key))
    and identical(filed.deductions, access.deductions_at(db, user, filed.key))
}

fn counted_by(claims: [Filed]) -> List<Presence> {
  claim every id: Text {
    every minute: Int {
      is_present(result, id, minute) == any it in claims { it.counts(id, minute) }
    }
  }

  claims.flat_map(it => it.counted())
}

fn remembered(db: State, claims: [Filed]) -> List<Presence> {
  claim every person_id: Text {
    every minute: Int {
      is_present(result, person_id, minute) == is_remembered(db, claims, person_id, minute)
    }
  }

  deducted_from = claims.filter(it => not it.deductions.is_empty())
  claims.flat_map(own => remembered_on(db, own, deducted_from))
}

fn remembered_on(db: State, own: Filed, claims: [Filed]) -> List<Presence> {
  claim every person_id: Text {
    every minute: Int {
      is_present(result, person_id, minute) == is_remembered_on(db, own, claims, person_id, minute)
    }
  }

  told = db.by_person(own.counted_elsewhere())
  if told.is_empty() { return [] }
  without(told, db.by_person(freed_by(claims, own.saved.turn)))
}

fn freed_by(claims: [Filed], turn: Int) -> List<Presence> {
  claim every id: Text {
    every minute: Int {
      is_present(result, id, minute) == any it in claims { it.frees(turn, id, minute) }
    }
  }

  claims.flat_map(it => it.freed_since(turn))
}

// What a claim is worth, going by the record as it is now.
import time { Date }
import server/backend { User }
import ../share/money { worth }
import ../share/tally {
  Presence, Tally, count_a_common_minute, stays_apart, counts, is_present, repeats,
  repeats_a_minute, tallies_for, total_minutes,
}
import ./access
import ./claim_row { Assessment, Claim, ClaimKey }
import ./state { State }

// A registrar's answer allows for every group's accepted claims. A group's allows only for its own,
// since the difference would show what another group has claimed.
pub fn assess(db: State, user: User, group_id: Str, saved: Claim) -> Assessment {
  claim if user.role >= 1 { db.is_due(group_id, saved.date, saved.visits, result) }
  claim if user.role >= 1 { is_apart(db, saved.date, result.tallies) }
  claim if user.role >= 1 { is_new_under_any_name(db, saved.date, result.tallies) }

  basis = db.basis(group_id, saved.date)
  attended = db.by_person(saved.attended())
  tallies = tallies_for(basis.entitlement(), attended, taken_on(db, user, saved.date))
  prove every key: ClaimKey {
    if user.role >= 1 and award_at(db, key, saved.date) is some(other) {
      not count_a_common_minute(tallies, other.tallies)
    }
  } by {
    if user.role >= 1 and award_at(db, key, saved.date) is some(other) {
      stays_apart(tallies, other.tallies)
    }
  }

  prove every id: Text {
    every minute: Int {
      if user.role >= 1 {
        is_taken(db, user, saved.date, id, minute) == db.has_counted(saved.date, id, minute)
      }
    }
  }

  prove every id: Text {
    every minute: Int {
      if counts(tallies, id, minute) { db.person_at(id) == id }
    }
  }

  (minutes, hourly_rate) = (total_minutes(tallies), db.terms.hourly_rate)
  Assessment { basis, tallies, minutes, hourly_rate, amount: worth(minutes, hourly_rate) }
}

// An accepted claim's figures are the ones that it was accepted with.
pub fn current(db: State, user: User, group_id: Str, saved: Claim) -> Assessment {
  saved.award else assess(db, user, group_id, saved)
}

// Whether this user can tell that an accepted claim has counted this minute. A group can't see
// another's claim, but remembers that one of its own was told "already counted".
pub spec fn is_taken(db: State, user: User, date: Date, id: Str, minute: Int) -> Bool {
  opaque

  any key: ClaimKey {
    access.visible_at(db, user, key) is some(saved)
      and saved.date == date
      and takes(user, saved, id, minute)
  }
}

spec fn takes(user: User, saved: Claim, id: Str, minute: Int) -> Bool {
  award = saved.award else return false
  counts(award.tallies, id, minute) or (user.role < 1 and repeats(award.tallies, id, minute))
}

pub fn taken_on(db: State, user: User, date: Date) -> List<Presence> {
  claim every person_id: Text {
    every minute: Int {
      is_present(result, person_id, minute) == any id: Text {
        db.person_at(id) == person_id and is_taken(db, user, date, id, minute)
      }
    }
  }

  db.by_person(taken_by(user, access.accepted_on(db, user, date)))
}

fn taken_by(user: User, others: [(ClaimKey, Claim)]) -> List<Presence> {
  claim every id: Text {
    every minute: Int {
      is_present(result, id, minute) == any (_, other) in others { takes(user, other, id, minute) }
    }
  }

  var taken = List<Presence>()
  for (_, other) in others {
    award = other.award else continue
    taken.append(award.counted())
    if not access.is_registrar(user) { taken.append(award.repeated()) }
  }

  taken
}

// Nobody is paid twice for a minute, on these tallies or on any group's accepted claim.
pub spec fn is_apart(db: State, date: Date, tallies: [Tally]) -> Bool {
  not repeats_a_minute(tallies) and every key: ClaimKey {
    if award_at(db, key, date) is some(other) { not count_a_common_minute(tallies, other.tallies) }
  }
}

// Nor for one that's counted under a name that has been joined to theirs.
pub spec fn is_new_under_any_name(db: State, date: Date, tallies: [Tally]) -> Bool {
  opaque

  every one: Text {
    every other: Text {
      every minute: Int {
        if counts(tallies, one, minute) and db.person_at(one) == db.person_at(other) {
          not db.has_counted(date, other, minute)
            and (one == other or not counts(tallies, other, minute))
        }
      }
    }
  }
}

spec fn award_at(db: State, key: ClaimKey, date: Date) -> Assessment? {
  saved = try db.claim_at(key)
  if saved.date == date { saved.award } else { none }
}

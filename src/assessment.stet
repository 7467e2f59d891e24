// What a claim is worth, going by the record as it is now.
import time { Date }
import server/backend { User }
import ../share/money { worth }
import ../share/tally {
  Presence, are_all_taken, count_a_common_minute, marked, repeats_a_minute, stays_apart,
  tallies_for, total_minutes,
}
import ./access
import ./claim_row { Assessment, Claim, ClaimKey }
import ./state { State }

// A registrar's answer allows for every group's accepted claims. A group's allows only for its own,
// since the difference would show what another group has claimed.
pub fn assess(db: State, user: User, group_id: Str, saved: Claim) -> Assessment {
  claim not repeats_a_minute(result.tallies)
  claim every key: ClaimKey {
    if user.role >= 1 and award_at(db, key, saved.date) is some(other) {
      not count_a_common_minute(result.tallies, other.tallies)
    }
  }

  basis = db.basis(group_id, saved.date)
  (day, attended, taken) = (basis.entitlement(), saved.attended(), taken_on(db, user, saved.date))
  tallies = tallies_for(day, attended, taken)
  prove every key: ClaimKey {
    if user.role >= 1 and award_at(db, key, saved.date) is some(other) {
      not count_a_common_minute(tallies, other.tallies)
    }
  } by {
    if user.role >= 1 and award_at(db, key, saved.date) is some(other) {
      stays_apart(day, attended, taken, other.tallies)
    }
  }

  (minutes, hourly_rate) = (total_minutes(tallies), db.terms.hourly_rate)
  Assessment { basis, tallies, minutes, hourly_rate, amount: worth(minutes, hourly_rate) }
}

// An accepted claim's figures are the ones that it was accepted with.
pub fn current(db: State, user: User, group_id: Str, saved: Claim) -> Assessment {
  saved.award else assess(db, user, group_id, saved)
}

// The minutes that this user can tell have been counted.
pub fn taken_on(db: State, user: User, date: Date) -> List<Presence> {
  claim every key: ClaimKey {
    if user.role >= 1 and award_at(db, key, date) is some(award) {
      are_all_taken(award.tallies, result)
    }
  }

  others = access.claims_on(db, user, date)
  var taken = List<Presence>()
  for done, (_, other) in others {
    invariant every i in 0..done {
      if others[i].1.award is some(earlier) { are_all_taken(earlier.tallies, taken) }
    }

    award = other.award else continue
    taken.append(marked(award.tallies, mark => mark.counts or mark is :already_counted))
  }

  taken
}

spec fn award_at(db: State, key: ClaimKey, date: Date) -> Assessment? {
  saved = try access.accepted_at(db, key)
  if saved.date == date { saved.award } else { none }
}

// What a claim is worth, going by the record as it is now.
import time { Date }
import server/backend { User }
import ../share/money { worth }
import ../share/tally { Presence, marked, tallies_for, total_minutes }
import ./access
import ./claim_row { Assessment, Claim }
import ./state { State }

// A registrar's answer allows for every group's accepted claims. A group's allows only for its own,
// since the difference would show what another group has claimed.
pub fn assess(db: State, user: User, group_id: Str, saved: Claim) -> Assessment {
  basis = db.basis(group_id, saved.date)
  tallies = tallies_for(basis.entitlement(), saved.attended(), taken_on(db, user, saved.date))
  (minutes, hourly_rate) = (total_minutes(tallies), db.terms.hourly_rate)
  Assessment { basis, tallies, minutes, hourly_rate, amount: worth(minutes, hourly_rate) }
}

// An accepted claim's figures are the ones that it was accepted with.
pub fn current(db: State, user: User, group_id: Str, saved: Claim) -> Assessment {
  saved.award else assess(db, user, group_id, saved)
}

// The minutes that this user can tell have been counted.
pub fn taken_on(db: State, user: User, date: Date) -> List<Presence> {
  var taken = List<Presence>()
  for (_, other) in access.claims_on(db, user, date) {
    award = other.award else continue
    taken.append(marked(award.tallies, mark => mark.counts or mark is :already_counted))
  }

  taken
}

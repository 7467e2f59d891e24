// The hearings that scenes begin from. Most use `water_hearing`, or `set_up` if they need waits.
import server/scenarios { TestClient }
import ../../share/words { Name }
import ../claims
import ../decisions
import ../representatives
import ./accounts { seated, signed_in }
import ./actions { Party, accept_as, deduct_as, hand_in_and_accept, review_as, run_as, seen_by }
import ./record { add_group, correct_sitting, monday, record_day, set_funding, tuesday }

pub data Hearing { registrar: TestClient, river: Party, farm: Party }

// The River Keepers may claim 09:00–11:30 and 13:00–14:00, which has one wait of ten minutes. The
// Farmers may claim 10:10–13:00. Rosa acts for both. The limit is 15 minutes, and the rate is $50.
pub fn set_up() -> Hearing {
  registrar = signed_in("admin")
  record_day(registrar, monday, [
    "09:00-10:00 Water",
    "10:10-11:30 Land access",
    "11:30-13:00 Noise",
    "13:00-14:00 Water",
  ])

  river = add_party(registrar, "River Keepers", "ann", ["Water", "Land access"], ["Rosa", "Tom"])
  farm = add_party(registrar, "Farmers", "bo", ["Land access", "Noise"], ["Rosa", "Femi"])
  Hearing { registrar, river, farm }
}

// Water was heard from 09:00 to 11:00, both groups are funded for it, and the rate is $50.
pub fn water_hearing(river_names: [Name], farm_names: [Name]) -> Hearing {
  registrar = signed_in("admin")
  record_day(registrar, monday, ["09:00-11:00 Water"])
  river = add_party(registrar, "River", "ann", ["Water"], river_names)
  Hearing { registrar, river, farm: add_party(registrar, "Farm", "bo", ["Water"], farm_names) }
}

pub fn add_party(
  registrar: TestClient,
  name: Name,
  user: Str,
  funded: [Str],
  roster: [Name],
) -> Party {
  group_id = add_group(registrar, name, funded)
  for person in roster {
    _ = registrar.send(Server.representatives.add(group_id, person))
  }

  Party { client: seated(registrar, user, group_id), group_id }
}

// ## Hearings that have claims

// The River Keepers have a flagged claim, one that's waiting, a draft and a discarded draft. The
// Farmers have one that's accepted and one that was returned.
pub fn busy_hearing() -> Hearing {
  hearing = set_up()
  (registrar, river, farm) = (hearing.registrar, hearing.river, hearing.farm)
  record_day(registrar, tuesday, ["09:00-10:30 Water"])
  accept_as(registrar, river.hand_in(["09:00-11:00 Rosa", "09:00-09:30 Tom"]))
  accept_as(registrar, farm.hand_in(["10:00-12:00 Femi"]))
  _ = river.hand_in(["09:00-12:00 Rosa"], tuesday)
  _ = river.draft(["13:00-13:30 Tom"])
  river.client.send(Server.claims.give_up(seen_by(river.client, river.draft(["13:00-14:00 Tom"]))))
  returned = farm.hand_in(["12:00-13:00 Rosa"])
  registrar.send(Server.decisions.send_back(seen_by(registrar, returned), "She left at noon."))
  correct_sitting(registrar, monday, "09:00", "09:05-10:00 Water")
  hearing
}

// River was paid $100 for a sitting that turned out to be about Land, which Farm is funded for.
pub fn wrong_group_paid() -> Hearing {
  hearing = water_hearing(["Rosa", "Tom"], ["Rosa", "Femi"])
  (registrar, river, farm) = (hearing.registrar, hearing.river, hearing.farm)
  set_funding(registrar, farm.group_id, ["Land"])
  rivers = hand_in_and_accept(registrar, river, ["09:00-11:00 Rosa"])
  expect run_as(registrar) == ["Run 1: River 100.00"]
  correct_sitting(registrar, monday, "09:00", "09:00-11:00 Land")
  farms = farm.hand_in(["09:00-11:00 Rosa"])
  expect accept_as(registrar, farms) fails e and e.kind is :invalid
  review_as(registrar, rivers)
  expect accept_as(registrar, farms) fails e and e.kind is :invalid
  expect deduct_as(registrar, rivers) == 100.00
  accept_as(registrar, farms)
  hearing
}

// Farm has $125 to come and a claim that's held, and River owes $100.
pub fn mixed_hearing() -> Hearing {
  hearing = wrong_group_paid()
  (registrar, farm) = (hearing.registrar, hearing.farm)
  record_day(registrar, tuesday, ["09:00-10:00 Land"])
  _ = hand_in_and_accept(registrar, farm, ["09:00-09:30 Femi"])
  accept_as(registrar, farm.hand_in(["09:00-10:00 Femi"], tuesday))
  correct_sitting(registrar, tuesday, "09:00", "09:10-10:00 Land")
  hearing
}

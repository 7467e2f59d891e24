// Which accounts act for a group. A seat opens all of that group's claims, so only the registrar
// gives one.
import calls
import server/backend { Staff, Tx, User }
import ./access
import ./account
import ./groups
import ./roles
import ./state { State }

pub data Seat { key person_id: Text, name: Text }

export query list(user: User, db: State, group_id: Text) -> List<Seat> {
  _ = access.group(db, user, group_id)
  people = db.seats.all().keys().filter(id => db.seats.get(id) == group_id)
  people.map(id => Seat { person_id: id, name: account.name_of(db, id) })
}

export mutation add(_: Staff, edit db: State, edit tx: Tx, group_id: Text, person_id: Text) {
  seat(edit db, edit tx, group_id, person_id)
}

pub fn seat(edit db: State, edit tx: Tx, group_id: Str, person_id: Str) {
  _ = groups.find(db, group_id)
  person = tx.members.get(person_id) else fail calls.not_found("There's no such account.")
  if roles.with_rank(person.role) is not :participant {
    fail calls.invalid("A registrar can't act for a group.")
  }

  if db.seats.get(person_id) is some(other_id) and other_id != group_id {
    other = groups.find(db, other_id)
    fail calls.invalid("They already act for {other.name}. Take them out of that group first.")
  }

  db.seats.put(person_id, group_id)
}

// This names the group, so that a screen that's out of date can't take them out of a later one.
export mutation remove(_: Staff, edit db: State, edit tx: Tx, group_id: Text, person_id: Text) {
  if db.seats.get(person_id) != group_id { return }
  db.seats.remove(person_id)
  tx.withhold_stored_responses(person_id)
}

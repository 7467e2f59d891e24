// The terms that claims are checked against. Everyone sees them, and the registrar sets them.
import calls { Edit }
import tzdata
import server/backend { Staff, User }
import ./state { State, Terms }

export query current(_: User, db: State) -> Terms { db.terms }

export query time_zones(_: User) -> List<Text> { tzdata.names() }

// allow(mass-assignment): every one of the terms is the registrar's to set.
export mutation change(_: Staff, edit db: State, change: Edit<Terms>) -> Terms {
  terms = change.over(db.terms)
  if tzdata.load(terms.time_zone) is none {
    fail calls.invalid("Choose a time zone from the list.", field: "time_zone")
  }

  db.terms = terms
  terms
}

// Who may see and do what. An export that's only for registrars takes `Staff`, and the others get
// their rows from here.
import calls
import server/backend { User }
import ./roles { Role }
import ./state { Group, State }

pub fn is_registrar(user: User) -> Bool { user.role >= Role.registrar.rank() }

// The group that this user acts for. A registrar acts for none, even if they once did.
pub fn own_group_id(db: State, user: User) -> Text? {
  if is_registrar(user) { none } else { db.seats.get(user.id) }
}

pub fn group(db: State, user: User, id: Str) -> Group {
  if db.groups.get(id) is some(found) and (is_registrar(user) or own_group_id(db, user) == id) {
    return found
  }

  fail calls.not_found("There's no such group, or it isn't yours.")
}

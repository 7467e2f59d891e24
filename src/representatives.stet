// The people who attend for a group. They needn't have accounts. The registrar keeps one register
// for the whole hearing, so that nobody can be counted twice under two spellings or for two groups.
import calls { Edit }
import server/backend { Staff, Tx, User }
import ../share/words { Name, SavedName, blank_name_key, checked_name, is_blank, name_key }
import ./access
import ./groups
import ./state { State }

// Only a registrar is told which other groups someone acts for.
pub data Representative { key id: Text, name: SavedName, also_for: List<Text> = [] }

export query list(user: User, db: State, group_id: Text) -> List<Representative> {
  roster = access.group(db, user, group_id).representative_ids
  roster.map(id => Representative {
    id,
    name: db.representative_name(id),
    also_for: if access.is_registrar(user) { other_groups(db, id, group_id) } else { [] },
  })
}

fn other_groups(db: State, id: Str, group_id: Str) -> List<Text> {
  var names = List<Text>()
  for row in db.groups.all() {
    group = row.value()
    if row.key() != group_id and group.representative_ids.has(id) { names.push(group.name) }
  }

  names
}

export query all_names(_: Staff, db: State) -> List<Text> {
  names = db.representatives.all_by(it => it.name).map(row => Text(row.value().name))
  names.filter(name => not is_blank(name))
}

// An earlier build may have saved someone with a blank name, but only one, since all such names are
// the same. If they're on no group's list, they can't be added to one by that name, so this is the
// way to rename them.
export query unnamed(_: Staff, db: State) -> Representative? {
  (id, _) = try db.representatives.find(it => it.name, blank_name_key)
  if db.groups.all().values().any(group => group.representative_ids.has(id)) { return none }
  Representative { id, name: db.representative_name(id) }
}

// A name that's already in the register means that same person.
export mutation add(_: Staff, edit db: State, edit tx: Tx, group_id: Text, name: Name) -> Text {
  var group = groups.find(db, group_id)
  id = id_named(db, name) else tx.new_id()
  if group.representative_ids.has(id) {
    fail calls.invalid("{db.representative_name(id)} already represents this group.")
  }

  if not db.representatives.has(id) { db.representatives.insert(id, state.Representative { name }) }
  group.representative_ids.push(copy id)
  db.groups.put(group_id, group)
  id
}

// The page first asks `joins.proposal` if the name is taken, and offers a join if so.
export mutation rename(_: Staff, edit db: State, id: Text, change: Edit<SavedName>) -> SavedName {
  saved = db.representatives.get(id) else fail calls.not_found("There's no such representative.")
  if saved.joined_to is not none {
    fail calls.invalid("{saved.name} has been joined to {db.representative_name(id)}.")
  }

  name = checked_name(change.over(saved.name))
  if id_named(db, name) is some(other_id) and other_id != id {
    fail calls.invalid("Another representative has that name. Save it again to join the two.")
  }

  db.representatives.put(id, state.Representative { name })
  name
}

// They stay in the register, and on the claims that already name them.
export mutation remove(_: Staff, edit db: State, group_id: Text, id: Text) {
  var group = groups.find(db, group_id)
  group.representative_ids.retain(other => other != id)
  db.groups.put(group_id, group)
}

pub fn id_named(db: State, name: Str) -> Text? {
  (id, _) = try db.representatives.find(it => it.name, name_key(name))
  id
}

// The community groups, and the topics that each is funded for.
import calls { Edit }
import server/backend { Staff, Tx, User }
import ../share/words { Name, SavedName, checked_name, name_key }
import ./access
import ./state { State }
import ./topics { Topic }

// What the registrar types for a new group, and what they edit of a saved one.
pub data NewGroup { name: Name, topic_ids: List<Text> }
pub data Details { name: SavedName, topic_ids: List<Text> }

pub data Group { key id: Text, details: Details, topics: List<Topic>, representatives: List<Text> }

// Gives them in order of name.
export query list(_: Staff, db: State) -> List<Group> {
  db.groups.all_by(it => it.name).map(row => shown(db, row.key(), row.value()))
}

export query one(user: User, db: State, id: Text) -> Group {
  shown(db, id, access.group(db, user, id))
}

// Gives none for a registrar, or for someone who hasn't been put in a group yet.
export query mine(user: User, db: State) -> Group? {
  id = try access.own_group_id(db, user)
  shown(db, id, access.group(db, user, id))
}

export mutation add(_: Staff, edit db: State, edit tx: Tx, details: NewGroup) -> Text {
  id = tx.new_id()
  check_details(db, id, details.name, details.topic_ids)
  db.groups.insert(id, state.Group { name: details.name, topic_ids: details.topic_ids })
  id
}

export mutation change(_: Staff, edit db: State, id: Text, change: Edit<Details>) -> Details {
  var group = find(db, id)
  details = change.over(details_of(group))
  name = checked_name(details.name, field: "name")
  check_details(db, id, name, details.topic_ids)
  (group.name, group.topic_ids) = (name, details.topic_ids)
  db.groups.put(id, group)
  details
}

// This doesn't ask who wants it, so it's only for exports that take `Staff`.
pub fn find(db: State, id: Str) -> state.Group {
  db.groups.get(id) else fail calls.not_found("There's no such group.")
}

fn check_details(db: State, id: Str, name: Name, topic_ids: [Text]) {
  if db.groups.find(it => it.name, name_key(name)) is some((other_id, other)) and other_id != id {
    fail calls.invalid("There's already a group called {other.name}.", field: "name")
  }

  for topic_id in topic_ids { _ = topics.find(db, topic_id) }
  if Set.of(topic_ids).size < topic_ids.size { fail calls.invalid("Choose each topic only once.") }
}

fn details_of(group: state.Group) -> Details {
  Details { name: group.name, topic_ids: group.topic_ids }
}

fn shown(db: State, id: Str, group: state.Group) -> Group {
  funded = group.topic_ids.sorted().map(topic_id => topics.in_use(db, topic_id))
  representatives = group.representative_ids.map(it => Text(db.representative_name(it)))
  Group { id, details: details_of(group), topics: funded, representatives }
}

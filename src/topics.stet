// The subjects that the hearing deals with. Everyone sees them, and the registrar keeps them.
import calls { Edit, Seen }
import server/backend { Staff, Tx, User }
import ../share/words { Name, SavedName, checked_name, name_key }
import ./state { State }

pub data Topic { key id: Text, name: SavedName, hue: Int }

const hue_count = 8  // site/style.css has a color for each.

// Gives them in the order that they were added.
export query list(_: User, db: State) -> List<Topic> {
  db.topics.all().map(row => shown(row.key(), row.value()))
}

export mutation add(_: Staff, edit db: State, edit tx: Tx, name: Name) -> Text {
  id = tx.new_id()
  check_name_is_free(db, id, name)
  db.topics.insert(id, state.Topic { name, hue: least_used_hue(db) })
  id
}

export mutation rename(_: Staff, edit db: State, id: Text, change: Edit<SavedName>) -> SavedName {
  topic = find(db, id)
  name = checked_name(change.over(topic.name))
  check_name_is_free(db, id, name)
  db.topics.put(id, state.Topic { name, hue: topic.hue })
  name
}

// This is for a topic that was added by mistake.
export mutation remove(_: Staff, edit db: State, seen: Seen<Topic>) {
  topic = find(db, seen.value.id)
  seen.check_unchanged(topic)
  if db.groups.all().values().first_where(it => it.topic_ids.has(topic.id)) is some(group) {
    fail calls.invalid("{topic.name} can't be removed, since {group.name} is funded for it.")
  }

  if db.amendments.all().values().any(amendment => amendment.became?.topic_id == topic.id) {
    fail calls.invalid("{topic.name} can't be removed, since it's in the timetable's log.")
  }

  db.topics.remove(topic.id)
}

pub fn find(db: State, id: Str) -> Topic {
  shown(id, db.topics.get(id) else fail calls.not_found("That topic has been removed."))
}

// For an id that's in the saved data.
pub fn in_use(db: State, id: Str) -> Topic {
  shown(id, db.topics.get(id) else panic("a topic that's in use is never removed"))
}

fn shown(id: Str, topic: state.Topic) -> Topic { Topic { id, name: topic.name, hue: topic.hue } }

fn check_name_is_free(db: State, id: Str, name: Str) {
  (other_id, other) = db.topics.find(it => it.name, name_key(name)) else return
  if other_id != id {
    fail calls.invalid("There's already a topic called {other.name}.")
  }
}

fn least_used_hue(db: State) -> Int {
  topics = db.topics.all().values()
  hues = List.filled_by(hue_count, i => i + 1)
  hues.min_by(hue => topics.count(topic => topic.hue == hue)) else panic("there are some hues")
}

// The registrar keeps the hearing's record: its timetable, its groups and its terms.
import calls { Edit }
import time { Date }
import server/scenarios { TestClient }
import ../../share/clock { at }
import ../../share/words { Name }
import ../groups { Details, NewGroup }
import ../state { Terms }
import ../terms
import ../timetable { Entry, Sitting }
import ../topics

// Scenes start on 1 March 2027, just after 09:00 UTC, so these days have passed.
pub const monday = Date { year: 2027, month: 2, day: 22 }
pub const tuesday = Date { year: 2027, month: 2, day: 23 }

// Finds the topic with this name, or else adds it.
pub fn topic_id(registrar: TestClient, name: Name) -> Text {
  found = registrar.send(Server.topics.list()).first_where(topic => topic.name == name)
  found?.id else registrar.send(Server.topics.add(name))
}

// Reads a line such as "09:00-10:30 Water".
fn entry_for(registrar: TestClient, line: Str) -> Entry {
  Entry { topic_id: topic_id(registrar, line[12..]), from: at(line[..5]), to: at(line[6..11]) }
}

pub fn record_day(registrar: TestClient, date: Date, lines: [Str]) {
  for line in lines {
    registrar.send(Server.timetable.record(date, entry_for(registrar, line)))
  }
}

pub fn sitting_at(client: TestClient, date: Date, start: Str) -> Sitting {
  sittings = client.send(Server.timetable.day(date)).sittings
  sittings.first_where(it => it.entry.from == at(start)) else panic("none starts then")
}

pub fn correct_sitting(registrar: TestClient, date: Date, start: Str, line: Str) {
  sitting = sitting_at(registrar, date, start)
  change = Edit.of(sitting.entry, entry_for(registrar, line))
  _ = registrar.send(Server.timetable.correct(date, sitting.id, change, "Checked the transcript."))
}

pub fn add_group(registrar: TestClient, name: Name, funded: [Str]) -> Text {
  topic_ids = funded.map(topic => topic_id(registrar, topic))
  registrar.send(Server.groups.add(NewGroup { name, topic_ids }))
}

pub fn set_funding(registrar: TestClient, id: Str, funded: [Str]) {
  saved = registrar.send(Server.groups.one(id)).details
  changed = Details { ..saved, topic_ids: funded.map(topic => topic_id(registrar, topic)) }
  _ = registrar.send(Server.groups.change(id, Edit.of(saved, changed)))
}

pub fn set_terms(registrar: TestClient, make_change: fn(edit Terms)) {
  saved = registrar.send(Server.terms.current())
  var changed = copy saved
  make_change(edit changed)
  _ = registrar.send(Server.terms.change(Edit.of(saved, changed)))
}

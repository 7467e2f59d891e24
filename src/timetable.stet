// When each topic was really heard. Everyone sees this, and the registrar records and corrects it.
import calls { Edit, Seen }
import time { Date }
import server/backend { Now, Staff, Tx, User }
import ../share/clock { ClockTime, Span, clock_time, span_between }
import ../share/words { Reason }
import ./account
import ./state { State }
import ./terms
import ./topics { Topic }

// ## Reading it

pub data Heard { topic: Topic, span: Span }

// What the registrar types.
pub data Entry { topic_id: Text, from: ClockTime, to: ClockTime }

pub data Sitting { key id: Text, heard: Heard, entry: Entry }

// `was` is none for a sitting that was added, and `became` for one that was removed.
pub data Amendment { was: Heard?, became: Heard?, reason: Text, by: Text, at: Moment }

pub data Day { sittings: List<Sitting>, log: List<Amendment> }
pub data DaySummary { key date: Date, heard: List<Heard>, correction_count: Int }

// Gives the newest first. A day whose sittings were all removed stays, since it has a log.
pub fn dates(db: State) -> List<Date> {
  var found = List<Date>()
  for (date, _) in db.amendments.all().reversed().keys() {
    if found.last() != date { found.push(date) }
  }

  found
}

export query days(_: User, db: State) -> List<DaySummary> {
  dates(db).map(date => DaySummary {
    date,
    heard: heard_on(db, date),
    correction_count: db.amendments.all().under(date).values().count(it => it.was is not none),
  })
}

export query day(_: User, db: State, date: Date) -> Day {
  sittings = db.sittings.all().under(date).map(row => shown(db, row.key().1, row.value()))
  log = db.amendments.all().under(date).reversed().values().map(saved => Amendment {
    was: saved.was.map(sitting => describe(db, sitting)),
    became: saved.became.map(sitting => describe(db, sitting)),
    reason: saved.reason,
    by: account.name_of(db, saved.by),
    at: saved.at,
  })

  Day { sittings: sittings.sorted_by(sitting => sitting.heard.span.from), log }
}

pub fn heard_on(db: State, date: Date) -> List<Heard> {
  db.sittings_on(date).map(sitting => describe(db, sitting))
}

pub fn describe(db: State, sitting: state.Sitting) -> Heard {
  Heard { topic: topics.in_use(db, sitting.topic_id), span: sitting.span }
}

fn shown(db: State, id: Str, sitting: state.Sitting) -> Sitting {
  Sitting { id, heard: describe(db, sitting), entry: entry_of(sitting) }
}

fn entry_of(sitting: state.Sitting) -> Entry {
  Span { from, to } = sitting.span
  Entry { topic_id: sitting.topic_id, from: clock_time(from), to: clock_time(to) }
}

// ## Changing it

export mutation record(_: Staff, now: Now, edit db: State, edit tx: Tx, date: Date, entry: Entry) {
  id = tx.new_id()
  if db.sittings.has((date, id)) { panic("a new id is never in use") }
  sitting = checked(db, now, date, id, entry)
  amend(edit db, edit tx, date, id, sitting, "")
}

export mutation correct(
  _: Staff,
  now: Now,
  edit db: State,
  edit tx: Tx,
  date: Date,
  id: Text,
  change: Edit<Entry>,
  reason: Reason,
) -> Entry {
  saved = entry_of(find(db, date, id))
  entry = change.over(saved)
  if entry == saved {
    fail calls.invalid("Change the topic or a time, or else cancel.")
  }

  sitting = checked(db, now, date, id, entry)
  amend(edit db, edit tx, date, id, sitting, reason)
  entry
}

export mutation remove(
  _: Staff,
  edit db: State,
  edit tx: Tx,
  date: Date,
  seen: Seen<Sitting>,
  reason: Reason,
) {
  id = seen.value.id
  seen.check_unchanged(shown(db, id, find(db, date, id)))
  amend(edit db, edit tx, date, id, none, reason)
}

fn find(db: State, date: Date, id: Str) -> state.Sitting {
  db.sittings.get((date, id)) else fail calls.not_found("That sitting has been removed.")
}

// Two topics may be heard together, but one that overlaps itself is a slip.
fn checked(db: State, now: Moment, date: Date, id: Str, entry: Entry) -> state.Sitting {
  topic = topics.find(db, entry.topic_id)
  span = span_between(entry.from, entry.to)
    else fail calls.invalid("The end has to be later than the start.", field: "to")
  terms.check_has_passed(db, now, date, span)
  for row in db.sittings.all().under(date) {
    other = row.value()
    if row.key().1 != id and other.topic_id == topic.id and other.span.overlaps(span) {
      fail calls.invalid("{topic.name} is already recorded for {other.span.label()}.")
    }
  }

  state.Sitting { topic_id: topic.id, span }
}

fn amend(edit db: State, edit tx: Tx, date: Date, id: Str, became: state.Sitting?, reason: Str) {
  was = db.sittings.get((date, id))
  match became {
    some(sitting) => db.sittings.put((date, id), sitting)
    none => db.sittings.remove((date, id))
  }

  amendment = state.Amendment { was, became, reason, by: tx.user_id, at: tx.now }
  db.amendments.insert((date, tx.new_id()), amendment)
}

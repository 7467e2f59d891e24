// What a group does with its claims: it writes them, hands them in, and may take them back.
import calls { Edit, Seen }
import time { Date }
import server/backend { Now, Tx, User }
import server/private_rows { Private }
import ../share/clock { ClockTime, clock_time, minute_of, span_between }
import ../share/status { Action, Status, status_after }
import ../share/words { Note }
import ./access
import ./claim_row { Claim, ClaimKey, Step, Visit }
import ./claim_rules
import ./state { State }
import ./terms

pub data ClaimId { group_id: Text, number: Int }

pub fn ClaimId.at(key: ClaimKey) -> ClaimId { ClaimId { group_id: key.0, number: key.1 } }

pub fn ClaimId.key(self) -> ClaimKey { (@group_id, @number) }

// What a group types.
pub data Attendance { key id: Int, representative_id: Text, arrived: ClockTime, left: ClockTime }
pub data Sheet { attendance: List<Attendance>, note: Note = "" }

// A claim as someone saw it when they pressed a button. `step_count` tells one hand-in from the
// next, even if nothing else has changed.
pub data Version { id: ClaimId, step_count: Int, sheet: Sheet }

const max_lines = 100

pub fn version_of(db: State, key: ClaimKey, saved: Claim) -> Version {
  // A screen is tested against this, so it has to change whenever the claim's status or lines do.
  claim result.id.key() == key and result.step_count == saved.history.size
  claim result.sheet.note == saved.note and lists(result.sheet, saved.visits.map(visit => {
    Visit { ..visit, representative_id: db.person_at(visit.representative_id) }
  }))

  Version { id: ClaimId.at(key), step_count: saved.history.size, sheet: sheet_of(db, saved) }
}

// Whether these are the same people at the same times, line for line.
spec fn lists(sheet: Sheet, visits: [Visit]) -> Bool {
  opaque

  sheet.attendance.size == visits.size and every i, line in sheet.attendance {
    line.representative_id == visits[i].representative_id
      and minute_of(line.arrived) == visits[i].span.from
      and minute_of(line.left) == visits[i].span.to
  }
}

fn sheet_of(db: State, saved: Claim) -> Sheet {
  attendance = saved.visits.map(visit => Attendance {
    id: visit.id,
    representative_id: db.person(visit.representative_id),
    arrived: clock_time(visit.span.from),
    left: clock_time(visit.span.to),
  })

  Sheet { attendance, note: saved.note }
}

// Whether this sheet was saved under `key` by one of the group, and nothing else has changed. The
// proof of `State.rules` goes by this, and doesn't look inside the mutations that claim it.
spec fn saves_sheet(
  before: State,
  after: State,
  key: ClaimKey,
  user_id: Str,
  sheet: Sheet,
) -> Bool {
  was = before.claim_at(key)
  identical(after, State { ..before, claims: after.claims })
    and after.claims.differs_only_at(before.claims, key)
    and after.claims.row(key)?.owner == key.0
    and before.seats.row(user_id) == key.0
    and after.claim_at(key) is some(later)
    and claim_rules.is_groups_step(was, later, user_id)
    and later.status == (was?.status else :draft)
    and later.history == (was?.history else [])
    and later.award is none
    and later.note == sheet.note
    and lists(sheet, later.visits)
}

export mutation start(user: User, now: Now, edit db: State, date: Date, sheet: Sheet) -> ClaimId {
  claim if succeeds {
    saves_sheet(old db, db, result.key(), user.id, sheet)
      and db.claim_at(result.key())?.date == date
  }

  group_id = access.claiming_group_id(db, user)
  visits = checked_visits(db, now, date, sheet, allowed_ids(db, user, group_id, date))
  id = ClaimId { group_id, number: db.claims.count_under(group_id) + 1 }
  draft = Claim { date, visits, note: sheet.note, author_ids: [copy user.id] }
  db.claims.insert(id.key(), Private(group_id, draft))
  id
}

export mutation revise(
  user: User,
  now: Now,
  edit db: State,
  id: ClaimId,
  change: Edit<Sheet>,
) -> Sheet {
  claim if succeeds { saves_sheet(old db, db, id.key(), user.id, result) }
  claim if succeeds {
    (old db).claim_at(id.key()) is some(was) and result == change.over(sheet_of(old db, was))
  }

  var saved = access.claim_for(db, user, id.key(), :revise)
  sheet = change.over(sheet_of(db, saved))

  allowed = allowed_ids(db, user, id.group_id, saved.date) + saved.representative_ids()
  saved.visits = checked_visits(db, now, saved.date, sheet, allowed)
  saved.note = sheet.note
  save_as_author(edit db, user, id, saved)
  sheet
}

// Whether this user may do `action` to the claim, and saw it as it is now.
pub spec fn may_go_ahead(db: State, user: User, seen: Version, action: Action) -> Bool {
  key = seen.id.key()
  access.allowed_at(db, user, key, action) is some(saved) and seen == version_of(db, key, saved)
}

export mutation hand_in(user: User, edit db: State, edit tx: Tx, seen: Seen<Version>) {
  claim succeeds == may_go_ahead(old db, user, seen.value, :hand_in)

  move_on(edit db, edit tx, user, seen, :hand_in)
}

export mutation take_back(user: User, edit db: State, edit tx: Tx, seen: Seen<Version>) {
  claim succeeds == may_go_ahead(old db, user, seen.value, :take_back)

  move_on(edit db, edit tx, user, seen, :take_back)
}

// Discards a draft, or withdraws a claim that was returned.
export mutation give_up(user: User, edit db: State, edit tx: Tx, seen: Seen<Version>) {
  claim succeeds == may_go_ahead(old db, user, seen.value, :give_up)

  move_on(edit db, edit tx, user, seen, :give_up)
}

fn move_on(edit db: State, edit tx: Tx, user: User, seen: Seen<Version>, action: Action) {
  claim succeeds == may_go_ahead(old db, user, seen.value, action)

  id = seen.value.id
  var saved = access.claim_for(db, user, id.key(), action)
  seen.check_unchanged(version_of(db, id.key(), saved))
  saved.status =
    status_after(saved.status, action, saved.was_returned()) else panic("claim_for has allowed it")
  saved.history.push(Step { status: saved.status, by: user.id, at: tx.now })
  if action is :hand_in { saved.hand_in_id = tx.new_id() }
  save_as_author(edit db, user, id, saved)
}

fn save_as_author(edit db: State, user: User, id: ClaimId, take saved: Claim) {
  claim identical(db, State { ..old db, claims: db.claims })
  claim db.claims.differs_only_at(old db.claims, id.key())
  claim db.claims.row(id.key())?.owner == id.group_id
  claim db.claim_at(id.key()) is some(later)
    and identical(later, Claim { ..old saved, author_ids: later.author_ids })
    and later.author_ids.has(user.id)
    and every author in (old saved).author_ids { later.author_ids.has(author) }

  if not saved.author_ids.has(user.id) { saved.author_ids.push(user.id) }
  db.claims.put(id.key(), Private(id.group_id, saved))
}

// Someone who has left the group's list may still be claimed for on a day that was accepted for
// them, since a correction can make more of their minutes eligible.
fn allowed_ids(db: State, user: User, group_id: Str, date: Date) -> List<Text> {
  accepted = access.accepted_on(db, user, date)
  db.group(group_id).representative_ids + accepted.flat_map(((_, it)) => it.representative_ids())
}

fn checked_visits(
  db: State,
  now: Moment,
  date: Date,
  sheet: Sheet,
  allowed: [Text],
) -> List<Visit> {
  // What's saved is what was typed.
  claim if succeeds { lists(sheet, result) }

  lines = sheet.attendance
  if lines.is_empty() { fail calls.invalid("Add at least one line of attendance.") }
  if lines.size > max_lines {
    fail calls.invalid("A claim can have up to {max_lines} lines.")
  }

  if Set.of(lines.map(line => line.id)).size < lines.size {
    fail calls.invalid("Two lines have the same id. Reload the page, and try again.")
  }

  people = allowed.map(id => db.person(id))
  var visits = List<Visit>()
  for i, line in lines {
    if not people.has(db.person(line.representative_id)) {
      fail calls.invalid(
        "Choose one of your group's representatives.",
        field: "attendance[{i}].representative_id",
      )
    }

    span = span_between(line.arrived, line.left) else fail calls.invalid(
      "They have to leave after they arrive.",
      field: "attendance[{i}].left",
    )
    terms.check_has_passed(db, now, date, span)
    visits.push(Visit { id: line.id, representative_id: line.representative_id, span })
  }

  visits
}

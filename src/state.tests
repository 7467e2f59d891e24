// These tests break each rule on purpose. The mutations never do, so nothing else would notice if a
// rule were weakened or removed.

import ../share/clock { span }
import ../share/eligibility { Mark, Stretch, counted_minutes }
import ../share/status { Status }
import ./claim_row { Step }
import ./timetable { monday }

fn sample_state() -> State {
  var sample = State {}
  sample.topics.insert("water", Topic { name: "Water", hue: 1 })
  sample.sittings.insert((monday, "1"), water("09:10-11:00"))
  log_change(edit sample, "1")
  for id in ["river", "farm"] {
    sample.groups.insert(id, Group { name: Name.of(id) else never, topic_ids: ["water"] })
  }

  sample.seats.insert("ann", "river")
  sample.seats.insert("bo", "farm")
  file(edit sample, 1, anns(:draft))
  file(edit sample, 2, anns(:handed_in))
  sample.claims.insert(("farm", 1), Private("farm", accepted(sample, ["09:50-10:00 heard"])))
  add_review(edit sample, "1")
  sample
}

fn add_review(edit db: State, id: Str) {
  review = Review { basis: db.basis("farm", monday), note: "Seen", by: "reg", at: Moment.epoch() }
  db.reviews.put(("farm", 1, id), Private("farm", review))
}

// Water began at 09:10, and the Farmers have been given Rosa's last ten minutes.
const fair_marks: [Str] = ["09:10-09:50 heard", "09:50-10:00 already_counted"]

// The claim of Ann's that's handed in, accepted with these marks whatever the timetable says.
fn accepted(db: State, marks: [Str] = fair_marks) -> Claim {
  stretches = marks.map(line => Stretch {
    span: span(line[..11]),
    mark: Mark.from_name(line[12..]) else panic("there's no such mark"),
  })

  minutes = counted_minutes(stretches)
  award = Assessment {
    basis: db.basis("river", monday),
    tallies: [Tally { representative_id: "rosa", stretches }],
    minutes,
    hourly_rate: 50.00,
    amount: worth(minutes, 50.00),
  }

  Claim { ..anns(:handed_in), status: :accepted, award }
}

fn anns(status: Status, times: Str = "09:00-10:00") -> Claim {
  step = Step { status, by: "someone", at: Moment.epoch(), comment: "Because." }
  visit = Visit { id: 1, representative_id: "rosa", span: span(times) }
  Claim { date: monday, visits: [visit], note: "", author_ids: ["ann"], status, history: [step] }
}

fn file(edit db: State, number: Int, filed: Claim) {
  db.claims.put(("river", number), Private("river", filed))
}

fn water(times: Str) -> Sitting { Sitting { topic_id: "water", span: span(times) } }

fn log_change(edit db: State, id: Str) {
  amendment = Amendment { was: none, became: none, reason: "", by: "reg", at: Moment.epoch() }
  db.amendments.insert((monday, id), amendment)
}

// Returns the first rule that `user_id` would break by this edit. Reg is the only registrar.
fn broken_rule(user_id: Str, make_edit: fn(edit State)) -> Text? {
  before = sample_state()
  role: Role = if user_id == "reg" { :registrar } else { :participant }
  var after = copy before, tx = saved_state.fake_tx(user_id, Moment.epoch(), role.rank())
  make_edit(edit after)
  saved_state.run_rules(before, after, edit tx)
  tx.broken_rule.map(error => "{error.text()}")
}

fn is_allowed(user_id: Str, make_edit: fn(edit State)) -> Bool {
  broken_rule(user_id, make_edit) is none
}

fn is_only_for_registrar(make_edit: fn(edit State)) -> Bool {
  is_allowed("reg", make_edit) and not is_allowed("ann", make_edit)
}

test "only a registrar can set someone else's name" {
  expect is_allowed("ann", db => db.names.put("ann", "Ann"))
  expect is_only_for_registrar(db => db.names.put("bo", "Bo"))
}

test "only a registrar changes the hearing's record" {
  expect is_only_for_registrar(db => db.representatives.put("new", Representative { name: "New" }))
  expect is_only_for_registrar(db => db.groups.put("new", Group { name: "New", topic_ids: [] }))
  expect is_only_for_registrar(db => db.seats.put("ann", "farm"))
  expect is_only_for_registrar(db => db.terms.wait_limit = 60)
  expect is_only_for_registrar(db => db.topics.put("air", Topic { name: "Air", hue: 2 }))
  expect is_only_for_registrar(db => {
    db.sittings.put((monday, "1"), water("09:00-11:00"))
    log_change(edit db, "2")
  })
}

test "the timetable's log has every change" {
  expect not is_allowed(
    "reg",
    db => db.sittings.put((monday, each("1", "2")), water("09:00-11:00")),
  )
  expect not is_allowed("reg", db => db.sittings.remove((monday, "1")))
  expect not is_allowed("reg", db => db.amendments.remove((monday, "1")))
}

test "only its group writes a claim, and not while it's handed in" {
  expect is_allowed("ann", db => file(edit db, each(1, 2, 9), anns(:draft, "09:00-11:00")))
  expect not is_allowed("ann", db => file(edit db, each(2, 9), anns(:handed_in, "09:00-11:00")))
  expect not is_allowed("ann", db => db.claims.remove(("river", 1)))
  outsider = each("bo", "reg")
  theirs = Claim { ..anns(:draft), author_ids: ["ann", outsider] }
  expect not is_allowed(outsider, db => file(edit db, each(1, 9), theirs))
}

test "only a registrar decides a claim, and only as it was handed in" {
  expect is_only_for_registrar(db => file(edit db, 2, anns(:returned)))
  expect is_only_for_registrar(db => file(edit db, 2, accepted(db)))
  expect not is_allowed("reg", db => file(edit db, 2, anns(:returned, "09:00-09:30")))
  expect not is_allowed("reg", db => file(edit db, each(1, 9), accepted(db)))
}

test "a registrar doesn't decide a claim that they worked on" {
  handed_in = Claim { ..anns(:handed_in), author_ids: ["ann", "reg"] }
  decided = each(anns(:returned), accepted(sample_state()))
  later = Claim { ..decided, author_ids: handed_in.author_ids }
  expect claim_rules.is_decision(handed_in, later, "another registrar")
  expect not claim_rules.is_decision(handed_in, later, "reg")
}

test "a returned claim says why" {
  silent = Step { status: :returned, by: "reg", at: Moment.epoch() }
  expect not is_allowed("reg", db => file(edit db, 2, Claim {
    ..anns(:returned),
    history: [silent],
  }))
}

test "an accepted claim never changes" {
  user_id = each("reg", "bo")
  reopened = Claim { ..anns(each(:draft, :returned)), author_ids: ["ann", "bo"] }
  expect not is_allowed(user_id, db => db.claims.put(("farm", 1), Private("farm", reopened)))
  expect not is_allowed(user_id, db => db.claims.remove(("farm", 1)))
}

test "a claim is accepted for no minute that isn't due" {
  marks = each(
    ["09:09-09:50 heard", "09:50-10:00 already_counted"],  // Water wasn't being heard yet.
    ["09:10-09:50 heard", "09:50-10:00 already_counted", "10:00-10:01 heard"],  // Rosa had left.
    ["09:10-09:51 heard", "09:51-10:00 already_counted"],
  )
  expect broken_rule("reg", db => file(edit db, 2, accepted(db, marks))) == just_what_is_due
}

test "a claim is accepted for every minute that's due, and `already counted` is true" {
  marks = each(
    ["09:11-09:50 heard", "09:50-10:00 already_counted"],
    ["09:10-09:49 heard", "09:49-10:00 already_counted"],
    ["09:10-09:50 heard", "09:50-10:00 outside"],
    ["09:09-09:10 already_counted", "09:10-09:50 heard", "09:50-10:00 already_counted"],
  )
  expect broken_rule("reg", db => file(edit db, 2, accepted(db, marks))) == just_what_is_due
}

const just_what_is_due = "a claim is accepted for just what the record gives"

test "a claim is accepted by today's record and rate, for all of its people" {
  tampered = each("amount", "minutes", "basis", "rate", "nobody")
  broken = broken_rule("reg", db => {
    fair = accepted(db)
    var award = fair.award else never
    match tampered {
      "amount" => award.amount += 0.01
      "minutes" => (award.minutes, award.amount) = (30, 25.00)
      "basis" => award.basis.wait_limit = 60
      "rate" => (award.hourly_rate, award.amount) = (60.00, 40.00)
      else => award = Assessment { ..award, tallies: [], minutes: 0, amount: 0.00 }
    }

    file(edit db, 2, Claim { ..fair, award })
  })

  expect broken == just_what_is_due
}

// The rule above refuses these too, but only this one is tried on the rows that a release finds.
test "no minute counts twice for a representative" {
  expect counts_once_with(fair_marks)
  expect not counts_once_with(["09:10-09:51 heard"])
  expect not counts_once_with(["09:10-09:30 heard", "09:29-09:40 heard"])
}

fn counts_once_with(marks: [Str]) -> Bool {
  before = sample_state()
  var after = copy before
  file(edit after, 2, accepted(before, marks))
  counts_once(before, after)
}

test "only a registrar adds a note to a flag, and it never changes" {
  expect is_only_for_registrar(db => add_review(edit db, "2"))
  expect not is_allowed("reg", db => db.reviews.remove(("farm", 1, "1")))
}

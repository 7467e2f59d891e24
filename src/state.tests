// These tests break each rule on purpose. The mutations never do, so nothing else would notice if a
// rule were weakened or removed.

import ../share/clock { span }
import ../share/eligibility { Mark, Stretch, counted_minutes }
import ../share/money { Money, worth }
import ../share/status { Action, Status, status_after }
import ../share/tally { Tally }
import ./claim_row { Step, Visit }
import ./scenes/record { monday, tuesday }

fn sample_state() -> State {
  var sample = State {}
  sample.topics.insert("water", Topic { name: "Water", hue: 1 })
  sample.sittings.insert((monday, "1"), water("09:10-11:00"))
  sample.amendments.insert((monday, "1"), log_line(none, water("09:10-11:00")))
  sample.representatives.insert("rosa", Representative { name: "Rosa" })
  for id in ["river", "farm"] {
    sample.groups.insert(id, Group { name: SavedName.of(id) else never, topic_ids: ["water"] })
  }

  for id in ["ann", "al"] { sample.seats.insert(id, "river") }
  sample.seats.insert("bo", "farm")
  file(edit sample, 1, draft())
  file(edit sample, 2, handed_in())
  file(edit sample, 3, returned())
  sample.claims.insert(("farm", 1), Private("farm", accepted(sample, ["09:50-10:00 heard"])))
  add_review(edit sample, "1", fair_review(sample))
  sample
}

fn fair_review(db: State) -> Review {
  Review { basis: db.basis("farm", monday), note: "Seen", by: "reg", at: Moment.epoch() }
}

fn add_review(edit db: State, id: Str, review: Review) {
  db.reviews.put(("farm", 1, id), Private("farm", review))
}

// Water began at 09:10, and the Farmers have been given Rosa's last ten minutes.
const fair_marks: [Str] = ["09:10-09:50 heard", "09:50-10:00 already_counted"]

// The claim of Ann's that's handed in, accepted with these marks whatever the timetable says.
fn accepted(db: State, marks: [Str] = fair_marks) -> Claim {
  stretches = marks.map(line => Stretch {
    span: span(line[..11]),
    mark: Mark.from_name(line[12..]) else panic("there's no such mark"),
  })

  minutes = counted_minutes(stretches)
  award = Assessment {
    basis: db.basis("river", monday),
    tallies: [Tally { representative_id: "rosa", stretches }],
    minutes,
    hourly_rate: 50.00,
    amount: worth(minutes, 50.00),
  }

  was = handed_in()
  Claim { ..was, status: :accepted, history: was.history + [step(:accepted, "reg")], award }
}

fn draft(times: Str = "09:00-10:00") -> Claim {
  visit = Visit { id: 1, representative_id: "rosa", span: span(times) }
  Claim { date: monday, visits: [visit], note: "", author_ids: ["ann"] }
}

fn handed_in(times: Str = "09:00-10:00") -> Claim { moved(draft(times), :handed_in, "ann") }

fn returned(times: Str = "09:00-10:00") -> Claim {
  moved(handed_in(times), :returned, "reg", "Check the times.")
}

fn moved(was: Claim, status: Status, by: Str, comment: Str = "") -> Claim {
  Claim { ..was, status, history: was.history + [step(status, by, comment)] }
}

fn step(status: Status, by: Str, comment: Str = "") -> Step {
  Step { status, by, at: Moment.epoch(), comment }
}

fn file(edit db: State, number: Int, filed: Claim) {
  db.claims.put(("river", number), Private("river", filed))
}

fn water(times: Str) -> Sitting { Sitting { topic_id: "water", span: span(times) } }

fn log_line(was: Sitting?, became: Sitting?) -> Amendment {
  Amendment { was, became, reason: "Checked the transcript.", by: "reg", at: Moment.epoch() }
}

// Returns the first rule that `user_id` would break by this edit. Reg is the only registrar.
fn broken_rule(user_id: Str, make_edit: fn(edit State)) -> Text? {
  broken_from(sample_state(), user_id, make_edit)
}

fn broken_from(before: State, user_id: Str, make_edit: fn(edit State)) -> Text? {
  role: Role = if user_id == "reg" { :registrar } else { :participant }
  var after = copy before, tx = saved_state.fake_tx(user_id, Moment.epoch(), role.rank())
  make_edit(edit after)
  saved_state.run_rules(before, after, edit tx)
  tx.broken_rule.map(error => "{error.text()}")
}

fn is_allowed(user_id: Str, make_edit: fn(edit State)) -> Bool {
  broken_rule(user_id, make_edit) is none
}

fn is_only_for_registrar(make_edit: fn(edit State)) -> Bool {
  is_allowed("reg", make_edit) and not is_allowed("ann", make_edit)
}

test "only a registrar can set someone else's name" {
  expect is_allowed("ann", db => db.names.put("ann", "Ann"))
  expect is_only_for_registrar(db => db.names.put("bo", "Bo"))
}

const unseen = "\u{200b}"

test "a name is never newly saved blank, but one that's already so can stay" {
  kind = each("account", "topic", "group", "representative", "hearing")
  expect broken_rule("reg", db => make_blank(edit db, kind)) == "a name is never newly saved blank"

  var earlier = sample_state()
  make_blank(edit earlier, kind)
  broken = broken_from(earlier, "reg", db => {
    db.terms.wait_limit = 60
    _ = db.groups.update("river", group => group.representative_ids.push("rosa"))
  })

  expect broken is none
}

fn make_blank(edit db: State, kind: Str) {
  match kind {
    "account" => db.names.put("ann", unseen)
    "topic" => db.topics.put("air", Topic { name: unseen, hue: 2 })
    "group" => db.groups.put("river", Group { name: unseen, topic_ids: ["water"] })
    "representative" => db.representatives.put("rosa", Representative { name: unseen })
    else => db.terms.title = unseen
  }
}

test "only a registrar changes the hearing's record" {
  expect is_only_for_registrar(db => db.representatives.put("new", Representative { name: "New" }))
  expect is_only_for_registrar(db => db.groups.put("new", Group { name: "New", topic_ids: [] }))
  expect is_only_for_registrar(db => db.seats.put("ann", "farm"))
  expect is_only_for_registrar(db => db.terms.wait_limit = 60)
  expect is_only_for_registrar(db => db.amendments.insert((monday, "2"), log_line(none, none)))
  expect is_only_for_registrar(db => db.topics.put("air", Topic { name: "Air", hue: 2 }))
  expect is_only_for_registrar(db => {
    db.sittings.put((monday, "1"), water("09:00-11:00"))
    db.amendments.insert((monday, "2"), log_line(water("09:10-11:00"), water("09:00-11:00")))
  })
}

test "the timetable's log has every change" {
  expect not is_allowed(
    "reg",
    db => db.sittings.put((monday, each("1", "2")), water("09:00-11:00")),
  )
  expect not is_allowed("reg", db => db.sittings.remove((monday, "1")))
  expect not is_allowed("reg", db => db.amendments.remove((monday, "1")))
}

test "a line of the log says what changed, who changed it and why" {
  var line = log_line(water("09:10-11:00"), water("09:00-11:00")), date = monday
  match each("was", "became", "author", "reason", "day") {
    "was" => line.was = none
    "became" => line.became = water("09:05-11:00")
    "author" => line.by = "someone else"
    "reason" => line.reason = each("", unseen)
    else => date = tuesday
  }

  broken = broken_rule("reg", db => {
    db.sittings.put((monday, "1"), water("09:00-11:00"))
    db.amendments.insert((date, "2"), line)
  })

  expect broken == "the timetable's log has every change"
}

test "a claim keeps its currency, its group and its people" {
  rule = "a claim keeps its currency, its group and its people"
  expect broken_rule("reg", db => db.terms.currency = :eur) == rule
  expect broken_rule("reg", db => db.groups.remove("farm")) == rule
  expect broken_rule("reg", db => db.representatives.remove("rosa")) == rule
}

const by_its_people = "only its group writes a claim, and only a registrar decides it"

test "only its group writes a claim, and not while it's handed in" {
  longer = "09:00-11:00"
  expect is_allowed("ann", db => file(edit db, each(1, 9), draft(longer)))
  expect is_allowed("ann", db => file(edit db, 2, moved(handed_in(longer), :draft, "ann")))
  expect is_allowed("ann", db => file(edit db, 3, returned(longer)))
  expect broken_rule("ann", db => file(edit db, each(2, 9), handed_in(longer))) == by_its_people
  expect broken_rule("ann", db => db.claims.remove(("river", 1))) == by_its_people
  outsider = each("bo", "reg")
  theirs = Claim { ..draft(), author_ids: ["ann", outsider] }
  expect broken_rule(outsider, db => file(edit db, each(1, 9), theirs)) == by_its_people
}

test "a claim keeps its day, its group and everyone who has worked on it" {
  broken = match each("day", "owner", "key", "unsigned", "dropped") {
    "day" => broken_rule("ann", db => file(edit db, 1, Claim { ..draft(), date: tuesday }))
    "owner" => broken_rule("bo", db => db.claims.put(("river", 9), Private("farm", draft_by("bo"))))
    "key" => broken_rule("ann", db => db.claims.put(("farm", 9), Private("river", draft())))
    "unsigned" => broken_rule("al", db => file(edit db, 1, draft("09:00-11:00")))
    else => broken_rule("al", db => file(edit db, 1, draft_by("al")))
  }

  expect broken == by_its_people
  expect is_allowed("al", db => file(edit db, 1, Claim { ..draft(), author_ids: ["ann", "al"] }))
}

fn draft_by(user_id: Str) -> Claim { Claim { ..draft(), author_ids: [user_id] } }

test "only a registrar decides a claim, and only as it was handed in" {
  decided = each(returned(), accepted(sample_state()))
  expect is_allowed("reg", db => file(edit db, 2, decided))
  expect broken_rule("ann", db => file(edit db, 2, decided)) == by_its_people
  expect broken_rule("reg", db => file(edit db, each(1, 9), decided)) == by_its_people
  expect broken_rule("reg", db => file(edit db, 2, returned("09:00-09:30"))) == by_its_people
  altered = each(
    Claim { ..returned(), date: tuesday },
    Claim { ..returned(), note: "Sorry" },
    Claim { ..returned(), author_ids: [] },
  )
  expect broken_rule("reg", db => file(edit db, 2, altered)) == by_its_people
}

test "the rules allow just the changes of status that the buttons make" {
  (history, status) = (each(handed_in(), returned()).history, each(Status.all))
  was = with_status(each(Status.all), history)
  actions = Action.all.filter(it => {
    it is not :review and status_after(was.status, it, was.was_returned()) == status
  })

  by_group = with_status(status, history + [step(status, "ann")])
  by_registrar = with_status(status, history + [step(status, "reg", "Check the times.")])
  expect claim_rules.is_groups_step(was, by_group, "ann") == actions.any(it => not it.is_decision())
  expect claim_rules.is_decision(was, by_registrar, "reg") == actions.any(it => it.is_decision())
}

fn with_status(status: Status, history: List<Step>) -> Claim {
  if status is :accepted {
    Claim { ..accepted(sample_state()), history }
  } else {
    Claim { ..draft(), status, history }
  }
}

test "a returned claim stays in the registrar's sight, and its group can't give it a reason" {
  (again, before) = (moved(returned(), :handed_in, "ann"), sample_state())
  var start = copy before
  file(edit start, 3, again)
  expect broken_from(start, "ann", db => file(edit db, 3, moved(again, :returned, "ann"))) is none
  forged = moved(again, :returned, "ann", "It's all fine.")
  expect broken_from(start, "ann", db => file(edit db, 3, forged)) == by_its_people

  // Another rule refuses these first.
  var hidden = copy start
  file(edit hidden, 3, moved(again, each(:draft, :discarded), "ann"))
  expect not are_returns_in_sight(each(start, before), hidden)
}

test "a draft that an earlier build left with a return in its history is still a draft" {
  old_draft = moved(moved(returned(), :handed_in, "ann"), :draft, "ann")
  var start = sample_state()
  file(edit start, 3, old_draft)
  next = each(old_draft, moved(old_draft, :discarded, "ann"), moved(old_draft, :handed_in, "ann"))
  expect broken_from(start, "ann", db => file(edit db, 3, Claim { ..next, note: "New" })) is none
}

test "a registrar doesn't decide a claim that they worked on" {
  author_ids: List<Text> = ["ann", "reg"]
  was = Claim { ..handed_in(), author_ids }
  decided = Claim { ..each(returned(), accepted(sample_state())), author_ids }
  expect claim_rules.is_decision(was, decided, "another registrar")
  expect not claim_rules.is_decision(was, decided, "reg")
}

test "a returned claim says why" {
  silent = moved(handed_in(), :returned, "reg")
  expect broken_rule("reg", db => file(edit db, 2, silent)) == by_its_people
}

test "a claim's history has every step, and loses none" {
  again = moved(returned(), :handed_in, "ann")
  expect is_allowed("ann", db => file(edit db, 3, again))

  var tampered = copy again
  match each("restarted", "reason", "no step", "status", "author", "time", "edit") {
    "restarted" => tampered.history = [step(:handed_in, "ann")]
    "reason" => tampered.history[1].comment = each("", unseen)
    "no step" => tampered.history = returned().history
    "status" => tampered.history[2].status = :accepted
    "author" => tampered.history[2].by = "al"
    "time" => tampered.history[2].at += 1h
    else => tampered = Claim { ..returned("09:00-11:00"), history: [] }
  }

  rule = "a claim's history has every step, and loses none"
  expect broken_rule("ann", db => file(edit db, 3, tampered)) == rule
  expect broken_rule("ann", db => file(edit db, 9, moved(draft(), :draft, "ann"))) == rule
}

test "an accepted claim never changes" {
  (user_id, rule) = (each("reg", "bo"), "an accepted claim never changes")
  changed = Private("farm", Claim {
    ..each(draft(), returned(), accepted(sample_state())),
    author_ids: ["ann", "bo"],
  })

  expect broken_rule(user_id, db => db.claims.put(("farm", 1), changed)) == rule
  expect broken_rule(user_id, db => db.claims.remove(("farm", 1))) == rule
}

test "a claim is accepted for no minute that isn't due" {
  marks = each(
    ["09:09-09:50 heard", "09:50-10:00 already_counted"],  // Water wasn't being heard yet.
    ["09:10-09:50 heard", "09:50-10:00 already_counted", "10:00-10:01 heard"],  // Rosa had left.
    ["09:10-09:51 heard", "09:51-10:00 already_counted"],
  )
  expect broken_rule("reg", db => file(edit db, 2, accepted(db, marks))) == just_what_is_due
}

test "a claim is accepted for every minute that's due, and `already counted` is true" {
  marks = each(
    ["09:11-09:50 heard", "09:50-10:00 already_counted"],
    ["09:10-09:49 heard", "09:49-10:00 already_counted"],
    ["09:10-09:50 heard", "09:50-10:00 outside"],
    ["09:09-09:10 already_counted", "09:10-09:50 heard", "09:50-10:00 already_counted"],
  )
  expect broken_rule("reg", db => file(edit db, 2, accepted(db, marks))) == just_what_is_due
}

const just_what_is_due = "a claim is accepted for just what the record gives"

test "a claim is accepted by today's record and rate, for all of its people" {
  tampered = each("amount", "minutes", "basis", "rate", "nobody")
  broken = broken_rule("reg", db => {
    fair = accepted(db)
    var award = fair.award else never
    match tampered {
      "amount" => award.amount += 0.01
      "minutes" => (award.minutes, award.amount) = (30, 25.00)
      "basis" => award.basis.wait_limit = 60
      "rate" => (award.hourly_rate, award.amount) = (60.00, 40.00)
      else => award = Assessment { ..award, tallies: [], minutes: 0, amount: 0.00 }
    }

    file(edit db, 2, Claim { ..fair, award })
  })

  expect broken == just_what_is_due
}

// Accepts a claim for 09:00–09:30 and one for 09:00–10:00 in one change, with these turns.
fn broken_by_both(turns: (Int, Int), longer_marks: [Str]) -> Text? {
  short = handed_in("09:00-09:30")
  var start = sample_state()
  file(edit start, 4, short)
  broken_from(start, "reg", db => {
    shorter = Claim { ..accepted(db, ["09:10-09:30 heard"]), visits: short.visits, turn: turns.0 }
    file(edit db, 4, shorter)
    file(edit db, 2, Claim { ..accepted(db, longer_marks), turn: turns.1 })
  })
}

test "of claims that are accepted together, a minute is due to the one whose turn is first" {
  rest = ["09:10-09:30 already_counted", "09:30-09:50 heard", "09:50-10:00 already_counted"]
  expect broken_by_both((2, 3), rest) is none
  expect broken_by_both(each((3, 2), (2, 2)), rest) == just_what_is_due
  expect broken_by_both(each((2, 3), (3, 2)), fair_marks) == just_what_is_due
}

test "no minute counts twice for a representative" {
  // Each of these is fair by itself, so only this rule stops them from being accepted together.
  var before = sample_state()
  file(edit before, 4, handed_in())
  var after = copy before, tx = saved_state.fake_tx("reg", Moment.epoch(), Role.registrar.rank())
  for number in [2, 4] { file(edit after, number, accepted(before)) }
  saved_state.run_rules(before, after, edit tx)
  expect tx.broken_rule.map(error => "{error.text()}")
    == "no minute counts twice for a representative"

  // Another rule refuses these first, but only this one is tried on the rows that a release finds.
  expect counts_once_with(fair_marks)
  expect not counts_once_with(["09:10-09:51 heard"])
  expect not counts_once_with(["09:10-09:30 heard", "09:29-09:40 heard"])
}

fn counts_once_with(marks: [Str]) -> Bool {
  before = sample_state()
  var after = copy before
  file(edit after, 2, accepted(before, marks))
  counts_once(before, after)
}

test "only a registrar adds a note to a flag, and it never changes" {
  review = fair_review(sample_state())
  expect is_allowed("reg", db => add_review(edit db, "2", review))
  expect not is_allowed("bo", db => add_review(edit db, "2", Review { ..review, by: "bo" }))
  rule = "a note on a flag never changes"
  expect broken_rule("reg", db => db.reviews.remove(("farm", 1, "1"))) == rule
  expect broken_rule("reg", db => add_review(edit db, "1", Review { ..review, note: "No" })) == rule
}

test "a flag is reviewed impartially, and by today's record" {
  var review = fair_review(sample_state()), key = ("farm", 1, "2"), owner = "farm"
  match each("author", "silent", "basis", "joins", "owner", "not accepted", "no claim") {
    "author" => review.by = "someone else"
    "silent" => review.note = each("", unseen)
    "basis" => review.basis.wait_limit = 60
    "joins" => review.doubling_count = 1
    "owner" => owner = "river"
    "not accepted" => (key, owner) = (("river", 2, "2"), "river")
    else => key.1 = 9
  }

  expect broken_rule("reg", db => db.reviews.put(key, Private(owner, review)))
    == "a flag is reviewed impartially, and by today's record"
}

test "a registrar doesn't review the flag on a claim that they worked on" {
  (before, user_id) = (sample_state(), each("ann", "reg"))
  var after = copy before
  add_review(edit after, "2", Review { ..fair_review(before), by: user_id })
  expect are_reviews_fair(before, after, user_id) == (user_id == "reg")
}

// ## Joins

// River has been given 09:10–10:00 for Roza, who turns out to be Rosa, after the Farmers had 09:50.
fn before_join() -> State {
  var db = sample_state(), saved = accepted(db, ["09:10-10:00 heard"])
  db.representatives.insert("roza", Representative { name: "Roza" })
  if edit saved.award is some(award) { award.tallies[0].representative_id = "roza" }
  file(edit db, 2, Claim { ..saved, turn: 2 })
  db
}

fn join_roza(edit db: State, flagged: Str, by: Str = "reg") {
  db.representatives.put("roza", Representative { name: "Roza", joined_to: "rosa" })
  minutes: List<Presence> = [Presence { representative_id: "roza", span: span(flagged) }]
  db.doublings.put(("river", 2), Private("river", [Doubling { minutes, by, at: Moment.epoch() }]))
}

fn after_join() -> State {
  var db = before_join()
  join_roza(edit db, "09:50-10:00")
  db
}

test "only a registrar joins two people, and has to flag every count after a minute's first" {
  expect broken_from(before_join(), "reg", db => join_roza(edit db, "09:50-10:00")) is none
  expect broken_from(before_join(), "ann", db => join_roza(edit db, "09:50-10:00", "ann"))
    == "only a registrar changes the hearing's record"
  expect broken_from(before_join(), "reg", db => join_roza(edit db, "09:50-09:59"))
    == "a join flags every count after a minute's first"
}

test "a join is never undone, and nor is what it has flagged" {
  rule = "a join is never undone, and nor is what it has flagged"
  expect broken_from(before_join(), "reg", db => join_roza(edit db, "09:50-10:00", "al")) == rule
  broken = broken_from(
    after_join(),
    "reg",
    db => match each("parted", "moved", "dropped", "shrunk", "owner") {
      "parted" => db.representatives.put("roza", Representative { name: "Roza" })
      "moved" => db.representatives.put("roza", Representative { name: "Roza", joined_to: "tom" })
      "dropped" => db.doublings.remove(("river", 2))
      "shrunk" => join_roza(edit db, "09:55-10:00")
      else => db.doublings.put(("river", 2), Private("farm", doublings_on(db, ("river", 2))))
    },
  )

  expect broken == rule
}

// ## Deductions

// The Farmers' claim has lost 09:50–09:56, which is worth $5.
fn before_deduction() -> State {
  var db = sample_state()
  db.sittings.put((monday, "1"), water("09:56-11:00"))
  db
}

fn deduction(times: Str = "09:50-09:56", amount: Money = 5.00) -> Deduction {
  minutes: List<Presence> = [Presence { representative_id: "rosa", span: span(times) }]
  Deduction { minutes, amount, note: "Overpaid.", by: "reg", at: Moment.epoch(), turn: 1 }
}

fn deduct(edit db: State, made: List<Deduction>, owner: Str = "farm") {
  db.deductions.put(("farm", 1), Private(owner, made))
}

test "a deduction is made impartially, for just what's lost" {
  start = before_deduction()
  expect broken_from(start, "reg", db => deduct(edit db, [deduction()])) is none
  expect broken_from(start, "bo", db => deduct(edit db, [Deduction { ..deduction(), by: "bo" }]))
    == "only a registrar changes the hearing's record"
  unfair = each(
    deduction(amount: 4.99),
    deduction("09:50-09:53", 2.50),
    deduction("09:50-10:00", 8.33),
    Deduction { ..deduction(), note: "" },
    Deduction { ..deduction(), note: unseen },
    Deduction { ..deduction(), by: "someone else" },
    Deduction { ..deduction(), at: Moment.epoch() + 1h },
  )
  expect broken_from(start, "reg", db => deduct(edit db, [unfair]))
    == "a deduction is made impartially, for just what's lost"

  var after = copy start
  deduct(edit after, [Deduction { ..deduction(), by: "ann" }])
  expect not are_deductions_fair(start, after, "ann", Moment.epoch())  // She wrote the claim.
}

test "a deduction never changes" {
  var start = before_deduction()
  deduct(edit start, [deduction()])
  broken = broken_from(start, "reg", db => match each("removed", "edited", "replaced", "owner") {
    "removed" => db.deductions.remove(("farm", 1))
    "edited" => deduct(edit db, [Deduction { ..deduction(), note: "Sorry." }])
    "replaced" => deduct(edit db, [deduction(amount: 0.00), deduction()])
    else => deduct(edit db, [deduction()], owner: "river")
  })

  expect broken == "a deduction never changes"
}

// Only rows that no mutation could have saved get past the rules before this one.
test "no more is deducted than was accepted" {
  var start = before_deduction()
  elsewhere = deduction("10:00-10:06")
  deduct(edit start, [copy elsewhere])
  expect broken_from(start, "reg", db => deduct(edit db, [elsewhere, deduction()]))
    == "no more is deducted than was accepted"
}

test "a minute that's deducted is due to the next claim, and one that isn't stays counted" {
  var start = sample_state()
  deduct(edit start, [deduction()])
  marks = ["09:10-09:56 heard", "09:56-10:00 already_counted"]
  expect broken_from(start, "reg", db => file(edit db, 2, accepted(db, marks))) is none
  expect broken_from(start, "reg", db => file(edit db, 2, accepted(db))) == just_what_is_due

  var after = copy start
  file(edit after, 2, accepted(start, ["09:10-09:57 heard"]))
  expect not counts_once(start, after)
}

// ## Runs

fn add_run(edit db: State, number: Int, by: Str = "reg") {
  db.runs.put(number, Run { date: tuesday, by, at: Moment.epoch() })
}

fn pay(edit db: State, item: ItemId, run: Int, group_id: Str = "farm") {
  db.paid.put(item.key(group_id), Private(group_id, Paid { item, run }))
}

// The Farmers' claim was paid in run 1, and has had a deduction since.
fn after_run() -> State {
  var db = sample_state()
  add_run(edit db, 1)
  pay(edit db, :accepted(1), 1)
  deduct(edit db, [deduction()])
  db
}

test "a run never changes, and nothing is in two" {
  (start, unpaid) = (after_run(), ItemId.deduction(1, 0))
  change = each("fair", "twice", "late", "no run", "no item", "waiting", "owner", "dropped", "date")
  broken = broken_from(start, "reg", db => {
    add_run(edit db, 2)
    match change {
      "fair" => pay(edit db, unpaid, 2)
      "twice" => pay(edit db, :accepted(1), 2)
      "late" => pay(edit db, unpaid, 1)
      "no run" => pay(edit db, unpaid, 3)
      "no item" => pay(edit db, :deduction(1, 1), 2)
      "waiting" => pay(edit db, :accepted(2), 2, "river")
      "owner" => db.paid.put(unpaid.key("farm"), Private("river", Paid { item: unpaid, run: 2 }))
      "dropped" => db.paid.remove(ItemId.accepted(1).key("farm"))
      else => _ = db.runs.update(1, run => { run.date = monday })
    }
  })

  expect broken
    == if change == "fair" { none } else { "a run never changes, and nothing is in two" }
}

test "only a registrar makes a run, which has the next number, and says who made it" {
  rule = "a run has the next number, and says who made it"
  expect broken_from(after_run(), "reg", db => add_run(edit db, each(0, 3))) == rule
  expect broken_from(after_run(), "reg", db => add_run(edit db, 2, "someone else")) == rule
  expect broken_from(after_run(), "bo", db => add_run(edit db, 2, "bo"))
    == "only a registrar changes the hearing's record"
}

fn repayment() -> Repayment {
  Repayment { amount: 2.00, note: "By cheque.", by: "reg", at: Moment.epoch() }
}

fn repay(edit db: State, made: List<Repayment>, owner: Str = "farm") {
  db.repayments.put("farm", Private(owner, made))
}

test "a repayment never changes, and says who recorded it" {
  var start = after_run()
  (first, rule) = (repayment(), "a repayment never changes, and says who recorded it")
  repay(edit start, [copy first])
  expect broken_from(start, "reg", db => repay(edit db, [first, first])) is none
  expect broken_from(start, "bo", db => repay(edit db, [first, Repayment { ..first, by: "bo" }]))
    == "only a registrar changes the hearing's record"
  expect broken_from(start, "reg", db => db.repayments.remove("farm")) == rule
  expect broken_from(start, "reg", db => repay(edit db, [first, first], "river")) == rule

  other = each(
    Repayment { ..first, amount: 0.00 },
    Repayment { ..first, note: "" },
    Repayment { ..first, note: unseen },
    Repayment { ..first, by: "someone else" },
    Repayment { ..first, at: Moment.epoch() + 1h },
  )
  expect broken_from(start, "reg", db => repay(edit db, [first, other])) == rule
  expect broken_from(start, "reg", db => repay(edit db, [other, first])) == rule
}

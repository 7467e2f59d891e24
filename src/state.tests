// These tests break each rule on purpose. The mutations never do, so nothing else would notice if a
// rule were weakened or removed.

fn sample_state() -> State {
  var sample = State {}
  sample.topics.insert("water", Topic { name: "Water", hue: 1 })
  sample
}

// Returns whether the rules let `user_id` make this edit. Reg is the only registrar.
fn is_allowed(user_id: Str, make_edit: fn(edit State)) -> Bool {
  before = sample_state()
  role: Role = if user_id == "reg" { :registrar } else { :participant }
  var after = copy before, tx = saved_state.fake_tx(user_id, Moment.epoch(), role.rank())
  make_edit(edit after)
  saved_state.run_rules(before, after, edit tx)
  tx.broken_rule is none
}

fn is_only_for_registrar(make_edit: fn(edit State)) -> Bool {
  is_allowed("reg", make_edit) and not is_allowed("ann", make_edit)
}

test "only a registrar can set someone else's name" {
  expect is_allowed("ann", db => db.names.put("ann", "Ann"))
  expect is_only_for_registrar(db => db.names.put("bo", "Bo"))
}

test "only a registrar changes the hearing's record" {
  expect is_only_for_registrar(db => db.terms.wait_limit = 60)
  expect is_only_for_registrar(db => db.topics.put("air", Topic { name: "Air", hue: 2 }))
}

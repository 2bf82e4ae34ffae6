// These tests break each rule on purpose. The mutations never do, so nothing else would notice if a
// rule were weakened or removed.

fn sample_state() -> State {
  var sample = State {}
  sample.labs.insert("kew", Lab { name: "Kew" })
  sample
}

// Returns whether the rules let `user_id` make this edit to the sample.
fn is_allowed(user_id: Str, make_edit: fn(edit State)) -> Bool {
  role = if user_id == "curator" { Role.curator } else { Role.member }
  before = sample_state()
  var after = copy before, tx = saved_state.fake_tx(user_id, Moment.epoch(), role.rank())
  make_edit(edit after)
  saved_state.run_rules(before, after, edit tx)
  tx.broken_rule is none
}

test "only a curator can set someone else's name" {
  expect is_allowed(each("ann", "curator"), db => db.names.put("ann", "Ann"))
  expect not is_allowed("bo", db => db.names.put("ann", "Ann"))
}

test "only a curator changes the labs, or who is in them" {
  id = each("kew", "new")
  expect is_allowed("curator", db => db.labs.put(id, Lab { name: "Other" }))
  expect not is_allowed("ann", db => db.labs.put(id, Lab { name: "Other" }))
  expect is_allowed("curator", db => db.seats.put("bo", "kew"))
  expect not is_allowed("bo", db => db.seats.put("bo", "kew"))
}

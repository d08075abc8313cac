// These tests break each rule on purpose. The mutations never do, so nothing else would notice if a
// rule were weakened or removed.

fn sample_state() -> State {
  var sample = State {}
  sample.tracks.insert("east", Track { name: "East", capacity: 9 })
  sample
}

// Returns the name of the rule that this edit breaks, or "" if it's allowed. "boss" is a
// yardmaster.
fn broken_rule(user_id: Str, make_edit: fn(edit State), before: State = sample_state()) -> Text {
  role = if user_id == "boss" { Role.yardmaster } else { Role.customer }
  var after = copy before, tx = saved_state.fake_tx(user_id, Moment.epoch(), role.rank())
  make_edit(edit after)
  saved_state.run_rules(before, after, edit tx)
  if tx.broken_rule is some(rule) { "{rule.text()}" } else { "" }
}

test "only a yardmaster sets someone else's name" {
  expect broken_rule(each("ann", "boss"), db => db.names.put("ann", "Ann")) == ""
  expect broken_rule("bo", db => db.names.put("ann", "Ann"))
    == "only a yardmaster sets someone else's name"
}

test "only a yardmaster changes the yard" {
  rule = "only a yardmaster changes the yard"
  expect broken_rule("boss", db => db.tracks.remove("east")) == ""
  expect broken_rule("ann", db => db.tracks.remove("east")) == rule
  expect broken_rule("ann", db => db.employers.put("ann", "oil")) == rule
  expect broken_rule("ann", db => db.customers.put("new", Private("new", Customer { name: "New" })))
    == rule
}

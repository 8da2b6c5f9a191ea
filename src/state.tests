// These tests break each rule on purpose. The mutations never do, so nothing else would notice if a
// rule were weakened or removed.

const tray = GridBox { kind: :tray_12, name: "Tray", location: "" }

fn starting_state() -> State {
  var start = State {}
  start.boxes.insert("A", tray)
  start
}

// Returns the name of the rule that this edit breaks, or "" if there's none. Maren is the manager.
fn broken_by(user_id: Str, make_edit: fn(edit State)) -> Text {
  role = if user_id == "maren" { Role.manager } else { Role.member }
  before = starting_state()
  var after = copy before, tx = saved_state.fake_tx(user_id, Moment.epoch(), role.rank())
  make_edit(edit after)
  saved_state.run_rules(before, after, edit tx)
  if tx.broken_rule is some(rule) { "{rule.text()}" } else { "" }
}

test "only a manager can set someone else's name" {
  expect broken_by(each("ann", "maren"), db => db.names.put("ann", "Ann")) == ""
  expect broken_by("bo", db => db.names.put("ann", "Ann")).contains("someone else's name")
}

test "only a manager changes a box, and none is removed or resized" {
  renamed = GridBox { ..tray, name: "Spares" }
  expect broken_by("maren", db => db.boxes.put(each("A", "B"), renamed)) == ""
  expect broken_by("ann", db => db.boxes.put(each("A", "B"), renamed)).contains("changes a box")

  smaller = GridBox { ..tray, kind: :cryo_4 }
  expect broken_by("maren", db => db.boxes.put("A", smaller)).contains("resized")
  expect broken_by("maren", db => db.boxes.remove("A")).contains("removed")
}

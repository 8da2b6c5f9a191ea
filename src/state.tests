// These tests break each rule on purpose. The mutations never do, so nothing else would notice if a
// rule were weakened or removed.
import ../share/findings { Finding }
import ../share/texts { Label }
import ./bare_state { stamp }
import ./doubt_ledger
import ./helpers { slot }
import ./inspections
import ./ledger { Stamp }
import ./records { Deed, Person, Place }
import ./ring_ledger

const tray = GridBox { kind: :tray_12, name: "Tray", location: "" }

const label = Label { specimen: "Liver" }

// Grid 1 is in slot A1, and grid 2 has been with Ann since line 3.
fn starting_state() -> State {
  var start = State {}
  for id in ["ann", "bo", "maren"] { start.names.insert(id, id) }
  start.boxes.insert("A", tray)
  ledger.put_back(
    edit start,
    stamp("ann"),
    ledger.register(edit start, stamp("ann"), label),
    slot(1),
  )
  _ = ledger.register(edit start, stamp("ann"), label)
  start
}

// Returns the name of the rule that this edit breaks, or "" if there's none. Maren is the manager.
fn broken_by(user_id: Str, make_edit: fn(edit State)) -> Text {
  broken_from(starting_state(), user_id, make_edit)
}

fn broken_from(before: State, user_id: Str, make_edit: fn(edit State)) -> Text {
  role = if user_id == "maren" { Role.manager } else { Role.member }
  var after = copy before, tx = saved_state.fake_tx(user_id, Moment.epoch(), role.rank())
  make_edit(edit after)
  saved_state.run_rules(before, after, edit tx)
  if tx.broken_rule is some(rule) { "{rule.text()}" } else { "" }
}

// Moves a grid and writes its line, without any of the ledger's checks.
fn force_move(edit db: State, by: Stamp, number: Int, to: Place) {
  saved = ledger.grid(db, number)
  line = ledger.write(edit db, by, number, :moved(saved.place, to))
  db.grids.put(number, Grid { ..saved, place: to, last_line: line })
}

// Throws a grid away and writes its line, without any of the ledger's checks.
fn force_throw(edit db: State, by: Stamp, number: Int, since: Line) {
  last_line = ledger.write(edit db, by, number, :threw_away(since, "Torn"))
  db.grids.put(number, Grid { ..ledger.grid(db, number), place: :thrown_away(by.by), last_line })
}

// Writes a line in the manager's name, and does nothing else.
fn tell(edit db: State, grid: Int, deed: Deed) {
  _ = ledger.write(edit db, stamp("maren"), grid, deed)
}

// Doubt 1 has been cleared, and doubt 2 is open. Both are about grid 1, and list grid 2.
fn with_doubts() -> State {
  var start = starting_state()
  ledger.take_out(edit start, stamp("bo"), 1)
  for _ in 0..2 {
    _ = doubt_ledger.raise(edit start, stamp("bo"), 1, "Not liver")
  }

  doubt_ledger.clear(edit start, stamp("maren"), 1, "It was liver")
  start
}

// ## People and boxes

test "only a manager can set someone else's name" {
  expect broken_by(each("ann", "maren"), db => db.names.put("ann", "Ann")) == ""
  expect broken_by("bo", db => db.names.put("ann", "Ann")).contains("someone else's name")
}

test "nobody is given a name that reads as someone else's" {
  var before = starting_state()
  before.names.put("ann", "Zoë Li")
  twin: Text = each("Zoë Li", "ZOË LI", " Zoë\u{a0} Li\n", "Zoe\u{308} Li", "Zo\u{200b}ë Li")
  expect broken_from(before, "maren", db => db.names.put(each("bo", "cy"), twin)).contains("in use")
  expect broken_from(before, "maren", db => db.names.put("ann", twin)) == ""
  expect broken_from(before, "maren", db => db.names.put("cy", each("Zoe Li", "Zoë Li (2)"))) == ""
}

test "two people who already share a name don't stop other changes" {
  var before = starting_state()
  before.names.put("bo", "ann")
  expect broken_from(before, "maren", db => db.names.put("cy", "Cy")) == ""
}

test "two people whose saved names differ only invisibly can each take a grid" {
  var before = starting_state()
  before.names.put("bo", "ann\u{2800}")
  (id, name) = each(("ann", "ann"), ("bo", "ann\u{2800}"))
  taker = Stamp { ..stamp(id), by: Person { id: Text(id), name } }
  expect broken_from(before, id, db => ledger.take_out(edit db, taker, 1)) == ""
}

test "only a manager changes a box, and none is removed or resized" {
  renamed = GridBox { ..tray, name: "Spares" }
  expect broken_by("maren", db => db.boxes.put(each("A", "B"), renamed)) == ""
  expect broken_by("ann", db => db.boxes.put(each("A", "B"), renamed)).contains("changes a box")

  smaller = GridBox { ..tray, kind: :cryo_4 }
  expect broken_by("maren", db => db.boxes.put("A", smaller)).contains("resized")
  expect broken_by("maren", db => db.boxes.remove("A")).contains("removed")
}

// ## Words

test "a new name, reason or note has words that can be seen" {
  (blank, maren) = ("\u{200b}", stamp("maren"))
  expect broken_from(with_doubts(), "maren", db => match each(0..8) {
    0 => db.names.put("cy", blank)
    1 => db.boxes.put("A", GridBox { ..tray, name: blank })
    2 => _ = ledger.register(edit db, maren, Label { specimen: blank })
    3 => ledger.relabel(edit db, maren, 1, Label { specimen: blank })
    4 => tell(edit db, 1, :noted(blank))
    5 => tell(edit db, 1, :doubted(3, blank))
    6 => tell(edit db, 2, :threw_away(3, blank))
    else => tell(edit db, 1, :cleared(2, blank))
  }).contains("has words")
}

// ## Grids

test "a grid never leaves the register" {
  expect broken_by("maren", db => db.grids.remove(1)).contains("never leaves")
}

test "a grid goes only into a slot that exists and is empty" {
  expect broken_by("ann", db => force_move(edit db, stamp("ann"), 2, :in_slot(slot(each(2, 12)))))
    == ""
  bad = each(slot(1), slot(0), slot(13), Slot { box: "B", number: 1 })
  expect broken_by("ann", db => force_move(edit db, stamp("ann"), 2, :in_slot(bad)))
    .contains("exists and is empty")
}

test "a grid that's been thrown away never moves again, and its number isn't reused" {
  var start = starting_state()
  (ann, maren) = (stamp("ann"), stamp("maren"))
  ledger.throw_away(edit start, ann, 2, "Torn")
  expect broken_from(start, "maren", db => match each(0..4) {
    0 => force_move(edit db, maren, 2, :in_slot(slot(2)))
    1 => force_move(edit db, maren, 2, :out(maren.by, 5))
    2 => force_throw(edit db, maren, 2, 3)
    else => {
      line = ledger.write(edit db, maren, 2, :registered(label))
      db.grids.put(2, Grid {
        label,
        place: :out(maren.by, line),
        first_line: line,
        last_line: line,
      })
    }
  }).contains("never moves again")

  expect broken_from(start, "maren", db => db.grids.remove(2)).contains("never leaves")
}

test "every change to a grid has its line of history" {
  start = ledger.grid(starting_state(), 1)
  (number, changed) = each(
    (1, Grid { ..start, place: :in_slot(slot(2)) }),
    (1, Grid { ..start, label: Label { specimen: "Lung" } }),
    (3, Grid { ..start, place: :in_slot(slot(2)) }),
  )

  expect broken_by("maren", db => db.grids.put(number, changed)).contains("has its line")
}

test "only whoever registered a grid, or a manager, corrects its label" {
  rule = "only whoever registered a grid, or a manager, corrects its label"
  (id, broken) = each(("ann", ""), ("maren", ""), ("bo", rule))

  // Having the grid in hand doesn't make it Bo's.
  var start = starting_state()
  ledger.take_out(edit start, stamp("bo"), 1)
  lung = Label { specimen: "Lung" }
  expect broken_from(start, id, db => ledger.relabel(edit db, stamp(id), 1, lung)) == broken
}

// ## History

test "history is only added to, at its end" {
  first = Entry { ..starting_state().entry(1), by: stamp("maren").by }
  expect broken_by("maren", db => db.history.put(each(0, 1, 5), first)).contains("only added to")
  expect broken_by("maren", db => db.history.remove(each(1, 3))).contains("only added to")
}

test "nobody writes history in another's name, or backdates it" {
  expect broken_by("bo", db => ledger.take_out(edit db, stamp("bo"), 1)) == ""
  forged = each(
    stamp("ann"),
    Stamp { ..stamp("maren"), by: Person { id: some("maren"), name: "ann" } },
    Stamp { ..stamp("maren"), at: Moment.epoch() - 1h },
  )
  expect broken_by("maren", db => ledger.take_out(edit db, forged, 1)).contains("another's name")
}

const priya = Stamp { by: Person { id: none, name: "Priya" }, at: Moment.epoch(), by_member: false }

test "made-up people appear only when a manager loads them into an empty register" {
  made_up = Stamp { ..priya, at: Moment.epoch() - 1h }
  (start, id) = each((State {}, "maren"), (State {}, "ann"), (starting_state(), "maren"))
  broken = broken_from(start, id, db => { _ = ledger.register(edit db, made_up, label) })
  expect broken.is_empty() == (id == "maren" and start.history.size() == 0)
}

// `run_rules` always skips the proofs, as the sample does, so this calls the rule itself.
test "no change but the sample's writes made-up lines, even into an empty register" {
  var after = State {}, tx = saved_state.fake_tx("maren", Moment.epoch(), Role.manager.rank())
  _ = ledger.register(edit after, priya, label)
  expect not rules.lines_are_signed(State {}, after, tx)
  tx.skip_proof()
  expect rules.lines_are_signed(State {}, after, tx)
}

test "people record only their own moves, as they happen" {
  (ann, bo) = (stamp("ann").by, stamp("bo").by)
  expect broken_by("bo", db => force_move(edit db, stamp("bo"), 2, :out(bo, 3))) == ""
  (number, to) = each(
    (1, Place.out(ann, 4)),       // handing it to someone else
    (1, Place.out(bo, 1)),        // starting its outing early
    (1, Place.in_slot(slot(2))),  // skipping the outing
    (2, Place.out(bo, 4)),        // cutting its outing short
    (2, Place.in_slot(slot(2))),  // putting back what Ann has
  )

  expect broken_by("bo", db => force_move(edit db, stamp("bo"), number, to)).contains("own moves")
}

test "the history can't tell of a move that didn't happen" {
  taking = Deed.moved(:in_slot(slot(1)), :out(stamp("bo").by, 4))
  expect broken_by("bo", db => { _ = ledger.write(edit db, stamp("bo"), 1, taking) })
    .contains("as they happen")
}

const bad_throw = "only the person who has a grid throws it away"

test "only the person who has a grid throws it away" {
  (id, number, since, broken) = each(
    ("ann", 2, 3, ""),
    ("bo", 2, 3, bad_throw),
    ("maren", 2, 3, bad_throw),
    ("ann", 1, 1, bad_throw),  // from its slot
    ("ann", 2, 1, bad_throw),  // ending some other outing
  )

  expect broken_by(id, db => force_throw(edit db, stamp(id), number, since)) == broken
}

test "a grid is thrown away with one line that says who did it and why, or not at all" {
  (ann, gone) = (stamp("ann"), Place.thrown_away(stamp("ann").by))
  unrecorded = Grid { ..ledger.grid(starting_state(), 2), place: gone }
  expect broken_by("ann", db => db.grids.put(2, unrecorded)).contains("has its line")
  expect broken_by("ann", db => force_move(edit db, ann, 2, gone)).contains("own moves")
  expect broken_by("ann", db => {
    force_throw(edit db, ann, 2, 3)
    _ = db.grids.update(2, grid => { grid.place = :thrown_away(stamp("bo").by) })
  }).contains("has its line")

  expect broken_by("ann", db => {
    _ = ledger.write(edit db, ann, 2, :threw_away(3, "Dropped"))
    if each(false, true) { force_throw(edit db, ann, 2, 3) }
  }) == bad_throw
}

// ## Doubts

test "a doubt is never removed, narrowed or reopened" {
  start = with_doubts()
  open = doubt_ledger.doubt(start, 2)
  (number, changed) = each(
    (1, Doubt { ..doubt_ledger.doubt(start, 1), cleared: none }),
    (2, Doubt { ..open, short_list: [] }),
    (2, Doubt { ..open, grid: 2 }),
    (2, Doubt { ..open, covers_two_outings: false }),
    (2, Doubt { ..open, widened_to: -1 }),
  )

  expect broken_from(start, "maren", db => db.doubts.put(number, changed)).contains("narrowed")
  expect broken_from(start, "maren", db => db.doubts.remove(number)).contains("never removed")
}

const missing_line =
  "every report, widening, finding, withdrawal and clearing has its line of history"

const untrue_line = "no line tells of a change to a doubt that didn't happen"

test "only a manager clears a doubt, or lets a grid off" {
  start = with_doubts()
  (id, rule) = each(("maren", ""), ("bo", "only a manager clears a doubt, or lets a grid off"))
  expect broken_from(start, id, db => doubt_ledger.clear(edit db, stamp(id), 2, "Fine")) == rule
  expect broken_from(start, id, db => doubt_ledger.inspect(edit db, stamp(id), 2, 2, :right))
    == rule

  // A manager may write such a line, but not without clearing the doubt.
  expect broken_from(start, id, db => {
    _ = ledger.write(edit db, stamp(id), 1, :cleared(2, "Fine"))
  }) == if id == "maren" { untrue_line } else { rule }

  expect broken_from(start, id, db => { _ = doubt_ledger.raise(edit db, stamp(id), 1, "Odd") })
    == ""
}

test "a doubt is only cleared with a note" {
  start = with_doubts()

  // Line 1 is no note, line 99 isn't there, and the last line cleared the other doubt.
  cleared = Doubt { ..doubt_ledger.doubt(start, 2), cleared: each(1, 99, start.history.size()) }
  expect broken_from(start, "maren", db => db.doubts.put(2, cleared)).contains("with a note")
}

test "a new doubt has its own line of history" {
  start = with_doubts()
  open = doubt_ledger.doubt(start, 2)
  added = Doubt { ..open, raised: ledger.next_line(start) }
  expect broken_from(start, "maren", db => {
    tell(edit db, 1, :doubted(3, "Odd"))
    db.doubts.insert(3, added)
  }) == ""

  // It has no line, or borrows another doubt's.
  expect broken_from(start, "maren", db => db.doubts.insert(3, each(added, open))) == missing_line

  // Its line is about another grid or another doubt, or is no report.
  (grid, deed) =
    each((2, Deed.doubted(3, "Odd")), (1, Deed.doubted(4, "Odd")), (1, Deed.noted("Odd")))
  expect broken_from(start, "maren", db => {
    tell(edit db, grid, deed)
    db.doubts.insert(3, added)
  }) == missing_line
}

// Doubt 1 is about grid 1. Its list is empty, but grid 2 was out on the outing before last.
fn with_narrow_doubt() -> State {
  var start = starting_state()
  for grid in [2, 0] {
    ledger.take_out(edit start, stamp("ann"), 1)
    if grid > 0 { ledger.put_back(edit start, stamp("ann"), grid, slot(grid)) }
    ledger.put_back(edit start, stamp("ann"), 1, slot(1))
  }

  _ = doubt_ledger.raise(edit start, stamp("bo"), 1, "Not liver")
  start
}

test "a member can widen a doubt, with a line that says so, and nobody can undo that" {
  var start = with_narrow_doubt()
  expect broken_from(start, "bo", db => doubt_ledger.widen(edit db, stamp("bo"), 1, 1)) == ""
  expect broken_from(start, "maren", db => tell(edit db, 1, :widened(1, each(0, 1)))) == untrue_line

  narrow = doubt_ledger.doubt(start, 1)
  wider = each(
    Doubt { ..narrow, widened_to: 1 },
    Doubt { ..narrow, from_widening: Map.of_pairs([(2, 1)]) },
  )
  expect broken_from(start, "maren", db => db.doubts.put(1, wider)) == missing_line

  doubt_ledger.widen(edit start, stamp("bo"), 1, 1)
  expect broken_from(start, "maren", db => db.doubts.put(1, wider)).contains("narrowed")
}

fn force_finding(edit db: State, number: Int, grid: Int, finding: Finding) {
  _ = db.doubts.update(number, doubt => { doubt.findings[grid] = finding })
}

test "a finding has its own line of history" {
  (grid, deed, broken) = each(
    (2, Deed.inspected(2, :right), ""),
    (2, Deed.inspected(2, :wrong), missing_line),
    (2, Deed.inspected(1, :right), missing_line),
    (1, Deed.inspected(2, :right), missing_line),
    (2, Deed.noted("Right"), missing_line),
  )

  expect broken_from(with_doubts(), "maren", db => {
    tell(edit db, grid, deed)
    force_finding(edit db, 2, 2, :right)
  }) == broken
}

test "a finding isn't withdrawn without a line, or changed back on the strength of an old line" {
  var start = with_doubts()
  doubt_ledger.inspect(edit start, stamp("maren"), 2, 2, :right)
  doubt_ledger.inspect(edit start, stamp("maren"), 2, 2, :wrong)
  expect broken_from(start, "maren", db => force_finding(edit db, 2, 2, :right)) == missing_line

  withdrawn = Doubt { ..doubt_ledger.doubt(start, 2), findings: Map() }
  expect broken_from(start, "maren", db => db.doubts.put(2, withdrawn)) == missing_line
}

test "the same finding gets another line only once it's settled, and while its doubt is open" {
  var start = with_doubts()
  doubt_ledger.inspect(edit start, stamp("maren"), 2, 2, :wrong)
  (specimen, is_cleared, broken) =
    each(("Lung", false, ""), ("Liver", false, untrue_line), ("Lung", true, untrue_line))
  ledger.relabel(edit start, stamp("maren"), 2, Label { specimen, preparation: "Cu 200" })
  if is_cleared { doubt_ledger.clear(edit start, stamp("maren"), 2, "Fine") }
  expect broken_from(start, "maren", db => tell(edit db, 2, :inspected(2, :wrong))) == broken
}

test "a withdrawal is a manager's, and its line says which finding it took away" {
  var start = with_doubts()
  doubt_ledger.inspect(edit start, stamp("maren"), 2, 2, :wrong)
  expect broken_from(start, "bo", db => doubt_ledger.withdraw(edit db, stamp("bo"), 2, 2))
    .contains("only a manager")

  (grid, deed, broken) = each(
    (2, Deed.withdrew(2, :wrong), ""),
    (2, Deed.withdrew(2, :right), missing_line),
    (2, Deed.withdrew(1, :wrong), missing_line),
    (1, Deed.withdrew(2, :wrong), missing_line),
  )

  expect broken_from(start, "maren", db => {
    tell(edit db, grid, deed)
    _ = db.doubts.update(2, doubt => { doubt.findings.clear() })
  }) == broken
}

test "a clearing's line is in the suspect's history" {
  start = with_doubts()
  cleared = Doubt { ..doubt_ledger.doubt(start, 2), cleared: ledger.next_line(start) }
  (grid, broken) = each((1, ""), (2, missing_line))
  expect broken_from(start, "maren", db => {
    tell(edit db, grid, :cleared(2, "Fine"))
    db.doubts.put(2, cleared)
  }) == broken
}

test "the history can't tell of a report, a finding or a clearing that didn't happen" {
  var start = with_doubts()
  doubt_ledger.inspect(edit start, stamp("maren"), 2, 2, :wrong)
  number = each(1, 2, 3)  // cleared, open and not there
  (grid, deed) = each(
    (1, Deed.doubted(number, "Odd")),
    (2, Deed.inspected(number, :right)),
    (2, Deed.inspected(number, :wrong)),
    (2, Deed.withdrew(number, :wrong)),
    (1, Deed.cleared(number, "Fine")),
  )

  expect broken_from(start, "maren", db => tell(edit db, grid, deed)) == untrue_line
}

test "a true line about a doubt doesn't let a false one in beside it" {
  start = with_doubts()
  expect broken_from(start, "maren", db => {
    _ = doubt_ledger.raise(edit db, stamp("maren"), 1, "Odd")
    tell(edit db, 1, :doubted(3, "Odder"))
  }) == untrue_line

  expect broken_from(start, "maren", db => {
    doubt_ledger.inspect(edit db, stamp("maren"), 2, 2, :wrong)
    tell(edit db, 2, :inspected(2, :right))
  }) == untrue_line

  expect broken_from(start, "maren", db => {
    doubt_ledger.clear(edit db, stamp("maren"), 2, "Fine")
    tell(edit db, 1, :cleared(2, "Not fine"))
  }) == untrue_line
}

test "a new doubt can't have just any short list" {
  // Grid 2 is out with the suspect. Grid 3 was put away just before the suspect came out.
  var start = starting_state()
  ledger.put_back(edit start, stamp("bo"), ledger.register(edit start, stamp("bo"), label), slot(3))
  ledger.take_out(edit start, stamp("bo"), 1)

  lists: List<List<Int>> = [[2], [], [3], [2, 3], [1, 2], [2, 99]]
  short_list = lists[each(0..6)]
  broken = broken_from(start, "maren", db => {
    raised = ledger.write(edit db, stamp("maren"), 1, :doubted(1, "Odd"))
    db.doubts.insert(1, Doubt { grid: 1, raised, short_list })
  })

  rule = "a short list has just the grids that were out with the suspect"
  expect broken == if short_list == [2] { "" } else { rule }
}

test "a doubt about a grid that's out can't leave out the outing before" {
  // Grid 2 is out with the suspect, and is put away before that comes out again.
  var start = starting_state()
  ledger.take_out(edit start, stamp("ann"), 1)
  for grid in 1..=2 { ledger.put_back(edit start, stamp("ann"), grid, slot(grid)) }
  ledger.take_out(edit start, stamp("ann"), 1)

  expect broken_from(start, "maren", db => {
    raised = ledger.write(edit db, stamp("maren"), 1, :doubted(1, "Odd"))
    db.doubts.insert(1, Doubt { grid: 1, raised, short_list: [] })
  }).contains("a short list has just")
}

// ## Rings

// Grids 1 to 3 are in A1 to A3. In doubt 1, each names the next.
fn with_ring() -> State {
  var start = with_narrow_doubt()
  third = ledger.register(edit start, stamp("bo"), label)
  ledger.put_back(edit start, stamp("bo"), third, slot(3))
  for grid in 1..=3 {
    doubt_ledger.inspect(edit start, stamp("maren"), 1, grid, :specimen_of(grid % 3 + 1))
  }

  start
}

// Records each grid in another slot, without any of the ledger's checks.
fn force_right(edit db: State, shifts: [(Int, Int)]) {
  for (number, to) in shifts {
    saved = ledger.grid(db, number)
    deed = Deed.put_right(1, saved.place.slot() else slot(0), slot(to))
    last_line = ledger.write(edit db, stamp("maren"), number, deed)
    db.grids.put(number, Grid { ..saved, place: :in_slot(slot(to)), last_line })
  }
}

test "only a manager puts a ring right" {
  (id, broken) = each(("maren", ""), ("ann", "only a manager puts a ring right"))
  expect broken_from(with_ring(), id, db => ring_ledger.put_right(edit db, stamp(id), 1, [1, 2, 3]))
    == broken
}

const bad_ring = "a ring is put right whole, as its unsettled findings say"

test "a ring isn't put right in part, the wrong way round or into another slot" {
  expect broken_from(with_ring(), "maren", db => force_right(edit db, [(1, 3), (2, 1), (3, 2)]))
    == ""
  attempts: List<List<(Int, Int)>> = [
    [(1, 2), (2, 1)],
    [(1, 2), (2, 3), (3, 1)],
    [(1, 4), (2, 1), (3, 2)],
    [(1, 4)],
  ]
  expect broken_from(with_ring(), "maren", db => force_right(edit db, attempts[each(0..4)]))
    == bad_ring
}

test "no finding puts a grid right twice, or once its doubt is cleared" {
  var start = with_ring()
  if each(false, true) {
    ring_ledger.put_right(edit start, stamp("maren"), 1, [1, 2, 3])
    expect broken_from(start, "maren", db => force_right(edit db, [(1, 2), (2, 3), (3, 1)]))
      == bad_ring
  } else {
    doubt_ledger.clear(edit start, stamp("maren"), 1, "Fine")
    expect broken_from(start, "maren", db => force_right(edit db, [(1, 3), (2, 1), (3, 2)]))
      == bad_ring
  }
}

test "the history can't tell of a putting right that didn't happen" {
  expect broken_from(with_ring(), "maren", db => tell(edit db, 1, :put_right(1, slot(1), slot(3))))
    .contains("as they happen")
}

// ## Settling

test "nothing that a member does settles a finding of wrong" {
  var start = with_doubts()
  doubt_ledger.inspect(edit start, stamp("maren"), 2, 2, :wrong)
  (id, broken) =
    each(("maren", ""), ("ann", "nothing that a member does settles a finding of wrong"))
  (as_manager, lung) = (Stamp { ..stamp(id), by_member: false }, Label { specimen: "Lung" })
  expect broken_from(start, id, db => ledger.relabel(edit db, as_manager, 2, lung)) == broken
}

test "a finding that a member's new name settled before lines had `by_member` stays settled" {
  var db = with_doubts()
  doubt_ledger.inspect(edit db, stamp("maren"), 2, 2, :wrong)
  expect inspections.all_doubts_against(db, 2) == [2]

  // Her line is as it was saved then, without `by_member`.
  renaming = Deed.relabeled(label, Label { specimen: "Lung" })
  entry = Entry { at: Moment.epoch(), by: stamp("ann").by, grid: 2, deed: renaming }
  db.history.insert(ledger.next_line(db), entry)
  expect inspections.all_doubts_against(db, 2) == []
}

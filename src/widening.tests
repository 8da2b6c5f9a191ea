// Widening a doubt to an earlier outing.
import test_tabs { css }
import server/scenarios { TestClient }
import ./bare_state { five_in_slots, stamp, Step, take_step, with_one_outing_doubt }
import ./doubt_ledger
import ./doubts
import ./grids
import ./helpers {
  clearing, inspects, line_count, marks, reports, sole_winner, takes_together, under_the_beam,
  with_anns_grids,
}
import ./main { play }
import ./outings

with scenarios

// G-001 goes out with G-002, then with G-003 and then alone, and is reported. G-004 goes out just
// before that last time. Returns the manager and Ann.
fn swapped_long_ago() -> (TestClient, TestClient) {
  (maren, ann) = with_anns_grids()
  outings: List<List<Int>> = [[1, 2], [1, 3], [4], [1]]
  for grids in outings { takes_together(ann, grids) }
  reports(ann, 1)
  (maren, ann)
}

test "a member widens a doubt to an earlier outing, which takes in the later ones too" {
  play(() => {
    (maren, ann) = swapped_long_ago()
    (from_old_screen, lines) = (clearing(maren), line_count(ann))
    ann.send(Server.doubts.widen(1, 2))
    expect line_count(ann) == lines + 1
    expect ann.send(Server.grids.one(1)).happenings[0].deed
      == "widened doubt 1, about G-001, to the outing 2 before the last"
    expect marks(ann) == ["suspect", "to inspect", "to inspect", ""]
    expect ann.send(Server.doubts.one(1)).short_list.is_empty()

    for back in 0..=2 {
      expect ann.send(Server.doubts.widen(1, back)) fails e and e.message.contains("already covers")
    }

    expect ann.send(Server.doubts.widen(1, each(-1, 4))) fails e and e.kind is :not_found
    expect maren.send(from_old_screen) fails e and e.message.contains("widened since you looked")
    maren.send(clearing(maren))
    expect marks(ann) == ["", "", "", ""]
    expect ann.send(Server.doubts.widen(1, 3)) fails e and e.message.contains("already cleared")
    expect line_count(ann) == lines + 2
  })
}

test "a report from under the beam already covers the outing before" {
  play(() => {
    (_, ann) = under_the_beam()
    expect ann.send(Server.doubts.widen(1, 1)) fails e and e.message.contains("already covers")
    ann.send(Server.doubts.widen(1, 2))
  })
}

test "a doubt that was saved when only the last outing counted can be widened to the one before" {
  var db = with_one_outing_doubt()
  doubt_ledger.widen(edit db, stamp("bo"), 1, 1)
  expect doubt_ledger.doubt(db, 1).from_widening == Map.of_pairs([(2, 1)])
}

test "a widening adds the grids of each outing, whatever has moved since the report" (
  steps: List<Step>,
  later: List<Step>,
) {
  var db = five_in_slots()
  for step in steps {
    take_step(edit db, step)
    if step is :note(_) { take_step(edit db, :shift(1)) }
  }

  number = doubt_ledger.raise(edit db, stamp("ann"), 1, "Cilia.")
  saved = doubt_ledger.doubt(db, number)
  for step in later { take_step(edit db, step) }

  var expected = Map<Int, Int>()
  for back, outing in outings.of_grid(db, 1, saved.raised) {
    if back <= saved.reach() { continue }
    for grid in outings.others_out(db, 1, outing.as_of(saved.raised)) {
      if not saved.short_list.has(grid) and not expected.has(grid) { expected[grid] = back }
    }

    var widened = copy db
    doubt_ledger.widen(edit widened, stamp("bo"), 1, back)
    expect doubt_ledger.doubt(widened, 1).from_widening == expected
  }
}

test "a doubt is never cleared over a widening that's sent at the same time" {
  play(() => {
    (maren, ann) = swapped_long_ago()
    _ = sole_winner([maren.new_call(clearing(maren)), ann.new_call(Server.doubts.widen(1, 1))])
  })
}

// ## Through the page

test "a member widens a doubt from the outing that she's looking at" with test_tabs {
  play(() => {
    tab = swapped_long_ago().1.open_tab("/doubts/1")
    expect not tab.is_visible("Widen to this outing")
    for _ in 0..2 { tab.click("Earlier outing") }
    tab.click("Widen to this outing")
    tab.click("Widen the doubt")
    expect tab.has_text(css(".inquiry hgroup"), "The doubt has been widened to cover this outing.")
    expect tab.texts(css(".short-list code, .other-grids code")) == ["G-001", "G-002", "G-003"]
    expect tab.count(css(".reason")) == 2 and not tab.is_visible("Widen to this outing")
    tab.click("Earlier outing")
    expect tab.is_visible("Widen to this outing")

    tab.visit(each("/", "/doubts", "/grids/3"))
    expect tab.texts(css("[aria-label=Added] .lead")) == ["G-002 in A2", "G-003 in A3"]
  })
}

test "a doubt's page says why each grid was added, and the manager inspects them there"
    with test_tabs {
  play(() => {
    (maren, ann) = swapped_long_ago()
    ann.send(Server.doubts.widen(1, 2))
    tab = maren.open_tab("/doubts/1")
    expect tab.texts(css("[aria-label=Added] p")) == [
      "G-002 Lung, now in A2",
      "Added by widening, since it was out with the suspect on the outing 2 before the last.",
      "G-003 Kidney, now in A3",
      "Added by widening, since it was out with the suspect on the outing before last.",
    ]

    tab.click("G-003 has the right specimen")
    expect marks(ann) == ["suspect", "to inspect", "", ""]
    expect tab.is_visible("Not yet inspected: 1 of 2 added.")
    tab.type("Your note", "Fine.")
    tab.click("Clear the doubt")
    tab.visit("/doubts/1?back=3")
    expect tab.count(css(".reason")) == 2 and not tab.is_visible("Widen to this outing")
  })
}

test "a grid that's both widened to and named has one chip and one row, with both reasons"
    with test_tabs {
  play(() => {
    (maren, ann) = with_anns_grids()
    for other in [3, 2] { takes_together(ann, [1, other]) }
    reports(ann, 1)
    ann.send(Server.doubts.widen(1, 1))
    inspects(maren, 1, 1, :specimen_of(3))
    inspects(maren, 1, 4, :right)

    tab = maren.open_tab("/")
    expect tab.texts(css(".notice li")) == [
      "Out at the same time:",
      "G-002 in A2",
      "Added:",
      "G-003 in A3",
      "Also inspected:",
      "G-001 in A1 · found with G-003's specimen",
      "G-004 in A4 · found right",
    ]

    rows = css(".inquiry > div h2, .inquiry > div li .grid-link, .reason")
    widened = "Added by widening, since it was out with the suspect on the outing before last."
    named = "Its specimen was found on G-001."
    tab.click("Look into doubt 1")
    expect tab.texts(rows) == [
      "Its last outing",
      "The suspect", "G-001 Liver",
      "Short list: 1 grid", "G-002 Lung",
      "Added", "G-003 Kidney", widened, named,
      "Also inspected", "G-004 Heart",
    ]

    tab.click("Earlier outing")
    expect tab.texts(rows) == [
      "The outing before last",
      "The suspect", "G-001 Liver",
      "Also out then: 1 grid", "G-003 Kidney", widened, named,
      "Also inspected", "G-004 Heart",
    ]
  })
}

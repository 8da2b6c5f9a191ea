import calls { ExportCall }
import test_tabs { BrowserTab, css }
import server/scenarios { kill, start, TestClient, wait }
import ../share/texts { Label }
import ./boxes
import ./doubts
import ./grids
import ./helpers {
  add_box, after_the_swap, clearing, corrects, corrects_preparation, finds_swap, inspection,
  inspects, joined, line_count, manager, marks, names_on_page, offers, places, puts, reports, slot,
  sole_winner, takes, takes_together, taking, throws, with_anns_grids, with_sample, withdrawal,
}
import ./history
import ./main { play }
import ./moves

with scenarios

// The call that confirms a doubt's first ring, from a screen that has just been drawn.
fn confirmation(who: TestClient, doubt: Int = 1) -> ExportCall<()> {
  Server.rings.put_right(Seen.of(offers(who, doubt)[0].ring))
}

test "a ring of three is put right, which is a move for old screens but isn't an outing" {
  play(() => {
    (maren, ann) = with_anns_grids()
    reports(ann, 1)
    inspects(maren, 1, 1, :specimen_of(2))
    expect marks(ann)[1] == "to inspect"
    inspects(maren, 1, 2, :specimen_of(3))
    for named in [2, 3] { expect inspects(maren, 1, 3, :specimen_of(named)) fails _ }
    expect offers(maren, 1).is_empty()
    inspects(maren, 1, 3, :specimen_of(1))

    from_old_screen = taking(ann, 2)
    expect ann.send(confirmation(ann)) fails e and e.kind is :forbidden
    maren.send(confirmation(maren))
    expect places(ann) == ["A3", "A1", "A2", "A4"] and marks(ann) == ["suspect", "", "", ""]
    expect ann.send(from_old_screen) fails e and e.message.ends_with("It's in A1.")
    reports(ann, 2)
    expect ann.send(Server.doubts.one(2)).short_list.is_empty()
    corrects(ann, 2)  // It's still hers.
  })
}

test "a ring across two boxes is in both slots' histories, and its mark goes to the other box" {
  play(() => {
    (maren, ann) = with_anns_grids()
    (a1, c3) = (slot(1), slot(3, box: "C"))
    add_box(maren, "C", :cryo_4)
    _ = ann.send(Server.moves.register(c3, Label { specimen: "Skin" }))
    reports(ann, 1)
    finds_swap(maren, 1, 1, 5)
    maren.send(confirmation(maren))

    expect [1, 5].map(grid => ann.send(Server.grids.one(grid)).card.whereabouts)
      == [:in_slot(c3), :in_slot(a1)]
    for either in [a1, c3] {
      expect ann.send(Server.history.of_slot(either)).happenings[..2].map(it => it.deed) == [
        "put G-005 right, recording it in A1 in place of C3, in doubt 1",
        "put G-001 right, recording it in C3 in place of A1, in doubt 1",
      ]
    }

    expect marks(ann) == ["suspect", "", "", "", ""]
    expect ann.send(Server.boxes.list()).map(box => (box.code, box.in_doubt))
      == [("A", 0), ("C", 1)]
  })
}

test "a ring isn't put right while one of its grids is out, or from a screen that missed a move" {
  play(() => {
    (maren, ann) = after_the_swap(is_listed: false)
    from_old_screen = confirmation(maren)
    takes(ann, 2)
    lines = line_count(ann)
    for call in [from_old_screen, confirmation(maren)] {
      expect maren.send(call) fails e and e.message.starts_with("G-002 is with Ann.")
    }

    expect line_count(ann) == lines
    puts(ann, 2, 7)
    expect maren.send(from_old_screen) fails e and e.message.contains("since you looked")
    maren.send(confirmation(maren))
    expect places(ann) == ["A7", "A1", "A3", "A4"]
  })
}

test "a ring isn't put right if anything about it has changed, even if it changed back" {
  play(() => {
    (maren, ann) = after_the_swap(is_listed: false)
    (from_old_screen, grid) = (confirmation(maren), each(1, 2))
    match each(0..5) {
      0 => takes_together(ann, [grid])
      1 => corrects_preparation(ann, grid)
      2 => corrects(maren, grid)
      3 => maren.send(withdrawal(maren, 1, grid))
      else => maren.send(clearing(maren))
    }

    if each(false, true) and maren.send(Server.doubts.cleared()).is_empty() { finds_swap(maren, 1) }
    expect maren.send(from_old_screen) fails _
    expect places(ann) == ["A1", "A2", "A3", "A4"]
  })
}

test "a swap that two doubts have found is put right just once" {
  play(() => {
    (maren, ann) = after_the_swap(is_listed: false)
    reports(ann, 2)
    finds_swap(maren, 2)
    confirmations = [confirmation(maren, 1), confirmation(maren, 2)]
    maren.send(confirmations[0])
    expect maren.send(Server.doubts.one(2)).inspected.all(it => it.standing.outcome is :settled(_))
    expect offers(maren, 1).is_empty() and offers(maren, 2).is_empty()
    for call in confirmations { expect maren.send(call) fails _ }
    expect places(ann) == ["A2", "A1", "A3", "A4"]

    for number in 1..=2 {
      maren.send(Server.doubts.clear(Seen.of(maren.send(Server.doubts.one(number)).progress), "OK"))
    }

    expect marks(ann) == ["", "", "", ""]
  })
}

test "a finding that was made before its grid was put right doesn't land on the other disc" {
  play(() => {
    (maren, ann) = after_the_swap(is_listed: false)
    reports(ann, 2)
    late = inspection(maren, each(1, 2), 1, :specimen_of(2))
    maren.send(confirmation(maren))
    expect maren.send(late) fails e and e.message.contains("put right since you looked")
  })
}

test "of two confirmations and a take that are sent at once, just one is recorded" {
  play(() => {
    (maren, ann) = after_the_swap(is_listed: false)
    reports(ann, 2)
    finds_swap(maren, 2)
    winner = sole_winner([
      maren.new_call(confirmation(maren, 1)),
      maren.new_call(confirmation(maren, 2)),
      ann.new_call(taking(ann, 2)),
    ])

    expect places(ann)[..2] == if winner == 2 { ["A1", "Ann"] } else { ["A2", "A1"] }
  })
}

// ## Through the page

const put_it_right = "Put it right, for the ring with G-001"

fn marked(who: TestClient) -> List<Text> {
  who.send(Server.grids.list())
    .filter(card => card.mark is not :unmarked)
    .map(card => "{card.number} {card.mark.words}")
}

test "the manager unpicks the sample's tangle" with test_tabs {
  set_time_limit(2m)
  play(() => {
    (maren, ann) = (with_sample(), joined("Ann"))
    tab = maren.open_tab("/doubts/2")
    names_on_page(tab, "G-005", "G-009")
    expect tab.count(css(".ring")) == 0
    names_on_page(tab, "G-009", "G-005")
    expect tab.texts(css(".ring li")) == [
      "G-005 Mouse liver, control Record it in A5, in place of A10.",
      "G-009 Mouse kidney, cortex Record it in A10, in place of A5.",
    ]

    expect ann.open_tab("/doubts/2", browser: "bench").count(css(".ring")) == 0
    expect ann.send(confirmation(ann, 2)) fails e and e.kind is :forbidden
    lines = line_count(ann)
    tab.click("Put it right, for the ring with G-005")
    expect line_count(ann) == lines + 2 and tab.count(css(".ring")) == 0
    expect tab.texts(css(".verdict .badge"))
      == ["found with G-009's specimen, settled", "found with G-005's specimen, settled"]
    expect marked(ann) == ["5 suspect", "6 to inspect", "14 to inspect", "20 to inspect"]

    tab.type("Your note", "They had changed places.")
    tab.click("Clear the doubt")
    if each(false, true) {
      kill()
      start([])
    }

    expect marked(ann) == []
    for number in [5, 10] {
      tab.visit("/?slot={number}")
      expect tab.is_visible("Slot A5: G-005 Mouse liver, control")
      expect tab.texts(css(".slot-panel .sentence"))[..2] == [
        "Maren put G-009 right, recording it in A10 in place of A5, in doubt 2",
        "Maren put G-005 right, recording it in A5 in place of A10, in doubt 2",
      ]
    }
  })
}

test "the example in README.md goes as it says" with test_tabs {
  set_time_limit(2m)
  play(() => {
    tab = manager().open_tab("/")
    for button in ["Load the sample", "Load it", "Look into doubt 2"] { tab.click(button) }
    expect tab.texts(css(".short-list code")) == ["G-009", "G-006", "G-020", "G-014"]
    names_on_page(tab, "G-005", "G-009")
    names_on_page(tab, "G-009", "G-005")
    tab.click("Put it right, for the ring with G-005")
    for grid in ["G-006", "G-020", "G-014"] { tab.click("{grid} has the right specimen") }
    tab.type("Your note", "They had changed places.")
    tab.click("Clear the doubt")

    tab.click("Boxes")
    expect tab.is_visible("Slot A5: G-005 Mouse liver, control")
    expect tab.is_visible("Slot A10: G-009 Mouse kidney, cortex")
    expect tab.count(css(".notice, .slot .flag, [role=tab] .badge")) == 0
    tab.click("History")
    expect tab.texts(css(".sentence")).count(it => it.starts_with("Maren")) == 8
  })
}

test "each ring is offered with its true slots, and is put right by itself" with test_tabs {
  play(() => {
    (maren, ann) = after_the_swap(is_listed: false)
    _ = ann.send(Server.moves.register(slot(5), Label { specimen: "Skin" }))
    for (grid, named) in [(3, 4), (4, 5), (5, 3)] { inspects(maren, 1, grid, :specimen_of(named)) }
    tab = maren.open_tab("/doubts/1")
    expect tab.texts(css(".ring li"))[2..] == [
      "G-003 Kidney Record it in A5, in place of A3.",
      "G-004 Heart Record it in A3, in place of A4.",
      "G-005 Skin Record it in A4, in place of A5.",
    ]

    tab.click("Put it right, for the ring with G-003")
    expect places(ann) == ["A1", "A2", "A5", "A3", "A4"]
    tab.click(put_it_right)
    expect places(ann) == ["A2", "A1", "A5", "A3", "A4"]
  })
}

test "if a withdrawal leaves two findings that name one grid, both stand, and one makes a ring"
    with test_tabs {
  play(() => {
    (maren, ann) = with_anns_grids()
    for grid in [1, 4] { reports(ann, grid) }
    inspects(maren, 1, 1, :specimen_of(2))
    inspects(maren, 2, 1, :right)
    inspects(maren, 1, 3, :specimen_of(2))
    maren.send(withdrawal(maren, 2, 1))
    tab = maren.open_tab("/doubts/1")
    expect tab.texts(css("[aria-label=Added] p")) == [
      "G-002 Lung, now in A2",
      "Its specimen was found on G-001.",
      "Its specimen was found on G-003.",
    ]

    names_on_page(tab, "G-002", "G-001")
    expect tab.count(css(".ring")) == 1
    tab.click(put_it_right)
    expect places(ann) == ["A2", "A1", "A3", "A4"]
    expect marks(ann) == ["suspect", "to inspect", "wrong specimen", "suspect"]
  })
}

test "the page says who has a grid of the ring, and so does the refusal" with test_tabs {
  play(() => {
    (maren, ann) = after_the_swap(is_listed: false)
    takes(ann, 2)
    tab = maren.open_tab("/doubts/1")
    expect tab.texts(css(".ring li p")) == [
      "It's recorded in A1, but its specimen is with Ann.",
      "It's recorded with Ann, but its specimen is in A1.",
    ]
    tab.click(put_it_right)
    expect tab.has_text(css("body"), "G-002 is with Ann.")
  })
}

test "a ring with a grid that's been thrown away is never put right, and the page says why"
    with test_tabs {
  play(() => {
    (maren, ann) = after_the_swap(is_listed: false)
    from_old_screen = confirmation(maren)
    takes(ann, 2)
    throws(ann, 2)
    for call in [from_old_screen, confirmation(maren)] {
      expect maren.send(call) fails e and e.message.starts_with("G-002 was thrown away by Ann")
    }

    tab = maren.open_tab("/doubts/1")
    expect tab.texts(css(".ring li p")) == [
      "It's recorded in A1, but its specimen was thrown away by Ann.",
      "It was thrown away by Ann, but its specimen is in A1.",
    ]
    expect tab.has_text(css(".ring"), "This can't be put right") and tab.is_disabled(put_it_right)
    corrects(maren, 1)
    expect offers(maren, 1).is_empty() and places(ann) == ["A1", "A3", "A4"]
  })
}

test "a ring is put right once, even if the reply is lost" with test_tabs {
  play(() => {
    (maren, ann) = after_the_swap(is_listed: false)
    (tab, lines) = (maren.open_tab("/doubts/1"), line_count(ann))
    tab.set_network(:lost_reply(1))
    tab.click(put_it_right)
    wait(1m)
    expect places(ann)[..2] == ["A2", "A1"] and line_count(ann) == lines + 2
  })
}

test "withdrawing one finding of a ring ends the offer, and the other can be withdrawn too"
    with test_tabs {
  play(() => {
    (maren, ann) = after_the_swap(is_listed: false)
    tab = maren.open_tab("/doubts/1")
    tab.click("Withdraw the finding on G-001")
    expect tab.count(css(".ring")) == 0 and marks(ann)[1] == "wrong specimen"
    tab.click("Withdraw the finding on G-002")
    expect marks(ann) == ["suspect", "", "", ""]
  })
}

// ## Grids that have been out since their findings

// What the offer warns of, once the page has had time to hear of any change.
fn warnings(tab: BrowserTab) -> List<Text> {
  wait(5s)
  expect tab.is_visible(put_it_right)
  tab.texts(css(".ring .alert p"))
}

fn taken(grid: Str, by: Str) -> Text { "{grid} has been taken out by {by} since its finding." }

const check_first: Text = "Check the discs first. "
  + "If they've been swapped back by hand, the record may already be right."

test "the offer says who last took each grid out since its finding, and still works"
    with test_tabs {
  play(() => {
    ((maren, ann), bo) = (after_the_swap(), joined("Bo"))
    tab = maren.open_tab("/doubts/1")
    expect warnings(tab) == []
    takes_together(ann, [1, 2])
    expect warnings(tab) == [taken("G-001", "Ann"), taken("G-002", "Ann"), check_first]
    takes_together(bo, [2])
    expect warnings(tab) == [taken("G-001", "Ann"), taken("G-002", "Bo"), check_first]

    // The ring changed under her open page, so her first press is stopped.
    tab.click(put_it_right)
    expect tab.has_text(css("body"), "That wasn't saved, because this has changed")
    wait(1s)
    tab.click(put_it_right)
    expect places(ann) == ["A2", "A1", "A3", "A4"]
  })
}

test "an outing that was under way at the finding isn't warned of, nor one before a fresh finding"
    with test_tabs {
  play(() => {
    (maren, ann) = with_anns_grids()
    reports(ann, 1)
    for grid in [1, 2] { takes(maren, grid) }
    finds_swap(maren, 1)
    if each(false, true) {
      for who in [ann, maren] { takes(who, 2) }  // Taking it over isn't taking it out of a slot.
    }

    for grid in [1, 2] { puts(maren, grid, grid) }
    tab = maren.open_tab("/doubts/1")
    expect warnings(tab) == []

    takes_together(ann, [1])
    expect warnings(tab) == [taken("G-001", "Ann"), check_first]
    maren.send(withdrawal(maren, 1, 1))
    inspects(maren, 1, 1, :specimen_of(2))
    expect warnings(tab) == []
  })
}

import test_tabs { css }
import server/scenarios { TestClient, wait }
import ../share/findings { Finding }
import ../share/texts { Label }
import ./grids
import ./helpers {
  after_the_swap, clearing, corrects, corrects_preparation, inspection, inspects, invited,
  line_count, marks, names_on_page, newest, relabels, reports, takes_together, with_anns_grids,
  withdrawal,
}
import ./main { play }

with scenarios

// Doubt 1 is about G-001, and has found G-002 wrong, which is its whole short list.
fn one_found_wrong() -> (TestClient, TestClient) {
  (maren, ann) = with_anns_grids()
  takes_together(ann, [1, 2])
  reports(ann, 1)
  inspects(maren, 1, 2, :wrong)
  (maren, ann)
}

test "a new name settles a finding, and finding the grid wrong again is a fresh one"
    with test_tabs {
  play(() => {
    (maren, ann) = one_found_wrong()
    corrects(maren, 2)
    expect marks(ann) == ["suspect", "", "", ""]
    expect ann.open_tab("/", browser: "bench").texts(css(".lead"))
      == ["G-002 in A2 · found wrong, settled"]

    (tab, lines) = (maren.open_tab("/doubts/1"), line_count(ann))
    expect tab.texts(css(".short-list .badge")) == ["found wrong, settled"]
    expect not tab.screen().contains("Not yet inspected") and tab.count(css("form li")) == 0
    tab.click("G-002 has the wrong specimen")
    expect line_count(ann) == lines + 1 and not tab.screen().contains(", settled")
    expect marks(ann) == ["suspect", "wrong specimen", "", ""]
    maren.send(clearing(maren))
    expect marks(ann) == ["", "wrong specimen", "", ""]
  })
}

test "changing only the preparation settles nothing" {
  play(() => {
    (maren, ann) = one_found_wrong()
    if each(false, true) { maren.send(clearing(maren)) }
    corrects_preparation(ann, 2)
    expect marks(ann)[1] == "wrong specimen"
  })
}

test "a finding of right in another doubt settles one of wrong, for as long as it stands" {
  play(() => {
    (maren, ann) = one_found_wrong()
    if each(false, true) { maren.send(clearing(maren)) }
    reports(ann, 1)
    inspects(maren, 2, 2, :right)
    expect marks(ann)[1] == ""

    ending = each(0..3)
    if ending == 2 { inspects(maren, 2, 2, :wrong) }
    if ending > 0 { maren.send(withdrawal(maren, 2, 2)) }
    maren.send(clearing(maren))
    expect marks(ann)[1] == if ending == 0 { "" } else { "wrong specimen" }
  })
}

test "a suspect that's found wrong stays marked, until it's found right in another doubt"
    with test_tabs {
  play(() => {
    (maren, ann) = with_anns_grids()
    reports(ann, 1)
    tab = maren.open_tab("/doubts/1")
    tab.click("G-001 has the wrong specimen")
    expect marks(ann)[0] == "suspect"
    expect tab.texts(css("form li"))
      == ["G-001 will stay marked wrong until its finding is settled."]
    tab.type("Your note", "It isn't liver.")
    tab.click("Clear the doubt")
    expect marks(ann)[0] == "wrong specimen"
    corrects_preparation(ann, 1)
    expect marks(ann)[0] == "wrong specimen"

    reports(ann, 1)
    inspects(maren, 2, 1, :right)
    is_withdrawn = each(false, true)
    if is_withdrawn { maren.send(withdrawal(maren, 2, 1)) }
    maren.send(clearing(maren))
    expect marks(ann)[0] == if is_withdrawn { "wrong specimen" } else { "" }
  })
}

test "a finding of right doesn't settle one of wrong that comes after it" {
  play(() => {
    (maren, ann) = one_found_wrong()
    inspects(maren, 1, 2, :right)
    reports(ann, 1)
    inspects(maren, 2, 2, :wrong)
    expect marks(ann)[1] == "wrong specimen"
  })
}

test "a screen that missed a settling, or the fresh finding after it, decides nothing" {
  play(() => {
    (maren, _) = one_found_wrong()
    (finding, cleared) = (inspection(maren, 1, 2, each(Finding.right, :wrong)), clearing(maren))
    corrects(maren, 2)
    expect maren.send(finding) fails e and e.message.contains("since you looked")
    inspects(maren, 1, 2, :wrong)
    expect maren.send(finding) fails e and e.message.contains("since you looked")
    expect maren.send(cleared) fails e and e.message.contains("since you looked")
  })
}

test "a screen that missed a withdrawal and a settling is told what has changed" with test_tabs {
  play(() => {
    ((maren, ann), (deputy, _)) = (after_the_swap(), invited("Di", :manager))
    (button, refusal) = each(
      ("G-001 has the right specimen", "G-001 has had its finding withdrawn since you looked."),
      ("G-002 has the right specimen", "The finding on G-002 has changed since you looked."),
      ("Clear the doubt", "A finding has been made or withdrawn since you looked."),
    )

    // Her call is held up, so it's from the screen as it was before Di's changes.
    tab = maren.open_tab("/doubts/1")
    tab.type("Your note", "Swapped back.")
    tab.set_network(:late_request(5s))
    tab.click(button)
    deputy.send(withdrawal(deputy, 1, 1))
    relabels(deputy, 2, Label { specimen: "Lung" }, Label { specimen: "Liver" })
    lines = line_count(ann)
    wait(20s)
    expect tab.has_text(css("body"), refusal) and line_count(ann) == lines
  })
}

test "a settling doesn't stop a withdrawal or a clearing from a screen that missed it" {
  play(() => {
    (maren, ann) = one_found_wrong()
    from_old_screen = if each(false, true) { withdrawal(maren, 1, 2) } else { clearing(maren) }
    corrects(maren, 2)
    lines = line_count(ann)
    maren.send(from_old_screen)
    expect line_count(ann) == lines + 1
  })
}

test "a first press on Withdraw is stopped if the finding changed under it, but not if it settled"
    with test_tabs {
  play(() => {
    (maren, _) = one_found_wrong()
    (tab, is_changed) = (maren.open_tab("/doubts/1"), each(false, true))
    if is_changed { inspects(maren, 1, 2, :right) } else { corrects(maren, 2) }
    wait(20s)
    tab.click("Withdraw the finding on G-002")
    expect tab.has_text(css("body"), "That wasn't saved, because this has changed") == is_changed
    expect newest(maren).inspected.size == if is_changed { 1 } else { 0 }
  })
}

// ## Naming whose specimen it was

test "a finding may name any other grid that no other unsettled finding in its doubt names" {
  play(() => {
    (maren, ann) = with_anns_grids()
    for _ in 1..=2 { reports(ann, 1) }
    inspects(maren, 1, 1, :specimen_of(2))
    expect marks(ann) == ["suspect", "to inspect", "", ""]
    expect inspects(maren, 1, 3, :specimen_of(2)) fails e
      and e.message == "G-002's specimen has already been found on G-001."
    expect inspects(maren, 1, 3, :specimen_of(3)) fails e and e.kind is :invalid
    expect inspects(maren, 1, 3, :specimen_of(5)) fails e and e.kind is :not_found
    inspects(maren, 2, 3, :specimen_of(2))

    match each(0..3) {
      0 => corrects(maren, 1)
      1 => inspects(maren, 1, 1, :specimen_of(4))
      else => maren.send(withdrawal(maren, 1, 1))
    }

    inspects(maren, 1, 3, :specimen_of(2))
  })
}

test "a named grid is to be inspected even if it was found right, until the settling or clearing" {
  play(() => {
    (maren, ann) = one_found_wrong()
    inspects(maren, 1, 3, :right)
    inspects(maren, 1, 2, :specimen_of(3))
    expect marks(ann) == ["suspect", "wrong specimen", "to inspect", ""]
    if each(false, true) { corrects(maren, 2) } else { maren.send(clearing(maren)) }
    expect marks(ann)[2] == ""
  })
}

test "naming a different grid is a new finding, and naming the same one isn't" {
  play(() => {
    (maren, ann) = one_found_wrong()
    for named in [3, 3, 4] { inspects(maren, 1, 2, :specimen_of(named)) }
    expect ann.send(Server.grids.one(2)).happenings[..3].map(it => it.deed) == [
      "found G-004's specimen on G-002, in doubt 1",
      "found G-003's specimen on G-002, in doubt 1",
      "found the wrong specimen on G-002, in doubt 1",
    ]
    expect marks(ann) == ["suspect", "wrong specimen", "", "to inspect"]
  })
}

test "a finding about a grid that doesn't exist is refused as that, whichever grid it names" {
  play(() => {
    (maren, _) = one_found_wrong()
    inspects(maren, 1, 1, :specimen_of(3))
    expect inspects(maren, 1, 9, :specimen_of(each(3, 4))) fails e and e.kind is :not_found
  })
}

test "the pages say whose specimen was found, and why that grid was added" with test_tabs {
  play(() => {
    (maren, _) = one_found_wrong()
    inspects(maren, 1, 2, :specimen_of(4))
    tab = maren.open_tab(each("/grids/2", "/grids/4"))
    expect tab.texts(css(".lead")) == ["G-002 in A2 · found with G-004's specimen", "G-004 in A4"]
    tab.click("Look into doubt 1")
    tab.click("G-002 has the wrong specimen")
    expect tab.texts(css("[aria-label=Added] p"))
      == ["G-004 Heart, now in A4", "Its specimen was found on G-002."]

    maren.send(clearing(maren))
    tab.visit("/grids/2")
    expect tab.has_text(css(".alert"), "Doubt 1 found G-004's specimen on this grid.")
  })
}

test "the manager picks whose specimen she found, and can take the name off again" with test_tabs {
  play(() => {
    tab = one_found_wrong().0.open_tab("/doubts/1")
    names_on_page(tab, "G-002", each("heart", "004"))
    expect tab.texts(css(".verdict .badge")) == ["found with G-004's specimen"]

    names_on_page(tab, "G-001", "heart")
    expect tab.has_text(css("dialog"), "G-004's specimen has already been found on G-002.")
    tab.type("It belongs to", "G-00")
    expect tab.texts(css("[role=option]")) == ["G-002 Lung", "G-004 Heart", "G-003 Kidney"]
    tab.press("escape")
    tab.click("Cancel")

    tab.click("Say whose specimen is on G-002")
    tab.click("Record the finding")
    expect tab.texts(css(".lead")) == ["G-002 in A2 · found wrong"]
      and tab.count(css("dialog")) == 0
  })
}

import test_tabs { css }
import server/scenarios { becomes_true, kill, start, wait }
import ../share/texts { Label }
import ./grids
import ./helpers {
  clearing, corrects, inspects, invited, joined, manager, marks, newest, puts, reports, sole_winner,
  takes, takes_together, tangled, under_the_beam, with_marens_grids, withdrawal,
}
import ./main { play }
import ./moves

with scenarios

test "a doubt marks the suspect and its short list, whatever moves or restarts come after" {
  play(() => {
    (_, ann, _) = tangled()
    takes(ann, 5)
    takes(ann, 1)
    kill()
    start([])
    expect newest(ann).short_list.map(lead => lead.card.number) == [2, 3]
    expect marks(ann) == ["suspect", "to inspect", "to inspect", "", ""]
  })
}

test "a report from under the beam marks the grids of that outing and the one before" {
  play(() => {
    expect marks(under_the_beam().1) == ["suspect", "to inspect", "", "to inspect", ""]
  })
}

test "taking a grid over doesn't begin another outing for its short list" {
  play(() => {
    (maren, ann) = (with_marens_grids(), joined("Ann"))
    for other in [2, 3] { takes_together(ann, [1, other]) }
    takes(ann, 1)
    takes(maren, 1)
    reports(maren, 1)
    expect newest(ann).short_list.map(lead => lead.card.number) == [3]
  })
}

test "the manager's latest finding decides a grid's mark, and only a wrong one outlasts the doubt" {
  play(() => {
    (maren, _, _) = tangled()
    inspects(maren, 1, 2, :right)
    inspects(maren, 1, 2, :wrong)
    inspects(maren, 1, 3, :right)
    inspects(maren, 1, 4, :wrong)
    expect inspects(maren, 1, 99, :right) fails _
    expect marks(maren) == ["suspect", "wrong specimen", "", "wrong specimen", ""]

    maren.send(clearing(maren))
    expect marks(maren) == ["", "wrong specimen", "", "wrong specimen", ""]
      and maren.send(Server.doubts.open()).doubts.is_empty()
    expect newest(maren).clearance?.text == "Swapped back."
    expect inspects(maren, 1, 3, :wrong) fails e
      and e.message == "Maren has already cleared this doubt."
  })
}

test "a grid that was found wrong stays marked through a clearing, a move and a restart" {
  play(() => {
    (maren, ann) = under_the_beam()
    inspects(maren, 1, 2, :wrong)
    maren.send(clearing(maren))
    takes(ann, 2)
    puts(ann, 2, 9)
    kill()
    start([])
    expect marks(ann) == ["", "wrong specimen", "", "", ""]
    corrects(maren, 2)
    expect marks(ann) == ["", "", "", "", ""]
  })
}

test "a correction counts only if it follows the finding that stands" {
  play(() => {
    (maren, _) = under_the_beam()
    moment = each(0..=3)
    for i, finding in [Finding.wrong, :right, :wrong] {
      if moment == i { corrects(maren, 2) }
      inspects(maren, 1, 2, finding)
    }

    if moment == 3 { corrects(maren, 2) }
    mark = if moment == 3 { "" } else { "wrong specimen" }
    expect marks(maren)[1] == mark
    maren.send(clearing(maren))
    expect marks(maren)[1] == mark
  })
}

test "recording the same finding again adds nothing to the history" {
  play(() => {
    (maren, _, _) = tangled()
    for _ in 0..2 { inspects(maren, 1, 2, :wrong) }
    expect maren.send(Server.grids.one(2)).happenings.count(it => it.deed.contains("found")) == 1
  })
}

test "only a manager withdraws a finding, while its doubt is open, and both lines stay" {
  play(() => {
    (maren, ann) = under_the_beam()
    (finding, words) = each(
      (Finding.right, "the right specimen"),
      (Finding.wrong, "the wrong specimen"),
      (Finding.specimen_of(3), "G-003's specimen"),
    )

    inspects(maren, 1, 4, finding)
    expect marks(ann)[3] == if finding is :right { "" } else { "wrong specimen" }
    expect ann.send(withdrawal(ann, 1, 4)) fails e and e.kind is :forbidden

    maren.send(withdrawal(maren, 1, 4))
    expect maren.send(withdrawal(maren, 1, 4)) fails e and e.message.contains("no finding")
    expect marks(ann)[3] == "to inspect"
    expect ann.send(Server.grids.one(4)).happenings[..2].map(it => it.deed) == [
      "withdrew the finding of {words} on G-004, in doubt 1",
      "found {words} on G-004, in doubt 1",
    ]

    inspects(maren, 1, 4, finding)
    maren.send(clearing(maren))
    expect maren.send(withdrawal(maren, 1, 4)) fails e and e.message.contains("already cleared")
  })
}

test "a late withdrawal doesn't take away a newer finding, even one that says the same" {
  play(() => {
    ((maren, _, _), (deputy, _)) = (tangled(), invited("Di", :manager))
    inspects(maren, 1, 2, each(Finding.right, :wrong))
    from_old_screen = withdrawal(maren, 1, 2)
    deputy.send(from_old_screen)
    inspects(deputy, 1, 2, :wrong)
    expect maren.send(from_old_screen) fails e and e.message.contains("since you looked")
    expect marks(maren)[1] == "wrong specimen"
  })
}

test "a withdrawal and a clearing that are sent at once don't both succeed" {
  play(() => {
    (maren, deputy) = (tangled().0, invited("Di", :manager).0)
    inspects(maren, 1, 2, :right)
    _ = sole_winner([maren.new_call(withdrawal(maren, 1, 2)), deputy.new_call(clearing(deputy))])
  })
}

test "a grid that's in two doubts stays marked until both have let it off" {
  play(() => {
    (maren, ann, _) = tangled()
    reports(ann, 2)
    inspects(maren, 2, 3, :right)
    expect marks(ann) == ["suspect", "suspect", "to inspect", "", ""]
    maren.send(clearing(maren))
    expect marks(ann) == ["suspect", "to inspect", "to inspect", "", ""]
  })
}

test "a member can't clear a doubt or let a grid off, even if they raised it" {
  play(() => {
    (_, _, bo) = tangled()
    expect bo.send(clearing(bo)) fails e
      and e.message == "Only the facility manager can clear a doubt."
    expect inspects(bo, 1, 2, :right) fails e and e.kind is :forbidden
    expect marks(bo) == ["suspect", "to inspect", "to inspect", "", ""]
  })
}

test "a note that can't be seen doesn't clear a doubt" with test_tabs {
  play(() => {
    (maren, ann) = (with_marens_grids(), joined("Ann"))
    reports(ann, 1)
    tab = maren.open_tab("/doubts/1")
    lines = maren.send(Server.grids.one(1)).happenings
    for note in ["\u{200b}", "\u{2800}", "\u{3164}", "\u{ad}", "\u{0}", "\u{200b} \u{200b}"] {
      tab.type("Your note", note)
      tab.click("Clear the doubt")
      expect maren.send(Server.grids.one(1)).happenings == lines
      expect tab.is_visible("Write a note of up to 1,000 characters.")
    }

    tab.type("Your note", "正常")
    tab.click("Clear the doubt")
    expect newest(maren).clearance?.text == "正常"
  })
}

test "a doubt isn't cleared over a finding that the manager hasn't seen" {
  play(() => {
    ((maren, _, _), (deputy, _)) = (tangled(), invited("Di", :manager))
    from_old_screen = clearing(maren)
    inspects(deputy, 1, 2, :wrong)
    expect maren.send(from_old_screen) fails e and e.message.contains("since you looked")
  })
}

test "of two managers who clear a doubt at once, just one is recorded" {
  play(() => {
    managers = [tangled().0, invited("Di", :manager).0]
    _ = sole_winner(managers.map(who => who.new_call(clearing(who))))
  })
}

// ## Through the page

test "reporting a grid highlights the others that were out with it, for everyone" with test_tabs {
  play(() => {
    (maren, ann, bo) = (with_marens_grids(), joined("Ann"), joined("Bo"))
    takes_together(bo, [4])
    takes(bo, 3)
    takes(ann, 1)
    puts(bo, 3, 8)
    takes(bo, 2)
    (tab, office) = (ann.open_tab("/"), maren.open_tab("/", browser: "office"))
    tab.click("Report G-001 as suspect")
    tab.type("What did you see?", "Cilia, on a liver grid.")
    tab.click("Report as suspect")

    expect becomes_true(15s, () => office.count(css(".notice")) == 1)
    expect office.texts(css(".callout .particulars")) == [
      "G-001 SUSPECT with Ann",
      "G-002 TO INSPECT with Bo",
      "G-004",
      "G-005",
      "G-003 TO INSPECT",
    ]
    expect office.count(css(".slot .flag")) == 3 and office.count(css(".slot .alarm")) == 1
    expect office.is_visible("Slot A8: G-003 Kidney, to inspect")
    expect office.texts(css("[role=tab] .badge")) == ["1 in doubt"]
    expect tab.texts(css(".lead")) == ["G-002 with Bo", "G-003 in A8"]
  })
}

test "a doubt shows on the pages of its own grids, and in the list of grids" with test_tabs {
  play(() => {
    (maren, ann, _) = tangled()
    inspects(maren, 1, 2, :wrong)
    tab = ann.open_tab("/grids/3")
    expect tab.texts(css(".lead")) == ["G-002 in A1 · found wrong", "G-003 with Bo"]
    tab.visit("/grids/4")
    expect tab.count(css(".notice")) == 0
    inspects(maren, 1, 4, :right)
    expect becomes_true(15s, () => tab.count(css(".notice")) == 1)
    tab.click("Grids")
    expect tab.texts(css("td .badge")) == ["suspect", "wrong specimen", "to inspect"]
  })
}

test "open doubts are counted and listed, and a cleared one stays on record" with test_tabs {
  play(() => {
    (maren, ann, _) = tangled()
    maren.send(clearing(maren))
    for grid in 3..=5 { reports(ann, grid) }
    tab = ann.open_tab("/")
    expect tab.texts(css("nav .badge")) == ["3"]
    expect tab.texts(css(".notice strong")) == ["Doubt 4:", "Doubt 3:"]
    tab.click("See all 3 open doubts")
    expect tab.texts(css(".notice strong")) == ["Doubt 4:", "Doubt 3:", "Doubt 2:"]
    expect tab.texts(css("tbody tr"))
      == ["Doubt 1 G-001 Liver This isn't liver. Swapped back. Mar 1, 2027 Maren"]
  })
}

test "the doubts screen is light, with 300 grids out and 280 of their doubts cleared"
    with test_tabs {
  set_time_limit(5m)
  play(() => {
    maren = manager()
    for _ in 0..300 {
      _ = maren.send(Server.moves.register(none, Label { specimen: "Liver" }))
    }

    for grid in 1..=300 { reports(maren, grid) }
    for number in 1..=280 {
      maren.send(Server.doubts.clear(Seen.of(Progress { number, findings: [] }), "Fine."))
    }

    tab = maren.open_tab("/doubts")
    wait(30s)
    expect tab.received_text().size < 2_000_000
    expect tab.count(css(".notice")) == 20 and tab.count(css(".lead")) == 20 * 299
    expect tab.is_visible("1–25 of 280")
  })
}

test "a report stays about its grid, even if another takes that slot meanwhile" with test_tabs {
  play(() => {
    (maren, tab) = (with_marens_grids(), joined("Ann").open_tab("/?slot=1"))
    tab.click("Report G-001 as suspect")
    takes(maren, 1)
    puts(maren, 1, 9)
    takes(maren, 2)
    puts(maren, 2, 1)
    wait(20s)
    tab.type("What did you see?", "Cilia.")
    tab.click("Report as suspect")
    expect newest(maren).suspect.card.number == 1
    expect tab.has_text(css(".notice"), "No other grid was out during its last outing")
  })
}

test "the clearing form names a grid that will stay marked, whose page says how to end that"
    with test_tabs {
  play(() => {
    (maren, _) = under_the_beam()
    for grid in [2, 4] { inspects(maren, 1, grid, :wrong) }
    corrects(maren, 4)
    tab = maren.open_tab("/doubts/1")
    expect tab.texts(css("form li"))
      == ["G-002 will stay marked wrong until its finding is settled."]
    tab.type("Your note", "They were swapped.")
    tab.click("Clear the doubt")

    tab.visit("/grids/2")
    expect tab.has_text(css(".alert"), "Doubt 1 found the wrong specimen on this grid.")
    expect tab.has_text(css(".alert"), "can change its specimen's name.")
    tab.click("Correct the label")
    tab.type("Specimen", "Liver")
    tab.click("Save")
    expect tab.count(css(".alert, .flag")) == 0
  })
}

test "the manager withdraws a finding that she pressed by mistake" with test_tabs {
  play(() => {
    (maren, ann) = under_the_beam()
    (tab, button) = (maren.open_tab("/doubts/1"), "Withdraw the finding on G-004")
    expect not tab.is_visible(button)
    tab.click("G-004 has the wrong specimen")
    expect tab.texts(css("[aria-pressed=true]")) == ["Wrong specimen"]
    tab.click("G-004 has the right specimen")
    expect tab.texts(css("[aria-pressed=true]")) == ["Right specimen"]
    expect not ann.open_tab("/doubts/1", browser: "bench").is_visible(button)

    tab.click(button)
    expect tab.is_visible("Not yet inspected: 2 of 2 on the short list.")
    expect tab.count(css("[aria-pressed=true], .lead")) == 0 and not tab.is_visible(button)
    tab.click("G-004 has the right specimen")
    expect tab.texts(css(".lead")) == ["G-004 with Ann · found right"]
    expect tab.texts(css("[aria-pressed=true]")) == ["Right specimen"]
  })
}

test "a suspect that's found right stays suspect until the clearing" {
  play(() => {
    (maren, _, _) = tangled()
    inspects(maren, 1, 1, :right)
    expect marks(maren)[0] == "suspect"
    maren.send(clearing(maren))
    expect marks(maren)[0] == ""
  })
}

test "a finding can be changed and withdrawn on the doubt's page, whichever outing is shown"
    with test_tabs {
  play(() => {
    ((maren, _, _), grid) = (tangled(), each(1, 2, 5))
    inspects(maren, 1, grid, :wrong)
    tab = maren.open_tab("/doubts/1?back={each(0, 1)}")
    tab.click("G-00{grid} has the right specimen")
    expect newest(maren).inspected.map(it => it.standing.outcome) == [:found(:right)]
    tab.click("Withdraw the finding on G-00{grid}")
    expect newest(maren).inspected.is_empty()
  })
}

test "a finding that arrives late doesn't let off a grid that another has found wrong"
    with test_tabs {
  play(() => {
    ((maren, _, _), (deputy, _)) = (tangled(), invited("Di", :manager))
    tab = maren.open_tab("/doubts/1")
    tab.set_network(:late_request(5s))
    tab.click("G-002 has the right specimen")
    inspects(deputy, 1, 2, :wrong)
    wait(20s)
    expect marks(maren)[1] == "wrong specimen"
    expect tab.has_text(css("body"), "G-002 has been inspected since you looked.")
  })
}

test "a finding is saved just if that grid's is still the one that the manager saw" with test_tabs {
  set_time_limit(2m)
  play(() => {
    ((maren, _, _), (deputy, _)) = (tangled(), invited("Di", :manager))
    shown: Finding? = each(none, some(:right), some(:wrong))
    (other_grid, theirs, hers) =
      (each(2, 3), each(Finding.right, :wrong), each(Finding.right, :wrong))
    if shown is some(finding) { inspects(deputy, 1, 2, finding) }
    tab = maren.open_tab("/doubts/1")
    tab.set_network(:late_request(5s))
    tab.click("G-002 has {hers.in_words()}")
    inspects(deputy, 1, other_grid, theirs)
    wait(20s)

    is_stale = other_grid == 2 and shown != theirs
    expect newest(maren).short_list[0].standing.outcome
      == :found(if is_stale { theirs } else { hers })
    expect tab.has_text(css("body"), "since you looked") == is_stale
  })
}

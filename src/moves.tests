import test_tabs { css }
import server/scenarios { anonymous, becomes_true, kill, start, wait, TestClient }
import ./helpers {
  joined, manager, places, puts, sighting, slot, sole_winner, takes, taking, with_marens_grids,
}
import ./main { play }

with scenarios

test "a grid goes from its slot to a person, on to another, and into any empty slot" {
  play(() => {
    (_, ann, bo) = (with_marens_grids(), joined("Ann"), joined("Bo"))
    takes(ann, 2)
    expect places(bo) == ["A1", "Ann", "A3", "A4", "A5"]
    expect takes(ann, 2) fails e and e.message == "You already have G-002."
    takes(bo, 2)
    expect puts(ann, 2, 2) fails e and e.message == "You don't have G-002. It's with Bo."
    puts(bo, 2, 12)
    expect places(ann) == ["A1", "A12", "A3", "A4", "A5"]
  })
}

test "a move into a slot that's occupied or isn't there is refused, and changes nothing" {
  play(() => {
    (_, ann) = (with_marens_grids(), joined("Ann"))
    takes(ann, 2)
    expect puts(ann, 2, 3) fails e
      and e.message == "A3 already holds G-003, so nothing was changed."
    expect puts(ann, 2, each(0, 13)) fails e and e.message == "There's no such slot."
    expect puts(ann, 9, 2) fails e and e.kind is :not_found
    expect ann.send(Server.moves.register(slot(3), Label { specimen: "Skin" })) fails _
    expect places(ann) == ["A1", "Ann", "A3", "A4", "A5"]
    expect ann.send(Server.moves.register(none, Label { specimen: "Skin" })) == 6
  })
}

test "a grid can't be taken from where it no longer is" {
  play(() => {
    (_, ann, bo) = (with_marens_grids(), joined("Ann"), joined("Bo"))
    from_old_screen = taking(bo, 1)
    takes(ann, 1)
    puts(ann, 1, 7)
    expect bo.send(from_old_screen) fails e
      and e.message == "G-001 has been moved or relabeled since you looked. It's in A7."
  })
}

test "of four people who reach for one grid, or for one empty slot, just one gets it" {
  play(() => {
    (maren, people) = (with_marens_grids(), ["Ann", "Bo", "Cy", "Di"].map(name => joined(name)))
    for i, person in people { takes(person, i + 1) }
    reach = taking(maren, 5)
    fills = [1, 2, 3, 4].map(number => Server.moves.put_back(sighting(maren, number), slot(9)))
    _ = sole_winner(people.map(who => who.new_call(reach)))
    _ = sole_winner(List.filled_by(4, i => people[i].new_call(fills[i])))
    expect places(maren).size == 5 and places(maren).filter(it => it == "A9").size == 1
  })
}

test "a grid is registered once, even if the call is sent again after a crash" {
  play(() => {
    same_call = with_marens_grids().with_header("idempotency-key", "skin")
    registering = Server.moves.register(slot(6), Label { specimen: "Skin" })
    _ = simulate(() => same_call.post_call(registering))
    expect same_call.send(registering) == 6
    kill()
    start([])
    expect places(manager()) == ["A1", "A2", "A3", "A4", "A5", "A6"]
  })
}

test "a visitor can't see or move a grid" {
  play(() => {
    reach = taking(with_marens_grids(), 1)
    expect anonymous().send(reach) fails e and e.kind is :signed_out
    expect places(anonymous()) fails e and e.kind is :signed_out
  })
}

// ## Through the page

test "a member takes a grid out on the plate, and puts it in another slot" with test_tabs {
  play(() => {
    (maren, tab) = (with_marens_grids(), joined("Ann").open_tab("/"))
    watching = maren.open_tab("/", browser: "office")
    tab.click("Slot A2: G-002 Lung")
    tab.click("Take out G-002")
    expect tab.has_text(css(".slot-panel"), "G-002 came out of here, and is with you.")
    expect becomes_true(15s, () => watching.is_visible("Slot A2: empty, G-002 is with Ann"))

    tab.click("Slot A3: G-003 Kidney")
    expect not tab.is_visible("Put G-002 in A3")
    tab.press_in("Slot A9: empty", "enter")
    tab.click("Put G-002 in A9")
    expect tab.is_visible("Slot A9: G-002 Lung") and tab.is_visible("Slot A2: empty")
    expect places(maren) == ["A1", "A9", "A3", "A4", "A5"]
  })
}

test "the grids that are out are listed by who has them, to put back or take over" with test_tabs {
  play(() => {
    (maren, ann) = (with_marens_grids(), joined("Ann"))
    takes(ann, 3)
    takes(maren, 1)
    wait(2h)
    tab = ann.open_tab("/")
    expect tab.texts(css("[aria-label='With you'] li > :first-child"))
      == ["G-003 Kidney out of A3 · 2 hours ago"]
    expect tab.texts(css("[aria-label='With others'] li > :first-child"))
      == ["G-001 Liver Maren · out of A1 · 2 hours ago"]

    tab.click("Take over G-001")
    tab.click("I have it")
    expect tab.has_text(css(".loans"), "You have 2 grids out")
    tab.click("Put G-001 back in A1")
    expect places(ann) == ["A1", "A2", "Ann", "A4", "A5"]
  })
}

test "a slot that two absent grids came out of shows the later one" with test_tabs {
  play(() => {
    maren = with_marens_grids()
    takes(maren, 2)
    takes(maren, 1)
    puts(maren, 1, 2)
    takes(maren, 1)
    expect maren.open_tab("/").is_visible("Slot A2: empty, G-001 is with you")
  })
}

test "a grid isn't taken over if it moves while the question is on the screen" with test_tabs {
  play(() => {
    (maren, ann, bo) = (with_marens_grids(), joined("Ann"), joined("Bo"))
    takes(maren, 1)
    tab = ann.open_tab(each("/", "/grids/1"))
    tab.click("Take over G-001")
    takes(bo, 1)
    wait(20s)
    tab.click("I have it")
    expect tab.has_text(css("body"), "That wasn't saved, because this has changed")
    expect places(ann)[0] == "Bo"

    tab.click("Take over G-001")
    puts(bo, 1, 7)
    wait(20s)
    expect not tab.is_visible("I have it") and places(ann)[0] == "A7"
  })
}

test "a member whose slot has just been filled is told so, and keeps their grid" with test_tabs {
  play(() => {
    (maren, ann) = (with_marens_grids(), joined("Ann"))
    takes(ann, 1)
    takes(maren, 2)
    tab = ann.open_tab("/?slot=8")
    tab.set_network(:late_request(2s))
    tab.click("Put G-001 in A8")
    puts(maren, 2, 8)
    wait(10s)
    expect tab.has_text(css("body"), "A8 already holds G-002, so nothing was changed.")
    expect places(ann) == ["Ann", "A8", "A3", "A4", "A5"]
  })
}

test "a grid is registered once, into the chosen slot, whatever the network does" with test_tabs {
  play(() => {
    tab = with_marens_grids().open_tab("/?slot=7")
    tab.click("Register a new grid here")
    tab.type("Specimen", " ")
    tab.click("Register")
    expect tab.is_visible("Enter a name of up to 80 characters.")
    tab.type("Specimen", "Skin")
    tab.set_network(each(:lost_request(1), :lost_reply(1), :repeat(5s)))
    tab.click("Register")
    wait(45s)
    expect tab.is_visible("Slot A7: G-006 Skin") and places(manager()).size == 6
  })
}

test "a put that arrives late doesn't put away a grid that has been taken out again"
    with test_tabs {
  play(() => {
    maren = with_marens_grids()
    takes(maren, 1)
    tab = maren.open_tab("/")
    tab.set_network(:late_request(20s))
    tab.click("Put G-001 back in A1")

    // That seems stuck, so she records it on another device, and then takes the grid out again.
    puts(maren, 1, 1)
    takes(maren, 1)
    wait(30s)
    expect places(maren)[0] == "Maren"
  })
}

// The moves that overtake it may leave the grid just as it was on her screen.
test "a late move is saved only if the grid hasn't moved since it was pressed" with test_tabs {
  set_time_limit(2m)
  play(() => {
    (maren, before, meanwhile) = (with_marens_grids(), each(0..2), each(0..4))
    for _ in 0..before { takes_or_puts(maren, 1) }
    tab = maren.open_tab("/grids/1")
    tab.set_network(:late_request(20s))
    tab.click(if before == 0 { "Take out G-001" } else { "Put G-001 back in A1" })
    for _ in 0..meanwhile { takes_or_puts(maren, 1) }
    wait(30s)

    moves = before + max(meanwhile, 1)
    expect places(maren)[0] == if moves % 2 == 0 { "A1" } else { "Maren" }
    expect tab.has_text(css("body"), "since you looked") == (meanwhile > 0)
  })
}

fn takes_or_puts(who: TestClient, number: Int) {
  if places(who)[number - 1] == "A{number}" {
    takes(who, number)
  } else {
    puts(who, number, number)
  }
}

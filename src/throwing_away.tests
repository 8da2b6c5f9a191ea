// Throwing a grid away, and the form that warns of its doubts.
import test_tabs { BrowserTab, css }
import server/scenarios { kill, start, TestClient, wait }
import ../share/texts
import ./grids
import ./helpers {
  after_the_swap, clearing, concerns, corrects, inspects, joined, line_count, marks, places, puts,
  reports, sighting, slot, sole_winner, takes, takes_together, taking, throwing, throws,
  with_anns_grids,
}
import ./history
import ./main { play }
import ./moves

with scenarios

// Ann has G-001 out. Returns Maren, Ann and Bo.
fn in_anns_hands() -> (TestClient, TestClient, TestClient) {
  (maren, ann) = with_anns_grids()
  takes(ann, 1)
  (maren, ann, joined("Bo"))
}

test "a grid that's thrown away gets one line, stays on record and frees its slot" with test_tabs {
  play(() => {
    (_, ann, bo) = in_anns_hands()
    (earlier, lines) = (ann.send(Server.grids.one(1)).happenings, line_count(ann))
    throws(ann, 1)
    if each(false, true) {
      kill()
      start([])
    }

    expect line_count(ann) == lines + 1
    expect earlier.size == 3 and ann.send(Server.grids.one(1)).happenings[1..] == earlier
    tab = [ann, bo][each(0, 1)].open_tab("/history?search=torn")
    expect tab.texts(css(".sentence, .remark")) == ["Ann threw G-001 away", "Torn film."]
    tab.visit("/grids/1")
    expect tab.texts(css("h1, .position h2")) == ["G-001 Liver", "It was thrown away by Ann"]
    expect tab.texts(css(".position button")) == ["Report as suspect"]
    tab.visit("/grids")
    expect tab.texts(css("tbody tr"))[0] == "G-001 Liver thrown away by Ann"
    expect tab.is_visible("3 in slots, 0 out, and 1 thrown away")
    tab.visit("/")
    expect tab.count(css(".loans li")) == 0 and tab.is_visible("Slot A1: empty")
    expect bo.send(Server.moves.register(slot(1), texts.Label { specimen: "Skin" })) == 5
  })
}

test "a grid that's been thrown away isn't on a later short list or its chart" with test_tabs {
  play(() => {
    (_, ann, _) = in_anns_hands()
    throws(ann, 1)
    takes_together(ann, [2, 3])
    reports(ann, 2)
    expect marks(ann) == ["", "suspect", "to inspect", ""]
    tab = ann.open_tab("/doubts/1")
    expect tab.texts(css(".short-list code")) == ["G-003"]
    expect tab.texts(css(".lane code")) == ["G-002", "G-003"]
  })
}

test "only whoever has a grid can throw it away, and only with a reason" {
  play(() => {
    ((maren, ann), bo) = (with_anns_grids(), joined("Bo"))
    lines = line_count(ann)
    expect throws(ann, 1) fails e and e.message == "You don't have G-001. It's in A1."
    expect throws(ann, 9) fails e and e.kind is :not_found
    takes(ann, 1)
    for other in [bo, maren] {
      expect throws(other, 1) fails e and e.message == "You don't have G-001. It's with Ann."
    }

    blank = `{"seen": {"number": 1, "last_line": 9}, "reason": "   "}`
    expect ann.post("/_calls/moves/throw_away", blank).text_at("message").contains("Write a note")
    expect line_count(ann) == lines + 1 and places(ann)[0] == "Ann"
    takes(bo, 1)
    throws(bo, 1)
    expect ann.send(Server.grids.one(1)).card.whereabouts == :thrown_away("Bo")
  })
}

test "no move follows a throwing away, from a fresh screen or an old one, but a note can" {
  play(() => {
    (maren, ann, bo) = in_anns_hands()
    in_her_hands = sighting(ann, 1)
    throws(ann, 1)
    lines = line_count(ann)
    for seen in [sighting(ann, 1), in_her_hands] {
      for (who, call) in [
        (ann, Server.moves.put_back(seen, slot(1))),
        (ann, Server.moves.throw_away(seen, "Again.")),
        (maren, Server.moves.take_out(seen)),
      ] {
        expect who.send(call) fails e and e.message.ends_with("It was thrown away by Ann.")
      }
    }

    expect line_count(ann) == lines
    bo.send(Server.grids.add_note(1, "It's in the sharps bin."))
    expect line_count(ann) == lines + 1
  })
}

test "a grid isn't thrown away from a screen that missed a relabeling or a move" {
  play(() => {
    (maren, ann, bo) = in_anns_hands()
    from_old_screen = throwing(ann, 1)
    if each(false, true) {
      corrects(maren, 1)
    } else {
      for who in [bo, ann] { takes(who, 1) }
    }

    expect ann.send(from_old_screen) fails e and e.message.contains("since you looked")
    expect places(ann)[0] == "Ann"
    throws(ann, 1)
  })
}

test "a grid that has never had a slot is thrown away, and its number isn't reused" {
  play(() => {
    ((_, ann), bo) = (with_anns_grids(), joined("Bo"))
    before = slot_histories(ann)
    expect bo.send(Server.moves.register(none, texts.Label { specimen: "Skin" })) == 5
    throws(bo, 5)
    expect bo.send(Server.grids.one(5)).happenings.map(it => it.deed)
      == ["threw G-005 away", "registered G-005"]
    expect slot_histories(ann) == before
    expect ann.send(Server.moves.register(none, texts.Label { specimen: "Hair" })) == 6
  })
}

fn slot_histories(who: TestClient) -> List<history.Latest> {
  List.filled_by(12, i => who.send(Server.history.of_slot(slot(i + 1))))
}

test "of a throwing away, a put and a taking over that are sent at once, just one is recorded" {
  play(() => {
    (_, ann, bo) = in_anns_hands()
    lines = line_count(ann)
    winner = sole_winner([
      ann.new_call(throwing(ann, 1)),
      ann.new_call(Server.moves.put_back(sighting(ann, 1), slot(1))),
      bo.new_call(taking(bo, 1)),
    ])

    expect line_count(ann) == lines + 1
    expect (ann.send(Server.grids.one(1)).card.whereabouts is :thrown_away(_)) == (winner == 0)
  })
}

// ## Through the page

fn fills_in_form(tab: BrowserTab, reason: Str = "Torn film.") {
  tab.click("Throw away G-001")
  tab.type("Reason", reason)
}

test "the holder throws a grid away from its page or from With you, once" with test_tabs {
  play(() => {
    (_, ann, _) = in_anns_hands()
    (tab, lines) = (ann.open_tab(each("/", "/grids/1")), line_count(ann))
    fills_in_form(tab, reason: "   ")
    expect tab.has_text(css("dialog"), "This can't be undone.")
    tab.click("Throw it away")
    expect tab.is_visible("Write a note of up to 1,000 characters.")
    tab.click("Cancel")
    expect line_count(ann) == lines

    fills_in_form(tab)
    tab.set_network(each(:ok, :lost_reply(1)))
    tab.click("Throw it away")
    wait(1m)
    expect tab.count(css("dialog")) == 0 and not tab.is_visible("Throw away G-001")
    expect line_count(ann) == lines + 1
    expect ann.send(Server.grids.one(1)).happenings[0].remark == "Torn film."
  })
}

test "nobody is offered a grid to throw away that's in a slot or with someone else" with test_tabs {
  play(() => {
    tab = in_anns_hands().0.open_tab(each("/?slot=2", "/grids/1", "/grids/2"))
    expect not tab.has_text(css("body"), "Throw away")
  })
}

test "a form that was opened before the label was corrected is refused" with test_tabs {
  play(() => {
    (maren, ann, _) = in_anns_hands()
    tab = ann.open_tab(each("/", "/grids/1"))
    fills_in_form(tab)
    corrects(maren, 1)
    wait(each(0s, 20s))  // The page may have heard of it by now.
    tab.click("Throw it away")
    expect tab.has_text(css("dialog"), "G-001 has been moved or relabeled since you looked.")
    expect tab.has_text(css("dialog"), "Close this form") and places(ann)[0] == "Ann"

    tab.click("Cancel")
    fills_in_form(tab)
    expect tab.texts(css("dialog h2")) == ["Throw away G-001 Liver+"]
    tab.click("Throw it away")
    expect ann.send(Server.grids.one(1)).card.whereabouts == :thrown_away("Ann")
  })
}

test "a screen that still shows her holding a grid is told who threw it away" with test_tabs {
  play(() => {
    (maren, ann, _) = in_anns_hands()
    (who, opener, sender) = each<(TestClient, Text?, Text)>(
      (copy ann, none, "Put G-001 back in A1"),
      (copy ann, some("Throw away G-001"), "Throw it away"),
      (copy maren, some("Take over G-001"), "I have it"),
    )

    tab = who.open_tab(each("/", "/grids/1"))
    if opener is some(button) { tab.click(button) }
    if sender == "Throw it away" { tab.type("Reason", "Dropped.") }
    tab.set_network(:late_request(2s))
    tab.click(sender)
    throws(ann, 1)
    wait(6s)
    expect tab.has_text(css("body"), "since you looked. It was thrown away by Ann.")
  })
}

test "a grid that was out with the suspect is listed, for the time until it was thrown away"
    with test_tabs {
  play(() => {
    (_, ann, bo) = in_anns_hands()
    takes(bo, 2)
    wait(10m)
    throws(ann, 1)
    wait(50m)
    puts(bo, 2, 2)
    reports(bo, 2)
    tab = bo.open_tab("/")
    expect tab.texts(css(".lead")) == ["G-001 thrown away by Ann"]
    tab.click("Look into doubt 1")
    expect tab.texts(css(".short-list p, .short-list small"))
      == ["G-001 Liver, now thrown away by Ann", "Out together for 10m"]
    expect tab.count(css(".bar")) == 2 and tab.count(css(".goes-on")) == 0
  })
}

test "a suspect's chart ends where it was thrown away, unless the report came first"
    with test_tabs {
  play(() => {
    (_, ann, bo) = in_anns_hands()
    takes_together(bo, [2])
    wait(1h)
    reports(ann, 1)
    wait(1h)
    throws(ann, 1)
    wait(1h)
    takes(bo, 3)
    reports(ann, 1)
    (number, caption) =
      each((1, "Reported Mar 1, 2027, 10:00"), (2, "Thrown away Mar 1, 2027, 11:00"))
    tab = bo.open_tab("/doubts/{number}")
    expect tab.texts(css("figcaption span"))[1].starts_with(caption)
    expect tab.texts(css(".short-list code")) == ["G-002"]
    expect tab.has_text(css("header hgroup"), "now thrown away by Ann")
  })
}

test "throwing a grid away ends no mark, but a manager's new name does" with test_tabs {
  play(() => {
    (maren, ann, _) = in_anns_hands()
    reports(ann, 1)
    inspects(maren, 1, 1, :wrong)
    throws(ann, 1)
    expect marks(ann)[0] == "suspect"
    maren.send(clearing(maren))
    expect marks(ann)[0] == "wrong specimen"
    expect ann.open_tab("/grids/1").has_text(css(".alert"), "To end the mark, a manager can change")
    expect corrects(ann, 1) fails e and e.kind is :forbidden
    corrects(maren, 1)
    expect marks(ann)[0] == ""
  })
}

// ## What the form warns of

test "the form gives a grid's mark and what was found on it, and still throws it away"
    with test_tabs {
  play(() => {
    (maren, ann) = after_the_swap()
    takes(ann, 1)
    tab = ann.open_tab(each("/", "/grids/1"))
    fills_in_form(tab)
    expect concerns(tab) == ["It's suspect.", "It was found with G-002's specimen, in doubt 1."]
    tab.click("Throw it away")
    expect ann.send(Server.grids.one(1)).card.whereabouts == :thrown_away("Ann")

    maren.send(clearing(maren))
    takes(ann, 2)
    tab.visit("/")
    tab.click("Throw away G-002")
    expect concerns(tab)
      == ["It's marked as the wrong specimen.", "It was found with G-001's specimen, in doubt 1."]
  })
}

test "a doubt that arrives while the form is open is shown, and the reason is kept" with test_tabs {
  play(() => {
    (maren, ann) = after_the_swap()
    takes(ann, 4)
    tab = ann.open_tab(each("/", "/grids/4"))
    tab.click("Throw away G-004")
    tab.type("Reason", "Torn film.")
    expect concerns(tab) == [] and tab.count(css("dialog .alert")) == 1
    reports(maren, 4)
    expect concerns(tab) == ["It's suspect."] and tab.value("Reason") == "Torn film."
    inspects(maren, 2, 4, :wrong)
    expect concerns(tab) == ["It's suspect.", "It was found with the wrong specimen, in doubt 2."]
    tab.click("Throw it away")
    expect ann.send(Server.grids.one(4)).happenings[0].remark == "Torn film."
  })
}

test "with no connection the form still gives the mark, and waits to hear what was found"
    with test_tabs {
  play(() => {
    (_, ann) = after_the_swap()
    takes(ann, 1)
    tab = ann.open_tab("/")
    tab.set_network(:offline)
    fills_in_form(tab)
    expect concerns(tab) == ["It's suspect.", "Checking what's been found on it…"]
    expect tab.is_disabled("Throw it away")
    tab.set_network(:ok)
    expect concerns(tab) == ["It's suspect.", "It was found with G-002's specimen, in doubt 1."]
    expect tab.is_enabled("Throw it away")
  })
}

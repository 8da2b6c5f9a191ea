// Every screen has to fit a phone, even if each text is as long as it may be and has no spaces.
import calls { Edit, Seen }
import test_tabs { BrowserTab, css }
import server/scenarios { anonymous, checkpoint, TestClient }
import ../share/texts { Label }
import ./boxes { Lid }
import ./doubts
import ./grids
import ./helpers {
  finds_swap, inspects, mailed_code, manager, puts, signed_in, slot, takes, throws,
  with_marens_grids, with_sample,
}
import ./main { play }
import ./moves
import ./people
import ./reset

with scenarios

fn wide(count: Int) -> Text { "W".repeat(count) }

// Returns Maren and a manager with a long name, who has grids 1 and 3 out. Doubt 1 is cleared and
// has left grid 2 marked wrong. Doubt 2 is open, has a ring of grids 1 and 3, and has added grid 4.
// He has taken grid 3 out again since its finding, and has thrown grid 5 away.
fn with_long_words() -> List<TestClient> {
  (maren, since, mailbox) = (manager(), checkpoint(), "w".repeat(64))
  maren.send(Server.people.invite(wide(100), "{mailbox}@example.com", :manager))
  maren.send(Server.people.invite(wide(99), "{mailbox}@example.org", :member))
  anonymous().send(Server.reset.set_password(mailed_code(mailbox, since), "a-password"))

  (walt, label) = (signed_in(mailbox), Label { specimen: wide(80), preparation: wide(160) })
  for code in ["A", "WWW"] {
    walt.send(Server.boxes.add(code, :tray_12, Lid { name: wide(80), location: wide(160) }))
  }

  for grid in 1..=3 {
    takes(walt, walt.send(Server.moves.register(slot(grid), label)))
  }

  puts(walt, 2, 2)
  _ = walt.send(Server.grids.relabel(2, Edit.of(label, Label { ..label, specimen: wide(79) })))
  walt.send(Server.grids.add_note(2, wide(1_000)))
  for _ in 1..=2 {
    inspects(walt, walt.send(Server.doubts.raise(1, wide(1_000))), 2, :wrong)
  }

  finds_swap(walt, 2, 1, 3)
  puts(walt, 3, 3)
  takes(walt, 3)
  inspects(walt, 2, 2, :specimen_of(walt.send(Server.moves.register(slot(4), label))))
  walt.send(Server.doubts.clear(Seen.of(walt.send(Server.doubts.one(1)).progress), wide(1_000)))
  throws(walt, walt.send(Server.moves.register(none, label)))
  [maren, walt]
}

// A panel, a table or a dialog that scrolls by itself wouldn't widen the page.
fn overflowing(tab: BrowserTab) -> List<Text> {
  parts: List<Text> = [
    "html", "main", "dialog", ".card", ".notice", "[role=tablist]", ":has(> table)",
  ]
  parts.filter(part => tab.count(css(part)) > 0 and tab.overflows_horizontally(css(part)))
}

const addresses: List<Text> = [
  "/", "/?slot=1", "/?slot=2", "/?box=WWW&slot=12", "/grids", "/grids/1", "/grids/2", "/grids/5",
  "/doubts", "/doubts/1", "/doubts/2", "/doubts/2?back=1", "/history", "/history?box=A&slot=2",
  "/people", "/account",
]

test "every screen fits, for the holder of the grids and for someone else" with test_tabs {
  set_time_limit(3m)
  play(() => {
    tab = with_long_words()[each(0, 1)].open_tab("/")
    tab.resize(390, 800)
    var too_wide = List<Text>()
    for address in addresses {
      tab.visit(address)
      too_wide.append(overflowing(tab).map(part => "{address} {part}"))
    }

    expect too_wide == []
  })
}

test "a grid's page fits a phone, with the longest label that has no spaces" with test_tabs {
  play(() => {
    maren = with_marens_grids()
    label = Label { specimen: "W".repeat(80), preparation: "W".repeat(160) }
    tab = maren.open_tab("/grids/{maren.send(Server.moves.register(none, label))}")
    tab.resize(390, 800)
    expect not tab.overflows_horizontally(css("html"))
  })
}

test "the sample's screens fit a phone, where a list stands in for the callouts" with test_tabs {
  play(() => {
    tab = with_sample().open_tab("/?box=C")
    tab.resize(390, 800)
    expect tab.texts(css(".parts-list li")) == ["1 G-019 Apoferritin", "3 G-021 GroEL"]
    for address in [
      "/?slot=5", "/grids", "/grids/5", "/doubts", "/doubts/2", "/history", "/people",
    ] {
      tab.visit(address)
      expect not tab.overflows_horizontally(css("html"))
    }
  })
}

test "every dialog that shows a label or a name fits" with test_tabs {
  set_time_limit(3m)
  play(() => {
    maren = with_long_words()[0]
    takes(maren, 2)
    tab = maren.open_tab("/")
    tab.resize(390, 800)
    for (address, opener) in [
      ("/grids/1", "Report G-001 as suspect"),
      ("/grids/1", "Take over G-001"),
      ("/grids/1", "Correct the label"),
      ("/grids/2", "Throw away G-002"),
      ("/", "Edit box A"),
      ("/doubts/2", "Say whose specimen is on G-002"),
    ] {
      tab.visit(address)
      tab.click(opener)
      expect tab.count(css("dialog")) == 1 and overflowing(tab) == []
      tab.click("Cancel")
    }
  })
}

test "a doubt's page begins with the report, and keeps the two outing buttons together"
    with test_tabs {
  set_time_limit(3m)
  play(() => {
    tab = with_sample().open_tab("/")
    for width in [320, 390] {
      tab.resize(width, 800)
      for back in 0..3 {
        tab.visit("/doubts/2?back={back}")
        (earlier, later) = (tab.bounding_box("Earlier outing"), tab.bounding_box("Later outing"))
        expect earlier.y == later.y and earlier.x < later.x
        expect tab.bounding_box(css("blockquote")).y < tab.bounding_box(css(".inquiry > div")).y
      }
    }
  })
}

test "the list of grids to name fits" with test_tabs {
  set_time_limit(3m)
  play(() => {
    tab = with_long_words()[0].open_tab("/doubts/2")
    tab.resize(390, 800)
    tab.click("Say whose specimen is on G-002")
    tab.type("It belongs to", "WWW")
    list = tab.bounding_box(css("[role=listbox]"))
    expect list.x >= 0.0 and list.x + list.width <= 390.0
    expect not tab.overflows_horizontally(css("[role=listbox]"))
  })
}

import random
import test_tabs { BrowserTab, css }
import server/backend
import server/scenarios { becomes_true, TestClient, wait }
import ../share/findings { Finding }
import ./bare_state { with_one_outing_doubt }
import ./helpers {
  inspects, joined, puts, reports, slot, takes, takes_together, tangled, under_the_beam,
  with_marens_grids, with_sample,
}
import ./main { play }

with scenarios

// Each companion's number, and the whole minutes that it was out with the suspect.
fn minutes_together(found: Evidence) -> List<(Int, Int)> {
  found.companions.map(it => (it.card.number, it.together.ms() / 60_000))
}

fn about(who: TestClient, back: Int) -> Evidence { who.send(Server.evidence.of_doubt(1, back)) }

test "a grid that shared hands and slots with the suspect comes before one that was out longer" {
  play(() => {
    found = about(tangled().1, 0)
    expect minutes_together(found) == [(2, 60), (3, 120)]
    expect found.companions[0].clues
      == [:same_hands("Ann"), :took_suspects_slot(slot(1)), :lost_slot_to_suspect(slot(2))]
    expect found.companions[1].clues.is_empty()
    expect found.charts.map(it => it.ending) == [:put_back]
  })
}

test "a report cuts an outing short, and the one before can still be looked at" {
  play(() => {
    (maren, ann) = (with_marens_grids(), joined("Ann"))
    takes(maren, 2)
    takes_together(ann, [1])
    puts(maren, 2, 2)
    takes(ann, 1)
    for _ in 0..2 {
      takes(maren, 3)
      wait(10m)
      puts(maren, 3, 3)
      wait(5m)
    }

    reports(ann, 1)
    takes(maren, 4)
    puts(ann, 1, 1)
    takes(ann, 1)
    expect about(ann, 0).charts.map(it => it.ending) == [:reported, :put_back]
    expect about(ann, 0).outing_count == 3
    expect minutes_together(about(ann, 0)) == [(3, 20), (2, 0)]
    expect minutes_together(about(ann, 1)) == [(2, 0)]
    expect minutes_together(about(ann, 2)) == []
    expect about(ann, each(-1, 3)) fails e and e.kind is :not_found
  })
}

test "someone who had a grid only before or after the suspect's outing is no clue" {
  play(() => {
    (maren, ann) = (with_marens_grids(), joined("Ann"))
    takes(ann, 2)
    takes(maren, 2)
    takes_together(ann, [1])
    takes(ann, 2)
    reports(ann, 1)
    lung = copy about(ann, 0).companions[0]
    expect lung.lanes[0].spells.map(spell => spell.holder) == ["Ann", "Maren", "Ann"]
    expect lung.clues.is_empty()
  })
}

test "slots that were exchanged only after the report are no clue" {
  play(() => {
    (maren, ann) = (with_marens_grids(), joined("Ann"))
    takes(ann, 1)
    takes(maren, 2)
    reports(ann, 1)
    puts(ann, 1, 2)
    puts(maren, 2, 1)
    expect about(ann, 0).companions[0].clues.is_empty()
  })
}

test "a doubt that was saved when only the last outing counted opens with just its own list" {
  db = with_one_outing_doubt()
  (back, grid) = each((0, 4), (1, 2))
  found = of_doubt(backend.fake_user("ann"), db, 1, back)
  expect found.charts.size == 1 and minutes_together(found) == [(grid, 0)]
}

// ## Through the page

test "the sample's tangle is listed and charted as its diary has it" with test_tabs {
  play(() => {
    tab = with_sample().open_tab("/")
    tab.click("Look into doubt 2")
    expect tab.texts(css(".short-list p, .short-list small")) == [
      "G-009 Mouse kidney, cortex, now in A5",
      "Out together for 2h 15m",
      "Priya Nair handled both.",
      "It went into A5, which the suspect came out of.",
      "It came out of A10, which the suspect went into.",
      "G-006 Mouse liver, fasted, now in A6",
      "Out together for 50m",
      "Priya Nair handled both.",
      "G-020 70S ribosome, now with Wen Li",
      "Out together for 2h 55m",
      "G-014 Bacteriophage T4, now in B1",
      "Out together for 25m",
    ]
    expect tab.texts(css(".bar"))
      == ["Priya Nair", "Tomás Ferreira", "Priya Nair", "Priya Nair", "Wen Li", "Oskar Lind"]
    expect tab.texts(css(".timeline b")) == ["Feb 28, 2027, 6:30 AM", "Feb 28, 2027, 9:25 AM"]

    // Tomás had the kidney from 35 to 90 minutes into an outing of 175, which is 70% of the chart.
    style = tab.attribute(css(".bar", text: "Tomás Ferreira"), "style") else ""
    expect style.contains("left: 29%") and style.contains("width: 22%")

    tab.click("Earlier outing")
    expect tab.texts(css(".short-list .grid-link")) == ["G-003 Zebrafish retina, 5 days"]
    tab.click("Earlier outing")
    expect tab.is_visible("No other grid was out during this outing.")
    expect tab.is_disabled("Earlier outing")
  })
}

test "with no connection, the last outing's grids aren't shown as the one before's" with test_tabs {
  play(() => {
    tab = with_sample().open_tab("/doubts/2")
    tab.set_network(:offline)
    tab.click("Earlier outing")
    wait(each(1s, 2m))
    expect tab.texts(css(".short-list code")) == ["G-009", "G-006", "G-020", "G-014"]
    expect tab.is_visible("Its last outing") and not tab.is_visible("The outing before last")

    tab.set_network(:ok)
    expect becomes_true(1m, () => tab.is_visible("The outing before last"))
    expect tab.texts(css(".short-list code")) == ["G-003"]
  })
}

// The headings, hints, chart and list.
fn inquiry(tab: BrowserTab) -> List<Text> { tab.texts(css(".inquiry > div")) }

test "whatever the network does, a doubt's page shows one outing's words and grids together" (
  seed: u32,
) with test_tabs {
  set_time_limit(2m)
  play(() => {
    tab = with_sample().open_tab("/doubts/2?back=2")
    var settled: List<List<Text>> = [inquiry(tab)], rng = random.new(seed)
    for _ in 0..2 {
      tab.click("Later outing")
      settled.push(inquiry(tab))
    }

    for _ in 0..8 {
      match rng.below(4) {
        0 => tab.set_network(:ok)
        1 => tab.set_network(:offline, optional: true)
        2 => tab.set_network(:late_request(5s), optional: true)
        else => tab.set_network(:lost_reply(1), optional: true)
      }

      button = if rng.below(2) == 0 { "Earlier outing" } else { "Later outing" }
      if tab.is_enabled(button) { tab.click(button) }
      wait(1s * rng.below(8))
      expect settled.has(inquiry(tab))
    }
  })
}

test "the manager inspects the short list, and can clear the doubt only with a note"
    with test_tabs {
  play(() => {
    (maren, ann, _) = tangled()
    (office, bench) = (maren.open_tab("/doubts/1"), ann.open_tab("/doubts/1", browser: "bench"))
    expect not bench.is_visible("Clear the doubt")
    expect not bench.is_visible("G-002 has the wrong specimen")
    office.click("G-002 has the wrong specimen")
    expect office.is_visible("Not yet inspected: 1 of 2 on the short list.")
    expect becomes_true(
      15s,
      () => bench.texts(css(".short-list .badge")) == ["found wrong", "not inspected"],
    )

    office.type("Your note", "  ")
    office.click("Clear the doubt")
    expect office.is_visible("Write a note of up to 1,000 characters.")
    office.type("Your note", "Swapped them back.")
    office.click("Clear the doubt")
    expect office.texts(css("blockquote")) == [
      "This isn't liver. Reported by Bo, Mar 1, 2027, 1:00 PM",
      "Swapped them back. Cleared by Maren, Mar 1, 2027, 1:00 PM",
    ]

    expect not office.is_visible("G-003 has the right specimen")
    office.click("Boxes")
    expect office.count(css(".notice")) == 0 and office.count(css(".slot .flag")) == 1
    expect office.is_visible("Slot A1: G-002 Lung, wrong specimen")
    office.click("History")
    expect office.texts(css(".sentence"))[..3] == [
      "Maren cleared doubt 1, about G-001",
      "Maren found the wrong specimen on G-002, in doubt 1",
      "Bo reported G-001 as suspect, in doubt 1",
    ]
  })
}

test "a report from under the beam opens with both outings, and says which each grid shared"
    with test_tabs {
  play(() => {
    tab = under_the_beam().1.open_tab("/doubts/1")
    expect tab.texts(css(".inquiry h2, .inquiry h3, .lane code")) == [
      "Its last two outings",
      "The outing under way",
      "G-001",
      "G-004",
      "The outing before",
      "G-001",
      "G-002",
      "The suspect",
      "Short list: 2 grids",
    ]
    expect tab.texts(css(".short-list p, .short-list small")) == [
      "G-002 Lung, now in A2",
      "Out together for 10m, on the outing before",
      "Ann handled both.",
      "G-004 Heart, now with you",
      "Out together for 5m, on the outing under way",
      "Ann handled both.",
    ]
  })
}

test "a grid from both outings is listed once, and the one before has its clues and its own page"
    with test_tabs {
  play(() => {
    (maren, ann, _) = tangled()
    takes(ann, 2)
    wait(7m)
    reports(ann, 2)
    tab = maren.open_tab("/doubts/2")
    expect tab.has_text(css(".alert"), "It was still out when it was reported.")
    expect tab.texts(css(".timeline figcaption")).map(it => it.contains("Reported"))
      == [true, false]
    expect tab.texts(css(".short-list p, .short-list small")) == [
      "G-001 Liver, now in A2",
      "Out together for 1h, on the outing before",
      "Ann handled both.",
      "It went into A2, which the suspect came out of.",
      "It came out of A1, which the suspect went into.",
      "G-003 Kidney, now with Bo",
      "Out together for 1h 7m, on both outings",
    ]

    tab.click("Earlier outing")
    expect tab.has_text(css(".timeline figcaption"), "Put back")
    expect tab.texts(css(".short-list .grid-link")) == ["G-001 Liver", "G-003 Kidney"]
    expect tab.has_text(css(".inquiry hgroup"), "They're all on the short list.")
    tab.click("Earlier outing")
    expect tab.is_visible("2 outings before the last")
  })
}

test "a clue that both outings give is counted once" {
  play(() => {
    (_, ann) = (with_marens_grids(), joined("Ann"))
    for grid in [1, 2] { takes(ann, grid) }
    puts(ann, 1, 1)
    takes(ann, 1)
    reports(ann, 1)
    expect about(ann, 0).companions[0].clues == [:same_hands("Ann")]
  })
}

// Liver and Lung changed places one outing before Liver was reported, so its short list is empty.
test "a grid from an earlier outing that was found wrong is named with the doubt" with test_tabs {
  play(() => {
    (maren, ann) = (with_marens_grids(), joined("Ann"))
    takes_together(ann, [1, 2])
    takes_together(ann, [1])
    reports(ann, 1)
    inspects(maren, 1, 2, :wrong)

    tab = maren.open_tab(each("/doubts/1", "/doubts", "/"))
    expect tab.texts(css(".lead")) == ["G-002 in A2 · found wrong"]
  })
}

// Clearing a doubt tells the server that she has seen every finding, so they all have to be there.
test "whichever outing is shown, a doubt's page has all its findings, and keeps them once cleared" (
  seed: u32,
) with test_tabs {
  set_time_limit(2m)
  play(() => {
    maren = with_sample()
    var rng = random.new(seed), found = Map<Int, Finding>()
    for _ in 0..6 {
      (grid, finding) = (rng.below(21) + 1, if rng.below(2) == 0 { Finding.right } else { :wrong })
      inspects(maren, 2, grid, finding)
      found[grid] = finding
    }

    expected = found.map(
      (grid, finding) => "G-{grid.zero_pad(3)} {if finding is :right { "right" } else { "wrong" }}"
    )
    tab = maren.open_tab("/doubts/2?back={rng.below(3)}")
    expect findings_shown(tab) == expected
    tab.type("Your note", "Swapped back.")
    tab.click("Clear the doubt")
    expect tab.count(css(".cleared")) == 1 and findings_shown(tab) == expected
  })
}

// Each grid that the page names with a finding, as in "G-002 wrong".
fn findings_shown(tab: BrowserTab) -> List<Text> {
  tab.texts(css(".lead")).map(text => "{text.cut(' ').0} {text.cut_last(' ').1 else ""}")
}

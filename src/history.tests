import random
import test_tabs { BrowserTab, css }
import server/scenarios { becomes_true, TestClient, wait }
import ./helpers { joined, puts, takes, takes_together, with_marens_grids, with_sample }
import ./main { play }

with scenarios

// After `with_marens_grids` has written lines 1 to 10, Lung goes from A2 by way of Ann and Bo to
// A9, and then Ann moves Liver into A2. Each move is an hour after the last.
fn busy_morning() -> TestClient {
  (_, ann, bo) = (with_marens_grids(), joined("Ann"), joined("Bo"))
  wait(1h)
  takes(ann, 2)
  wait(1h)
  takes(bo, 2)
  wait(1h)
  puts(bo, 2, 9)
  takes(ann, 1)
  puts(ann, 1, 2)
  ann
}

test "the history says who moved what and when, newest first, and can be searched" with test_tabs {
  play(() => {
    tab = busy_morning().open_tab("/history")
    expect tab.count(css("tbody tr")) == 15
    expect tab.texts(css("tbody tr"))[2..5] == [
      "Bo put G-002 in A9 G-002 Lung Mar 1, 2027, 12:00 PM 13",
      "Bo took G-002 over from Ann G-002 Lung Mar 1, 2027, 11:00 AM 12",
      "Ann took G-002 out of A2 G-002 Lung Mar 1, 2027, 10:00 AM 11",
    ]

    tab.type("Search the history", "LIVER ann")
    wait(2s)
    expect tab.texts(css(".sentence")) == ["Ann put G-001 in A2", "Ann took G-001 out of A1"]
  })
}

test "a slot's history has each grid that has been in it, and nothing else" with test_tabs {
  play(() => {
    tab = busy_morning().open_tab("/?slot=2")
    in_a2: List<Text> = ["Ann put G-001 in A2", "Ann took G-002 out of A2", "Maren put G-002 in A2"]
    expect tab.texts(css(".slot-panel .sentence")) == in_a2
    tab.click("Slot A12: empty")
    expect tab.is_visible("No grid has ever been in this slot.")
    tab.visit("/history?box=A&slot=2")
    expect tab.texts(css(".sentence")) == in_a2
  })
}

test "a busy slot shows its latest moves, and links to the rest" with test_tabs {
  play(() => {
    maren = with_marens_grids()
    for _ in 0..2 { takes_together(maren, [1]) }
    tab = maren.open_tab("/?slot=1")
    expect tab.count(css(".slot-panel .sentence")) == 4
    tab.click("See all 5 moves")
    expect tab.is_visible("History of slot A1") and tab.count(css("tbody tr")) == 5
  })
}

test "the second page starts where the first one ends" {
  play(() => {
    found = busy_morning().send(Server.history.search(none, Query { page: 2, page_size: 10 }))
    expect found.total == 15 and found.rows.map(row => row.line) == [5, 4, 3, 2, 1]
  })
}

fn shown_lines(tab: BrowserTab) -> List<Int> {
  tab.texts(css("tbody td:last-child")).filter_map(text => text.to_int())
}

fn descending(from: Int, to: Int) -> List<Int> { List.filled_by(from - to + 1, i => from - i) }

test "with no connection, the first page isn't counted as the second" with test_tabs {
  play(() => {
    tab = with_sample().open_tab("/history")
    expect shown_lines(tab) == descending(73, 49) and tab.is_visible("1–25 of 73")
    tab.set_network(:offline)
    tab.click("Next page")
    wait(each(1s, 2m))
    expect shown_lines(tab) == descending(73, 49) and tab.is_visible("1–25 of 73")

    tab.set_network(:ok)
    expect becomes_true(1m, () => shown_lines(tab) == descending(48, 24))
    expect tab.is_visible("26–50 of 73")
  })
}

test "whatever the network does, the count and the order's arrow describe the rows that are shown" (
  seed: u32,
) with test_tabs {
  set_time_limit(2m)
  play(() => {
    maren = with_sample()
    every_mouse = Query { search: "mouse", page_size: 100 }
    of_mice = maren.send(Server.history.search(none, every_mouse)).rows.map(row => row.line)
    tab = maren.open_tab("/history")
    var rng = random.new(seed)
    for _ in 0..12 {
      match rng.below(8) {
        0 => tab.set_network(:ok)
        1 => tab.set_network(:offline, optional: true)
        2 => tab.click("Line")
        3 => tab.type("Rows per page", ["10", "25", "50"][rng.below(3)])
        4 => tab.type("Search the history", ["", "mouse"][rng.below(2)])
        else => {
          button = if rng.below(3) == 0 { "Previous page" } else { "Next page" }
          if tab.is_visible(button) and tab.is_enabled(button) { tab.click(button) }
        }
      }

      wait(1s * rng.below(4))
      shown = shown_lines(tab)
      is_ascending = tab.count(css("[aria-sort=ascending]")) == 1
      expect [descending(73, 1), of_mice].any(newest_first => {
        lines = if is_ascending { newest_first.reversed() } else { newest_first }
        at = lines.find(shown[0]) else return false
        lines[at..min(at + shown.size, lines.size)] == shown
          and tab.is_visible("{at + 1}–{at + shown.size} of {lines.size}")
      })
    }
  })
}

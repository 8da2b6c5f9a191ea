import test_tabs { BrowserTab, css }
import server/scenarios { becomes_true }
import ../share/texts { Label }
import ./helpers { add_box, joined, manager, puts, reports, slot, takes, with_marens_grids }
import ./main { play }
import ./moves

with scenarios

test "the manager adds a box and edits it, and is told of a bad or used code" with test_tabs {
  play(() => {
    maren = manager()
    add_box(maren, "A")
    tab = maren.open_tab("/")
    tab.click("Add a box")
    tab.type("Name", "Frozen")
    tab.type("Kind", "cryo_4")
    tab.type("Code", "b2")
    tab.click("Add box")
    expect tab.is_visible("Use one to three capital letters.")
    tab.type("Code", "A")
    tab.click("Add box")
    expect tab.is_visible("There's already a box A.")
    tab.type("Code", "B")
    tab.click("Add box")

    tab.click("Edit box B")
    tab.type("Kept in", "Dewar 2")
    tab.click("Save")
    expect maren.send(Server.boxes.list()).map(box => (box.code, box.kind, box.lid.location))
      == [("A", BoxKind.tray_12, "Cabinet"), ("B", BoxKind.cryo_4, "Dewar 2")]
  })
}

test "a member isn't offered boxes to add or edit, and the server refuses them too" with test_tabs {
  play(() => {
    add_box(manager(), "A")
    ann = joined("Ann")
    tab = ann.open_tab("/")
    expect not tab.is_visible("Add a box") and not tab.is_visible("Edit box A")
    expect add_box(ann, "B") fails e and e.message == "Only the facility manager can add a box."

    lid = ann.send(Server.boxes.list())[0].lid
    expect ann.send(Server.boxes.describe("A", Edit.of(lid, Lid { ..lid, name: "Mine" }))) fails e
      and e.kind is :forbidden
  })
}

test "the plate shows what's in each slot, what's out of it, and how many are occupied"
    with test_tabs {
  play(() => {
    (maren, ann) = (with_marens_grids(), joined("Ann"))
    add_box(maren, "B", :cryo_4)
    takes(ann, 2)
    takes(maren, 3)
    takes(ann, 4)
    puts(ann, 4, 6)
    tab = ann.open_tab("/")
    expect tab.texts(css(".callout .specimen"))[..7]
      == ["Liver", "Lung", "Kidney", "empty", "Spleen", "Heart", "empty"]
    expect tab.texts(css(".callout .particulars"))
      == ["G-001", "G-002 with you", "G-003 with Maren", "G-005", "G-004"]
    expect (
      tab.count(css(".slot")),
      tab.count(css(".slot .disc")),
      tab.count(css(".slot .missing")),
    ) == (12, 3, 2)
    expect tab.is_visible("Slot A6: G-004 Heart") and tab.has_text(css("figcaption"), "3 of 12")

    tab.hover(css(".callout .specimen", text: "Heart"))
    expect becomes_true(2s, () => tab.texts(css("[role=tooltip]")) == ["Heart"])

    tab.click(css("[role=tab]", showing: "Tray B"))
    expect tab.texts(css(".callout .specimen")) == ["empty", "empty", "empty", "empty"]
    expect tab.has_text(css("figcaption"), "0 of 4")
  })
}

// ## Long names on the plate

// How many of the callouts' lines reach beyond the drawing, at each of two widths.
fn lines_outside(tab: BrowserTab) -> List<Int> {
  [1_280, 1_920].map(width => {
    tab.resize(width, 1_000)
    frame = tab.bounding_box(css(".drawing"))
    tab.bounding_boxes(css(".specimen, .particulars"))
      .count(line => line.x < frame.x or line.x + line.width > frame.x + frame.width)
  })
}

test "a long name's callout stays in the frame, and its slot's panel has it whole" with test_tabs {
  set_time_limit(3m)
  play(() => {
    (maren, ann, kind) = (manager(), joined("Ann"), each(BoxKind.tray_24, :tray_12, :cryo_4))
    add_box(maren, "A", kind)
    numbers: List<Int> = if kind is :cryo_4 { [1, 2, 3, 4] } else { [1, 3, 5, 7] }
    names: List<Text> = [
      "NON-INFECTED MOUSE LIVER, DAY 14", "HEK293T WT MEMBRANE PREP NO. 12",
      "W".repeat(32), "腎".repeat(32),
    ]
    for i, specimen in names {
      _ = ann.send(Server.moves.register(slot(numbers[i]), Label { specimen }))
    }

    tab = ann.open_tab("/")
    for i, specimen in names {
      tab.click("Slot A{numbers[i]}: G-00{i + 1} {specimen}")
      expect tab.has_text(css(".slot-panel"), specimen)
    }

    expect lines_outside(tab) == [0, 0]
    for grid in 1..=4 { takes(maren, grid) }
    reports(maren, 1)
    tab.reload()
    expect lines_outside(tab) == [0, 0]
  })
}

import test_tabs { css }
import test_tabs { css }
import server/scenarios { becomes_true, TestClient }
import ./account { joined, manager }
import ./main { play }
import ./moves { puts, stocked, takes }

with scenarios

pub fn add_box(maren: TestClient, code: BoxCode, kind: BoxKind = :tray_12) {
  maren.send(Server.boxes.add(code, kind, Lid { name: "Tray {code}", location: "Cabinet" }))
}

test "the manager adds a box and edits it, and is told of a bad or used code" with test_tabs {
  play(() => {
    maren = manager()
    add_box(maren, "A")
    tab = maren.open_tab("/")
    tab.click("Add a box")
    tab.type("Name", "Frozen")
    tab.type("Kind", "cryo_4")
    tab.type("Code", "b2")
    tab.click("Add box")
    expect tab.is_visible("Use one to three capital letters.")
    tab.type("Code", "A")
    tab.click("Add box")
    expect tab.is_visible("There's already a box A.")
    tab.type("Code", "B")
    tab.click("Add box")

    tab.click("Edit box B")
    tab.type("Kept in", "Dewar 2")
    tab.click("Save")
    expect maren.send(Server.boxes.list()).map(box => (box.code, box.kind, box.lid.location))
      == [("A", BoxKind.tray_12, "Cabinet"), ("B", BoxKind.cryo_4, "Dewar 2")]
  })
}

test "a member isn't offered boxes to add or edit, and the server refuses them too" with test_tabs {
  play(() => {
    add_box(manager(), "A")
    ann = joined("Ann")
    tab = ann.open_tab("/")
    expect not tab.is_visible("Add a box") and not tab.is_visible("Edit box A")
    expect add_box(ann, "B") fails e and e.message == "Only the facility manager can add a box."

    lid = ann.send(Server.boxes.list())[0].lid
    expect ann.send(Server.boxes.describe("A", Edit.of(lid, Lid { ..lid, name: "Mine" }))) fails e
      and e.kind is :forbidden
  })
}

test "the plate shows what's in each slot, what's out of it, and how many are occupied"
    with test_tabs {
  play(() => {
    (maren, ann) = (stocked(), joined("Ann"))
    add_box(maren, "B", :cryo_4)
    takes(ann, 2)
    takes(maren, 3)
    takes(ann, 4)
    puts(ann, 4, 6)
    tab = ann.open_tab("/")
    expect tab.texts(css(".callout .specimen"))[..7]
      == ["Liver", "Lung", "Kidney", "empty", "Spleen", "Heart", "empty"]
    expect tab.texts(css(".callout .particulars"))
      == ["G-001", "G-002 with you", "G-003 with Maren", "G-005", "G-004"]
    expect (
      tab.count(css(".slot")),
      tab.count(css(".slot .disc")),
      tab.count(css(".slot .missing")),
    ) == (12, 3, 2)
    expect tab.is_visible("Slot A6: G-004 Heart") and tab.has_text(css("figcaption"), "3 of 12")

    tab.hover(css(".callout .specimen", text: "Heart"))
    expect becomes_true(2s, () => tab.texts(css("[role=tooltip]")) == ["Heart"])

    tab.click(css("[role=tab]", showing: "Tray B"))
    expect tab.texts(css(".callout .specimen")) == ["empty", "empty", "empty", "empty"]
    expect tab.has_text(css("figcaption"), "0 of 4")
  })
}

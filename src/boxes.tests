import test_tabs { css }
import server/scenarios { TestClient }
import ./account { joined, manager }
import ./main { play }

with scenarios

pub fn add_box(maren: TestClient, code: BoxCode, kind: BoxKind = :tray_12) {
  maren.send(Server.boxes.add(code, kind, Lid { name: "Tray {code}", location: "Cabinet" }))
}

test "the manager adds a box and edits it, and is told of a bad or used code" with test_tabs {
  play(() => {
    maren = manager()
    add_box(maren, "A")
    tab = maren.open_tab("/")
    tab.click("Add a box")
    tab.type("Name", "Frozen")
    tab.type("Kind", "cryo_4")
    tab.type("Code", "b2")
    tab.click("Add box")
    expect tab.is_visible("Use one to three capital letters.")
    tab.type("Code", "A")
    tab.click("Add box")
    expect tab.is_visible("There's already a box A.")
    tab.type("Code", "B")
    tab.click("Add box")

    tab.click("Edit box B")
    tab.type("Kept in", "Dewar 2")
    tab.click("Save")
    expect maren.send(Server.boxes.list()).map(box => (box.code, box.kind, box.lid.location))
      == [("A", BoxKind.tray_12, "Cabinet"), ("B", BoxKind.cryo_4, "Dewar 2")]
  })
}

test "a member isn't offered boxes to add or edit, and the server refuses them too" with test_tabs {
  play(() => {
    add_box(manager(), "A")
    ann = joined("Ann")
    tab = ann.open_tab("/")
    expect not tab.is_visible("Add a box") and not tab.is_visible("Edit box A")
    expect add_box(ann, "B") fails e and e.message == "Only the facility manager can add a box."

    lid = ann.send(Server.boxes.list())[0].lid
    expect ann.send(Server.boxes.describe("A", Edit.of(lid, Lid { ..lid, name: "Mine" }))) fails e
      and e.kind is :forbidden
  })
}

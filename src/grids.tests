import test_tabs { css }
import server/scenarios { becomes_true, TestClient }
import ./account { joined }
import ./main { play }
import ./moves { puts, stocked, takes }

with scenarios

fn relabels(who: TestClient, number: Int, from: Label, to: Label) {
  _ = who.send(Server.grids.relabel(number, Edit.of(from, to)))
}

// Gives a grid's specimen a name that it hasn't had before.
pub fn corrects(who: TestClient, number: Int) {
  label = copy who.send(Server.grids.one(number)).card.label
  relabels(who, number, label, Label { ..label, specimen: "{label.specimen}+" })
}

pub fn corrects_preparation(who: TestClient, number: Int) {
  label = copy who.send(Server.grids.one(number)).card.label
  relabels(who, number, label, Label { ..label, preparation: "{label.preparation}+" })
}

test "the list says where each grid is, and a search leads to its slot" with test_tabs {
  play(() => {
    (maren, ann) = (stocked(), joined("Ann"))
    takes(maren, 2)
    tab = ann.open_tab("/grids")
    tab.click("Register a grid")
    tab.type("Specimen", "Skin")
    tab.type("Preparation", "Cu 200")
    tab.click("Register")
    expect tab.is_visible("4 in slots, and 2 out")
    expect tab.texts(css("tbody tr")) == [
      "G-001 Liver in A1", "G-002 Lung with Maren", "G-003 Kidney in A3", "G-004 Heart in A4",
      "G-005 Spleen in A5", "G-006 Skin Cu 200 with you",
    ]

    tab.type("Search the grids", "heart")
    expect becomes_true(2s, () => tab.count(css("tbody tr")) == 1)
    tab.click("in A4")
    expect tab.has_text(css(".slot-panel"), "Take out G-004")
  })
}

test "a grid's page has its own history, to which anyone can add a note" with test_tabs {
  play(() => {
    (maren, tab) = (stocked(), joined("Ann").open_tab("/grids/2"))
    takes(maren, 1)
    puts(maren, 1, 7)
    tab.click("Take out G-002")
    tab.type("Note", "The film is torn.")
    tab.click("Add note")
    expect tab.texts(css(".position h2")) == ["It's with you"]
    expect tab.texts(css(".sentence, .remark")) == [
      "Ann added a note to G-002", "The film is torn.", "Ann took G-002 out of A2",
      "Maren put G-002 in A2", "Maren registered G-002", "Lung",
    ]

    tab.visit("/grids/99")
    expect tab.is_visible("There's no grid with that number.")
    expect maren.send(Server.grids.add_note(99, "Hello")) fails e and e.kind is :not_found
  })
}

test "a corrected label leaves the old one in the history" with test_tabs {
  play(() => {
    tab = stocked().open_tab("/grids/2")
    tab.click("Correct the label")
    tab.type("Specimen", "Left lung")
    tab.click("Save")
    expect tab.texts(css("h1")) == ["G-002 Left lung"]
    expect tab.texts(css(".remark")) == ["From “Lung” to “Left lung”", "Lung"]

    tab.click("Correct the label")
    tab.click("Save")
    expect tab.count(css(".sentence")) == 3
  })
}

test "a grid's page fits a phone, with the longest label that has no spaces" with test_tabs {
  play(() => {
    maren = stocked()
    label = Label { specimen: "W".repeat(80), preparation: "W".repeat(160) }
    tab = maren.open_tab("/grids/{maren.send(Server.moves.register(none, label))}")
    tab.resize(390, 800)
    expect not tab.overflows_horizontally(css("html"))
  })
}

test "only whoever registered a grid, or a manager, can correct its label" with test_tabs {
  play(() => {
    (maren, ann, bo) = (stocked(), joined("Ann"), joined("Bo"))
    (skin, scalp) = (Label { specimen: "Skin" }, Label { specimen: "Scalp" })
    number = ann.send(Server.moves.register(none, skin))
    takes(bo, number)
    expect not bo.open_tab("/grids/6").is_visible("Correct the label")
    expect relabels(bo, number, skin, scalp) fails e and e.kind is :forbidden
    relabels(ann, number, skin, scalp)
    expect relabels(maren, number, skin, Label { specimen: "Hair" }) fails e
      and e.code == "changed_elsewhere"
    relabels(maren, number, scalp, skin)
  })
}

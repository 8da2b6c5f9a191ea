import test_tabs { css }
import server/scenarios { becomes_true, kill, start, TestClient, wait }
import ../share/texts { Title }
import ./helpers {
  after_the_swap, clearing, corrects, corrects_preparation, finds_swap, id_of, inspection, inspects,
  invited, joined, line_count, marks, newest, offers, puts, race, relabels, reports, takes,
  with_anns_grids, with_marens_grids, withdrawal,
}
import ./main { play }
import ./moves
import ./people

with scenarios

test "the list says where each grid is, and a search leads to its slot" with test_tabs {
  play(() => {
    (maren, ann) = (with_marens_grids(), joined("Ann"))
    takes(maren, 2)
    tab = ann.open_tab("/grids")
    tab.click("Register a grid")
    tab.type("Specimen", "Skin")
    tab.type("Preparation", "Cu 200")
    tab.click("Register")
    expect tab.is_visible("4 in slots, and 2 out")
    expect tab.texts(css("tbody tr")) == [
      "G-001 Liver in A1", "G-002 Lung with Maren", "G-003 Kidney in A3", "G-004 Heart in A4",
      "G-005 Spleen in A5", "G-006 Skin Cu 200 with you",
    ]

    tab.type("Search the grids", "heart")
    expect becomes_true(2s, () => tab.count(css("tbody tr")) == 1)
    tab.click("in A4")
    expect tab.has_text(css(".slot-panel"), "Take out G-004")
  })
}

test "a grid's page has its own history, to which anyone can add a note" with test_tabs {
  play(() => {
    (maren, tab) = (with_marens_grids(), joined("Ann").open_tab("/grids/2"))
    takes(maren, 1)
    puts(maren, 1, 7)
    tab.click("Take out G-002")
    tab.type("Note", "The film is torn.")
    tab.click("Add note")
    expect tab.texts(css(".position h2")) == ["It's with you"]
    expect tab.texts(css(".sentence, .remark")) == [
      "Ann added a note to G-002", "The film is torn.", "Ann took G-002 out of A2",
      "Maren put G-002 in A2", "Maren registered G-002", "Lung",
    ]

    tab.visit("/grids/99")
    expect tab.is_visible("There's no grid with that number.")
    expect maren.send(Server.grids.add_note(99, "Hello")) fails e and e.kind is :not_found
  })
}

test "a corrected label leaves the old one in the history" with test_tabs {
  play(() => {
    tab = with_marens_grids().open_tab("/grids/2")
    tab.click("Correct the label")
    tab.type("Specimen", "Left lung")
    tab.click("Save")
    expect tab.texts(css("h1")) == ["G-002 Left lung"]
    expect tab.texts(css(".remark")) == ["From “Lung” to “Left lung”", "Lung"]

    tab.click("Correct the label")
    tab.click("Save")
    expect tab.count(css(".sentence")) == 3
  })
}

test "only whoever registered a grid, or a manager, can correct its label" with test_tabs {
  play(() => {
    (maren, ann, bo) = (with_marens_grids(), joined("Ann"), joined("Bo"))
    (skin, scalp) = (Label { specimen: "Skin" }, Label { specimen: "Scalp" })
    number = ann.send(Server.moves.register(none, skin))
    takes(bo, number)
    expect not bo.open_tab("/grids/6").is_visible("Correct the label")
    expect relabels(bo, number, skin, scalp) fails e and e.kind is :forbidden
    relabels(ann, number, skin, scalp)
    expect relabels(maren, number, skin, Label { specimen: "Hair" }) fails e
      and e.code == "changed_elsewhere"
    relabels(maren, number, scalp, skin)
  })
}

// ## Renaming a grid that's been found wrong

const only_a_manager =
  "G-002 has been found with the wrong specimen, so only a manager can change its specimen's name."

test "a member can't rename a grid that's been found wrong, but can change its preparation" {
  play(() => {
    (maren, ann) = after_the_swap()
    (lung, lines) = (Label { specimen: "Lung" }, line_count(ann))
    for (specimen, preparation) in [("Lung ", ""), ("Liver", ""), ("Liver", "Cu 200")] {
      expect relabels(ann, 2, lung, Label { specimen, preparation }) fails e
        and e.message == only_a_manager
    }

    expect line_count(ann) == lines
    corrects_preparation(ann, 2)
    corrects(ann, 3)
    expect line_count(ann) == lines + 2 and marks(ann) == ["suspect", "wrong specimen", "", ""]
    expect offers(maren, 1).size == 1
  })
}

test "nor can she from a form that she opened before the findings" with test_tabs {
  play(() => {
    (maren, ann) = with_anns_grids()
    tab = ann.open_tab("/grids/2")
    tab.click("Correct the label")
    tab.type("Specimen", "Lung ")
    reports(ann, 1)
    finds_swap(maren, 1)
    lines = line_count(ann)
    wait(20s)
    tab.click("Save")
    expect line_count(ann) == lines and marks(ann)[1] == "wrong specimen"
    expect tab.texts(css("dialog [role=alert]")) == [only_a_manager]
  })
}

test "after the clearing it still takes a manager, whose form says what a new name does"
    with test_tabs {
  play(() => {
    (maren, ann) = after_the_swap()
    maren.send(clearing(maren))
    if each(false, true) {
      kill()
      start([])
    }

    expect corrects(ann, 2) fails e and e.message == only_a_manager
    bench = ann.open_tab("/grids/2", browser: "bench")
    expect bench.has_text(css(".alert"), "Or a manager can change its specimen's name.")
    bench.click("Correct the label")
    expect bench.has_text(css("dialog .alert"), "Only a manager can change its specimen's name")

    office = maren.open_tab("/grids/2")
    office.click("Correct the label")
    expect office.has_text(css("dialog .alert"), "A new name will settle the finding")
    office.type("Specimen", "Liver")
    office.click("Save")
    expect marks(ann) == ["wrong specimen", "", "", ""]
    office.click("Correct the label")
    expect office.count(css(".alert")) == 0

    corrects(ann, 2)
    expect corrects(ann, 1) fails e and e.kind is :forbidden
  })
}

test "a member's new name doesn't keep a finding settled once what settled it is withdrawn" {
  play(() => {
    (maren, ann) = after_the_swap()
    reports(ann, 1)
    inspects(maren, 2, 2, :right)
    (renamer, mark) = each((0, "to inspect"), (1, "wrong specimen"))
    corrects([maren, ann][renamer], 2)
    maren.send(withdrawal(maren, 2, 2))
    expect marks(ann)[1] == mark
  })
}

fn renames(who: TestClient, number: Int, specimen: Title) {
  label = copy who.send(Server.grids.one(number)).card.label
  relabels(who, number, label, Label { ..label, specimen })
}

test "a manager's new name settles a finding for good, even if she undoes it and is demoted" {
  play(() => {
    ((maren, ann), (deputy, deputy_id)) = (after_the_swap(), invited("Di", :manager))
    renames(deputy, 2, "Liver")
    renames(deputy, 2, "Lung")
    maren.send(Server.people.set_role(deputy_id, :member))
    kill()
    start([])

    expect newest(maren).short_list.map(it => (it.card.number, it.standing.outcome))
      == [(2, :settled(:specimen_of(1)))]
    expect offers(maren, 1).is_empty()
    expect marks(ann) == ["suspect", "to inspect", "", ""]  // G-001's finding still names G-002.
  })
}

test "a member's new name settles nothing once she's a manager, but her next one does" {
  play(() => {
    (maren, ann) = after_the_swap()
    reports(ann, 1)
    inspects(maren, 2, 2, :right)
    renames(ann, 2, "Left lung")
    maren.send(Server.people.set_role(id_of(maren, "Ann"), :manager))
    maren.send(withdrawal(maren, 2, 2))
    kill()
    start([])

    expect marks(ann)[1] == "wrong specimen"
    renames(ann, 2, "Liver")
    expect marks(ann)[1] == "to inspect"
  })
}

test "a grid ends up marked if a member's new name and a finding of wrong are sent at once" {
  play(() => {
    (maren, ann) = with_anns_grids()
    reports(ann, 1)
    renaming =
      Server.grids.relabel(2, Edit.of(Label { specimen: "Lung" }, Label { specimen: "Lung " }))
    statuses = race([ann.new_call(renaming), maren.new_call(inspection(maren, 1, 2, :wrong))])
    expect statuses[1] == 200 and marks(ann)[1] == "wrong specimen"
    renamed_first = ann.send(Server.grids.one(2)).happenings[1].deed == "relabeled G-002"
    expect statuses[0] == if renamed_first { 200 } else { 403 }
  })
}

import test_tabs { css }
import server/scenarios
import ./doubts
import ./helpers { add_box, joined, manager }
import ./main { play }

with scenarios

test "the manager loads the sample, which has one tangle to unpick" with test_tabs {
  play(() => {
    tab = manager().open_tab("/")
    tab.click("Load the sample")
    tab.click("Load it")
    expect tab.has_text(css("figcaption"), "12 of 24")

    [tangle] = manager().send(Server.doubts.open()).doubts else panic("there should be one")
    expect tangle.suspect == 5
    expect tangle.short_list == [6, 9, 14, 20]
  })
}

test "a member can't load the sample, and nor can the manager once there's a box" with test_tabs {
  play(() => {
    (maren, ann) = (manager(), joined("Ann"))
    expect not ann.open_tab("/").is_visible("Load the sample")
    expect ann.send(Server.sample.load()) fails e and e.kind is :forbidden
    add_box(maren, "Z")
    expect maren.send(Server.sample.load()) fails e and e.message.contains("an empty register")
  })
}

test "the diary is in order" {
  diary = sample_data.diary
  for i in 1..diary.size { expect diary[i].0 < diary[i - 1].0 }
}

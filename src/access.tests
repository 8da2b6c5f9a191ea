import calls { Edit, Seen }
import server/access_test { Customer }
import server/scenarios { anonymous, TestClient }
import server/two_worlds
import ../share/texts { Label }
import ./account { joined, manager }
import ./boxes { add_box }
import ./doubts { Progress }
import ./main { play }
import ./moves { puts, slot, takes }
import ./people { invited }
import ./sample { with_sample }
import ./grids

// This fails if a member can use what's only for managers, or if someone who has signed out or left
// can use anything. It finds each export by itself. The register is meant to be shared.
test "each route keeps users apart" with scenarios {
  set_time_limit(5m)
  access_test.run(play_with_sample, set_up_users, [
    :shared("/_calls/account/join"),
    :shared("/_calls/reset/*"),
    :shared("/_calls/boxes/*"),
    :shared("/_calls/doubts/*"),
    :shared("/_calls/evidence/*"),
    :shared("/_calls/grids/*"),
    :shared("/_calls/history/*"),
    :shared("/_calls/moves/*"),
    // This works only on an empty register. sample.tests checks who may call it.
    :untested("POST /_calls/sample/load"),
  ])
}

// The test above lets a `:shared` route send anything. This one plays a scene twice, changing only
// a secret, and fails if any route then sends an outsider something different.
test "only a manager can tell what a member's email address is" with scenarios {
  set_time_limit(5m)
  two_worlds.run(play, worlds => {
    (maren, (bo, _)) = (manager(), invited("bo"))
    _ = worlds.secretly_either(
      owner: maren,
      outsiders: [bo, anonymous()],
      () => maren.post_call(Server.people.invite("Ann", "ann@example.com", :member)),
      () => maren.post_call(Server.people.invite("Ann", "amy@example.com", :member)),
    )

    _ = with_sample()
    try_the_rest(bo)
  })
}

// two_worlds can't make up arguments for these calls.
fn try_the_rest(member: TestClient) {
  (skin, scalp) = (Label { specimen: "Skin" }, Label { specimen: "Scalp" })
  number = member.send(Server.moves.register(slot(22), skin))
  _ = member.send(Server.grids.relabel(number, Edit.of(skin, scalp)))
  takes(member, number)
  puts(member, number, 23)

  progress = Seen.of(Progress { number: 2, findings: [] })
  expect member.send(Server.doubts.clear(progress, "Fine")) fails _
  expect member.send(Server.sample.load()) fails _
  expect add_box(member, "Z") fails _
}

const only_for_managers: List<Text> = [
  "/_calls/boxes/add",
  "/_calls/boxes/describe",
  "/_calls/doubts/clear",
  "/_calls/doubts/inspect",
  "/_calls/people/*",
]

fn play_with_sample(scene: fn()) {
  play(() => {
    _ = with_sample()
    scene()
  })
}

// This is called for each of two users, on one server. If the test can't make an export work, it
// prints a line to add here, and a release waits for that.
fn set_up_users(name: Str) -> Customer {
  (user, signed_out, maren) = (joined(name), joined("old-{name}"), manager())
  expect signed_out.post("/_calls/sign_out", "").status() == 204
  (leaver, leaver_id) = invited("left-{name}", :manager)
  add_box(maren, if name == access_test.names[0] { "Y" } else { "Z" })
  Customer {
    people: [user],
    staff: [copy maren],
    staff_only: only_for_managers,
    refused: [
      (signed_out, "/_calls/* except /_calls/account/join /_calls/account/sign_in /_calls/reset/*"),
    ],
    leavers: [(leaver, maren.new_call(Server.people.set_disabled(leaver_id, true)))],
  }
}

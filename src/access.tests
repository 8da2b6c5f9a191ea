import server/access_test { Customer }
import server/scenarios { anonymous }
import server/two_worlds
import ../share/layouts { BoxCode }
import ./account { joined, manager }
import ./boxes { add_box }
import ./main { play }
import ./people { invited }

// This fails if a member can use what's only for managers, or if someone who has signed out or left
// can use anything. It finds each export by itself. The register is meant to be shared.
test "each route keeps users apart" with scenarios {
  set_time_limit(5m)
  access_test.run(play, set_up_users, [
    :shared("/_calls/account/join"),
    :shared("/_calls/reset/*"),
    :shared("/_calls/boxes/*"),
    :shared("/_calls/doubts/*"),
    :shared("/_calls/evidence/*"),
    :shared("/_calls/grids/*"),
    :shared("/_calls/history/*"),
    :shared("/_calls/moves/*"),
  ])
}

// The test above lets a `:shared` route send anything. This one plays a scene twice, changing only
// a secret, and fails if any route then sends an outsider something different.
test "only a manager can tell what a member's email address is" with scenarios {
  set_time_limit(5m)
  two_worlds.run(play, worlds => {
    (maren, (bo, _)) = (manager(), invited("bo"))
    _ = worlds.secretly_either(
      owner: maren,
      outsiders: [bo, anonymous()],
      () => maren.post_call(Server.people.invite("Ann", "ann@example.com", :member)),
      () => maren.post_call(Server.people.invite("Ann", "amy@example.com", :member)),
    )

    expect add_box(bo, "A") fails _
  })
}

// This is called for each of two users, on one server. If the test can't make an export work, it
// prints a line to add here, and a release waits for that.
fn set_up_users(name: Str) -> Customer {
  (user, signed_out, maren) = (joined(name), joined("old-{name}"), manager())
  expect signed_out.post("/_calls/sign_out", "").status() == 204
  add_box(maren, box_of(name))
  (leaver, leaver_id) = invited("left-{name}", :manager)
  Customer {
    people: [user],
    staff: [copy maren],
    staff_only: ["/_calls/people/*", "/_calls/boxes/add", "/_calls/boxes/describe"],
    refused: [(signed_out, "/_calls/account/me")],
    leavers: [(leaver, maren.new_call(Server.people.set_disabled(leaver_id, true)))],
  }
}

fn box_of(name: Str) -> BoxCode {
  if name == access_test.names[0] { "A" } else { "B" }
}

import calls { Edit, Seen }
import extra/data_table { Query }
import server/access_test { Customer }
import server/scenarios { anonymous, checkpoint, Reply, TestClient }
import server/two_worlds
import ../share/texts { Label }
import ./doubts
import ./evidence
import ./grids
import ./helpers {
  add_box, invited, joined, mailed_code, manager, puts, signed_in, slot, takes, throws, with_sample,
  withdrawal,
}
import ./history
import ./main { play }
import ./moves
import ./people
import ./reset
import ./sample
import ./standings { Progress }

// This fails if a member can use what's only for managers, or if someone who has signed out or left
// can use anything. It finds each export by itself. The register is meant to be shared.
test "each route keeps users apart" with scenarios {
  set_time_limit(5m)
  access_test.run(play_with_sample, set_up_users, [
    :shared("/_calls/account/join"),
    :shared("/_calls/reset/*"),
    :shared("/_calls/boxes/*"),
    :shared("/_calls/doubts/*"),
    :shared("/_calls/evidence/*"),
    :shared("/_calls/grids/*"),
    :shared("/_calls/history/*"),
    :shared("/_calls/moves/*"),
    :shared("/_calls/rings/*"),
    // This works only on an empty register. sample.tests checks who may call it.
    :untested("POST /_calls/sample/load"),
  ])
}

// The test above lets a `:shared` route send anything. This one plays a scene twice, changing only
// a secret, and fails if any route then sends an outsider something different.
test "only a manager can tell what a member's email address is" with scenarios {
  set_time_limit(5m)
  two_worlds.run(play, worlds => {
    (maren, (bo, _)) = (manager(), invited("bo"))
    _ = worlds.secretly_either(
      owner: maren,
      outsiders: [bo, anonymous()],
      () => maren.post_call(Server.people.invite("Ann", "ann@example.com", :member)),
      () => maren.post_call(Server.people.invite("Ann", "amy@example.com", :member)),
    )

    _ = with_sample()
    try_the_rest(bo)
  })
}

// The same, once she has joined and used the register. two_worlds would send Bo her own sign-in,
// password and all, so that route is left to the test above.
test "a member's email address doesn't show through what she does" with scenarios {
  set_time_limit(5m)
  two_worlds.run(
    play,
    worlds => {
      (maren, (bo, _)) = (with_sample(), invited("bo"))
      _ = worlds.secretly_either(
        owner: maren,
        outsiders: [bo, anonymous()],
        () => ann_joins_and_works(maren, "ann"),
        () => ann_joins_and_works(maren, "amy"),
      )

      look_for_her_address(bo)
      try_the_rest(bo)
    },
    except: ["POST /_calls/account/sign_in"],
  )
}

// She leaves her name on a grid, a slot's history and a doubt, where an address could leak with it.
fn ann_joins_and_works(maren: TestClient, mailbox: Str) -> Reply {
  since = checkpoint()
  invitation = maren.post_call(Server.people.invite("Ann", "{mailbox}@example.com", :member))
  anonymous().send(Server.reset.set_password(mailed_code(mailbox, since), "a-password"))
  ann = signed_in(mailbox)
  takes(ann, 1)
  expect ann.send(Server.doubts.raise(1, "Odd")) == 3
  invitation
}

// These have too many inputs for two_worlds to try every combination, or are refusals that name
// her.
fn look_for_her_address(member: TestClient) {
  expect member.send(Server.history.of_slot(slot(1))).happenings[0].by == "Ann"
  expect member.send(Server.evidence.of_doubt(3, 0)).charts[0].spells[0].holder == "Ann"
  for search in ["", "ann@", "amy@"] {
    _ = member.send(Server.history.search(none, Query { search }))
    _ = member.send(Server.history.search(slot(1), Query { search }))
  }

  member.send(Server.doubts.widen(2, 1))
  expect puts(member, 1, 1) fails e and e.message.contains("with Ann")
}

// two_worlds can't make up arguments for these calls.
fn try_the_rest(member: TestClient) {
  (skin, scalp) = (Label { specimen: "Skin" }, Label { specimen: "Scalp" })
  number = member.send(Server.moves.register(slot(22), skin))
  _ = member.send(Server.grids.relabel(number, Edit.of(skin, scalp)))
  takes(member, number)
  puts(member, number, 23)
  takes(member, number)
  throws(member, number)

  progress = Seen.of(Progress { number: 2, findings: [] })
  expect member.send(Server.doubts.clear(progress, "Fine")) fails _
  expect member.send(withdrawal(member, 1, 17)) fails e and e.kind is :forbidden
  expect member.send(Server.sample.load()) fails _
  expect add_box(member, "Z") fails _
}

const only_for_managers: List<Text> = [
  "/_calls/boxes/add",
  "/_calls/boxes/describe",
  "/_calls/doubts/clear",
  "/_calls/doubts/inspect",
  "/_calls/doubts/withdraw",
  "/_calls/people/*",
  "/_calls/rings/put_right",
]

fn play_with_sample(scene: fn()) {
  play(() => {
    _ = with_sample()
    scene()
  })
}

// This is called for each of two users, on one server. If the test can't make an export work, it
// prints a line to add here, and a release waits for that.
fn set_up_users(name: Str) -> Customer {
  (user, signed_out, maren) = (joined(name), joined("old-{name}"), manager())
  expect signed_out.post("/_calls/sign_out", "").status() == 204
  (leaver, leaver_id) = invited("left-{name}", :manager)
  add_box(maren, if name == access_test.names[0] { "Y" } else { "Z" })
  Customer {
    people: [user],
    staff: [copy maren],
    staff_only: only_for_managers,
    refused: [
      (signed_out, "/_calls/* except /_calls/account/join /_calls/account/sign_in /_calls/reset/*"),
    ],
    leavers: [(leaver, maren.new_call(Server.people.set_disabled(leaver_id, true)))],
  }
}

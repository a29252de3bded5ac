import server/access_test { Customer }
import server/scenarios { TestClient, anonymous }
import server/two_worlds
import ./account { joined, signed_in }
import ./helpers { first_score, locking_call, open_round }
import ./main { play }
import ./people { id_of, invited }
import ./proposals { Content }
import ./rounds { Details }
import ./panel
import ./ties

// This fails if a user can see or change what's another's, or use what's only for staff. It finds
// each export by itself, so it covers those that are added later.
test "each route keeps users apart" with scenarios {
  set_time_limit(5m)
  access_test.run(play, set_up_users, [
    :shared("/_calls/account/join"),
    :shared("/_calls/reset/*"),
  ])
}

// The test above lets a `:shared` route send anything. This one plays a scene twice, changing only
// a secret, and fails if any route then sends an outsider something different.
test "only curators can tell what a member's email address is" with scenarios {
  set_time_limit(5m)
  two_worlds.run(play, worlds => {
    (admin, (bo, _)) = (signed_in("admin"), invited("bo"))
    _ = worlds.secretly_either(
      owner: admin,
      outsiders: [bo, anonymous()],
      () => admin.post_call(Server.people.invite("Ann", "ann@example.com", :reviewer)),
      () => admin.post_call(Server.people.invite("Ann", "amy@example.com", :reviewer)),
    )
  })
}

test "before the lock, nobody else can tell what a reviewer gave, not even the curator"
    with scenarios {
  set_time_limit(5m)
  two_worlds.run(play, worlds => {
    cast = open_round(1, 2)
    _ = worlds.secretly_either(
      owner: cast.ann,
      outsiders: [cast.bo, cast.curator],
      () => cast.ann.post_call(first_score(cast.id, 1, 2, "Hopeless")),
      () => cast.ann.post_call(first_score(cast.id, 1, 9, "Splendid")),
    )
  })
}

test "after the lock, someone with a tie can't tell who gave which score, or what they wrote"
    with scenarios {
  set_time_limit(5m)
  two_worlds.run(play, worlds => {
    (cast, (cy, cy_id)) = (open_round(1, 1), invited("cy"))
    cast.curator.send(Server.panel.seat(cast.id, [cy_id]))
    cy.send(Server.ties.declare(cast.id, 1, "My own lab"))
    _ = worlds.secretly_either(
      owner: cast.ann,
      outsiders: [cy],
      () => {
        _ = cast.bo.send(first_score(cast.id, 1, 9))
        cast.ann.post_call(first_score(cast.id, 1, 2, "Hopeless"))
      },
      () => {
        _ = cast.bo.send(first_score(cast.id, 1, 2))
        cast.ann.post_call(first_score(cast.id, 1, 9, "Splendid"))
      },
    )

    cast.curator.send(locking_call(cast))
  })
}

// List what a lower role may use after `except`, so that a route that's added later is refused too.
const only_for_curators = """
  /_calls/people/* /_calls/rounds/* /_calls/proposals/* /_calls/panel/* /_calls/ties/record
  /_calls/locking/lock /_calls/decision/draw
  except /_calls/rounds/list /_calls/rounds/one /_calls/proposals/list /_calls/proposals/one
  /_calls/panel/list
  """

const only_for_admins = """
  /_calls/people/* except /_calls/people/list /_calls/people/invite /_calls/people/withdraw
  /_calls/people/set_disabled
  """

// This is called for each of two users, on one server. If the test can't make an export work, it
// prints a line to add here, and a release waits for that.
fn set_up_users(name: Str) -> Customer {
  (user, signed_out, admin) = (joined(name), joined("old-{name}"), signed_in("admin"))
  expect signed_out.post("/_calls/sign_out", "").status() == 204
  ((clerk, _), (leaver, leaver_id)) =
    (invited("clerk-{name}", :curator), invited("left-{name}", :curator))
  _ = set_up_round(admin, name, [id_of(admin, name), leaver_id])
  Customer {
    people: [user],
    staff: [copy admin, copy clerk],  // They may see every user's data.
    staff_only: [only_for_curators],
    refused: [(signed_out, "/_calls/account/my_name"), (clerk, only_for_admins)],
    leavers: [(leaver, admin.new_call(Server.people.set_disabled(leaver_id, true)))],
  }
}

// Its texts have `name` in them, which is how the test knows a leak.
fn set_up_round(curator: TestClient, name: Str, reviewers: List<Text>) -> Text {
  id = curator.send(Server.rounds.start(Details { title: "{name}'s round", grains: 1 }))
  curator.send(Server.panel.seat(id, reviewers))
  for _ in 0..2 {
    content = Content { title: "{name}'s proposal", laboratory: "{name}'s laboratory" }
    _ = curator.send(Server.proposals.add(id, content))
  }

  id
}

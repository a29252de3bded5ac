// Who can see and do what, whichever export they call.
import calls { Edit, Seen }
import json
import server/access_test { Customer }
import server/scenarios { TestClient, anonymous }
import server/two_worlds
import ./account { joined, signed_in }
import ./decision
import ./figures
import ./helpers {
  Cast, another_round, close_round, content, first_score, locking_call, open_round, opening_call,
  second_score,
}
import ./history
import ./locking { Readiness }
import ./main { play }
import ./panel
import ./people { id_of, invited }
import ./proposals { Content }
import ./rounds { Details }
import ./scoring
import ./second_look
import ./state { Assessment }
import ./ties

// ## Secrets

// The status of each call that `probe` makes. Any that a test doesn't name has to be forbidden.
data Statuses {
  change_score: Int = 403,
  give_score: Int = 403,
  seat: Int = 403,
  stale_lock: Int = 403,
  lock: Int = 403,
  draw: Int = 403,
  set_aside: Int = 403,
  change_second_score: Int = 403,
}

const all_forbidden = Statuses {}

// A reviewer who hasn't scored proposal 1 can give it a score, but has none to change.
const as_reviewer = Statuses { change_score: 400, give_score: 200 }

// The curator can seat someone, but the round isn't ready to lock.
const as_curator = Statuses { seat: 200, stale_lock: 400, lock: 400, draw: 400, set_aside: 400 }

const as_visitor = Statuses {
  change_score: 401,
  give_score: 401,
  seat: 401,
  stale_lock: 401,
  lock: 401,
  draw: 401,
  set_aside: 401,
  change_second_score: 401,
}

// Makes the calls whose arguments two_worlds can't make up. They guess that Ann found proposal 1
// hopeless, which is right in just one of the worlds.
fn probe(cast: Cast, outsider: TestClient, newcomer_id: Str) -> Statuses {
  (id, guess) = (cast.id, Assessment { score: 2, note: "Hopeless" })
  stale = Readiness { ..cast.curator.send(Server.locking.readiness(id)), grains: 99 }
  change = Edit<Assessment?>.of(guess, guess)
  Statuses {
    change_score: outsider.post_call(Server.scoring.give(id, 1, Seen.of(1), change)).status(),
    give_score: outsider.post_call(first_score(id, 1, guess.score, guess.note)).status(),
    seat: outsider.post_call(Server.panel.seat(id, [cast.ann_id, newcomer_id])).status(),
    stale_lock: outsider.post_call(Server.locking.lock(id, Seen.of(stale))).status(),
    lock: outsider.post_call(locking_call(cast)).status(),
    draw: outsider.post_call(Server.decision.draw(id)).status(),
    set_aside: outsider.post_call(Server.rounds.set_aside(id, "A guess")).status(),
    change_second_score: outsider.post_call(Server.second_look.give(id, 1, Seen.of(3), change))
      .status(),
  }
}

// The test of every route lets a `:shared` one send anything. This one plays a scene twice,
// changing only a secret, and fails if any route then sends an outsider something different.
test "only curators can tell what a member's email address is" with scenarios {
  set_time_limit(5m)
  two_worlds.run(play, worlds => {
    cast = open_round(1, 2)
    admin = cast.curator
    _ = worlds.secretly_either(
      owner: admin,
      outsiders: [cast.bo, anonymous()],
      () => admin.post_call(Server.people.invite("Cy", "cy@example.com", :reviewer)),
      () => admin.post_call(Server.people.invite("Cy", "cyd@example.com", :reviewer)),
    )

    cy_id =
      admin.send(Server.people.list()).first_where(person => person.name == "Cy")?.id else never
    admin.send(Server.panel.seat(cast.id, [cy_id]))
    expect probe(cast, cast.bo, cy_id) == as_reviewer
    expect probe(cast, anonymous(), cy_id) == as_visitor
  })
}

test "before the lock, nobody else can tell what a reviewer gave, not even the curator"
    with scenarios {
  set_time_limit(5m)
  two_worlds.run(play, worlds => {
    (locked, (_, cy_id)) = (close_round(), invited("cy"))
    cast = another_round(locked, 1, 2)
    _ = worlds.secretly_either(
      owner: cast.ann,
      outsiders: [cast.bo, cast.curator],
      () => cast.ann.post_call(first_score(cast.id, 1, 2, "Hopeless")),
      () => cast.ann.post_call(first_score(cast.id, 1, 9, "Splendid")),
    )

    // The curator goes first, since Bo's score would hide Ann's. Proposal 2 never gets one, so the
    // lock is refused.
    expect probe(cast, cast.curator, cy_id) == as_curator
    expect probe(cast, cast.bo, cy_id) == as_reviewer
    cast.curator.send(Server.decision.draw(locked.id))
    expect cast.bo.send(Server.ties.record(cast.id, 1, cast.ann_id, "A guess")) fails _
    cast.curator.send(Server.ties.record(cast.id, 2, cast.ann_id, "Co-author"))
  })
}

test "a second look shows a first score only to those who scored that disputed proposal"
    with scenarios {
  set_time_limit(5m)
  two_worlds.run(play, worlds => {
    (locked, (cy, cy_id)) = (close_round(), invited("cy"))
    cast = another_round(locked, 1, 3)
    cast.curator.send(Server.panel.seat(cast.id, [cy_id]))
    for number in [1, 3] { _ = cy.send(first_score(cast.id, number, 5)) }
    _ = cast.bo.send(first_score(cast.id, 2, 5))

    // Proposal 1 is disputed in both worlds, and Bo hasn't scored it. Proposal 2 is in neither.
    _ = worlds.secretly_either(
      owner: cast.ann,
      outsiders: [cast.bo, cast.curator],
      () => {
        _ = cast.ann.send(first_score(cast.id, 2, 4, "Thin"))
        cast.ann.post_call(first_score(cast.id, 1, 2, "Hopeless"))
      },
      () => {
        _ = cast.ann.send(first_score(cast.id, 2, 6, "Fair"))
        cast.ann.post_call(first_score(cast.id, 1, 9, "Splendid"))
      },
    )

    // Proposal 3 loses its only score, so the lock is refused.
    cast.curator.send(opening_call(cast))
    for id in [cy_id, cast.bo_id] { cast.curator.send(Server.ties.record(cast.id, 3, id, "Kin")) }
    expect probe(cast, cast.curator, cy_id) == as_curator
    expect probe(cast, cast.bo, cy_id) == all_forbidden
    cast.curator.send(Server.decision.draw(locked.id))
  })
}

test "another scorer can't tell who gave which first score, or anyone's second score"
    with scenarios {
  set_time_limit(5m)
  two_worlds.run(play, worlds => {
    (locked, (cy, cy_id)) = (close_round(), invited("cy"))
    cast = another_round(locked, 1, 2)
    cast.curator.send(Server.panel.seat(cast.id, [cy_id]))
    for number in 1..=2 { _ = cy.send(first_score(cast.id, number, 5)) }
    _ = worlds.secretly_either(
      owner: cast.ann,
      outsiders: [cy, cast.curator],
      () => disagree(cast, low: cast.ann, high: cast.bo, second: Assessment {
        score: 3,
        note: "No",
      }),
      () => disagree(cast, low: cast.bo, high: cast.ann, second: Assessment {
        score: 8,
        note: "Yes",
      }),
    )

    guess = Assessment { score: 3, note: "No" }
    _ = cy.send(second_score(cy, cast.id, 1, guess.score, guess.note))
    cy.send(Server.second_look.clear(cast.id, 1, Seen.of(guess)))

    // Proposal 2 loses its only score, so the lock is refused.
    cast.curator.send(Server.ties.record(cast.id, 2, cy_id, "Kin"))
    expect probe(cast, cast.curator, cy_id) == as_curator
    expect probe(cast, cy, cy_id) == Statuses { change_second_score: 400 }
    cast.curator.send(Server.decision.draw(locked.id))
  })
}

// Two reviewers disagree on proposal 1, and Ann then gives it a second score.
fn disagree(cast: Cast, low: TestClient, high: TestClient, second: Assessment) -> scenarios.Reply {
  _ = low.send(first_score(cast.id, 1, 2, "Hopeless"))
  _ = high.send(first_score(cast.id, 1, 9, "Splendid"))
  cast.curator.send(opening_call(cast))
  cast.ann.post_call(second_score(cast.ann, cast.id, 1, second.score, second.note))
}

test "after the lock, someone with a tie can't tell who gave which score, or what they wrote"
    with scenarios {
  set_time_limit(5m)
  two_worlds.run(play, worlds => {
    (cast, (cy, cy_id)) = (open_round(1, 1), invited("cy"))
    cast.curator.send(Server.panel.seat(cast.id, [cy_id]))
    cy.send(Server.ties.declare(cast.id, 1, "My own lab"))
    _ = worlds.secretly_either(
      owner: cast.ann,
      outsiders: [cy],
      () => {
        _ = cast.bo.send(first_score(cast.id, 1, 9))
        cast.ann.post_call(first_score(cast.id, 1, 2, "Hopeless"))
      },
      () => {
        _ = cast.bo.send(first_score(cast.id, 1, 2))
        cast.ann.post_call(first_score(cast.id, 1, 9, "Splendid"))
      },
    )

    cast.curator.send(locking_call(cast))
    expect probe(cast, cy, cast.bo_id) == all_forbidden
  })
}

// The test of every route knows a leak by a name, and a round's readiness has only numbers. This
// one would notice any number that depended on another round.
test "a reviewer can't tell that there's another round, or anything in it" with scenarios {
  set_time_limit(5m)
  two_worlds.run(play, worlds => {
    (cast, (cy, cy_id)) = (open_round(1, 2), invited("cy"))
    started = worlds.secretly(owner: cy, outsiders: [cast.bo], () => {
      reply = cast.curator.post_call(Server.rounds.start(Details { title: "Bennu", grains: 1 }))
      id = cast.curator.send(Server.rounds.list())[0].id
      cast.curator.send(Server.panel.seat(id, [cy_id, cast.ann_id]))
      for number in 1..=3 {
        _ = cast.curator.send(Server.proposals.add(id, content("Ice")))
        _ = cy.send(first_score(id, number, 5))
        cast.ann.send(Server.ties.declare(id, number, "Co-author"))
      }

      cast.curator.send(locking_call(Cast { ..cast, id }))
      cast.curator.send(Server.decision.draw(id))
      reply
    })

    hidden_id = json.decode<Text>(started.body)
    expect cast.bo.send(Server.locking.readiness(hidden_id)) fails e and e.kind is :not_found
    expect cast.bo.send(Server.locking.readiness(cast.id)).unscored == [1, 2]
    expect probe(cast, cast.bo, cy_id) == as_reviewer
  })
}

test "a stranger is answered as if the round didn't exist" with scenarios {
  play(() => {
    (cast, stranger) = (close_round(), joined("mal"))
    id = each(cast.id, "no-such-round")
    (details, salts) = (cast.ann.send(Server.rounds.one(cast.id)).details, content("Salts"))
    readiness = cast.ann.send(Server.locking.readiness(cast.id))
    replies = [
      stranger.post_call(Server.rounds.one(id)),
      stranger.post_call(Server.rounds.update(id, Edit.of(details, details))),
      stranger.post_call(Server.rounds.delete(id, Seen.of(details))),
      stranger.post_call(Server.rounds.set_aside(id, "None")),
      stranger.post_call(Server.proposals.list(id)),
      stranger.post_call(Server.proposals.one(id, 1)),
      stranger.post_call(Server.proposals.add(id, salts)),
      stranger.post_call(Server.proposals.update(id, 1, Edit.of(salts, salts))),
      stranger.post_call(Server.proposals.withdraw(id, 1, Seen.of(1))),
      stranger.post_call(Server.panel.list(id)),
      stranger.post_call(Server.panel.seat(id, [cast.bo_id])),
      stranger.post_call(Server.panel.unseat(id, cast.bo_id, Seen.of(6))),
      stranger.post_call(first_score(id, 1, 5)),
      stranger.post_call(Server.scoring.unsealed(id, 1)),
      stranger.post_call(Server.ties.list(id, 6)),
      stranger.post_call(Server.ties.of_round(id)),
      stranger.post_call(Server.ties.declare(id, 1, "None")),
      stranger.post_call(Server.ties.record(id, 1, cast.bo_id, "None")),
      stranger.post_call(Server.ties.remove(id, 6, cast.ann_id, Seen.of("Co-author"))),
      stranger.post_call(Server.second_look.open(id, Seen.of(0))),
      stranger.post_call(Server.second_look.dispute(id, 1)),
      stranger.post_call(Server.second_look.give(id, 1, Seen.of(2), Edit.of(none, none))),
      stranger.post_call(Server.second_look.clear(id, 1, Seen.of(Assessment { score: 2 }))),
      stranger.post_call(Server.locking.readiness(id)),
      stranger.post_call(Server.locking.lock(id, Seen.of(readiness))),
      stranger.post_call(Server.decision.one(id)),
      stranger.post_call(Server.decision.draw(id)),
      stranger.post_call(Server.figures.of_panel(id)),
      stranger.post_call(Server.history.list(id)),
    ]

    expect replies.all(reply => reply.status() == 404 and reply.contains("There's no such round"))
    expect stranger.send(Server.rounds.list()).is_empty()
  })
}

// ## Every route

// This fails if a user can see or change what's another's, or use what's only for staff. It finds
// each export by itself, so it covers those that are added later.
test "each route keeps users apart" with scenarios {
  set_time_limit(5m)
  access_test.run(play, set_up_users, [
    :shared("/_calls/account/join"),
    :shared("/_calls/reset/*"),
  ])
}

// List what a lower role may use after `except`, so that a route that's added later is refused too.
const only_for_curators = """
  /_calls/people/* /_calls/rounds/* /_calls/proposals/* /_calls/panel/* /_calls/ties/record
  /_calls/second_look/open /_calls/locking/lock /_calls/decision/draw
  except /_calls/rounds/list /_calls/rounds/one /_calls/proposals/list /_calls/proposals/one
  /_calls/panel/list
  """

const only_for_admins = """
  /_calls/people/* except /_calls/people/list /_calls/people/invite /_calls/people/withdraw
  /_calls/people/set_disabled
  """

// This is called for each of two users, on one server. If the test can't make an export work, it
// prints a line to add here, and a release waits for that.
fn set_up_users(name: Str) -> Customer {
  (user, signed_out, admin) = (joined(name), joined("old-{name}"), signed_in("admin"))
  expect signed_out.post("/_calls/sign_out", "").status() == 204
  ((clerk, _), (leaver, leaver_id)) =
    (invited("clerk-{name}", :curator), invited("left-{name}", :curator))
  set_up_rounds(admin, user, name, [id_of(admin, name), leaver_id])
  Customer {
    people: [user],
    staff: [copy admin, copy clerk],  // They may see every user's data.
    staff_only: [only_for_curators],
    refused: [(signed_out, "/_calls/account/my_name"), (clerk, only_for_admins)],
    leavers: [(leaver, admin.new_call(Server.people.set_disabled(leaver_id, true)))],
  }
}

// One round is drawn and set aside, and another is left open. Their texts have `name` in them,
// which is how the test knows a leak. The reviewer's id comes first in `panel_ids`.
fn set_up_rounds(curator: TestClient, reviewer: TestClient, name: Str, panel_ids: List<Text>) {
  mistake = Details { title: "{name}'s mistake", grains: 1 }
  curator.send(Server.rounds.delete(curator.send(Server.rounds.start(mistake)), Seen.of(mistake)))

  first = Content { title: "{name}'s proposal", laboratory: "{name}'s laboratory" }
  for is_drawn in [true, false] {
    id = curator.send(Server.rounds.start(Details { title: "{name}'s round", grains: 1 }))
    curator.send(Server.panel.seat(id, panel_ids))
    for number in 1..=2 {
      _ = curator.send(Server.proposals.add(id, first))
      _ = reviewer.send(first_score(id, number, 5, "{name}'s note"))
      curator.send(Server.ties.record(id, number, panel_ids[1], "{name}'s colleague"))
    }

    revised = Content { ..first, summary: "{name}'s summary" }
    _ = curator.send(Server.proposals.update(id, 2, Edit.of(first, revised)))
    if is_drawn {
      take_second_look(curator, reviewer, name, id)
      curator.send(Server.locking.lock(id, Seen.of(curator.send(Server.locking.readiness(id)))))
      curator.send(Server.decision.draw(id))
      curator.send(Server.rounds.set_aside(id, "{name}'s late tie"))
    } else {
      details = curator.send(Server.rounds.one(id)).details
      _ = curator.send(Server.rounds.update(id, Edit.of(details, Details { ..details, grains: 2 })))
      for number in 1..=2 {
        reviewer.send(Server.ties.declare(id, number, "{name}'s tie"))
      }

      reviewer.send(Server.ties.remove(id, 2, panel_ids[0], Seen.of("{name}'s tie")))
    }
  }
}

// Another reviewer disputes both proposals, and the first is left with a second score.
fn take_second_look(curator: TestClient, reviewer: TestClient, name: Str, id: Str) {
  (peer, peer_id) = invited("peer-{name}")
  curator.send(Server.panel.seat(id, [peer_id]))
  for number in 1..=2 {
    revision = Seen.of(peer.send(Server.proposals.one(id, number)).revision)
    _ = peer.send(Server.scoring.give(id, number, revision, Edit.of(none, Assessment { score: 9 })))
  }

  curator.send(Server.second_look.open(id, Seen.of(0)))
  for number in 1..=2 {
    saved = reviewer.send(second_score(reviewer, id, number, 6, "{name}'s second note")) else never
    if number == 2 {
      reviewer.send(Server.second_look.clear(id, number, Seen.of(saved)))
    }
  }
}

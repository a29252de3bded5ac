// Who runs a round. Cy is a curator who has left its panel, with a tie or during its second look.
import calls { Edit, Seen }
import test_tabs { css }
import server/scenarios { Reply, TestClient, kill, start }
import ../share/outcomes { Outcome }
import ./decision
import ./helpers {
  Cast, another_round, decision_of, lock_and_read, locking_call, open_round, opening_call,
  score_all,
}
import ./main { play }
import ./panel
import ./people { id_of, invited }
import ./proposals
import ./rounds { Details }
import ./state { Side }
import ./ties

data WithCy { cast: Cast, cy: TestClient, cy_id: Text }

// Two proposals for one grain, and a panel of Ann, Bo and Cy.
fn round_with_cy() -> WithCy {
  (cast, (cy, cy_id)) = (open_round(1, 2), invited("cy", :curator))
  cast.curator.send(Server.panel.seat(cast.id, [cy_id]))
  WithCy { cast, cy, cy_id }
}

// Cy has left the panel with a tie to proposal 1, and there are no scores.
fn tied_round(entered_by: Side) -> WithCy {
  WithCy { cast, cy, cy_id } = round_with_cy()
  match entered_by {
    :reviewer => cy.send(Server.ties.declare(cast.id, 1, "My own lab"))
    :curator => cast.curator.send(Server.ties.record(cast.id, 1, cy_id, "My own lab"))
  }

  cast.curator.send(Server.panel.unseat(cast.id, cy_id, Seen.of(0)))
  WithCy { cast, cy, cy_id }
}

// Ann, Bo and Cy give proposal 1 a 9, a 4 and a 9, and proposal 2 a 6 each.
fn scored_round() -> WithCy {
  WithCy { cast, cy, cy_id } = round_with_cy()
  score_all(cast.ann, cast.id, [9, 6])
  score_all(cast.bo, cast.id, [4, 6])
  score_all(cy, cast.id, [9, 6])
  WithCy { cast, cy, cy_id }
}

// The same, once Cy has been taken off the panel in its second look.
fn barred_round() -> WithCy {
  WithCy { cast, cy, cy_id } = scored_round()
  cast.curator.send(opening_call(cast))
  cast.curator.send(Server.panel.unseat(cast.id, cy_id, Seen.of(2)))
  WithCy { cast, cy, cy_id }
}

// Why Cy can't run the round, and how a refusal and a screen say so.
table Cause | refusal: Str             | notice: Str {
  tie       | "You have a tie"         | "You have a tie to one of"
  bar       | "during its second look" | "You sat on this round's panel during its second"
}

fn is_refused(reply: Reply, cause: Cause) -> Bool {
  reply.status() == 403 and reply.contains(cause.refusal)
}

fn outcomes(viewer: TestClient, id: Str) -> List<(Int, Outcome)> {
  decision_of(viewer, id).placings.map(placing => (placing.entry.number, placing.outcome))
}

// ## What Cy is refused

// Admin takes the round to its draw, and Cy is refused at each step. Ann and Bo have two scores
// each, and `locked` is what the lock makes of them.
fn expect_runs_only_others(round: WithCy, cause: Cause, locked: List<Text>) {
  WithCy { cast, cy, cy_id } = round
  (id, admin, details) = (cast.id, cast.curator, Details { title: "Ryugu", grains: 1 })
  admin.send(Server.people.set_role(cy_id, each(:curator, :admin)))
  if each(false, true) {
    kill()
    start([])
  }

  replies = [
    cy.post_call(Server.proposals.withdraw(id, 2, Seen.of(1))),
    cy.post_call(Server.rounds.update(id, Edit.of(details, Details { ..details, grains: 2 }))),
    cy.post_call(Server.panel.unseat(id, cast.bo_id, Seen.of(2))),
    cy.post_call(Server.ties.record(id, 1, cast.bo_id, "Too harsh")),
    cy.post_call(Server.ties.remove(id, 1, cy_id, Seen.of("My own lab"))),
    cy.post_call(locking_call(cast)),
  ]
  expect replies.all(reply => is_refused(reply, cause))

  expect lock_and_read(cast) == locked and decision_of(cy, id) == decision_of(admin, id)
  expect is_refused(cy.post_call(Server.decision.draw(id)), cause)
  expect is_refused(cy.post_call(Server.rounds.set_aside(id, "I might lose")), cause)
  admin.send(Server.decision.draw(id))
  expect outcomes(cy, id).map(row => row.1) == [:won, :lost]

  other = another_round(Cast { ..cast, curator: cy }, 1, 2)
  score_all(other.ann, other.id, [5, 5])
  cy.send(locking_call(other))
  cy.send(Server.decision.draw(other.id))
}

test "a curator or an admin with a tie can't run that round, but runs another" with scenarios {
  play(() => {
    round = tied_round(each(:reviewer, :curator))
    for reviewer in [round.cast.ann, round.cast.bo] { score_all(reviewer, round.cast.id, [5, 5]) }
    expect_runs_only_others(round, :tie, locked: ["5-5 in_lottery", "5-5 in_lottery"])
  })
}

test "a curator or an admin who sat in the second look can't run that round, but runs another"
    with scenarios {
  play(() => {
    locked: List<Text> = ["4-9 (was 4-9) in_lottery", "6-6 (was 6-6) in_lottery"]
    expect_runs_only_others(barred_round(), :bar, locked)
  })
}

test "a curator who has a tie from their time on the panel can't record another's"
    with scenarios, test_tabs {
  play(() => {
    cast = open_round(1, 1)
    cast.ann.send(Server.ties.declare(cast.id, 1, "Co-author"))
    cast.curator.send(Server.panel.unseat(cast.id, cast.ann_id, Seen.of(0)))
    cast.curator.send(Server.people.set_role(cast.ann_id, :curator))
    expect not cast.ann.open_tab("/rounds/{cast.id}/proposals/1").is_visible("Record a tie")
    expect cast.ann.send(Server.ties.record(cast.id, 1, cast.bo_id, "Co-author")) fails e
      and e.kind is :forbidden
  })
}

test "a curator with a tie can't hand their own laboratory the grain" with scenarios {
  play(() => {
    WithCy { cast, cy, .. } = tied_round(:reviewer)
    score_all(cast.ann, cast.id, [2, 10])
    expect cy.send(Server.proposals.withdraw(cast.id, 2, Seen.of(1))) fails e
      and e.kind is :forbidden
    cast.curator.send(locking_call(cast))
    expect outcomes(cy, cast.id) == [(2, :accepted), (1, :declined)]
  })
}

// ## How long that lasts

test "a curator runs the round again once their tie has gone" with scenarios {
  play(() => {
    entered_by = each(Side.reviewer, Side.curator)
    WithCy { cast, cy, cy_id } = tied_round(entered_by)
    score_all(cast.ann, cast.id, [2, 10])
    cast.curator.send(match entered_by {
      :reviewer => Server.proposals.withdraw(cast.id, 1, Seen.of(1))
      :curator => Server.ties.remove(cast.id, 1, cy_id, Seen.of("My own lab"))
    })

    cy.send(locking_call(cast))
    expect outcomes(cy, cast.id)[0] == (2, :accepted)
  })
}

test "a curator who left before the second look runs the round, unless seated again in it"
    with scenarios {
  play(() => {
    WithCy { cast, cy, cy_id } = scored_round()
    is_seated_again = each(false, true)
    cast.curator.send(Server.panel.unseat(cast.id, cy_id, Seen.of(2)))
    cast.curator.send(opening_call(cast))
    if is_seated_again {
      cast.curator.send(Server.panel.seat(cast.id, [cy_id]))
      cast.curator.send(Server.panel.unseat(cast.id, cy_id, Seen.of(0)))
    }

    reply = cy.post_call(locking_call(cast))
    expect if is_seated_again { is_refused(reply, :bar) } else { reply.status() == 200 }
  })
}

test "one curator can bar another, by seating them in a second look and taking them off"
    with scenarios {
  play(() => {
    (cast, (cy, _)) = (open_round(1, 1), invited("cy", :curator))
    admin_id = id_of(cy, "admin")
    score_all(cast.ann, cast.id, [5])
    cast.curator.send(opening_call(cast))
    cy.send(Server.panel.seat(cast.id, [admin_id]))
    cy.send(Server.panel.unseat(cast.id, admin_id, Seen.of(0)))
    expect is_refused(cast.curator.post_call(locking_call(cast)), :bar)
    expect cy.send(locking_call(cast)) succeeds
  })
}

test "a reviewer who sat in the second look is barred, even if they're made a curator afterward"
    with scenarios {
  play(() => {
    cast = barred_round().cast
    cast.curator.send(Server.panel.unseat(cast.id, cast.ann_id, Seen.of(2)))
    expect cast.ann.send(Server.rounds.one(cast.id)) fails e and e.kind is :not_found
    cast.curator.send(Server.people.set_role(cast.ann_id, :curator))
    expect is_refused(cast.ann.post_call(locking_call(cast)), :bar)
  })
}

test "a bar outlasts an attempt to withdraw that person's invitation, and send it afresh"
    with scenarios {
  play(() => {
    cast = barred_round().cast
    cast.curator.send(Server.people.invite("di", "di@example.com", :curator))
    di_id = id_of(cast.curator, "di")
    cast.curator.send(Server.panel.seat(cast.id, [di_id]))
    cast.curator.send(Server.panel.unseat(cast.id, di_id, Seen.of(0)))
    expect cast.curator.send(Server.people.withdraw(di_id)) fails e
      and e.message.contains("the second look of “Ryugu”")
    expect is_refused(invited("di", :curator).0.post_call(locking_call(cast)), :bar)
  })
}

test "a bar goes with its round, and the invitation can then be withdrawn" with scenarios {
  play(() => {
    cast = open_round(1, 1)
    (id, admin) = (cast.id, cast.curator)
    admin.send(Server.people.invite("fay", "fay@example.com", :reviewer))
    fay_id = id_of(admin, "fay")
    score_all(cast.ann, id, [5])
    admin.send(opening_call(cast))
    admin.send(Server.panel.seat(id, [fay_id]))
    admin.send(Server.panel.unseat(id, fay_id, Seen.of(0)))
    expect admin.send(Server.people.withdraw(fay_id)) fails e
      and e.message.contains("the second look of “Ryugu”")

    admin.send(Server.proposals.withdraw(id, 1, Seen.of(1)))
    admin.send(Server.rounds.delete(id, Seen.of(Details { title: "Ryugu", grains: 1 })))
    expect admin.send(Server.people.withdraw(fay_id)) succeeds
  })
}

// ## On the page

// One of a round's screens, some text that Cy reads there, and the buttons that only Admin has.
data Screen { path: Text, reading: Text, buttons: List<Text>, is_locked: Bool = false }

// These are the same whatever keeps Cy from running the round.
const shared_screens: List<Screen> = [
  Screen {
    path: "/panel",
    reading: "bo (bo@example.com)",
    buttons: ["Seat on the panel", "Remove bo (bo@example.com)"],
  },
  Screen {
    path: "/decision",
    reading: "Every proposal has a score.",
    buttons: ["Lock the scores"],
  },
  Screen {
    path: "/decision",
    reading: "Waiting for a curator to draw",
    buttons: ["Draw the lots", "Set the round aside"],
    is_locked: true,
  },
]

fn expect_only_reads(round: WithCy, cause: Cause, screens: [Screen]) {
  WithCy { cast, cy, .. } = round
  screen = screens[each(0..screens.size)]
  if screen.is_locked { cast.curator.send(locking_call(cast)) }
  address = "/rounds/{cast.id}{screen.path}"
  (office, desk) = (cast.curator.open_tab(address), cy.open_tab(address))
  for label in screen.buttons {
    expect office.is_visible(label) and not desk.is_visible(label)
  }

  expect not desk.is_visible("Score the next one") and desk.count(css(".list button")) == 0

  expect desk.is_visible(screen.reading) and desk.has_text(css(".alert.cannot-run"), cause.notice)
  is_in_second_look = cause is :bar and not screen.is_locked
  expect office.count(css(".cannot-run")) == 0
    and office.count(css(".alert")) == Int(is_in_second_look)
}

test "a curator with a tie reads each screen, and is told why it has no buttons"
    with scenarios, test_tabs {
  set_time_limit(2m)
  play(() => {
    round = tied_round(:reviewer)
    cast = round.cast
    score_all(cast.ann, cast.id, [5, 5])
    cast.curator.send(Server.ties.record(cast.id, 2, cast.bo_id, "Co-author"))
    screens: List<Screen> = [
      Screen { path: "", reading: "2. Clays", buttons: ["Enter proposals"] },
      Screen {
        path: "/proposals/1",
        reading: "cy (cy@example.com): My own lab",
        buttons: ["Edit proposal", "Record a tie"],
      },
      Screen {
        path: "/proposals/2",
        reading: "Clays Lab",
        buttons: ["Withdraw proposal", "Remove bo (bo@example.com)'s tie"],
      },
      Screen {
        path: "/history",
        reading: "Admin took cy off the panel.",
        buttons: ["Round settings"],
      },
    ]

    expect_only_reads(round, :tie, screens + shared_screens)
  })
}

test "a curator who sat in the second look reads each screen, and is told why it has no buttons"
    with scenarios, test_tabs {
  set_time_limit(2m)
  play(() => {
    screens: List<Screen> = [
      Screen { path: "", reading: "2. Clays", buttons: ["Round settings"] },
      Screen { path: "/proposals/1", reading: "Salts Lab", buttons: ["Record a tie"] },
      Screen {
        path: "/history",
        reading: "Admin opened the second look.",
        buttons: ["Round settings"],
      },
    ]

    expect_only_reads(barred_round(), :bar, screens + shared_screens)
  })
}

test "a curator with both a tie and a bar is told of the bar, which outlasts the tie"
    with scenarios, test_tabs {
  play(() => {
    WithCy { cast, cy, cy_id } = round_with_cy()
    (id, admin) = (cast.id, cast.curator)
    score_all(cast.ann, id, [5, 5])
    cy.send(Server.ties.declare(id, 2, "My own lab"))
    admin.send(opening_call(cast))
    admin.send(Server.panel.unseat(id, cy_id, Seen.of(0)))

    desk = cy.open_tab("/")
    for path in ["", "/proposals/2", "/panel", "/decision", "/history"] {
      desk.visit("/rounds/{id}{path}")
      expect desk.has_text(css(".cannot-run"), Cause.bar.notice)
        and not desk.has_text(css(".cannot-run"), Cause.tie.notice)
    }

    reply = cy.post_call(locking_call(cast))
    expect is_refused(reply, :bar) and not is_refused(reply, :tie)

    admin.send(Server.proposals.withdraw(id, 2, Seen.of(1)))
    expect is_refused(cy.post_call(locking_call(cast)), :bar)
    expect admin.send(locking_call(cast)) succeeds
  })
}

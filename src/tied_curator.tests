// Cy is a curator who has a tie left from their time on a round's panel.
import calls { Edit, Seen }
import test_tabs { css }
import server/scenarios { TestClient }
import ../share/outcomes { Outcome }
import ./decision
import ./helpers { Cast, another_round, decision_of, locking_call, open_round, score_all }
import ./main { play }
import ./panel
import ./people { invited }
import ./proposals
import ./rounds { Details }
import ./state { Duty }
import ./ties

// A round of two proposals for one grain, and Cy with their id. The tie is to proposal 1.
fn tied_round(entered_by: Duty) -> (Cast, TestClient, Text) {
  (cast, (cy, cy_id)) = (open_round(1, 2), invited("cy", :curator))
  cast.curator.send(Server.panel.seat(cast.id, [cy_id]))
  match entered_by {
    :reviewer => cy.send(Server.ties.declare(cast.id, 1, "My own lab"))
    :curator => cast.curator.send(Server.ties.record(cast.id, 1, cy_id, "My own lab"))
  }

  cast.curator.send(Server.panel.unseat(cast.id, cy_id, Seen.of(0)))
  (cast, cy, cy_id)
}

fn outcomes(viewer: TestClient, id: Str) -> List<(Int, Outcome)> {
  decision_of(viewer, id).placings.map(placing => (placing.entry.number, placing.outcome))
}

test "a curator with a tie can't hand their own laboratory the grain" with scenarios {
  play(() => {
    (cast, cy, cy_id) = tied_round(:reviewer)
    (id, details) = (cast.id, Details { title: "Ryugu", grains: 1 })
    score_all(cast.ann, id, [2, 10])
    expect cy.send(Server.proposals.withdraw(id, 2, Seen.of(1))) fails e and e.kind is :forbidden
    replies = [
      cy.post_call(Server.rounds.update(id, Edit.of(details, Details { ..details, grains: 2 }))),
      cy.post_call(Server.panel.unseat(id, cast.ann_id, Seen.of(2))),
      cy.post_call(Server.ties.record(id, 2, cast.ann_id, "Too kind")),
      cy.post_call(Server.ties.remove(id, 1, cy_id, Seen.of("My own lab"))),
      cy.post_call(locking_call(cast)),
    ]

    expect replies.all(reply => reply.status() == 403 and reply.contains("You have a tie"))
    cast.curator.send(locking_call(cast))
    expect outcomes(cy, id) == [(2, :accepted), (1, :declined)]
  })
}

test "a curator or an admin with a tie doesn't draw or set aside, but runs another round"
    with scenarios {
  play(() => {
    (cast, cy, cy_id) = tied_round(:curator)
    cast.curator.send(Server.people.set_role(cy_id, each(:curator, :admin)))
    score_all(cast.ann, cast.id, [5, 5])
    cast.curator.send(locking_call(cast))
    expect outcomes(cy, cast.id) == [(1, :in_lottery), (2, :in_lottery)]
    for call in [Server.decision.draw(cast.id), Server.rounds.set_aside(cast.id, "I might lose")] {
      expect cy.send(call) fails e and e.message.contains("You have a tie")
    }

    cast.curator.send(Server.decision.draw(cast.id))
    expect outcomes(cy, cast.id).map(row => row.1) == [:won, :lost]

    other = another_round(Cast { ..cast, curator: cy }, 1, 2)
    score_all(other.ann, other.id, [5, 5])
    cy.send(locking_call(other))
    cy.send(Server.decision.draw(other.id))
  })
}

test "a curator runs the round again once their tie has gone" with scenarios {
  play(() => {
    entered_by = each(Duty.reviewer, Duty.curator)
    (cast, cy, cy_id) = tied_round(entered_by)
    score_all(cast.ann, cast.id, [2, 10])
    cast.curator.send(match entered_by {
      :reviewer => Server.proposals.withdraw(cast.id, 1, Seen.of(1))
      :curator => Server.ties.remove(cast.id, 1, cy_id, Seen.of("My own lab"))
    })

    cy.send(locking_call(cast))
    expect outcomes(cy, cast.id)[0] == (2, :accepted)
  })
}

test "a curator with a tie reads each screen, and is told why it has no buttons"
    with scenarios, test_tabs {
  set_time_limit(2m)
  play(() => {
    (cast, cy, _) = tied_round(:reviewer)
    score_all(cast.ann, cast.id, [5, 5])
    cast.curator.send(Server.ties.record(cast.id, 2, cast.bo_id, "Co-author"))
    (screen, is_locked, reading, buttons) = each(
      ("", false, "2. Clays", "Enter proposals"),
      ("/proposals/1", false, "cy (cy@example.com): My own lab", "Edit proposal;Record a tie"),
      ("/proposals/2", false, "Clays Lab", "Withdraw proposal;Remove bo (bo@example.com)'s tie"),
      ("/panel", false, "bo (bo@example.com)", "Seat on the panel;Remove bo (bo@example.com)"),
      ("/history", false, "Admin took cy off the panel.", "Round settings"),
      ("/decision", false, "Every proposal has a score.", "Lock the scores"),
      ("/decision", true, "Waiting for a curator to draw", "Draw the lots;Set the round aside"),
    )

    if is_locked { cast.curator.send(locking_call(cast)) }
    address = "/rounds/{cast.id}{screen}"
    (office, tied) = (cast.curator.open_tab(address), cy.open_tab(address))
    for label in buttons.split(';') {
      expect office.is_visible(label) and not tied.is_visible(label)
    }

    expect tied.is_visible(reading) and tied.has_text(css(".alert"), "You have a tie to one of")
    expect office.count(css(".alert")) == 0
    expect not tied.is_visible("Score the next one") and tied.count(css(".list button")) == 0
  })
}

// Cy is a curator who has a tie left from their time on a round's panel.
import calls { Edit, Seen }
import server/scenarios { TestClient }
import ../share/outcomes { Outcome }
import ./decision { decision_of }
import ./helpers { Cast, locking_call, open_round, score_all }
import ./main { play }
import ./panel
import ./people { invited }
import ./proposals
import ./rounds { Details }
import ./state { Duty }
import ./ties

// A round of two proposals for one grain, and Cy with their id. The tie is to proposal 1.
fn tied_round(entered_by: Duty) -> (Cast, TestClient, Text) {
  (cast, (cy, cy_id)) = (open_round(1, 2), invited("cy", :curator))
  cast.curator.send(Server.panel.seat(cast.id, [cy_id]))
  match entered_by {
    :reviewer => cy.send(Server.ties.declare(cast.id, 1, "My own lab"))
    :curator => cast.curator.send(Server.ties.record(cast.id, 1, cy_id, "My own lab"))
  }

  cast.curator.send(Server.panel.unseat(cast.id, cy_id, Seen.of(0)))
  (cast, cy, cy_id)
}

fn outcomes(viewer: TestClient, id: Str) -> List<(Int, Outcome)> {
  decision_of(viewer, id).placings.map(placing => (placing.entry.number, placing.outcome))
}

test "a curator with a tie can't hand their own laboratory the grain" with scenarios {
  play(() => {
    (cast, cy, cy_id) = tied_round(:reviewer)
    (id, details) = (cast.id, Details { title: "Ryugu", grains: 1 })
    score_all(cast.ann, id, [2, 10])
    expect cy.send(Server.proposals.withdraw(id, 2, Seen.of(1))) fails e and e.kind is :forbidden
    replies = [
      cy.post_call(Server.rounds.update(id, Edit.of(details, Details { ..details, grains: 2 }))),
      cy.post_call(Server.panel.unseat(id, cast.ann_id, Seen.of(2))),
      cy.post_call(Server.ties.record(id, 2, cast.ann_id, "Too kind")),
      cy.post_call(Server.ties.remove(id, 1, cy_id, Seen.of("My own lab"))),
      cy.post_call(locking_call(cast)),
    ]

    expect replies.all(reply => reply.status() == 403 and reply.contains("You have a tie"))
    cast.curator.send(locking_call(cast))
    expect outcomes(cy, id) == [(2, :accepted), (1, :declined)]
  })
}

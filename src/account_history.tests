// What a round's history says of changes to its reviewers' accounts.
import calls { Seen }
import server/scenarios { TestClient }
import ./helpers { another_round, close_round, decision_of, locking_call, open_round, score_all }
import ./history
import ./main { play }
import ./panel
import ./people { id_of, invited }

// The lines that begin with Cy's name, oldest first.
fn acts_by_cy(viewer: TestClient, id: Str) -> List<Text> {
  sentences = viewer.send(Server.history.list(id)).reversed().map(event => event.sentence)
  sentences.filter(sentence => sentence.starts_with("cy "))
}

test "disabling and enabling a reviewer is in the history of each of their unlocked rounds"
    with scenarios {
  play(() => {
    (locked, (cy, cy_id)) = (close_round(), invited("cy", :curator))
    (shared, other, without_bo) =
      (another_round(locked, 1, 1), another_round(locked, 1, 1), another_round(locked, 1, 1))
    (admin, bo_id) = (locked.curator, locked.bo_id)
    admin.send(Server.panel.seat(shared.id, [cy_id]))
    admin.send(Server.panel.unseat(without_bo.id, bo_id, Seen.of(0)))
    score_all(other.bo, other.id, [7])

    // The first and the third change nothing.
    for is_disabled in [false, true, true, false] {
      cy.send(Server.people.set_disabled(bo_id, is_disabled))
    }

    for round in [shared, other] {
      expect acts_by_cy(admin, round.id)
        == ["cy disabled bo's account.", "cy enabled bo's account."]
    }

    expect acts_by_cy(admin, locked.id).is_empty() and acts_by_cy(admin, without_bo.id).is_empty()
    admin.send(locking_call(other))
    expect decision_of(admin, other.id).contest.entries.map(it => (it.low, it.high)) == [(7, 7)]
  })
}

test "renaming a seated invitee is in the history, with both names" with scenarios {
  play(() => {
    (cast, (cy, _)) = (open_round(1, 1), invited("cy", :curator))
    cast.curator.send(Server.people.invite("Di", "di@example.com", :reviewer))
    cast.curator.send(Server.panel.seat(cast.id, [id_of(cast.curator, "di")]))
    for _ in 0..2 {
      cy.send(Server.people.invite("Ed", "di@example.com", :reviewer))
      expect acts_by_cy(cast.ann, cast.id) == ["cy renamed Di to Ed."]
    }

    expect cast.ann.send(Server.panel.list(cast.id)).map(it => it.name) == ["ann", "bo", "Ed"]
  })
}

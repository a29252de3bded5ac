// Cy is a curator who has sat on a round's panel, where a second look shows the first scores.
import calls { Edit, Seen }
import test_tabs { css }
import server/scenarios { TestClient, kill, start }
import ./decision
import ./helpers {
  Cast, another_round, lock_and_read, locking_call, open_round, opening_call, score_all,
}
import ./main { play }
import ./panel
import ./people { id_of, invited }
import ./proposals
import ./rounds { Details }
import ./ties

// Ann, Bo and Cy give proposal 1 a 9, a 4 and a 9, and proposal 2 a 6 each. Returns Cy and their
// id.
fn scored_round() -> (Cast, TestClient, Text) {
  (cast, (cy, cy_id)) = (open_round(1, 2), invited("cy", :curator))
  cast.curator.send(Server.panel.seat(cast.id, [cy_id]))
  score_all(cast.ann, cast.id, [9, 6])
  score_all(cast.bo, cast.id, [4, 6])
  score_all(cy, cast.id, [9, 6])
  (cast, cy, cy_id)
}

// The same, once Cy has been taken off the panel in its second look.
fn round_after_leaving() -> (Cast, TestClient, Text) {
  (cast, cy, cy_id) = scored_round()
  cast.curator.send(opening_call(cast))
  cast.curator.send(Server.panel.unseat(cast.id, cy_id, Seen.of(2)))
  (cast, cy, cy_id)
}

fn is_barred(reply: scenarios.Reply) -> Bool {
  reply.status() == 403 and reply.contains("during its second look")
}

test "a curator or an admin who sat in the second look can't run that round" with scenarios {
  play(() => {
    (cast, cy, cy_id) = round_after_leaving()
    (id, details) = (cast.id, Details { title: "Ryugu", grains: 1 })
    cast.curator.send(Server.people.set_role(cy_id, each(:curator, :admin)))
    if each(false, true) {
      kill()
      start([])
    }

    replies = [
      cy.post_call(Server.panel.unseat(id, cast.bo_id, Seen.of(2))),
      cy.post_call(Server.ties.record(id, 1, cast.bo_id, "Too harsh")),
      cy.post_call(Server.proposals.withdraw(id, 2, Seen.of(1))),
      cy.post_call(Server.rounds.update(id, Edit.of(details, Details { ..details, grains: 2 }))),
      cy.post_call(locking_call(cast)),
    ]

    expect replies.all(is_barred)
    expect lock_and_read(cast) == ["4-9 (was 4-9) in_lottery", "6-6 (was 6-6) in_lottery"]
    expect cy.send(Server.decision.one(id)) == cast.curator.send(Server.decision.one(id))
    expect is_barred(cy.post_call(Server.decision.draw(id)))
    expect is_barred(cy.post_call(Server.rounds.set_aside(id, "I dislike it")))

    other = another_round(Cast { ..cast, curator: cy }, 1, 1)
    score_all(other.ann, other.id, [5])
    cy.send(locking_call(other))
  })
}

test "one who left before the second look runs the round, unless they were seated again in it"
    with scenarios {
  play(() => {
    ((cast, cy, cy_id), is_seated_again) = (scored_round(), each(false, true))
    cast.curator.send(Server.panel.unseat(cast.id, cy_id, Seen.of(2)))
    cast.curator.send(opening_call(cast))
    if is_seated_again {
      cast.curator.send(Server.panel.seat(cast.id, [cy_id]))
      cast.curator.send(Server.panel.unseat(cast.id, cy_id, Seen.of(0)))
    }

    reply = cy.post_call(locking_call(cast))
    expect if is_seated_again { is_barred(reply) } else { reply.status() == 200 }
  })
}

test "nor does a reviewer who sat in it, and is made a curator afterward" with scenarios {
  play(() => {
    (cast, _, _) = round_after_leaving()
    cast.curator.send(Server.panel.unseat(cast.id, cast.ann_id, Seen.of(2)))
    expect cast.ann.send(Server.rounds.one(cast.id)) fails e and e.kind is :not_found
    cast.curator.send(Server.people.set_role(cast.ann_id, :curator))
    expect is_barred(cast.ann.post_call(locking_call(cast)))
  })
}

test "nor does one whose invitation someone tries to withdraw, and then sends afresh"
    with scenarios {
  play(() => {
    (cast, _, _) = round_after_leaving()
    cast.curator.send(Server.people.invite("di", "di@example.com", :curator))
    di_id = id_of(cast.curator, "di")
    cast.curator.send(Server.panel.seat(cast.id, [di_id]))
    cast.curator.send(Server.panel.unseat(cast.id, di_id, Seen.of(0)))
    expect cast.curator.send(Server.people.withdraw(di_id)) fails e
      and e.message.contains("the second look of “Ryugu”")
    expect is_barred(invited("di", :curator).0.post_call(locking_call(cast)))
  })
}

test "they read each screen, and are told why it has no buttons" with scenarios, test_tabs {
  set_time_limit(2m)
  play(() => {
    (cast, cy, _) = round_after_leaving()
    (screen, is_locked, reading, button) = each(
      ("", false, "2. Clays", "Round settings"),
      ("/proposals/1", false, "Salts Lab", "Record a tie"),
      ("/panel", false, "bo (bo@example.com)", "Remove bo (bo@example.com)"),
      ("/history", false, "Admin opened the second look.", "Round settings"),
      ("/decision", false, "Every proposal has a score.", "Lock the scores"),
      ("/decision", true, "Waiting for a curator to draw", "Set the round aside"),
    )

    if is_locked { cast.curator.send(locking_call(cast)) }
    address = "/rounds/{cast.id}{screen}"
    (office, barred) = (cast.curator.open_tab(address), cy.open_tab(address))
    expect office.is_visible(button) and not barred.is_visible(button)
    expect barred.is_visible(reading) and office.count(css(".cannot-run")) == 0
    expect barred.has_text(css(".cannot-run"), "You sat on this round's panel during its second")
  })
}

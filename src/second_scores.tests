// Giving second scores. helpers.tests has the first scores of `split_round`.
import calls { Edit, Seen }
import server/scenarios { TestClient, kill, start }
import ./helpers { WithDi, locking_call, opening_call, second_score, split_round }
import ./main { play }
import ./panel
import ./people { invited }
import ./progress { Tally }
import ./proposals
import ./rounds
import ./second_look
import ./state { Assessment }

fn as_text(tally: Tally?) -> Text { tally.map(it => "{it.given}/{it.wanted}") else "-" }

// How many second scores are in: for the round, for each proposal, and from each reviewer.
fn counts(viewer: TestClient, id: Str) -> Text {
  in_all = as_text(viewer.send(Server.rounds.one(id)).second_look?.scores)
  by_proposal = viewer.send(Server.proposals.list(id)).map(row => as_text(row.second_scores))
  by_reviewer = viewer.send(Server.panel.list(id)).map(row => as_text(row.second_scores))
  "{in_all}; {by_proposal.join(" ")}; {by_reviewer.join(" ")}"
}

fn own_second(viewer: TestClient, id: Str, number: Int) -> Assessment? {
  viewer.send(Server.second_look.dispute(id, number))?.own_second
}

test "a second score is seen by its author, and the others only count it" with scenarios {
  play(() => {
    WithDi { cast, di, .. } = split_round()
    (id, admin) = (cast.id, cast.curator)
    expect counts(admin, id) == "-; - - - -; - - -"
    admin.send(opening_call(cast))
    expect counts(admin, id) == "0/8; 0/3 - 0/3 0/2; 0/3 0/3 0/2"

    _ = di.send(second_score(di, id, 1, 8, "I misread it"))
    if each(false, true) {
      kill()
      start([])
    }

    expect own_second(di, id, 1) == Assessment { score: 8, note: "I misread it" }
    expect di.send(Server.proposals.list(id)).map(row => (row.own_score, row.own_second_score))
      == [(4, 8), (7, none), (6, none), (none, none)]
    for viewer in [cast.ann, admin] {
      expect counts(viewer, id) == "1/8; 1/3 - 0/3 0/2; 0/3 0/3 1/2"
      expect own_second(viewer, id, 1) is none
    }
  })
}

test "a second score lies from the lowest first score to the highest" with scenarios {
  play(() => {
    WithDi { cast, di, .. } = split_round()
    cast.curator.send(opening_call(cast))
    score = each(3, 4, 9, 10)
    reply = di.post_call(second_score(di, cast.id, 1, score))
    if score is 4 | 9 {
      expect reply.status() == 200 and own_second(di, cast.id, 1)?.score == score
    } else {
      expect reply.contains("from 4 to 9") and own_second(di, cast.id, 1) is none
    }
  })
}

test "only those who scored a disputed proposal give it one, during the second look"
    with scenarios {
  play(() => {
    WithDi { cast, di, .. } = split_round()
    (ed, ed_id) = invited("ed")
    (id, admin) = (cast.id, cast.curator)
    expect di.send(second_score(di, id, 1, 8)) fails e and e.kind is :forbidden
    admin.send(opening_call(cast))
    admin.send(Server.panel.seat(id, [ed_id]))
    for (sender, number, score) in [(cast.ann, 2, 7), (di, 4, 3), (ed, 1, 8), (admin, 1, 8)] {
      expect sender.send(second_score(sender, id, number, score)) fails e and e.kind is :forbidden
    }
  })
}

test "it can be changed or cleared until the lock, but not from a screen that's out of date"
    with scenarios {
  play(() => {
    WithDi { cast, di, .. } = split_round()
    (id, eight, seven) = (cast.id, Assessment { score: 8 }, Assessment { score: 7 })
    cast.curator.send(opening_call(cast))
    _ = di.send(second_score(di, id, 1, 7))
    _ = di.send(Server.second_look.give(id, 1, Seen.of(3), Edit.of(seven, eight)))
    expect di.send(second_score(di, id, 1, 5)) fails e and e.code == "changed_elsewhere"
    expect di.send(Server.second_look.clear(id, 1, Seen.of(seven))) fails e
      and e.code == "changed_elsewhere"

    is_locked = each(false, true)
    if is_locked { cast.curator.send(locking_call(cast)) }
    replies = [
      di.post_call(Server.second_look.give(id, 1, Seen.of(3), Edit.of(eight, seven))),
      di.post_call(Server.second_look.clear(id, 1, Seen.of(if is_locked { eight } else { seven }))),
    ]

    expect replies.all(reply => reply.status() == if is_locked { 403 } else { 200 })
    expect own_second(di, id, 1) == if is_locked { some(eight) } else { none }
  })
}

// Opening a second look. helpers.tests has the scores of `split_round`.
import calls { Edit }
import tasks
import server/scenarios
import ./helpers {
  WithDi, content, first_score, locking_call, open_round, opening_call, split_round,
}
import ./main { play }
import ./panel
import ./people { invited }
import ./proposals
import ./rounds { Details }
import ./scoring
import ./state { Assessment }
import ./ties

test "only a curator who runs the round opens it, once every proposal has a score" with scenarios {
  play(() => {
    cast = split_round().cast
    (cy, cy_id) = invited("cy", :curator)
    (id, admin) = (cast.id, cast.curator)
    admin.send(Server.panel.seat(id, [cy_id]))
    cy.send(Server.ties.declare(id, 2, "Co-author"))
    admin.send(Server.panel.unseat(id, cy_id, Seen.of(0)))
    expect cast.ann.send(opening_call(cast)) fails e and e.kind is :forbidden
    expect cy.send(opening_call(cast)) fails e and e.message.contains("You have a tie")

    _ = admin.send(Server.proposals.add(id, content("Metal")))
    expect admin.send(opening_call(cast)) fails e and e.message.contains("Proposal 5 has no score")
    expect admin.send(Server.rounds.one(id)).stage is :scoring

    admin.send(Server.proposals.withdraw(id, 5, Seen.of(1)))
    admin.send(opening_call(cast))
    expect cast.ann.send(Server.rounds.one(id)).stage is :second_look
  })
}

test "it isn't opened in a round that's locked, or has no proposals" with scenarios {
  play(() => {
    is_locked = each(false, true)
    cast = if is_locked { split_round().cast } else { open_round(1, 0) }
    if is_locked { cast.curator.send(locking_call(cast)) }
    expect cast.curator.send(opening_call(cast)) fails e
      and e.message.contains(if is_locked { "have been locked" } else { "no proposals" })
  })
}

test "it's stopped by a score that has gone since the curator was asked, but not by a new one"
    with scenarios {
  play(() => {
    WithDi { cast, di, .. } = split_round()
    opening = opening_call(cast)
    if each(false, true) {
      _ = di.send(first_score(cast.id, 4, 3))
      expect cast.curator.send(opening) succeeds
    } else {
      cast.ann.send(Server.ties.declare(cast.id, 1, "Co-author"))
      cast.ann.send(Server.ties.remove(cast.id, 1, cast.ann_id, Seen.of("Co-author")))
      expect cast.curator.send(opening) fails e and e.message.contains("More scores are missing")
    }
  })
}

test "when two open it as a score arrives, one succeeds, and the score is saved first or refused"
    with scenarios {
  set_time_limit(2m)
  play(() => {
    WithDi { cast, di, .. } = split_round()
    (cy, _) = invited("cy", :curator)
    (curators, names, opening) = ([cast.curator, cy], ["Admin", "cy"], opening_call(cast))
    lines_before = di.send(Server.history.list(cast.id)).size
    simulate(only: [], () => {
      replies = tasks.map_index(3, i => match i {
        2 => di.post_call(first_score(cast.id, 4, 3))
        else => curators[i].post_call(opening)
      })

      first = if replies[0].status() == 200 { 0 } else { 1 }
      expect replies[first].status() == 200
        and replies[1 - first].contains("{names[first]} has already opened the second look.")
      lines = di.send(Server.history.list(cast.id)).map(event => event.sentence)
      expect lines.size == lines_before + 1 and lines[0] == "{names[first]} opened the second look."

      expect replies[2].status() is 200 | 403
      expect di.send(Server.proposals.one(cast.id, 4)).own_assessment
        == if replies[2].status() == 200 { some(Assessment { score: 3 }) } else { none }
    })
  })
}

test "once it's open, first scores and proposals are fixed, and the rest can still change"
    with scenarios {
  play(() => {
    WithDi { cast, di, .. } = split_round()
    (ed, ed_id) = invited("ed")
    (id, admin) = (cast.id, cast.curator)
    own = di.send(Server.proposals.one(id, 1)).own_assessment
    admin.send(opening_call(cast))
    admin.send(Server.panel.seat(id, [ed_id]))

    edits: List<Assessment?> = [Assessment { score: 8 }, Assessment { score: 4, note: "New" }, none]
    replies = edits.map(
      it => di.post_call(Server.scoring.give(id, 1, Seen.of(1), Edit.of(own, it)))
    )
      + [
        di.post_call(first_score(id, 4, 3)),
        ed.post_call(first_score(id, 1, 5)),
        admin.post_call(Server.proposals.add(id, content("Metal"))),
        admin.post_call(Server.proposals.update(id, 1, Edit.of(content("Salts"), content("Ice")))),
      ]
    expect replies.all(reply => reply.status() == 403 and reply.contains("The second look is open"))
    expect di.send(Server.proposals.one(id, 1)).own_assessment == own

    details = admin.send(Server.rounds.one(id)).details
    more_grains = Details { ..details, grains: 3 }
    _ = admin.send(Server.rounds.update(id, Edit.of(details, more_grains)))
    admin.send(Server.ties.record(id, 1, ed_id, "Co-author"))
    for number in 1..=4 {
      admin.send(Server.proposals.withdraw(id, number, Seen.of(1)))
    }

    admin.send(Server.rounds.delete(id, Seen.of(more_grains)))
  })
}

test "a proposal with no score left takes just one, even if two arrive together" with scenarios {
  set_time_limit(2m)
  play(() => {
    WithDi { cast, di, .. } = split_round()
    (ed, ed_id) = invited("ed")
    cast.curator.send(opening_call(cast))
    cast.curator.send(Server.panel.seat(cast.id, [ed_id]))
    for scorer in [cast.ann, cast.bo] { scorer.send(Server.ties.declare(cast.id, 4, "Co-author")) }
    reviewers = [di, ed]
    simulate(only: [], () => {
      replies = tasks.map_index(2, i => reviewers[i].post_call(first_score(cast.id, 4, 3)))
      expect replies.map(reply => Int(reply.status())).sorted() == [200, 403]
      expect cast.curator.send(Server.proposals.list(cast.id))[3].scores.given == 1
    })
  })
}

import tasks
import server/scenarios { anonymous, kill, start }
import ./account { joined }
import ./helpers {
  Cast, close_round, content, decision_of, locking_call, open_round, score_all, started,
}
import ./main { play }
import ./panel
import ./people { invited }
import ./proposals
import ./rounds

fn numbers_with(decision: Decision, outcome: Outcome) -> List<Int> {
  decision.placings.filter(it => it.outcome == outcome).map(it => it.entry.number)
}

test "the lock sorts the proposals, and the draw fills the grains that are left" with scenarios {
  play(() => {
    cast = close_round()
    before = decision_of(cast.ann, cast.id)
    expect numbers_with(before, :accepted) == [3] and numbers_with(before, :declined) == [1]
    expect numbers_with(before, :in_lottery) == [5, 2, 6, 4] and before.drawn is none

    cast.curator.send(Server.decision.draw(cast.id))
    after = decision_of(cast.ann, cast.id)
    seed = after.drawn?.seed else never
    by_ticket = [2, 4, 5, 6].sorted_by(number => lottery.ticket(seed, number))
    expect numbers_with(after, :won) == by_ticket[..2]
      and numbers_with(after, :lost) == by_ticket[2..]
    expect numbers_with(after, :accepted) == [3] and numbers_with(after, :declined) == [1]
    expect after.placings.map(it => it.lot?.place) == [none, 1, 2, 3, 4, none]
  })
}

test "when curators press the button together, just one draws" with scenarios {
  set_time_limit(2m)
  play(() => {
    cast = close_round()
    (curators, names) =
      ([cast.curator, invited("cy", :curator).0, invited("di", :curator).0], ["Admin", "cy", "di"])
    simulate(only: [], () => {
      replies = tasks.map_index(3, i => curators[i].post_call(Server.decision.draw(cast.id)))
      expect replies.count(reply => reply.status() == 200) == 1
      first = names[replies.find_where(reply => reply.status() == 200) else never]
      expect replies.count(reply => reply.contains("{first} has already drawn the lots")) == 2
      expect decision_of(cast.ann, cast.id).drawn?.signature.name == first
    })
  })
}

test "a draw outlasts a restart, and can't be done again" with scenarios {
  play(() => {
    cast = close_round()
    cast.curator.send(Server.decision.draw(cast.id))
    drawn = decision_of(cast.ann, cast.id)
    kill()
    start([])
    expect cast.curator.send(Server.decision.draw(cast.id)) fails e and e.kind is :invalid
    expect decision_of(cast.ann, cast.id) == drawn
  })
}

test "a draw that anyone has seen stands, even if the server crashes or its disk fails"
    with scenarios {
  set_time_limit(5m)
  play(() => {
    cast = close_round()
    same_call = cast.curator.with_header("idempotency-key", "the-draw")
    var seen: Text? = none
    simulate(() => {
      _ = same_call.post_call(Server.decision.draw(cast.id))
      seen = (cast.ann.send(Server.decision.one(cast.id)) catch _ { none })?.drawn?.seed
    })

    same_call.send(Server.decision.draw(cast.id))
    decision = decision_of(cast.ann, cast.id)
    expect seen is none or seen == decision.drawn?.seed
    expect decision.placings.count(it => it.outcome.gets_grain) == 3
  })
}

test "two rounds with the same scores are drawn from different seeds" with scenarios {
  play(() => {
    cast = open_round(1, 2)
    twin = Cast { ..cast, id: started(cast.curator, 1) }
    cast.curator.send(Server.panel.seat(twin.id, [cast.ann_id]))
    for _ in 0..2 {
      _ = cast.curator.send(Server.proposals.add(twin.id, content("Salts")))
    }

    seeds = [cast, twin].map(round => {
      score_all(round.ann, round.id, [5, 5])
      round.curator.send(locking_call(round))
      round.curator.send(Server.decision.draw(round.id))
      decision_of(round.ann, round.id).drawn?.seed else never
    })

    expect seeds[0] != seeds[1] and seeds[0].size == 32
  })
}

test "there's no draw before the lock, or if the scores settle everything" with scenarios {
  play(() => {
    cast = open_round(1, 2)
    drawing = Server.decision.draw(cast.id)
    score_all(cast.ann, cast.id, [8, 7])
    expect cast.curator.send(Server.decision.one(cast.id)) is none
    expect cast.curator.send(drawing) fails e and e.message == "Lock the scores before you draw."

    cast.curator.send(locking_call(cast))
    expect cast.curator.send(drawing) fails e and e.message.contains("no lots to draw")
    expect cast.ann.send(Server.rounds.one(cast.id)).stage is :decided
  })
}

test "only a curator draws" with scenarios {
  play(() => {
    cast = close_round()
    drawing = Server.decision.draw(cast.id)
    expect cast.ann.send(drawing) fails e and e.kind is :forbidden
    expect joined("mal").send(drawing) fails e and e.kind is :not_found
    expect anonymous().send(drawing) fails e and e.kind is :signed_out
    expect cast.ann.send(Server.rounds.one(cast.id)).stage is :awaiting_draw
  })
}

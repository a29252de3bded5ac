// Setting a locked round aside.
import tasks
import server/scenarios { kill, start }
import ./decision { Decision }
import ./helpers { decision_of, open_round, round_of_four }
import ./history
import ./main { play }
import ./people { invited }
import ./rounds
import ./state { Reason }

test "a round is set aside for good, and its lock and any draw stay as they were" with scenarios {
  play(() => {
    (cast, (cy, _)) = (round_of_four(), invited("cy", :curator))
    (id, ann) = (cast.id, cast.ann)
    if each(false, true) { cast.curator.send(Server.decision.draw(id)) }
    before = decision_of(ann, id)
    expect not before.is_set_aside and ann.send(Server.rounds.one(id)).set_aside is none
    cast.curator.send(Server.rounds.set_aside(id, "Bo co-wrote proposal 2"))
    if each(false, true) {
      kill()
      start([])
    }

    expect cy.send(Server.rounds.set_aside(id, "Mine")) fails e
      and e.message == "Admin has already set this round aside, and their reason stands."
    expect cy.send(Server.decision.draw(id)) fails e and e.message.contains("has been set aside")
    expect decision_of(ann, id) == Decision { ..before, is_set_aside: true }

    (round, latest) = (ann.send(Server.rounds.one(id)), ann.send(Server.history.list(id))[0])
    expect latest.sentence == "Admin set the round aside (Bo co-wrote proposal 2)."
    expect round.stage is :set_aside
      and round.set_aside
        == rounds.ShownSetAside { name: "Admin", at: latest.at, reason: "Bo co-wrote proposal 2" }
  })
}

test "a round isn't set aside before its lock, or by a reviewer" with scenarios {
  play(() => {
    is_locked = each(false, true)
    cast = if is_locked { round_of_four() } else { open_round(1, 1) }
    call = Server.rounds.set_aside(cast.id, "A late tie")
    expect cast.ann.send(call) fails e and e.kind is :forbidden
    if not is_locked {
      expect cast.curator.send(call) fails e and e.message.contains("once its scores are locked")
    }

    expect cast.ann.send(Server.rounds.one(cast.id)).set_aside is none
  })
}

test "a reason has 1 to 160 characters, and isn't blank" with scenarios {
  play(() => {
    cast = round_of_four()
    statuses = ["", "  ", "é".repeat(161), "é".repeat(160)].map(reason => {
      body = "\{\"id\":\"{cast.id}\",\"reason\":\"{reason}\"\}"
      Int(cast.curator.post("/_calls/rounds/set_aside", body).status())
    })

    expect statuses == [400, 400, 400, 200]
  })
}

test "when two set a round aside as a third draws, one reason stands, and no draw comes after it"
    with scenarios {
  set_time_limit(2m)
  play(() => {
    cast = round_of_four()
    (curators, names) =
      ([cast.curator, invited("cy", :curator).0, invited("di", :curator).0], ["Admin", "cy", "di"])
    simulate(only: [], () => {
      replies = tasks.map_index(3, i => curators[i].post_call(match i {
        2 => Server.decision.draw(cast.id)
        else => Server.rounds.set_aside(cast.id, Reason("Reason {i}"))
      }))

      first = if replies[0].status() == 200 { 0 } else { 1 }
      expect replies[first].status() == 200
        and replies[1 - first].contains("{names[first]} has already set this round aside")
      is_drawn = decision_of(cast.ann, cast.id).drawn is not none
      expect if is_drawn {
        replies[2].status() == 200
      } else {
        replies[2].contains("has been set aside")
      }

      lines = cast.ann.send(Server.history.list(cast.id)).map(event => event.sentence)
      expect lines[0] == "{names[first]} set the round aside (Reason {first})."
      expect lines[1] == if is_drawn { "di drew the lots." } else { "Admin locked the scores." }
    })
  })
}

// The figures that the server sends. helpers.tests has the scores of `split_round`.
import calls { Seen }
import server/scenarios { TestClient, kill, start }
import ./decision
import ./helpers {
  WithDi, another_round, content, decision_of, first_score, locking_call, narrowed_round,
  opening_call, score_all, split_round,
}
import ./main { play }
import ./panel
import ./people { invited }
import ./proposals
import ./rounds
import ./ties

// Each reviewer's mean, lowest on and highest on, in the panel's order.
fn sent_to(viewer: TestClient, round_id: Str) -> List<Text> {
  sent = viewer.send(Server.figures.of_panel(round_id)) else panic("the round isn't locked")
  sent.reviewers.map(reviewer => match reviewer.figures {
    some(figures) => "{figures.mean}, {figures.lowest_on}, {figures.highest_on}"
    none => "none"
  })
}

const of_split_round: List<Text> = ["5.8, 2, 0", "7.3, 0, 3", "5.7, 1, 0"]

// A half goes up whether the digit before it is odd or even, and anything less goes down.
expect mean_of([9, 7, 5, 2]) == 5.8 and mean_of([9, 8, 7, 5]) == 7.3 and mean_of([1, 1, 2]) == 1.3
expect mean_of(List.filled(19, Score(10)) + [Score(9)]) == 10.0

test "the panel and the curators get the figures, and a shared end counts for nobody"
    with scenarios {
  play(() => {
    WithDi { cast, di, .. } = split_round()
    cast.curator.send(locking_call(cast))
    for viewer in [cast.curator, di] { expect sent_to(viewer, cast.id) == of_split_round }
  })
}

test "a second score stands in place of its first" with scenarios {
  play(() => {
    cast = narrowed_round().cast
    cast.curator.send(locking_call(cast))
    expect sent_to(cast.curator, cast.id) == ["5.8, 2, 0", "6.5, 0, 2", "7.0, 1, 0"]
  })
}

test "nobody is sent any before the lock, even in a second look" with scenarios {
  play(() => {
    cast = split_round().cast
    if each(false, true) { cast.curator.send(opening_call(cast)) }
    for viewer in [cast.curator, cast.ann] {
      expect viewer.send(Server.figures.of_panel(cast.id)) is none
    }
  })
}

test "a proposal's only score counts toward the mean alone, and no scores give no figures"
    with scenarios {
  play(() => {
    WithDi { cast, di, .. } = split_round()
    (_, ed_id) = invited("ed")
    cast.curator.send(Server.panel.seat(cast.id, [ed_id]))
    number = cast.curator.send(Server.proposals.add(cast.id, content("Metal")))
    _ = di.send(first_score(cast.id, number, 10))
    cast.curator.send(locking_call(cast))
    expect sent_to(cast.curator, cast.id) == ["5.8, 2, 0", "7.3, 0, 3", "6.8, 1, 0", "none"]
  })
}

test "a reviewer who was taken off isn't listed, and nobody is compared with them" with scenarios {
  play(() => {
    cast = split_round().cast
    cast.curator.send(Server.panel.unseat(cast.id, cast.bo_id, Seen.of(4)))
    cast.curator.send(locking_call(cast))
    expect sent_to(cast.curator, cast.id) == ["5.8, 1, 1", "5.7, 1, 1"]
  })
}

test "they outlast the draw, setting aside, another round and a restart" with scenarios {
  play(() => {
    cast = split_round().cast
    cast.curator.send(locking_call(cast))
    cast.curator.send(Server.decision.draw(cast.id))
    cast.curator.send(Server.rounds.set_aside(cast.id, "A late tie"))
    decision = decision_of(cast.ann, cast.id)
    other = another_round(cast, 1, 1)
    score_all(cast.ann, other.id, [10])
    cast.curator.send(locking_call(other))
    if each(false, true) {
      kill()
      start([])
    }

    expect sent_to(cast.curator, cast.id) == of_split_round
    expect sent_to(cast.curator, other.id) == ["10.0, 0, 0", "none"]
    expect decision_of(cast.ann, cast.id) == decision
  })
}

// With proposal 4 in them, Di could tell that it was Ann who gave it the 2.
test "someone with a tie gets them without that proposal, on the panel or off it" with scenarios {
  play(() => {
    WithDi { cast, di, di_id } = split_round()
    di.send(Server.ties.declare(cast.id, 4, "My own lab"))
    is_seated = each(true, false)
    if not is_seated {
      cast.curator.send(Server.people.set_role(di_id, :admin))
      cast.curator.send(Server.panel.unseat(cast.id, di_id, Seen.of(3)))
    }

    cast.curator.send(locking_call(cast))
    expect di.send(Server.figures.of_panel(cast.id))?.left_out == [4]
    if is_seated {
      expect sent_to(di, cast.id) == ["7.0, 1, 0", "8.0, 0, 2", "5.7, 1, 0"]
      expect sent_to(cast.ann, cast.id) == of_split_round
    } else {
      expect sent_to(di, cast.id) == ["7.0, 2, 0", "8.0, 0, 2"]
      expect sent_to(cast.ann, cast.id) == ["5.8, 3, 0", "7.3, 0, 3"]
    }
  })
}

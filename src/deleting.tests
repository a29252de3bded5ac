// What a tie, a removal and a withdrawal delete in a second look. helpers.tests has the rounds.
import calls { Seen }
import tasks
import server/scenarios
import ./helpers {
  Cast, WithDi, disputed, first_score, first_scores_shown, last_line, lock_and_read, locking_call,
  narrowed_round, open_round, opening_call, score_all, second_score, split_round,
}
import ./history
import ./main { play }
import ./panel
import ./people { invited }
import ./proposals
import ./rounds
import ./scoring
import ./state { Assessment }
import ./ties

fn second_scores_in(cast: Cast) -> Int? {
  cast.curator.send(Server.rounds.one(cast.id)).second_look?.scores.given
}

test "a tie deletes a first score, and every second score on that proposal" with scenarios {
  play(() => {
    WithDi { cast, di, di_id } = split_round()
    id = cast.id
    cast.curator.send(opening_call(cast))
    _ = cast.ann.send(second_score(cast.ann, id, 1, 7))
    di.send(Server.ties.declare(id, 1, "Kin"))
    expect last_line(cast)
      == "di entered their own tie to proposal 1 (Kin), which deleted 1 score and 1 second score."
    expect disputed(di, id) == [3, 4]
    expect cast.ann.send(Server.proposals.list(id))[0].own_second_score is none
    expect [cast.ann, cast.bo, di].map(viewer => first_scores_shown(viewer, id))
      == ["- - 567 25", "- - 567 25", "- - 567 -"]

    di.send(Server.ties.remove(id, 1, di_id, Seen.of("Kin")))
    for call in [first_score(id, 1, 9), second_score(di, id, 1, 9)] {
      expect di.send(call) fails e and e.kind is :forbidden
    }

    expect lock_and_read(cast) == [
      "9-9 (was 9-9) accepted",
      "7-8 (was 7-8) in_lottery",
      "5-7 (was 5-7) in_lottery",
      "2-5 (was 2-5) declined",
    ]
  })
}

test "leaving the panel deletes second scores too, and a proposal with no score left takes a new one"
    with scenarios {
  play(() => {
    WithDi { cast, di, .. } = split_round()
    (id, admin) = (cast.id, cast.curator)
    admin.send(opening_call(cast))
    _ = di.send(second_score(di, id, 1, 8))
    _ = cast.ann.send(second_score(cast.ann, id, 3, 6))
    admin.send(Server.panel.unseat(id, cast.bo_id, Seen.of(4)))
    expect last_line(cast)
      == "Admin took bo off the panel, which deleted 4 scores and 2 second scores."
    expect second_scores_in(cast) == 0 and disputed(di, id) == [1]
    expect first_scores_shown(di, id) == "49 - - -"

    cast.ann.send(Server.ties.declare(id, 4, "Kin"))
    expect admin.send(locking_call(cast)) fails e and e.message.contains("Proposal 4 has no score")
    given = di.send(first_score(id, 4, 3))
    change = calls.Edit.of(given, Assessment { score: 9 })
    expect di.send(Server.scoring.give(id, 4, Seen.of(1), change)) fails e and e.kind is :forbidden
    expect lock_and_read(cast) == [
      "4-9 (was 4-9) in_lottery",
      "7-7 (was 7-7) accepted",
      "5-6 (was 5-6) in_lottery",
      "3-3 (was 3-3) declined",
    ]
  })
}

test "the reviewer whose score was deleted may give the new one, once their tie is removed"
    with scenarios {
  play(() => {
    cast = open_round(1, 1)
    (id, ann) = (cast.id, cast.ann)
    _ = ann.send(first_score(id, 1, 3))
    cast.curator.send(opening_call(cast))
    ann.send(Server.ties.declare(id, 1, "Kin"))
    expect last_line(cast).contains("which deleted 1 score")
    expect ann.send(first_score(id, 1, 9)) fails e and e.kind is :forbidden
    ann.send(Server.ties.remove(id, 1, cast.ann_id, Seen.of("Kin")))
    _ = ann.send(first_score(id, 1, 9))
    expect lock_and_read(cast) == ["9-9 (was 9-9) accepted"]
  })
}

test "second scores stay on a proposal that loses no first score" with scenarios {
  play(() => {
    WithDi { cast, di, di_id } = narrowed_round()
    di.send(Server.ties.declare(cast.id, 4, "Kin"))
    expect second_scores_in(cast) == 3 and last_line(cast).ends_with("(Kin).")

    // Di has three first scores and a second.
    expect cast.curator.send(Server.panel.unseat(cast.id, di_id, Seen.of(3))) fails e
      and e.code == "changed_elsewhere"
    cast.curator.send(Server.panel.unseat(cast.id, di_id, Seen.of(4)))
    expect cast.bo.send(Server.proposals.list(cast.id)).map(row => row.own_second_score)
      == [none, none, none, 3]
  })
}

test "a removal's line counts every score that it deleted, even for someone with a tie"
    with scenarios {
  play(() => {
    (cast, (di, di_id), (ed, ed_id)) = (open_round(1, 2), invited("di"), invited("ed"))
    (id, admin) = (cast.id, cast.curator)
    admin.send(Server.panel.seat(id, [di_id, ed_id]))
    ed.send(Server.ties.declare(id, 1, "My own lab"))
    for reviewer in [cast.ann, cast.bo] { score_all(reviewer, id, [9, 6]) }
    score_all(di, id, [4, 6])
    score_all(ed, id, [none, 6])
    admin.send(opening_call(cast))
    _ = di.send(second_score(di, id, 1, 8))

    admin.send(Server.panel.unseat(id, cast.bo_id, Seen.of(2)))
    for viewer in [ed, admin] {
      expect viewer.send(Server.history.list(id))[0].sentence
        == "Admin took bo off the panel, which deleted 2 scores and 1 second score."
    }

    expect lock_and_read(cast) == ["4-9 (was 4-9) in_lottery", "6-6 (was 6-6) in_lottery"]
  })
}

test "recording a tie that's already declared deletes nothing more" with scenarios {
  play(() => {
    (cast, (di, di_id), (ed, ed_id)) = (open_round(1, 1), invited("di"), invited("ed"))
    (id, admin) = (cast.id, cast.curator)
    admin.send(Server.panel.seat(id, [di_id, ed_id]))
    for reviewer in [cast.ann, cast.bo] { score_all(reviewer, id, [9]) }
    score_all(di, id, [4])
    score_all(ed, id, [6])
    admin.send(opening_call(cast))
    cast.ann.send(Server.ties.declare(id, 1, "Co-author"))
    expect last_line(cast).ends_with("(Co-author), which deleted 1 score.")

    _ = di.send(second_score(di, id, 1, 8))
    admin.send(Server.ties.record(id, 1, cast.ann_id, "Same laboratory"))
    expect last_line(cast) == "Admin entered ann's tie to proposal 1 (Same laboratory)."
    expect lock_and_read(cast) == ["6-9 (was 4-9) accepted"]
  })
}

test "a withdrawn proposal's second scores go with it" with scenarios {
  play(() => {
    cast = narrowed_round().cast
    cast.curator.send(Server.proposals.withdraw(cast.id, 1, Seen.of(1)))
    expect last_line(cast).ends_with("which deleted 3 scores and 1 second score.")
    expect second_scores_in(cast) == 2
  })
}

test "a second score that races a tie doesn't outlast the first score that was deleted"
    with scenarios {
  set_time_limit(2m)
  play(() => {
    WithDi { cast, di, .. } = split_round()
    cast.curator.send(opening_call(cast))
    giving = second_score(di, cast.id, 1, 8)
    simulate(only: [], () => {
      replies = tasks.map_index(2, i => match i {
        0 => di.post_call(giving)
        else => cast.bo.post_call(Server.ties.declare(cast.id, 1, "Kin"))
      })

      expect replies[0].status() == 200 or replies[0].contains("first scores has been deleted")
      expect replies[1].status() == 200 and second_scores_in(cast) == 0
      expect disputed(di, cast.id) == [1, 3, 4]
    })
  })
}

// What's disputed, and who sees its first scores. helpers.tests has the scores of `split_round`.
import calls { Seen }
import server/scenarios { kill, start }
import ./helpers {
  WithDi, decision_of, disputed, first_score, first_scores_shown, locking_call, open_round,
  opening_call, split_round,
}
import ./main { play }
import ./panel
import ./people { invited }
import ./proposals
import ./scoring
import ./second_look

test "everyone sees what's disputed, and only its scorers see its first scores" with scenarios {
  play(() => {
    WithDi { cast, di, .. } = split_round()
    (ed, ed_id) = invited("ed")
    (id, admin) = (cast.id, cast.curator)
    expect disputed(di, id) is none and first_scores_shown(di, id) == "- - - -"
    admin.send(opening_call(cast))
    admin.send(Server.panel.seat(id, [ed_id]))
    if each(false, true) {
      kill()
      start([])
    }

    viewers = [cast.ann, di, ed, admin]
    expect viewers.map(viewer => first_scores_shown(viewer, id))
      == ["499 - 567 25", "499 - 567 -", "- - - -", "- - - -"]
    for viewer in viewers {
      expect disputed(viewer, id) == [1, 3, 4]
      expect viewer.send(Server.scoring.unsealed(id, 1)) is none
    }
  })
}

test "equal first scores come in the same order, whoever gave which" with scenarios {
  play(() => {
    (cast, (di, di_id)) = (open_round(1, 1), invited("di"))
    cast.curator.send(Server.panel.seat(cast.id, [di_id]))
    (by_ann, by_bo) = each(("Bold", "Sound"), ("Sound", "Bold"))
    _ = cast.ann.send(first_score(cast.id, 1, 9, by_ann))
    _ = cast.bo.send(first_score(cast.id, 1, 9, by_bo))
    _ = di.send(first_score(cast.id, 1, 4, "Wasteful"))
    cast.curator.send(opening_call(cast))
    shown = di.send(Server.second_look.dispute(cast.id, 1))?.first_assessments else never
    expect shown.map(it => "{it.score} {it.note}") == ["4 Wasteful", "9 Bold", "9 Sound"]
  })
}

test "with nothing disputed, a second look opens all the same, and shows no scores" with scenarios {
  play(() => {
    WithDi { cast, di, .. } = split_round()
    (id, admin) = (cast.id, cast.curator)
    for number in [1, 3, 4] {
      admin.send(Server.proposals.withdraw(id, number, Seen.of(1)))
    }

    admin.send(opening_call(cast))
    for viewer in [cast.ann, cast.bo, di, admin] {
      expect disputed(viewer, id)?.size == 0 and first_scores_shown(viewer, id) == "-"
    }

    admin.send(locking_call(cast))
    expect decision_of(di, id).placings.map(it => (it.entry.number, it.outcome)) == [(2, :accepted)]
  })
}

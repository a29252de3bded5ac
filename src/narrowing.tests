// Which scores count at the lock. helpers.tests has the first scores of `split_round`.
import calls { Seen }
import server/scenarios
import ./helpers { WithDi, lock_and_read, narrowed_round, opening_call, second_score, split_round }
import ./main { play }
import ./scoring
import ./second_look
import ./state { Assessment }

test "a second score counts in place of its reviewer's first" with scenarios {
  play(() => {
    cast = narrowed_round().cast
    expect lock_and_read(cast) == [
      "8-9 (was 4-9) accepted",
      "7-8 (was 7-8) accepted",
      "5-6 (was 5-7) declined",
      "2-3 (was 2-5) declined",
    ]

    signed = cast.curator.send(Server.scoring.unsealed(cast.id, 1)) else never
    expect signed.map(it => (it.name, it.score, it.second)) == [
      ("ann", 9, none),
      ("bo", 9, none),
      ("di", 4, Assessment { score: 8, note: "I misread it" }),
    ]
  })
}

test "the first score counts again once the second is cleared" with scenarios {
  play(() => {
    WithDi { cast, di, .. } = split_round()
    cast.curator.send(opening_call(cast))
    saved = di.send(second_score(di, cast.id, 1, 9)) else never
    di.send(Server.second_look.clear(cast.id, 1, Seen.of(saved)))
    expect lock_and_read(cast)
      == ["4-9", "7-8", "5-7", "2-5"].map(it => "{it} (was {it}) in_lottery")
  })
}

test "a round that had no second look has no first ranges" with scenarios {
  play(() => {
    expect lock_and_read(split_round().cast)
      == ["4-9", "7-8", "5-7", "2-5"].map(it => "{it} in_lottery")
  })
}

// These tests break each rule on purpose. The mutations never do, so nothing else would notice if a
// rule were weakened or removed. They're grouped as in rules.stet.
import ../share/cutoff { contest_of }

// ## Sample states and changes

fn sample_round() -> Round {
  Round { title: "Ryugu", sample: "", grains: 1, panel: ["ann", "bo"], last_number: 3 }
}

fn sample_proposal() -> Proposal {
  Proposal { title: "Salts", laboratory: "Kyushu", summary: "" }
}

fn set_score(edit db: State, number: Int, reviewer: Str, score: Score) {
  first = FirstScore { revision: 1, assessment: Private(reviewer, Assessment { score }) }
  db.first_scores.put(("r", number, reviewer), first)
}

// The round "r" has three proposals, and Ann and Bo are on its panel. Ann has scored them all, and
// Bo has scored the first.
fn open_state() -> State {
  var sample = State {}
  sample.rounds.insert("r", sample_round())
  for number in 1..=3 { sample.proposals.insert(("r", number), sample_proposal()) }
  for i, score in [9, 7, 2] { set_score(edit sample, i + 1, "ann", score) }
  set_score(edit sample, 1, "bo", 6)
  sample
}

// Whether a change passes the rules. It's the test's fault if any but `rule` refuses it, since the
// test would then pass without that one. Cora is a curator. So is Bo, but he's on the panel.
fn passes_as_is(rule: Str, before: State, user_id: Str, make_edit: fn(edit State)) -> Bool {
  role: Role = if user_id is "cora" | "bo" { :curator } else { :reviewer }
  var after = copy before, tx = saved_state.fake_tx(user_id, Moment.epoch(), role.rank())
  make_edit(edit after)
  saved_state.run_rules(before, after, edit tx)
  broken = tx.broken_rule else return true
  if broken.text() != rule { panic("another rule refused it: {broken.text()}") }
  false
}

// The same, with a line of history added to the change.
fn passes(rule: Str, before: State, user_id: Str, make_edit: fn(edit State)) -> Bool {
  passes_as_is(rule, before, user_id, db => {
    make_edit(edit db)
    db.history.insert(("r", "new"), Event { by: user_id, at: Moment.epoch(), act: "did that" })
  })
}

fn add_proposal(edit db: State, number: Int, last_number: Int) {
  db.proposals.insert(("r", number), sample_proposal())
  db.rounds.put("r", Round { ..sample_round(), last_number })
}

fn empty_state() -> State {
  var sample = State {}
  sample.rounds.insert("r", sample_round())
  sample
}

fn sample_tie(entered_by: Side) -> Tie {
  match entered_by {
    :reviewer => Tie { declared: "Co-author", recorded: none }
    :curator => Tie { declared: none, recorded: "Same laboratory" }
  }
}

fn set_tie(edit db: State, number: Int, reviewer: Str, entered_by: Side) {
  db.ties.put(("r", number, reviewer), sample_tie(entered_by))
}

fn open_second_look(edit db: State) {
  db.second_looks.put("r", SecondLook { by: "cora", at: Moment.epoch() })
}

fn second_look_state() -> State {
  var sample = open_state()
  open_second_look(edit sample)
  sample
}

fn set_second(edit db: State, number: Int, reviewer: Str, score: Score) {
  second = SecondScore { assessment: Private(reviewer, Assessment { score }) }
  db.second_scores.put(("r", number, reviewer), second)
}

// Proposals 1 and 2 are in the lottery, and 3 is declined.
fn true_contest() -> Contest { contest_of(1, [(6, 9), (7, 7), (2, 2)]) }

fn set_lock(edit db: State, contest: Contest) {
  db.locks.put("r", Lock { by: "cora", at: Moment.epoch(), contest })
}

fn locked_state() -> State {
  var sample = open_state()
  set_lock(edit sample, true_contest())
  sample
}

// The proposals are given by their numbers. With this seed, the tickets of 1 and 2 begin with 9ead
// and c5dc.
fn sample_draw(winners: [Int], others: [Int]) -> Draw {
  entries = true_contest().entries
  lots = Lots { winners: winners.map(n => entries[n - 1]), others: others.map(n => entries[n - 1]) }
  Draw { by: "cora", at: Moment.epoch(), seed: "bennu", lots }
}

fn set_draw(edit db: State, winners: [Int], others: [Int]) {
  db.draws.put("r", sample_draw(winners, others))
}

fn set_aside(edit db: State, reason: Reason) {
  db.set_asides.put("r", SetAside { by: "cora", at: Moment.epoch(), reason })
}

// ## Who may do what

test "only a curator can set someone else's name" {
  rule = "only a curator can set someone else's name"
  user = each("ann", "cora", "mal")
  expect passes(rule, open_state(), user, db => db.names.put("ann", "Ann")) == (user != "mal")
}

test "only a curator who isn't on its panel can change a round" {
  rule = "only a curator with no seat, no tie and no bar runs a round"
  user = each("ann", "bo", "cora", "mal")
  more_grains = Round { ..sample_round(), grains: 2 }
  expect passes(rule, open_state(), user, db => db.rounds.put("r", more_grains)) == (user == "cora")
  expect passes_as_is(rule, empty_state(), user, db => db.rounds.remove("r")) == (user == "cora")
  expect passes(rule, open_state(), user, db => add_proposal(edit db, 4, last_number: 4))
    == (user == "cora")
  revised = Proposal { ..sample_proposal(), revision: 2 }
  expect passes(rule, open_state(), user, db => db.proposals.put(("r", 3), revised))
    == (user == "cora")
}

test "only a curator opens a second look" {
  rule = "only a curator with no seat, no tie and no bar runs a round"
  user = each("ann", "bo", "cora")
  expect passes(rule, open_state(), user, db => open_second_look(edit db)) == (user == "cora")
}

test "only a curator locks" {
  rule = "only a curator with no seat, no tie and no bar runs a round"
  user = each("ann", "bo", "cora")
  expect passes(rule, open_state(), user, db => set_lock(edit db, true_contest()))
    == (user == "cora")
}

test "only a curator draws" {
  rule = "only a curator with no seat, no tie and no bar runs a round"
  user = each("ann", "bo", "cora")
  expect passes(rule, locked_state(), user, db => set_draw(edit db, [1], [2])) == (user == "cora")
}

test "only a curator sets a round aside" {
  rule = "only a curator with no seat, no tie and no bar runs a round"
  user = each("ann", "bo", "cora")
  expect passes(rule, locked_state(), user, db => set_aside(edit db, "A late tie"))
    == (user == "cora")
}

test "a curator runs every round but one in which they have a tie" {
  (tied_in, number, entered_by) = (each("r", "r2"), each(1, 3), each(Side.curator, Side.reviewer))
  var open = open_state(), locked = locked_state()
  tie = sample_tie(entered_by)
  open.ties.put((tied_in, number, "cora"), tie)
  locked.ties.put((tied_in, number, "cora"), tie)

  rule = "only a curator with no seat, no tie and no bar runs a round"
  (more_grains, revised) =
    (Round { ..sample_round(), grains: 2 }, Proposal { ..sample_proposal(), revision: 2 })
  allowed = [
    passes(rule, open, "cora", db => db.rounds.put("r", more_grains)),
    passes(rule, open, "cora", db => db.proposals.put(("r", 2), revised)),
    passes(rule, open, "cora", db => set_lock(edit db, true_contest())),
    passes(rule, locked, "cora", db => set_draw(edit db, [1], [2])),
    passes(rule, locked, "cora", db => set_aside(edit db, "A late tie")),
    passes(
      "a tie is only changed by the side that entered it",
      open,
      "cora",
      db => set_tie(edit db, 2, "bo", :curator),
    ),
  ]

  expect allowed.all(it => it == (tied_in != "r"))
}

test "a curator who is barred from a round changes nothing in it" {
  round = Round { ..sample_round(), barred: [each("cora", "cy")] }
  var open = second_look_state(), locked = locked_state()
  open.rounds.put("r", round)
  locked.rounds.put("r", round)

  rule = "only a curator with no seat, no tie and no bar runs a round"
  allowed = [
    passes(rule, open, "cora", db => db.rounds.put("r", Round { ..round, grains: 2 })),
    passes(rule, locked, "cora", db => set_draw(edit db, [1], [2])),
    passes(rule, locked, "cora", db => set_aside(edit db, "A late tie")),
    passes(
      "a tie is only changed by the side that entered it",
      open,
      "cora",
      db => set_tie(edit db, 2, "bo", :curator),
    ),
  ]

  expect allowed.all(it => it == not round.barred.has("cora"))
}

test "just those who leave the panel in its second look are barred, and for good" {
  rule = "just those who leave the panel in its second look are barred, and for good"
  is_open = each(false, true)
  var seated = if is_open { second_look_state() } else { open_state() }
  seated.rounds.put("r", Round { ..sample_round(), panel: ["ann", "bo", "cy"], barred: ["di"] })

  barred: List<Text> = each([], ["di"], ["cy"], ["di", "cy"], ["di", "cy", "ed"])
  expect passes(rule, seated, "cora", db => db.rounds.put("r", Round { ..sample_round(), barred }))
    == if is_open { barred == ["di", "cy"] } else { barred == ["di"] }
}

test "only a reviewer on the panel scores, in their own name" {
  rule = "only a reviewer on the panel scores, in their own name"
  user = each("ann", "bo", "cora", "mal")
  is_on_panel = user is "ann" | "bo"
  expect passes(rule, open_state(), user, db => set_score(edit db, 2, user, 5)) == is_on_panel
  expect passes(rule, open_state(), user, db => set_score(edit db, 2, "ann", 5)) == (user == "ann")
  expect not passes(rule, open_state(), user, db => set_score(edit db, 4, user, 5))
}

test "a score only goes with its proposal, with its reviewer, or for a tie" {
  rule = "a score only goes with its proposal, with its reviewer, or for a tie"
  expect not passes(rule, open_state(), "cora", db => db.first_scores.remove(("r", 2, "ann")))
  expect passes(rule, open_state(), "cora", db => {
    db.proposals.remove(("r", 2))
    db.first_scores.remove(("r", 2, "ann"))
  })
}

test "a tie is only changed by the side that entered it" {
  rule = "a tie is only changed by the side that entered it"
  (user, entered_by) = (each("ann", "bo", "cora"), each(Side.curator, Side.reviewer))
  is_theirs = user == if entered_by is :curator { "cora" } else { "bo" }
  var tied = open_state()
  expect passes(rule, tied, user, db => set_tie(edit db, 2, "bo", entered_by)) == is_theirs
  set_tie(edit tied, 2, "bo", entered_by)
  expect passes(rule, tied, user, db => db.ties.remove(("r", 2, "bo"))) == is_theirs
}

test "where both sides enter a tie, neither can end, reword or replace the other's entry" {
  rule = "a tie is only changed by the side that entered it"
  (user, side, other) = each(("bo", Side.reviewer, Side.curator), ("cora", :curator, :reviewer))
  both = Tie { declared: "Co-author", recorded: "Same laboratory" }
  var tied = open_state()
  set_tie(edit tied, 2, "bo", other)
  expect passes(rule, tied, user, db => db.ties.put(("r", 2, "bo"), both))
  expect not passes(rule, tied, user, db => set_tie(edit db, 2, "bo", side))

  tied.ties.put(("r", 2, "bo"), both)
  reworded = Tie { declared: "Nothing much", recorded: "Nothing much" }
  expect passes(rule, tied, user, db => set_tie(edit db, 2, "bo", other))
  expect not passes(rule, tied, user, db => set_tie(edit db, 2, "bo", side))
  expect not passes(rule, tied, user, db => db.ties.put(("r", 2, "bo"), reworded))
  expect not passes(rule, tied, user, db => db.ties.remove(("r", 2, "bo")))
}

test "nobody removes their own tie from off the panel" {
  rule = "a tie is only changed by the side that entered it"
  var tied = open_state()
  set_tie(edit tied, 2, "cora", each(Side.curator, Side.reviewer))
  expect not passes(rule, tied, "cora", db => db.ties.remove(("r", 2, "cora")))
}

// ## The second look

test "a second look is opened once, when every proposal has a score" {
  rule = "a second look is opened once, when every proposal has a score"
  var unscored = open_state(), opened = open_state()
  unscored.first_scores.remove(("r", 3, "ann"))
  expect not passes(rule, unscored, "cora", db => open_second_look(edit db))

  opened.second_looks.put("r", SecondLook { by: "cy", at: Moment.epoch() })
  expect not passes(rule, opened, "cora", db => open_second_look(edit db))
  expect not passes(rule, opened, "cora", db => db.second_looks.remove("r"))
}

test "a second look fixes the first scores and the proposals" {
  rule = "a second look fixes the first scores and the proposals"
  var opened = second_look_state()
  revised = Proposal { ..sample_proposal(), revision: 2 }
  expect not passes(rule, opened, "ann", db => set_score(edit db, 2, "ann", 8))
  expect not passes(rule, opened, "bo", db => set_score(edit db, 2, "bo", 8))
  expect not passes(rule, opened, "cora", db => add_proposal(edit db, 4, last_number: 4))
  expect not passes(rule, opened, "cora", db => db.proposals.put(("r", 3), revised))

  opened.first_scores.remove(("r", 2, "ann"))
  expect passes(rule, opened, "bo", db => set_score(edit db, 2, "bo", 8))
}

test "a reviewer who scored a disputed proposal gives their own second score, within its first" {
  rule = "a reviewer who scored a disputed proposal gives their own second score, within its first"
  var opened = second_look_state()
  expect [5, 6, 9, 10].map(
    it => passes(rule, opened, "ann", db => set_second(edit db, 1, "ann", it))
  ) == [false, true, true, false]
  expect not passes(rule, opened, "bo", db => set_second(edit db, 1, "ann", 7))
  expect not passes(rule, opened, "cora", db => set_second(edit db, 1, "cora", 7))
  expect not passes(rule, open_state(), "ann", db => set_second(edit db, 1, "ann", 7))

  // Ann gave proposal 2 a 7.
  by_bo = each(8, 9)
  set_score(edit opened, 2, "bo", by_bo)
  expect passes(rule, opened, "ann", db => set_second(edit db, 2, "ann", 8)) == (by_bo == 9)
}

test "second scores all go with a first score, and otherwise only when their author clears them" {
  rule = "second scores all go with a first score, and otherwise only when their author clears them"
  var narrowed = second_look_state()
  set_second(edit narrowed, 1, "ann", 7)
  user = each("ann", "bo", "cora")
  expect passes(rule, narrowed, user, db => db.second_scores.remove(("r", 1, "ann")))
    == (user == "ann")

  is_deleted = each(false, true)
  expect is_deleted == passes(rule, narrowed, "bo", db => {
    set_tie(edit db, 1, "bo", :reviewer)
    db.first_scores.remove(("r", 1, "bo"))
    if is_deleted { db.second_scores.remove(("r", 1, "ann")) }
  })
}

// ## The lock, the draw and setting aside

test "once a round is locked, nothing that it rests on changes" {
  rule = "once a round is locked, nothing that it rests on changes"
  locked = locked_state()
  expect not passes(rule, locked, "cora", db => db.locks.remove("r"))
  expect not passes(rule, locked, "cora", db => db.rounds.put("r", Round {
    ..sample_round(),
    grains: 2,
  }))

  expect not passes(rule, locked, "cora", db => db.proposals.put(("r", 4), sample_proposal()))
  expect not passes(rule, locked, "ann", db => set_score(edit db, 1, "ann", 10))
  expect not passes(rule, locked, "bo", db => set_tie(edit db, 2, "bo", :reviewer))
  expect not passes(rule, locked, "cora", db => open_second_look(edit db))

  var looked_at = locked_state()
  open_second_look(edit looked_at)
  set_second(edit looked_at, 1, "ann", 9)
  expect not passes(rule, looked_at, "ann", db => set_second(edit db, 1, "ann", 7))
  expect not passes(rule, looked_at, "ann", db => db.second_scores.remove(("r", 1, "ann")))
}

test "a lock has every proposal's true range" {
  rule = "a lock has every proposal's true range"
  wrong = each(
    contest_of(2, [(6, 9), (7, 7), (2, 2)]),
    contest_of(1, [(6, 9), (7, 7)]),
    contest_of(1, [(9, 9), (7, 7), (2, 2)]),
    contest_of(1, [(6, 6), (7, 7), (2, 2)]),
    contest_of(1, [(5, 9), (7, 7), (2, 2)]),
    contest_of(1, [(6, 9), (7, 7), (2, 3)]),
  )

  expect not passes(rule, open_state(), "cora", db => set_lock(edit db, wrong))
}

test "after a second look, a lock has the ranges that count, and the first ranges too" {
  rule = "a lock has every proposal's true range"
  var narrowed = second_look_state()
  set_second(edit narrowed, 1, "bo", 8)
  (first, counted) = (true_contest(), contest_of(1, [(8, 9), (7, 7), (2, 2)]))
  (contest, first_ranges) = (each(first, counted), each(first.entries, counted.entries, []))
  lock = Lock { by: "cora", at: Moment.epoch(), contest, first_ranges }
  expect passes(rule, narrowed, "cora", db => db.locks.put("r", lock))
    == (contest == counted and first_ranges == first.entries)
  expect passes(rule, open_state(), "cora", db => db.locks.put("r", lock))
    == (contest == first and first_ranges.is_empty())
}

test "lots are drawn once, after the lock" {
  rule = "lots are drawn once, after the lock"
  expect not passes(rule, open_state(), "cora", db => {
    set_lock(edit db, true_contest())
    set_draw(edit db, [1], [2])
  })

  var drawn = locked_state()
  set_draw(edit drawn, [1], [2])
  expect not passes(rule, drawn, "cora", db => set_draw(edit db, [2], [1]))
  expect not passes(rule, drawn, "cora", db => db.draws.remove("r"))
}

test "just the close calls are drawn" {
  rule = "just the close calls are drawn"
  expect not passes(rule, locked_state(), "cora", db => set_draw(edit db, [3], [2]))
  expect not passes(rule, locked_state(), "cora", db => set_draw(edit db, [1], [1]))
  expect not passes(rule, locked_state(), "cora", db => set_draw(edit db, [1], [2, 2]))
}

test "awards use up the grains, and never outnumber them" {
  rule = "awards use up the grains, and never outnumber them"
  expect not passes(rule, locked_state(), "cora", db => set_draw(edit db, [1, 2], []))
  expect not passes(rule, locked_state(), "cora", db => set_draw(edit db, [], [1, 2]))
}

test "the seed's lowest tickets win" {
  rule = "the seed's lowest tickets win"
  expect passes(rule, locked_state(), "cora", db => set_draw(edit db, [1], [2]))
  expect not passes(rule, locked_state(), "cora", db => set_draw(edit db, [2], [1]))
}

test "a round is set aside once, after the lock, and no lots are drawn from then on" {
  rule = "a round is set aside once, after the lock, and no lots are drawn from then on"
  expect not passes(rule, open_state(), "cora", db => set_aside(edit db, "A late tie"))
  expect not passes(rule, locked_state(), "cora", db => {
    set_aside(edit db, "A late tie")
    set_draw(edit db, [1], [2])
  })

  var drawn = locked_state(), aside = locked_state()
  set_draw(edit drawn, [1], [2])
  expect passes(rule, drawn, "cora", db => set_aside(edit db, "A late tie"))

  set_aside(edit aside, "A late tie")
  expect not passes(rule, aside, "cora", db => set_aside(edit db, "Another reason"))
  expect not passes(rule, aside, "cora", db => db.set_asides.remove("r"))
  expect not passes(rule, aside, "cora", db => set_draw(edit db, [1], [2]))
}

// ## The record

test "a round's history is only added to" {
  rule = "a round's history is only added to"
  event = Event { by: "cora", at: Moment.epoch(), act: "withdrew proposal 4" }
  var recorded = open_state()
  expect passes(rule, recorded, "cora", db => db.history.put(("r", "1"), event))
  recorded.history.put(("r", "1"), event)
  expect not passes(rule, recorded, "cora", db => db.history.remove(("r", "1")))
  expect not passes(rule, recorded, "cora", db => db.history.put(("r", "1"), Event {
    ..event,
    by: "bo",
  }))
}

test "each step of a round, and each line of its history, names who made it, and when" {
  rule = "each step of a round, and each line of its history, names who made it, and when"
  (by, at) = (each("cora", "bo"), Moment.epoch() + each(0s, 1s))
  is_true = by == "cora" and at == Moment.epoch()
  look = SecondLook { by, at }
  expect passes(rule, open_state(), "cora", db => db.second_looks.put("r", look)) == is_true

  lock = Lock { by, at, contest: true_contest() }
  expect passes(rule, open_state(), "cora", db => db.locks.put("r", lock)) == is_true

  draw = Draw { ..sample_draw([1], [2]), by, at }
  expect passes(rule, locked_state(), "cora", db => db.draws.put("r", draw)) == is_true

  aside = SetAside { by, at, reason: "A late tie" }
  expect passes(rule, locked_state(), "cora", db => db.set_asides.put("r", aside)) == is_true

  event = Event { by, at, act: "seated Ann on the panel" }
  expect passes(rule, open_state(), "cora", db => db.history.put(("r", "1"), event)) == is_true
}

test "every change to a round but a score is in its history" {
  rule = "every change to a round but a score is in its history"
  var open = open_state()
  set_tie(edit open, 2, "bo", :curator)
  (more_grains, revised) =
    (Round { ..sample_round(), grains: 2 }, Proposal { ..sample_proposal(), revision: 2 })
  expect not passes_as_is(rule, State {}, "cora", db => db.rounds.put("r", sample_round()))
  expect not passes_as_is(rule, open, "cora", db => db.rounds.put("r", more_grains))
  expect not passes_as_is(rule, open, "cora", db => db.proposals.put(("r", 1), revised))
  expect not passes_as_is(rule, open, "cora", db => set_tie(edit db, 3, "bo", :curator))
  expect not passes_as_is(rule, open, "cora", db => db.ties.remove(("r", 2, "bo")))
  expect not passes_as_is(rule, open, "cora", db => open_second_look(edit db))
  expect not passes_as_is(rule, open, "cora", db => set_lock(edit db, true_contest()))
  expect not passes_as_is(rule, locked_state(), "cora", db => set_draw(edit db, [1], [2]))
  expect not passes_as_is(rule, locked_state(), "cora", db => set_aside(edit db, "A late tie"))
  expect passes_as_is(rule, open, "ann", db => set_score(edit db, 1, "ann", 5))

  // A line in another round's history won't do.
  expect not passes_as_is(rule, open, "cora", db => {
    db.rounds.put("r", more_grains)
    db.history.put(("r2", "1"), Event { by: "cora", at: Moment.epoch(), act: "added a grain" })
  })
}

test "renaming a reviewer is in the history of each of their unlocked rounds" {
  rule = "renaming a reviewer is in the history of each of their unlocked rounds"
  (user, is_locked) = (each("ann", "mal"), each(false, true))
  var named = if is_locked { locked_state() } else { open_state() }
  named.names.put(user, "Di")
  expect passes(rule, named, "cora", db => db.names.put(user, "Ed"))
  expect passes_as_is(rule, named, "cora", db => db.names.put(user, "Di"))
  expect passes_as_is(rule, named, "cora", db => db.names.put(user, "Ed"))
    == (is_locked or user == "mal")

  // A line in just one of their rounds won't do.
  named.rounds.put("r2", Round { ..sample_round(), panel: [user] })
  expect not passes(rule, named, "cora", db => db.names.put(user, "Ed"))
}

test "a proposal's number is never used again" {
  rule = "a proposal's number is never used again"
  withdrawn = empty_state()  // Its last number is 3.
  expect passes(rule, withdrawn, "cora", db => add_proposal(edit db, 4, last_number: 4))
  expect not passes(rule, withdrawn, "cora", db => add_proposal(edit db, 3, last_number: 4))
  expect not passes(rule, withdrawn, "cora", db => add_proposal(edit db, 4, last_number: 3))
  wound_back = Round { ..sample_round(), last_number: 2 }
  expect not passes(rule, withdrawn, "cora", db => db.rounds.put("r", wound_back))
}

test "a round is only deleted while it has no proposals" {
  rule = "a round is only deleted while it has no proposals"
  expect passes_as_is(rule, empty_state(), "cora", db => db.rounds.remove("r"))
  expect not passes_as_is(rule, open_state(), "cora", db => db.rounds.remove("r"))
}

// ## Invariants

test "nobody has a score on a proposal that they have a tie to" {
  rule = "nobody has a score on a proposal that they have a tie to"
  var tied = open_state()
  expect not passes(rule, tied, "bo", db => set_tie(edit db, 1, "bo", :reviewer))

  // An earlier rule already refuses a score that comes second.
  set_tie(edit tied, 2, "bo", :reviewer)
  earlier_rule = "only a reviewer on the panel scores, in their own name"
  expect not passes(earlier_rule, tied, "bo", db => set_score(edit db, 2, "bo", 5))
}

test "a proposal's scores and ties go with it" {
  rule = "a proposal's scores and ties go with it"
  var tied = open_state()
  expect not passes(rule, tied, "cora", db => db.proposals.remove(("r", 2)))
  set_tie(edit tied, 2, "bo", :reviewer)
  expect not passes(rule, tied, "cora", db => {
    db.proposals.remove(("r", 2))
    db.first_scores.remove(("r", 2, "ann"))
  })
}

// ## Rows that another release saved

test "a tie that an earlier release saved keeps its reason and its side" (saved: TieV1) {
  side = Side.all[each(0, 1)]
  expect Tie.upgrade(saved).reason_from(side)
    == if side == saved.entered_by { some(saved.reason) } else { none }
}

test "a release doesn't start on a lock or a draw that doesn't add up" {
  var saved = locked_state()
  set_draw(edit saved, [1], [2])
  expect saved.has_valid_decisions()

  match each(0..7) {
    0 => saved.locks.remove("r")
    1 => saved.proposals.remove(("r", 3))
    2 => saved.proposals.put(("r", 4), sample_proposal())
    3 => set_draw(edit saved, [3], [2])
    4 => set_draw(edit saved, [1], [1])
    5 => set_draw(edit saved, [1, 2], [])
    else => saved.rounds.put("r", Round { ..sample_round(), grains: 2 })
  }

  expect not saved.has_valid_decisions()
}

test "the saved locks and draws are all tested when there was no lock before" {
  rule = "each lock matches its round, and each draw settles its lock"
  var unlocked = open_state()
  set_draw(edit unlocked, [1], [2])
  expect not passes(rule, unlocked, "cora", _ => {})
}

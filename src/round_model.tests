// Plays generated steps on the server and on a plain model of one round, written from NOTES.md. The
// proofs would pass a server that refused too much, or saved another score than it was sent.
import calls { Edit, Seen }
import server/scenarios { TestClient, kill, start }
import ../share/cutoff { Score }
import ./decision { Placing }
import ./figures { Figures, Mean }
import ./helpers { Cast, content, locking_call, open_round, opening_call, score_all }
import ./main { play }
import ./panel
import ./people
import ./progress { Tally }
import ./proposals
import ./rounds
import ./scoring
import ./second_look
import ./state { Assessment, Reason, Side }
import ./ties

type Who = ann | bo
type Number = Int where 1 <= it <= 3

type Step =
  | enter
  | withdraw(Number)
  | seat(Who)
  | unseat(Who)
  | score(Who, Number, Score)
  | add_tie(Side, Who, Number)
  | remove_tie(Side, Who, Number)
  | open
  | score_again(Who, Number, Score)
  | clear(Who, Number)
  | lock
  | draw
  | set_aside
  | restart

// Who sends a step, if it's a curator's. Bo has that role too.
type Runner = admin | bo

type Steps = List<(Runner, Step)> where it.size <= 16

// ## The model

// It starts with one grain, two proposals, and Ann's score for each.
type Model {
  numbers: List<Int> = [1, 2],
  entered: Int = 2,
  panel: List<Who> = [:ann, :bo],
  scores: Map<(Who, Int), Score> = Map.of([1, 2], number => ((Who.ann, number), Score(5))),
  ties: List<(Who, Int, Side)> = [],  // with the side that entered each
  has_second_look: Bool = false,
  has_bo_sat_in_it: Bool = false,
  seconds: Map<(Who, Int), Score> = Map(),
  is_locked: Bool = false,
  is_drawn: Bool = false,
  is_set_aside: Bool = false,
}

fn Model.has_tie(self, who: Who, number: Int) -> Bool {
  Side.all.any(side => @ties.has((who, number, side)))
}

fn Model.firsts_for(self, number: Int) -> List<Score> {
  Who.all.filter_map(who => @scores.get((who, number))).sorted()
}

fn Model.counted(self, who: Who, number: Int) -> Score? {
  if @seconds.has((who, number)) { @seconds.get((who, number)) } else { @scores.get((who, number)) }
}

// The scores that count.
fn Model.scores_for(self, number: Int) -> List<Score> {
  Who.all.filter_map(who => @counted(who, number))
}

// `viewer` is none for the admin.
fn Model.figures(self, viewer: Who?, who: Who) -> Figures? {
  var total = 0, given = 0, lowest_on = 0, highest_on = 0
  for number in @numbers {
    if viewer is some(tied) and @has_tie(tied, number) { continue }
    own = @counted(who, number) else continue
    total += own
    given += 1
    other = @counted(if who is :ann { :bo } else { :ann }, number) else continue
    if own < other { lowest_on += 1 }
    if own > other { highest_on += 1 }
  }

  if given == 0 { return none }
  hundredths = 100 * total / given
  Figures { mean: Mean.units(hundredths / 10 + Int(hundredths % 10 >= 5)), lowest_on, highest_on }
}

// A reviewer's first scores and then their second, each as given and wanted.
fn Model.counts(self, viewer: Who?, who: Who) -> List<Int> {
  numbers = @numbers.filter(number => viewer is not some(tied) or not @has_tie(tied, number))
  scored = numbers.filter(number => @scores.has((who, number)))
  [
    scored.size,
    numbers.count(number => not @has_tie(who, number)),
    numbers.count(number => @seconds.has((who, number))),
    scored.count(number => @is_disputed(number)),
  ]
}

fn Model.is_disputed(self, number: Int) -> Bool {
  firsts = @firsts_for(number)
  @has_second_look and firsts.size == 2 and firsts[1] - firsts[0] >= 2
}

fn Model.sees_firsts(self, who: Who, number: Int) -> Bool {
  @is_disputed(number) and @scores.has((who, number)) and not @is_locked
}

fn Model.is_scored(self) -> Bool {
  not @numbers.is_empty() and @numbers.all(number => not @firsts_for(number).is_empty())
}

// With one grain, there's no draw if some proposal's lowest score beats all the others' scores.
fn Model.has_clear_winner(self) -> Bool {
  @numbers.any(best => @numbers.all(other => {
    other == best or @scores_for(best).all(own => @scores_for(other).all(rival => own > rival))
  }))
}

fn Model.may_review(self, who: Who, number: Int) -> Bool {
  @panel.has(who) and @numbers.has(number) and not @has_tie(who, number)
}

fn Model.is_run_by(self, runner: Runner) -> Bool {
  runner is :admin or not (@panel.has(:bo) or @has_bo_sat_in_it or @ties.any(tie => tie.0 is :bo))
}

// `sender` is none for the admin.
fn Model.may_remove_tie(self, sender: Who?, who: Who, number: Int) -> Bool {
  is_seated = sender is some(member) and @panel.has(member)
  is_running = sender is none or (sender == :bo and @is_run_by(:bo))
  if not @has_tie(who, number) { return is_seated or is_running }
  (is_seated and sender == who and @ties.has((who, number, :reviewer)))
    or (is_running and @ties.has((who, number, :curator)))
}

// Bo can only mean his declaration, even if he sends the step as a curator.
fn side_removed(runner: Runner, by: Side, who: Who) -> Side {
  if runner is :bo and who is :bo { :reviewer } else { by }
}

table reason_for(side: Side) -> Reason {
  :reviewer => "Co-author"
  :curator  => "Same laboratory"
}

fn Model.allows(self, runner: Runner, step: Step) -> Bool {
  runs = @is_run_by(runner)
  if @is_locked {
    return match step {
      :restart => true
      :draw => runs and not (@is_drawn or @is_set_aside or @has_clear_winner())
      :set_aside => runs and not @is_set_aside
      else => false
    }
  }

  match step {
    :restart => true
    :enter => runs and not @has_second_look
    :unseat(_) => runs
    :seat(who) => runs and not (runner is :bo and who is :bo)
    :withdraw(number) => runs and @numbers.has(number)
    :score(who, number, _) =>
      @may_review(who, number) and (not @has_second_look or @firsts_for(number).is_empty())
    :open => runs and @is_scored() and not @has_second_look
    :score_again(who, number, score) =>
      @sees_firsts(who, number) and @firsts_for(number)[0] <= score <= @firsts_for(number)[1]
    :clear(who, number) => @panel.has(who) and @numbers.has(number)
    :add_tie(by, who, number) => (runs or by is :reviewer)
      and @panel.has(who)
      and @numbers.has(number)
      and not @ties.has((who, number, by))
    :remove_tie(:reviewer, who, number) => @may_remove_tie(who, who, number)
    :remove_tie(:curator, who, number) =>
      @may_remove_tie(if runner is :bo { some(:bo) } else { none }, who, number)
    :lock => runs and @is_scored()
    :draw | :set_aside => false
  }
}

fn Model.apply(edit self, runner: Runner, step: Step) {
  match step {
    :enter => {
      @entered += 1
      @numbers.push(@entered)
    }
    :withdraw(number) => {
      @numbers.retain(other => other != number)
      @ties.retain(tie => tie.1 != number)
    }
    :seat(who) => if not @panel.has(who) { @panel.push(who) }
    :unseat(who) => @panel.retain(other => other != who)
    :score(who, number, score) => @scores[(who, number)] = score
    :add_tie(by, who, number) => @ties.push((who, number, by))
    :remove_tie(by, who, number) =>
      @ties.retain(tie => tie != (who, number, side_removed(runner, by, who)))
    :open => @has_second_look = true
    :score_again(who, number, score) => @seconds[(who, number)] = score
    :clear(who, number) => _ = @seconds.swap_remove((who, number))
    :lock => @is_locked = true
    :draw => @is_drawn = true
    :set_aside => @is_set_aside = true
    :restart => {}
  }

  if @has_second_look and @panel.has(:bo) { @has_bo_sat_in_it = true }
  was = copy self
  @scores.retain(((who, number), _) => was.may_review(who, number))
  swayed = was.scores.keys().filter(key => not @scores.has(key)).map(key => key.1)
  @seconds.retain((key, _) => not swayed.has(key.1))
}

// ## The same steps on the server

fn client_of(cast: Cast, who: Who) -> TestClient {
  if who is :ann { cast.ann } else { cast.bo }
}

fn id_of(cast: Cast, who: Who) -> Text {
  if who is :ann { cast.ann_id } else { cast.bo_id }
}

// Returns the reply's status.
fn send(cast: Cast, model: Model, runner: Runner, step: Step) -> Int {
  (id, curator) = (cast.id, if runner is :admin { cast.curator } else { cast.bo })
  reply = match step {
    :enter => curator.post_call(Server.proposals.add(id, content("Ice")))
    :withdraw(number) => curator.post_call(Server.proposals.withdraw(id, number, Seen.of(1)))
    :seat(who) => curator.post_call(Server.panel.seat(id, [id_of(cast, who)]))
    :unseat(who) => {
      given: Int = (model.scores.keys() + model.seconds.keys()).count(key => key.0 == who)
      curator.post_call(Server.panel.unseat(id, id_of(cast, who), Seen.of(given)))
    }
    :score(who, number, score) => {
      was = model.scores.get((who, number)).map(earlier => Assessment { score: earlier })
      change = Edit.of(was, Assessment { score })
      client_of(cast, who).post_call(Server.scoring.give(id, number, Seen.of(1), change))
    }
    :add_tie(:reviewer, who, number) =>
      client_of(cast, who).post_call(Server.ties.declare(id, number, reason_for(:reviewer)))
    :add_tie(:curator, who, number) =>
      curator.post_call(Server.ties.record(id, number, id_of(cast, who), reason_for(:curator)))
    :remove_tie(by, who, number) => {
      sender = if by is :curator { curator } else { client_of(cast, who) }
      seen: Text = reason_for(side_removed(runner, by, who))
      sender.post_call(Server.ties.remove(id, number, id_of(cast, who), Seen.of(seen)))
    }
    :open => curator.post_call(opening_call(cast))
    :score_again(who, number, score) => {
      was = model.seconds.get((who, number)).map(earlier => Assessment { score: earlier })
      change = Edit.of(was, Assessment { score })
      client_of(cast, who).post_call(Server.second_look.give(id, number, Seen.of(2), change))
    }
    :clear(who, number) => {
      seen = Assessment { score: model.seconds.get((who, number)) else 1 }
      client_of(cast, who).post_call(Server.second_look.clear(id, number, Seen.of(seen)))
    }
    :lock => curator.post_call(locking_call(cast))
    :draw => curator.post_call(Server.decision.draw(id))
    :set_aside => curator.post_call(Server.rounds.set_aside(id, "A late tie"))
    :restart => {
      kill()
      start([])
      return 200
    }
  }

  reply.status()
}

// ## The tests
// Generated steps alone would seldom get far, so each test opens with a few of its own.

test "a round agrees with a plain model" (bo_tie: Side?, steps: Steps) with scenarios {
  set_time_limit(5m)

  // Bo may be left off the panel with a tie.
  opening: Steps = if bo_tie is some(by) {
    [(:admin, :add_tie(by, :bo, 2)), (:admin, :unseat(:bo))]
  } else {
    []
  }

  compare(opening, steps)
}

// This opens with a dispute.
test "a second look agrees with a plain model" (first: Score, second: Score, steps: Steps)
    with scenarios {
  set_time_limit(5m)
  opening: Steps = [
    (:admin, :score(:bo, 1, 9)),
    (:admin, :score(:bo, 2, first)),
    (:admin, :open),
    (:admin, :score_again(:ann, 1, 7)),
    (:admin, :score_again(:bo, 2, second)),
  ]

  compare(opening, steps)
}

// Bo is taken off the panel just before a second look, or during one.
test "who runs a round agrees with a plain model" (leaves_first: Bool, steps: Steps)
    with scenarios {
  set_time_limit(5m)
  opening: Steps = [(:admin, :open), (:admin, :unseat(:bo))]
  compare(if leaves_first { opening.reversed() } else { opening }, steps)
}

// Both sides enter the same tie, and then one of them removes it.
test "a tie from both sides agrees with a plain model" (first: Side, remover: Side, steps: Steps)
    with scenarios {
  set_time_limit(5m)
  opening: Steps = [
    (:admin, :add_tie(first, :bo, 1)),
    (:admin, :add_tie(if first is :curator { :reviewer } else { :curator }, :bo, 1)),
    (:admin, :remove_tie(remover, :bo, 1)),
  ]

  compare(opening, steps)
}

// ## Comparing the two

// Takes these steps, and then tries to lock and draw.
fn compare(opening: Steps, steps: Steps) {
  play(() => {
    cast = open_round(1, 2)
    score_all(cast.ann, cast.id, [5, 5])
    cast.curator.send(Server.people.set_role(cast.bo_id, :curator))

    var model = Model {}
    for (runner, step) in opening + steps + [(:admin, :lock), (:admin, :draw)] {
      take_step(cast, edit model, runner, step)
      expect_counts(cast, model)
      expect_ties(cast, model)
      expect_who_runs(cast, model)
      for who in model.panel {
        expect_own_scores(cast, model, who)
        expect_disputes(cast, model, who)
      }
    }

    expect_figures(cast, model)
    expect_decision(cast, model)
  })
}

// The server accepts a step just if the model allows it.
fn take_step(cast: Cast, edit model: Model, runner: Runner, step: Step) {
  status = send(cast, model, runner, step)
  expect (status == 200) == model.allows(runner, step) and status < 500
  if model.allows(runner, step) { model.apply(runner, step) }
}

// The admin, and Bo, who is a curator and so sees the round even from off its panel.
const viewers: List<Who?> = [none, :bo]

fn expect_counts(cast: Cast, model: Model) {
  for viewer in viewers {
    client = if viewer is none { cast.curator } else { cast.bo }
    sent = client.send(Server.panel.list(cast.id)).map(row => {
      second = row.second_scores else Tally { given: 0, wanted: 0, outdated: 0 }
      [row.scores.given, row.scores.wanted, second.given, second.wanted].list()
    })

    expect sent == model.panel.map(who => model.counts(viewer, who))
  }
}

fn expect_ties(cast: Cast, model: Model) {
  for number in model.numbers {
    sent = cast.curator.send(Server.ties.list(cast.id, number))
    entered = model.ties.filter(tie => tie.1 == number)
    expect sent.map(tie => "{tie.name}, {tie.entered_by.name}, {tie.reason}").sorted()
      == entered.map(((who, _, by)) => "{who.name}, {by.name}, {reason_for(by)}").sorted()
  }
}

fn expect_who_runs(cast: Cast, model: Model) {
  expect cast.bo.send(Server.rounds.one(cast.id)).may_run == model.is_run_by(:bo)
}

fn expect_own_scores(cast: Cast, model: Model, who: Who) {
  listed = client_of(cast, who).send(Server.proposals.list(cast.id))
  expect listed.map(row => (row.number, row.own_score, row.own_status is :tied))
    == model.numbers.map(
      n => (n, model.scores.get((who, n)).map(it => Int(it)), model.has_tie(who, n))
    )
}

fn expect_disputes(cast: Cast, model: Model, who: Who) {
  for number in model.numbers {
    dispute = client_of(cast, who).send(Server.second_look.dispute(cast.id, number))
    shown = dispute?.first_assessments.map(all => all.map(it => it.score))
    expect (dispute is not none) == model.is_disputed(number)
    expect shown
      == if model.sees_firsts(who, number) { some(model.firsts_for(number)) } else { none }
    expect dispute?.own_second?.score == model.seconds.get((who, number))
  }
}

fn expect_figures(cast: Cast, model: Model) {
  for viewer in viewers {
    client = if viewer is none { cast.curator } else { cast.bo }
    sent = client.send(Server.figures.of_panel(cast.id))
    expect (sent is not none) == model.is_locked
    rows = sent?.reviewers else continue
    expect rows.map(row => (row.reviewer_id, row.figures))
      == model.panel.map(who => (id_of(cast, who), model.figures(viewer, who)))
  }
}

fn expect_decision(cast: Cast, model: Model) {
  decision = cast.curator.send(Server.decision.one(cast.id))
  expect (decision is not none) == model.is_locked
  placings = decision?.placings else return
  expect decision?.is_set_aside == model.is_set_aside
  is_never_drawn = model.is_set_aside and not model.is_drawn and not model.has_clear_winner()
  expect placings.count(placing => placing.outcome.gets_grain) == Int(not is_never_drawn)
  expect placings.map(placing => placing.entry.number).sorted() == model.numbers
  for placing in placings { expect_ranges(placing, model) }
}

fn expect_ranges(placing: Placing, model: Model) {
  scores = model.scores_for(placing.entry.number)
  expect scores.min() == placing.entry.low and scores.max() == placing.entry.high
  firsts = if model.has_second_look { model.firsts_for(placing.entry.number) } else { [] }
  expect firsts.min() == placing.first_range?.low and firsts.max() == placing.first_range?.high
}

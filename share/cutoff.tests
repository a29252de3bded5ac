// Builds a contest from each proposal's lowest and highest score. They're numbered from 1.
pub fn contest_of(grains: Grains, ranges: [(Score, Score)]) -> Contest {
  var entries = List<Entry>()
  for i, (a, b) in ranges {
    entries.push(Entry { number: i + 1, low: min(a, b), high: max(a, b) })
  }

  Contest { grains, entries }
}

fn verdicts(grains: Grains, ranges: [(Score, Score)]) -> List<Verdict> {
  contest = contest_of(grains, ranges)
  contest.entries.map(entry => contest.verdict(entry))
}

test "a range runs from the lowest score to the highest" {
  expect entry_for(7, [6, 9, 4, 9]) == Entry { number: 7, low: 4, high: 9 }
  expect entry_for(7, []) is none
}

test "overlapping ranges at the cutoff go to the lottery" {
  expect verdicts(2, [(5, 7), (9, 10), (1, 4), (6, 8)])
    == [:lottery, :accepted, :declined, :lottery]
}

test "ranges that only touch could tie" {
  expect verdicts(1, [(7, 9), (5, 7)]) == [:lottery, :lottery]
  expect verdicts(1, [(7, 9), (5, 6)]) == [:accepted, :declined]
  expect verdicts(2, [(6, 6), (6, 6), (6, 6)]) == [:lottery, :lottery, :lottery]
}

test "a tie away from the cutoff doesn't matter" {
  expect verdicts(2, [(9, 9), (9, 9), (3, 3), (3, 3)])
    == [:accepted, :accepted, :declined, :declined]
}

test "with a grain for everyone, all are accepted" {
  expect verdicts(each(2, 3, Int.max_value()), [(1, 1), (1, 10)]) == [:accepted, :accepted]
  expect verdicts(1, []).is_empty()
}

// ## A slow model

// Every way that the proposals' true scores could fall.
fn possible_scores(entries: [Entry]) -> List<List<Int>> {
  var ways: List<List<Int>> = [[]]
  for entry in entries {
    var longer = List<List<Int>>()
    for way in ways {
      for score in entry.low..=entry.high { longer.push(way + [score]) }
    }

    ways = longer
  }

  ways
}

// Ranks the proposals in each of those ways, with the one at `at` first and last among its equals.
fn model_verdict(contest: Contest, at: Int) -> Verdict {
  var can_win = false, can_lose = false
  for scores in possible_scores(contest.entries) {
    ranked = scores.sorted().reversed()
    first = ranked.find(scores[at]) else never
    last = ranked.find_last_where(score => score == scores[at]) else never
    if first < contest.grains { can_win = true }
    if last >= contest.grains { can_lose = true }
  }

  if not can_lose { :accepted } else if can_win { :lottery } else { :declined }
}

type FewGrains = Int where 1 <= it <= 6
type LowScore = Int where 1 <= it <= 5
type FewRanges = List<(LowScore, LowScore)> where it.size <= 5

test "the verdicts match trying every way that the scores could fall" (
  grains: FewGrains,
  ranges: FewRanges,
) {
  contest = contest_of(grains, ranges.map(((a, b)) => (Score(a), Score(b))))
  for at, entry in contest.entries { expect contest.verdict(entry) == model_verdict(contest, at) }
}

test "a proposal is in the lottery just if its range has a close score" (
  grains: FewGrains,
  ranges: List<(Score, Score)>,
) {
  contest = contest_of(grains, ranges)
  for entry in contest.entries {
    touches = contest.close_scores().any(score => entry.low <= score <= entry.high)
    expect touches == (contest.verdict(entry) is :lottery)
  }
}

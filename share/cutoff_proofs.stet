// What the rule in cutoff.stet means for the laboratories, proved for every contest. These speak of
// the scores that the proposals might truly deserve, and not of how the rule counts.
import ./cutoff { Contest, Entry, Verdict }

// Whether `scores` gives each proposal a score within its range.
spec fn could_be(contest: Contest, scores: [Int]) -> Bool {
  scores.size == contest.entries.size
    and every i, entry in contest.entries { entry.low <= scores[i] <= entry.high }
}

// With these scores, the proposal at `at` gets a grain even if it loses every tie.
spec fn wins(contest: Contest, scores: [Int], at: Int) -> Bool {
  require 0 <= at < scores.size

  scores.count(score => score >= scores[at]) <= contest.grains
}

// With these scores, it gets none even if it wins every tie.
spec fn loses(contest: Contest, scores: [Int], at: Int) -> Bool {
  require 0 <= at < scores.size

  scores.count(score => score > scores[at]) >= contest.grains
}

pub proof fn verdicts_hold_for_any_scores(contest: Contest, scores: [Int], at: Int) {
  require could_be(contest, scores), 0 <= at < scores.size

  spec verdict = contest.verdict(contest.entries[at])
  claim if verdict is :accepted { wins(contest, scores, at) }
  claim if verdict is :declined { loses(contest, scores, at) }

  // A possible tie at the cutoff always enters the lottery.
  claim if not wins(contest, scores, at) and not loses(contest, scores, at) { verdict is :lottery }
}

// A clear winner never enters the lottery, and nor does a clear loser. For each proposal that's in
// it, there are scores with which it doesn't win outright, and others with which it doesn't lose.
pub proof fn the_lottery_is_only_for_close_calls(contest: Contest, at: Int) {
  require 0 <= at < contest.entries.size, contest.verdict(contest.entries[at]) is :lottery

  spec entry = contest.entries[at]
  spec at_worst = contest.entries.map(other => Int(other.high)).with_item_at(at, entry.low)
  spec at_best = contest.entries.map(other => Int(other.low)).with_item_at(at, entry.high)
  claim could_be(contest, at_worst) and not wins(contest, at_worst, at)
  claim could_be(contest, at_best) and not loses(contest, at_best, at)
}

// The chart says that every range that meets its band is in the lottery. No other range is.
pub proof fn the_band_meets_just_the_lottery(contest: Contest, entry: Entry) {
  require contest.entries.has(entry)

  claim (contest.verdict(entry) is :lottery)
    == any score in contest.close_scores() { entry.low <= score <= entry.high }

  if contest.verdict(entry) is :lottery { has_close_score_from(contest, entry, entry.low) }
}

// Going up the range, the last score that too many could reach is a close one.
proof fn has_close_score_from(contest: Contest, entry: Entry, from: Int) {
  require contest.entries.has(entry), contest.verdict(entry) is :lottery
  require entry.low <= from <= entry.high, contest.could_reach(from) > contest.grains
  decreases entry.high - from

  claim any score in contest.close_scores() { entry.low <= score <= entry.high }

  if from < entry.high and contest.could_reach(from + 1) > contest.grains {
    has_close_score_from(contest, entry, from + 1)
  } else {
    prove contest.sure_to_beat(from) < contest.grains
    prove contest.close_scores().has(from)
  }
}

// The chart names the band by its two ends, so it mustn't have a gap.
pub proof fn the_band_has_no_gap(contest: Contest, score: Int) {
  spec band = contest.close_scores()
  claim band.has(score) == (not band.is_empty() and band[0] <= score <= band[band.size - 1])
}

pub proof fn clear_winners_fit(contest: Contest) {
  claim contest.entries_with(:accepted).size <= contest.grains

  // Every clear winner could reach the lowest score of the weakest, which few enough can.
  if contest.entries_with(:accepted).min_by(entry => entry.low) is some(weakest) {
    count_at_most(
      contest.entries,
      entry => contest.verdict(entry) == :accepted,
      entry => entry.high >= weakest.low,
    )
  }
}

// So no grain is left over while a proposal goes without.
pub proof fn enough_are_left(contest: Contest) {
  claim contest.entries_with(:accepted).size + contest.entries_with(:lottery).size
    >= min(contest.grains, contest.entries.size)
  claim contest.entries_with(:accepted).size + contest.entries_with(:lottery).size
    <= contest.entries.size

  // Enough are sure to beat the strongest that's declined, and none of those is declined.
  if contest.entries_with(:declined).max_by(entry => entry.high) is some(strongest) {
    count_at_most(
      contest.entries,
      entry => entry.low > strongest.high,
      entry => contest.verdict(entry) != :declined,
    )
  }

  counts_add_up(contest.entries, entry => contest.verdict(entry))
}

pub proof fn each_has_one_verdict(contest: Contest) {
  claim is_permutation(
    contest.entries_with(:accepted)
      + contest.entries_with(:lottery)
      + contest.entries_with(:declined),
    contest.entries,
  )
}

proof fn count_at_most(entries: [Entry], few: fn(Entry) -> Bool, many: fn(Entry) -> Bool) {
  require every entry in entries {
    if few(entry) { many(entry) }
  }

  claim entries.count(few) <= entries.count(many)
}

proof fn counts_add_up(entries: [Entry], verdict: fn(Entry) -> Verdict) {
  spec kept = entries.count(entry => verdict(entry) != :declined)
  claim kept
    == entries.count(entry => verdict(entry) == :accepted)
      + entries.count(entry => verdict(entry) == :lottery)
  claim kept + entries.count(entry => verdict(entry) == :declined) == entries.size
}

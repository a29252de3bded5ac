// Sorts proposals into the clear winners, the clear losers and those that are too close to call.
// The server decides by this, and the page explains the decision by it. cutoff_proofs.stet says
// what follows from it. Past rounds are shown by it too, from their saved ranges.

pub const lowest_score = 1
pub const highest_score = 10

pub type Score = Int where lowest_score <= it <= highest_score, "Choose a score from 1 to 10."
pub type Grains = Int where it >= 1, "There has to be at least one grain to lend."

// A proposal's number, and the range of its scores.
pub data Entry { key number: Int, low: Score, high: Score } where low <= high

// All that a decision rests on.
pub data Contest { grains: Grains, entries: List<Entry> }

pub type Verdict = accepted | lottery | declined

// Returns none for a proposal that nobody has scored.
pub fn entry_for(number: Int, scores: [Score]) -> Entry? {
  claim (result is none) == scores.is_empty()
  claim if result is some(entry) {
    entry.number == number
      and scores.has(entry.low)
      and scores.has(entry.high)
      and every score in scores { entry.low <= score <= entry.high }
  }

  Entry { number, low: try scores.min(), high: try scores.max() }
}

// How many proposals could get this score or a better one.
pub fn Contest.could_reach(self, score: Int) -> Int { @entries.count(entry => entry.high >= score) }

// How many proposals are sure to get a better score than this.
pub fn Contest.sure_to_beat(self, score: Int) -> Int { @entries.count(entry => entry.low > score) }

// At its worst, a proposal comes last of all that could reach its lowest score, which include
// itself. At its best, it comes just after those that are sure to beat its highest.
pub fn Contest.worst_place(self, entry: Entry) -> Int { @could_reach(entry.low) }
pub fn Contest.best_place(self, entry: Entry) -> Int { @sure_to_beat(entry.high) + 1 }

pub fn Contest.verdict(self, entry: Entry) -> Verdict {
  if @worst_place(entry) <= @grains { return :accepted }
  if @best_place(entry) > @grains { :declined } else { :lottery }
}

pub fn Contest.entries_with(self, verdict: Verdict) -> List<Entry> {
  claim every entry: Entry {
    result.has(entry) == (@entries.has(entry) and @verdict(entry) == verdict)
  }

  @entries.filter(entry => @verdict(entry) == verdict)
}

// How many grains the clear winners leave for the lottery.
pub fn Contest.grains_left(self) -> Int { @grains - @entries_with(:accepted).size }

// The scores at which the last grain could come down to a tie. The page draws them as a band.
pub fn Contest.close_scores(self) -> List<Int> {
  claim every score: Int {
    result.has(score)
      == (lowest_score <= score <= highest_score
        and @sure_to_beat(score) < @grains < @could_reach(score))
  }

  claim every i in 1..result.size { result[i - 1] < result[i] }

  var scores = List<Int>()
  for score in lowest_score..=highest_score {
    if @sure_to_beat(score) < @grains < @could_reach(score) { scores.push(score) }
  }

  scores
}

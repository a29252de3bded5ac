// Puts a decision into words.
import ../../share/cutoff { Contest, Entry }

pub fn grains(count: Int) -> Text { count.with_noun("grain", "grains") }

pub fn ordinal(place: Int) -> Text {
  suffix = match (place % 100, place % 10) {
    (11..=13, _) => "th"
    (_, 1) => "st"
    (_, 2) => "nd"
    (_, 3) => "rd"
    else => "th"
  }

  "{place}{suffix}"
}

expect [1, 2, 3, 4, 11, 12, 13, 21, 112].map(ordinal).join(" ")
  == "1st 2nd 3rd 4th 11th 12th 13th 21st 112th"

pub fn span(low: Int, high: Int) -> Text {
  if low == high { "{low}" } else { "{low} to {high}" }
}

// The places that a proposal could finish in.
pub fn places(contest: Contest, entry: Entry) -> Text {
  (best, worst) = (contest.best_place(entry), contest.worst_place(entry))
  if best == worst { ordinal(best) } else { "{ordinal(best)} to {ordinal(worst)}" }
}

pub fn headline(contest: Contest, is_drawn: Bool) -> Text {
  (accepted, close) = (contest.entries_with(:accepted).size, contest.entries_with(:lottery).size)
  left = contest.grains_left()
  winners = if accepted == 0 {
    "No clear winner"
  } else {
    accepted.with_noun("clear winner", "clear winners")
  }

  if close > 0 {
    "{winners}. {close} proposals {if is_drawn { "drew" } else { "draw" }} lots for {grains(left)}."
  } else if left > 0 {
    "Every proposal is accepted, with {grains(left)} to spare."
  } else {
    "{winners}, and no need for a lottery."
  }
}

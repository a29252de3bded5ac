// Draws each proposal's range on one scale, across the band of scores that are too close to call.
import ../../share/cutoff { Contest, Entry, Verdict, highest_score, lowest_score }
import ../../share/labels { proposal_label }
import ../../share/outcomes { Outcome }
import ../../src/decision { Placing }
import ./wording

// With a `round_id`, each row links to its proposal.
pub view RangeChart(
  contest: Contest,
  placings: List<Placing>,
  is_set_aside: Bool = false,
  round_id: Text? = none,
) {
  live close_scores = contest.close_scores()

  <div class="chart">
    for verdict in Verdict.all {
      group = placings.filter(placing => contest.verdict(placing.entry) == verdict)
      if group.is_empty() { continue }
      <div class="group {verdict.name}">
        <div class="line heading">
          <hgroup><h3>{heading(verdict)}</h3><p>{reason(verdict, contest.grains)}</p></hgroup>
          <Axis close_scores={@close_scores}/>
          <span class="column-name">"Could finish"</span>
        </div>
        <ol aria-label={heading(verdict)}>
          for placing in group key placing.entry.number {
            <li class="line" class.out={placing.outcome is :lost | :declined}>
              <Name placing={placing} round_id={round_id}/>
              <Track placing={placing} close_scores={@close_scores}/>
              <span class="places">{wording.places(contest, placing.entry)}</span>
              <span class="result">
                <OutcomeBadge outcome={placing.outcome} is_set_aside={is_set_aside}/>
              </span>
            </li>
          }
        </ol>
      </div>
    }
  </div>
  if (@close_scores.first(), @close_scores.last()) is (some(low), some(high)) {
    <p class="key muted">
      <span class="swatch"></span>
      "At a score of {wording.span(low, high)}, the last grain could come down to equal scores. Every range that meets this band is in the lottery."
    </p>
  }
  if placings.any(placing => narrowed_from(placing) is not none) {
    <p class="key muted">
      <span class="swatch outline"></span>
      "An outline is a first range that the second look narrowed. It decides nothing."
    </p>
  }
}

// Its first range, if a second look narrowed that.
pub fn narrowed_from(placing: Placing) -> Entry? {
  if placing.first_range == placing.entry { none } else { placing.first_range }
}

table heading(verdict: Verdict) -> Str {
  :accepted => "Clear winners"
  :lottery  => "Too close to call"
  :declined => "Out of reach"
}

fn reason(verdict: Verdict, grains: Int) -> Text {
  top = if grains == 1 { "first" } else { "in the top {grains}" }
  match verdict {
    :accepted => "They finish {top} even at their worst."
    :lottery => "They might finish {top}, and might not."
    :declined => "They don't finish {top} even at their best."
  }
}

view Name(placing: Placing, round_id: Text?) {
  live label = proposal_label(placing.entry.number, placing.title)

  <div class="name">
    if round_id is some(id) {
      <a class="title" href="/rounds/{id}/proposals/{placing.entry.number}">{@label}</a>
    } else {
      <span class="title">{@label}</span>
    }
    <small>{placing.laboratory}</small>
    if narrowed_from(placing) is some(first) {
      <small class="first-range">"First range: {wording.span(first.low, first.high)}"</small>
    }
  </div>
}

view Axis(close_scores: List<Int>) {
  <div class="track axis" aria-hidden="true">
    for score in lowest_score..=highest_score {
      <span class="cell" class.close={close_scores.has(score)}>"{score}"</span>
    }
  </div>
}

view Track(placing: Placing, close_scores: List<Int>) {
  live low = placing.entry.low
  live high = placing.entry.high

  <div class="track" role="img" aria-label="Scored {wording.span(@low, @high)}">
    for score in lowest_score..=highest_score {
      <span class="cell" class.close={close_scores.has(score)}></span>
    }
    if narrowed_from(placing) is some(first) {
      <span
        class="outline"
        style.left="{percent(first.low - lowest_score)}%"
        style.width="{percent(first.high - first.low + 1)}%"
      ></span>
    }
    <span
      class="bar"
      style.left="{percent(@low - lowest_score)}%"
      style.width="{percent(@high - @low + 1)}%"
    >
      <b>"{@low}"</b>
      if @high > @low { <b>"{@high}"</b> }
    </span>
  </div>
}

// How much of a track this many scores take up.
fn percent(scores: Int) -> Int { scores * 100 / (highest_score - lowest_score + 1) }

pub view OutcomeBadge(outcome: Outcome, is_set_aside: Bool) {
  if is_set_aside {
    <span class="former-outcome">
      <span class="badge danger">"Set aside"</span>
      <small class="muted">"was: {outcome.label}"</small>
    </span>
  } else {
    <span class="badge" class.success={outcome.gets_grain} class.warning={outcome is :in_lottery}>
      {outcome.label}
    </span>
  }
}

// Why one proposal landed where it did, and what its reviewers said.
import avatar { Avatar }
import ../../share/cutoff { Contest, Entry }
import ../../src/decision { Decision, Placing }
import ../../src/scoring { SignedAssessment }
import ./range_chart { OutcomeBadge, narrowed_from }
import ./wording { ordinal }

pub view Reasons(round_id: Text, decision: Decision, placing: Placing) {
  live contest = decision.contest
  live entry = placing.entry
  live others = @contest.entries.filter(other => other.number != @entry.number)

  <div class="card stack reasons">
    <div class="row">
      <h3>"Why it landed here"</h3>
      <span class="end">
        <OutcomeBadge outcome={placing.outcome} is_set_aside={decision.is_set_aside}/>
      </span>
    </div>
    <p class="conclusion">{conclusion(@contest, @entry)}</p>
    if narrowed_from(placing) is some(first) {
      <p>
        "Its first range was {wording.span(first.low, first.high)}. After the second look, it's {wording.span(@entry.low, @entry.high)}."
      </p>
    }
    <dl>
      <dt>
        "At its best, it scores {@entry.high} and comes {ordinal(@contest.best_place(@entry))}."
      </dt>
      <Rivals round_id={round_id} rivals={@others.filter(other => other.low > @entry.high)}>
        "Sure to beat it"
      </Rivals>
      <dt>
        "At its worst, it scores {@entry.low} and comes {ordinal(@contest.worst_place(@entry))}."
      </dt>
      <Rivals round_id={round_id} rivals={@others.filter(other => other.high >= @entry.low)}>
        "Could match or beat it"
      </Rivals>
    </dl>
    if @contest.verdict(@entry) is :lottery { <p class="chances">{chances(decision, placing)}</p> }
  </div>
}

fn conclusion(contest: Contest, entry: Entry) -> Text {
  grains = wording.grains(contest.grains)
  match contest.verdict(entry) {
    :accepted => "With {grains} to lend, it wins even at its worst."
    :lottery => "With {grains} to lend, it wins at its best and loses at its worst, so the scores can't call it."
    :declined => "With {grains} to lend, it loses even at its best."
  }
}

fn chances(decision: Decision, placing: Placing) -> Text {
  contest = decision.contest
  (entrants, left) = (contest.entries_with(:lottery).size, contest.grains_left())
  if decision.is_set_aside and decision.drawn is none {
    return "Its chance in the draw was {left} in {entrants}, but the lots will never be drawn."
  }

  lot = placing.lot else return "Its chance in the draw is {left} in {entrants}."
  "It was drawn {ordinal(lot.place)} of {entrants}, with {wording.grains(left)} left to lend."
}

view Rivals(round_id: Text, rivals: List<Entry>, children: view()) {
  <dd class="muted">
    children()
    if rivals.is_empty() { ": none" }
    for i, rival in rivals {
      if i == 0 { ": " } else { ", " }
      <a href="/rounds/{round_id}/proposals/{rival.number}">"#{rival.number}"</a>
    }
  </dd>
}

// The assessments are none for someone who has a tie to the proposal.
pub view Assessments(assessments: List<SignedAssessment>?) {
  <section>
    <h3>"Scores and notes"</h3>
    if assessments is some(signed) {
      <ul class="list" aria-label="Scores and notes">
        for given in signed {
          <li>
            <Avatar name={given.name}/>
            <div>
              <span class="reviewer">{given.name}</span>
              if given.is_outdated { <small>"Scored before the proposal was last edited"</small> }
              if not given.note.is_blank() { <p class="prose muted">{given.note}</p> }
              if given.second is some(second) and not second.note.is_blank() {
                <p class="prose muted"><b>"Second look: "</b>{second.note}</p>
              }
            </div>
            <strong class="score">
              if given.second is some(second) {
                <span class="replaced">"{given.score}, then "</span>
                "{second.score}"
              } else {
                "{given.score}"
              }
            </strong>
          </li>
        }
      </ul>
    } else {
      <p class="muted">
        "You have a tie to this proposal, so you see its range, but not who said what."
      </p>
    }
  </section>
}

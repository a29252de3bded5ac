// How each reviewer scored in a locked round, so that a curator can spot one who marks high or low.
part figures_proofs

import server/backend { User }
import ../share/cutoff { Score, highest_score, lowest_score }
import ./access
import ./roles { Role }
import ./sealed
import ./state { Pairing, State }

pub type Mean = Decimal(1)

// The counts are of proposals on which their score was below, or above, every other.
pub data Figures { mean: Mean, lowest_on: Int, highest_on: Int }

// `figures` is none for a reviewer who has no score to make them from.
pub data ReviewerFigures { reviewer_id: Text, figures: Figures? }

// `left_out` has the numbers of the proposals that the user has a tie to. From figures that had
// those in them, they could work out who gave which score. It's the same as `Overview.tied_to`,
// which the page reads instead, since it needs that before the lock too.
pub data PanelFigures { reviewers: List<ReviewerFigures>, left_out: List<Int> }

// Returns none until the scores are locked.
export query of_panel(user: User, db: State, round_id: Text) -> PanelFigures? {
  // The panel and the curators are always answered, and nobody else is.
  claim succeeds
    == (db.rounds.row(round_id) is some(round)
      and (round.panel.has(user.id) or user.role >= Role.curator.rank()))
  claim if succeeds { (result is none) == (db.locks.row(round_id) is none) }

  claim if succeeds and result is some(sent) {
    db.rounds.row(round_id)?.panel == sent.reviewers.map(row => row.reviewer_id)
  }

  claim if succeeds and result is some(sent) {
    every row in sent.reviewers {
      are_true_figures(row.figures, db, user, round_id, row.reviewer_id)
    }
  }

  claim if succeeds and result is some(sent) {
    sent.left_out == db.numbers(round_id).filter(number => db.ties.has((round_id, number, user.id)))
  }

  (round, numbers) = (access.round(db, user, round_id), db.numbers(round_id))
  if not db.locks.has(round_id) { return none }
  proposals = numbers.map(number => counted_scores(db, user, round_id, number))
  prove every id in round.panel {
    are_true_figures(figures_of(id, proposals), db, user, round_id, id)
  } by {
    all_proposals_agree(proposals, db, user, round_id, id)
  }

  PanelFigures {
    reviewers: round.panel.map(id => ReviewerFigures {
      reviewer_id: id,
      figures: figures_of(id, proposals),
    }),
    left_out: access.numbers_tied_to(db, user, round_id, numbers),
  }
}

// A reviewer's second score for a proposal, or else their first.
data Counted { reviewer_id: Text, score: Score }

// The list is empty if the user may not see who gave the proposal's scores.
fn counted_scores(db: State, user: User, round_id: Str, number: Int) -> List<Counted> {
  claim if succeeds and db.locks.has(round_id) {
    are_open_scores(result, db, user, round_id, number)
  }

  assessments = sealed.unsealed_assessments(db, user, round_id, number) else return []
  scores = assessments.map(((reviewer_id, first, second)) => Counted {
    reviewer_id,
    score: second?.score else first.score,
  })

  proof all_are_counted(scores, db, user, round_id, number)
  scores
}

fn figures_of(reviewer_id: Str, proposals: [List<Counted>]) -> Figures? {
  own = proposals.map(scores => score_from(reviewer_id, scores)).filter_map(score => score)
  if own.is_empty() { return none }
  Figures {
    mean: mean_of(own),
    lowest_on: proposals.count(scores => end_held_by(reviewer_id, scores) == :lowest),
    highest_on: proposals.count(scores => end_held_by(reviewer_id, scores) == :highest),
  }
}

fn score_from(reviewer_id: Str, scores: [Counted]) -> Score? {
  scores.first_where(counted => counted.reviewer_id == reviewer_id)?.score
}

// Adding half of the divisor rounds a half up.
fn mean_of(scores: [Score]) -> Mean {
  require not scores.is_empty()
  claim is_rounded_mean(result, scores)
  claim lowest_score * 10 <= result.units <= highest_score * 10

  total = scores.sum(score => Int(score))
  Mean.units((20 * total + scores.size) / (2 * scores.size))
}

type End = lowest | highest

// The end of a proposal's range that this reviewer has to themselves, if any.
fn end_held_by(reviewer_id: Str, scores: [Counted]) -> End? {
  own = try score_from(reviewer_id, scores)
  others = scores.filter(other => other.reviewer_id != reviewer_id).map(other => other.score)
  if own < try others.min() { return :lowest }
  if own > try others.max() { :highest } else { none }
}

// Giving first scores, and reading everyone's scores once they're locked.
import calls { Edit, Seen }
import server/backend { User }
import server/private_rows { Private }
import ./access
import ./account
import ./progress
import ./sealed
import ./state { Assessment, FirstScore, State }

// `revision` is the one that the reviewer was shown, so they can't score an edited proposal unread.
// Their assessment is none until they first save it.
export mutation give(
  user: User,
  edit db: State,
  round_id: Text,
  number: Int,
  revision: Seen<Int>,
  change: Edit<Assessment?>,
) -> Assessment? {
  proposal = access.proposal_to_score(db, user, round_id, number)
  revision.check_unchanged(proposal.revision)
  assessment = change.over(sealed.own_first(db, user, round_id, number))
    else fail calls.invalid("Choose a score from 1 to 10.")

  first = FirstScore { revision: proposal.revision, assessment: Private(user.id, assessment) }
  db.first_scores.put((round_id, number, user.id), first)
  assessment
}

// A reviewer's first score and note, and any second.
pub data SignedAssessment {
  key reviewer_id: Text,
  name: Text,
  score: Int,
  note: Text,
  is_outdated: Bool,
  second: Assessment?,
}

// Returns none before the lock, and to anyone who has a tie to the proposal.
export query unsealed(
  user: User,
  db: State,
  round_id: Text,
  number: Int,
) -> List<SignedAssessment>? {
  assessments = try sealed.unsealed_assessments(db, user, round_id, number)
  assessments.map(((reviewer_id, assessment, second)) => SignedAssessment {
    reviewer_id,
    name: account.name_of(db, reviewer_id),
    score: assessment.score,
    note: assessment.note,
    is_outdated: progress.status(db, round_id, number, reviewer_id) is :outdated,
    second,
  })
}

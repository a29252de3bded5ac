// A reviewer's own scores. Nothing here depends on anyone else's.
import calls { Edit, Seen }
import server/backend { User }
import server/private_rows { Private }
import ./access
import ./state { Assessment, Review, State }

// `revision` is the one that the reviewer was shown, so they can't score an edited proposal unread.
// Their assessment is none until they first save it.
export mutation give(
  user: User,
  edit db: State,
  round_id: Text,
  number: Int,
  revision: Seen<Int>,
  change: Edit<Assessment?>,
) -> Assessment? {
  proposal = access.proposal_to_score(db, user, round_id, number)
  revision.check_unchanged(proposal.revision)
  assessment = change.over(access.own_assessment(db, user, round_id, number))
    else fail calls.invalid("Choose a score from 1 to 10.")

  review = Review { revision: proposal.revision, assessment: Private(user.id, assessment) }
  db.reviews.put((round_id, number, user.id), review)
  assessment
}

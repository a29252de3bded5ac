// The laboratories' proposals, which a curator enters.
import calls { Edit, Seen }
import fields
import json { Json }
import server/backend { Tx, User }
import ../share/labels { proposal_label }
import ./access
import ./deleting
import ./disputes
import ./history
import ./progress { Due, Status, Tally }
import ./sealed
import ./state { Assessment, Laboratory, Paragraphs, Proposal, Round, State, Title }

pub data Content { title: Title, laboratory: Laboratory, summary: Paragraphs = "" }

fn Content.new(proposal: Proposal) -> Content {
  Content { title: proposal.title, laboratory: proposal.laboratory, summary: proposal.summary }
}

pub data Listed {
  key number: Int,
  title: Text,
  label: Text,  // as in "3. Gases", so that the search has what the table shows
  laboratory: Text,
  scores: Tally,
  second_scores: Tally?,  // none unless it's disputed
  own_status: Status,
  own_score: Int?,
  own_second_score: Int?,
  due: Due?,
}

pub Listed is fields.Fields

export query list(user: User, db: State, round_id: Text) -> List<Listed> {
  round = access.round(db, user, round_id)
  access.proposals(db, user, round_id).map(((number, proposal)) => Listed {
    number,
    title: proposal.title,
    label: proposal_label(number, proposal.title),
    laboratory: proposal.laboratory,
    scores: progress.tally(db, round_id, [number], round.panel),
    second_scores: if disputes.is_disputed(db, round_id, number) {
      progress.second_tally(db, round_id, [number], round.panel)
    } else {
      none
    },
    own_status: progress.status(db, round_id, number, user.id),
    own_score: sealed.own_first(db, user, round_id, number).map(own => Int(own.score)),
    own_second_score: sealed.own_second(db, user, round_id, number).map(own => Int(own.score)),
    due: progress.due(db, round_id, number, user.id),
  })
}

pub data Opened {
  number: Int,
  revision: Int,
  content: Content,
  own_status: Status,
  own_first: Assessment?,
  due: Due?,
  next_to_score: Int?,
}

// Replies keep the field's earlier name, which a page that's already open still reads.
pub Opened is Json { own_first as "own_assessment" }

export query one(user: User, db: State, round_id: Text, number: Int) -> Opened {
  proposal = access.proposal(db, user, round_id, number)
  Opened {
    number,
    revision: proposal.revision,
    content: Content(proposal),
    own_status: progress.status(db, round_id, number, user.id),
    own_first: sealed.own_first(db, user, round_id, number),
    due: progress.due(db, round_id, number, user.id),
    next_to_score: progress.next_to_score(db, round_id, user.id, number),
  }
}

// Returns the new proposal's number.
export mutation add(
  user: User,
  edit db: State,
  edit tx: Tx,
  round_id: Text,
  content: Content,
) -> Int {
  round = access.round_to_write_proposals_in(db, user, round_id)
  Content { title, laboratory, summary } = content
  number = round.last_number + 1
  db.rounds.put(round_id, Round { ..round, last_number: number })
  db.proposals.insert((round_id, number), Proposal { title, laboratory, summary })
  history.record(edit db, edit tx, round_id, "entered proposal {number}, “{title}”")
  number
}

export mutation update(
  user: User,
  edit db: State,
  edit tx: Tx,
  round_id: Text,
  number: Int,
  change: Edit<Content>,
) -> Content {
  _ = access.round_to_write_proposals_in(db, user, round_id)
  saved = access.proposal(db, user, round_id, number)
  content = change.over(Content(saved))

  // Reviewers are told of each new revision, so saving the form as it was mustn't make one.
  if content != Content(saved) {
    Content { title, laboratory, summary } = content
    revised = Proposal { title, laboratory, summary, revision: saved.revision + 1 }
    db.proposals.put((round_id, number), revised)
    act = "edited proposal {number}, “{title}”, changing {changes(Content(saved), content)}"
    history.record(edit db, edit tx, round_id, act)
  }

  content
}

// A summary is too long to quote.
fn changes(was: Content, now: Content) -> Text {
  var parts = List<Text>()
  if was.title != now.title { parts.push("its title from “{was.title}” to “{now.title}”") }
  if was.laboratory != now.laboratory {
    parts.push("its laboratory from “{was.laboratory}” to “{now.laboratory}”")
  }

  if was.summary != now.summary { parts.push("its summary") }
  parts.join(" and ")
}

export mutation withdraw(
  user: User,
  edit db: State,
  edit tx: Tx,
  round_id: Text,
  number: Int,
  revision: Seen<Int>,
) {
  saved = access.proposal_to_change(db, user, round_id, number)
  revision.check_unchanged(saved.revision)
  db.proposals.remove((round_id, number))
  _ = db.ties.remove_range(:under((round_id, number)))
  deleted = deleting.first_scores(edit db, db.first_scores.keys_in(:under((round_id, number))))
  act = "withdrew proposal {number}, “{saved.title}”{deleted.clause()}"
  history.record(edit db, edit tx, round_id, act)
}

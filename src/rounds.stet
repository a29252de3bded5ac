// Starting, editing, deleting and setting aside a round, and the overview of those that someone
// takes part in.
import calls { Edit, Seen }
import server/backend { Tx, User }
import ../share/cutoff { Grains }
import ../share/stages { Stage }
import ./access { Duty }
import ./account
import ./history
import ./progress { SecondLookProgress, Tally }
import ./state { Paragraphs, Reason, Round, SetAside, State, Title }

pub data Details { title: Title, sample: Paragraphs = "", grains: Grains }

fn Details.new(round: Round) -> Details {
  Details { title: round.title, sample: round.sample, grains: round.grains }
}

pub data ShownSetAside { name: Text, at: Moment, reason: Text }

pub data Overview {
  key id: Text,
  details: Details,
  duty: Duty,
  stage: Stage,
  set_aside: ShownSetAside?,
  may_run: Bool,  // false for a curator who is barred, or has a tie in the round
  may_change: Bool,
  is_barred: Bool,
  tied_to: List<Int>,  // the numbers of the proposals that you have a tie to
  proposals: Int,
  reviewers: Int,
  scores: Tally,
  second_look: SecondLookProgress?,
  left_for_you: Int,  // how many proposals need a first or a second score from you
}

fn overview(db: State, user: User, id: Str) -> Overview {
  (round, numbers) = (access.round(db, user, id), db.numbers(id))
  duty = access.duty(user, round) else panic("access.round has let them in")
  (stage, may_run) = (db.stage(id), access.may_run(db, user, id, round))
  needs = if duty is :reviewer {
    numbers.map(number => progress.due(db, id, number, user.id))
  } else {
    []
  }

  Overview {
    id,
    details: Details(round),
    duty,
    stage,
    set_aside: db.set_asides.get(id).map(saved => ShownSetAside {
      name: account.name_of(db, saved.by),
      at: saved.at,
      reason: saved.reason,
    }),
    may_run,
    may_change: may_run and not stage.is_locked,
    is_barred: access.is_barred(user, round),
    tied_to: access.numbers_tied_to(db, user, id, numbers),
    proposals: numbers.size,
    reviewers: round.panel.size,
    scores: progress.tally(db, id, numbers, round.panel),
    second_look: progress.second_look(db, id, round.panel),
    left_for_you: needs.count(need => need is not none),
  }
}

export query list(user: User, db: State) -> List<Overview> {
  access.round_ids(db, user).map(id => overview(db, user, id))
}

export query one(user: User, db: State, id: Text) -> Overview { overview(db, user, id) }

// Returns the new round's id.
export mutation start(user: User, edit db: State, edit tx: Tx, details: Details) -> Text {
  access.check_may_start(user)
  Details { title, sample, grains } = details
  id = tx.new_id()
  db.rounds.insert(id, Round { title, sample, grains })
  history.record(
    edit db,
    edit tx,
    id,
    "started the round, with {grains.with_noun("grain", "grains")} to lend",
  )
  id
}

export mutation update(
  user: User,
  edit db: State,
  edit tx: Tx,
  id: Text,
  change: Edit<Details>,
) -> Details {
  round = access.round_to_change(db, user, id)
  details = change.over(Details(round))
  Details { title, sample, grains } = details
  db.rounds.put(id, Round { ..round, title, sample, grains })
  if (title, sample) != (round.title, round.sample) {
    history.record(edit db, edit tx, id, "edited the round's title or description")
  }

  if grains != round.grains {
    act = "changed the number of grains from {round.grains} to {grains}"
    history.record(edit db, edit tx, id, act)
  }

  details
}

// This is for a round that was started by mistake.
export mutation delete(user: User, edit db: State, id: Text, seen: Seen<Details>) {
  seen.check_unchanged(Details(access.round_to_change(db, user, id)))
  if db.proposals.count_under(id) > 0 {
    fail calls.invalid("This round has proposals. Withdraw them before you delete it.")
  }

  db.rounds.remove(id)
  db.second_looks.remove(id)
  _ = db.history.remove_range(:under(id))
}

// A lock is never undone, so this is how a locked round gives way to a new one. It's allowed with a
// draw or without one, so it needs no `Seen`.
export mutation set_aside(user: User, edit db: State, edit tx: Tx, id: Text, reason: Reason) {
  claim if succeeds { db.set_asides.row(id)?.reason == reason }
  claim identical(db.locks, (old db).locks) and identical(db.draws, (old db).draws)

  _ = access.round_to_run(db, user, id)
  if not db.locks.has(id) {
    fail calls.invalid("A round can only be set aside once its scores are locked.")
  }

  if db.set_asides.get(id) is some(earlier) {
    name = account.name_of(db, earlier.by)
    fail calls.invalid("{name} has already set this round aside, and their reason stands.")
  }

  db.set_asides.insert(id, SetAside { by: user.id, at: tx.now, reason })
  history.record(edit db, edit tx, id, "set the round aside ({reason})")
}

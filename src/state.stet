// What the server saves, and the rules that it follows. Rows are held in memory, and each change is
// synced to a log on disk before the reply is sent.
part rules
part rule_helpers
part valid
part narrowing_proofs

import codec
import sha256
import server/members
import server/private_rows { Private }
import server/saved_state
import server/store
import ../share/cutoff { Contest, Grains, Score }
import ../share/stages { Stage }
import ./lottery { Lots }
import ./roles { Role }

// A form shows the message that follows each `where`.
pub type UserName = Text
  where not it.is_blank() and it.char_count() <= 100, "Enter a name of up to 100 characters."

pub type Title = Text
  where not it.is_blank() and it.char_count() <= 160, "Enter a title of up to 160 characters."

pub type Laboratory = Text
  where not it.is_blank() and it.char_count() <= 160, "Name the laboratory in up to 160 characters."

pub type Reason = Text
  where not it.is_blank() and it.char_count() <= 160, "Give a reason, in up to 160 characters."

pub type Paragraphs = Text where it.char_count() <= 5_000, "Keep this to 5,000 characters."

// One call for proposals.
pub data Round {
  title: Title,
  sample: Paragraphs,
  grains: Grains,
  panel: List<Text> = [],  // its reviewers' ids
  last_number: Int = 0,    // the newest proposal's, even if that has been withdrawn

  // The ids of those who left the panel during the second look, and so never run the round.
  barred: List<Text> = [],
}

// `revision` goes up with each edit.
pub data Proposal { title: Title, laboratory: Laboratory, summary: Paragraphs, revision: Int = 1 }

pub data Assessment { score: Score, note: Paragraphs = "" }

// The panel may know who has scored which revision, but not what they gave.
pub data FirstScore { revision: Int, assessment: Private<Assessment> }

// At the lock, this counts in place of its reviewer's first score.
pub data SecondScore { assessment: Private<Assessment> }

// Which scores a range is made from: the first ones, or those that count at the lock.
pub type Basis = first | counted

// Who entered a tie: the reviewer who has it, or any curator. Lists of ties keep this order.
pub type Side = reviewer | curator

// The reviewer's own reason, and a curator's. The tie lasts until both are gone.
pub data Tie { declared: Reason?, recorded: Reason? }
  where declared is not none or recorded is not none

pub Tie is store.Row {
  version = 2

  fn upgrade(take old: TieV1) -> Tie {
    match old.entered_by {
      :reviewer => Tie { declared: old.reason, recorded: none }
      :curator => Tie { declared: none, recorded: old.reason }
    }
  }
}

// A tie as earlier releases saved it.
data TieV1 { reason: Reason, entered_by: Side }

pub TieV1 is store.Row

// Returns none unless that side has entered the tie.
pub fn Tie.reason_from(self, side: Side) -> Reason? {
  match side {
    :reviewer => @declared
    :curator => @recorded
  }
}

// The curator `by` has fixed the round's first scores, so that the panel can compare them.
pub data SecondLook { by: Text, at: Moment }

// A round's ranges and grains, as they were when the curator `by` locked its scores. If it had a
// second look, `first_ranges` has each proposal's range of first scores.
pub data Lock { by: Text, at: Moment, contest: Contest, first_ranges: List<cutoff.Entry> = [] }

// `lottery.draw` made the lots from the seed.
pub data Draw { by: Text, at: Moment, seed: Text, lots: Lots }

// The curator `by` has said that a locked round's outcomes no longer stand.
pub data SetAside { by: Text, at: Moment, reason: Reason }

// A line of a round's history.
pub data Event { by: Text, at: Moment, act: Text }

// A round's id, a proposal's number and a reviewer's id.
pub type Pairing = (Text, Int, Text)

pub type State {
  // By user id. Show these to others, and not email addresses.
  pub names: store.Table<Text, UserName> = store.Table(),
  pub rounds: store.Table<Text, Round> = store.Table(),               // by id
  pub proposals: store.Table<(Text, Int), Proposal> = store.Table(),  // by round and number
  pub first_scores: store.Table<Pairing, FirstScore> = store.Table(),
  pub ties: store.Table<Pairing, Tie> = store.Table(),
  pub second_looks: store.Table<Text, SecondLook> = store.Table(),  // by round
  pub second_scores: store.Table<Pairing, SecondScore> = store.Table(),
  pub locks: store.Table<Text, Lock> = store.Table(),             // by round
  pub draws: store.Table<Text, Draw> = store.Table(),             // by round
  pub set_asides: store.Table<Text, SetAside> = store.Table(),    // by round
  pub history: store.Table<(Text, Text), Event> = store.Table(),  // by round, oldest first
}

// `first_scores` is still saved under the name that it had before there were second looks.
pub State is store.Tables { first_scores as "reviews" }

pub fn State.stage(self, round_id: Str) -> Stage {
  lock = @locks.get(round_id)
    else return if @second_looks.has(round_id) { :second_look } else { :scoring }
  if @set_asides.has(round_id) { return :set_aside }
  if @draws.has(round_id) or lock.contest.entries_with(:lottery).is_empty() {
    :decided
  } else {
    :awaiting_draw
  }
}

// The numbers of a round's proposals, in order.
pub fn State.numbers(self, round_id: Str) -> List<Int> { numbers_in(@proposals, round_id) }

// This is given just the one table, so a proof knows that no other can change its result.
fn numbers_in(proposals: store.Table<(Text, Int), Proposal>, round_id: Str) -> List<Int> {
  claim every number: Int {
    result.has(number) == (proposals.row((round_id, number)) is not none)
  }

  claim every i in 1..result.size { result[i - 1] < result[i] }

  proposals.all().under(round_id).keys().map(key => key.1)
}

// In a second look, only a proposal that has no score left does, so that the round can be locked.
pub fn State.takes_first_score(self, round_id: Str, number: Int) -> Bool {
  not @second_looks.has(round_id) or @first_scores.count_under((round_id, number)) == 0
}

// Whether they have a tie to any of the round's proposals, whoever entered it.
pub fn State.has_tie_in(self, round_id: Str, user_id: Str) -> Bool {
  claim result == any number: Int { @ties.row((round_id, number, user_id)) is not none }

  @ties.keys_in(:under(round_id)).any(key => key.2 == user_id)
}

pub const database = saved_state.Database<State>.new()

// Users sign in with an email address that they've shown is theirs. Their session is in a cookie.
pub const store_options: saved_state.Options = saved_state.Options {
  members: members.Options {
    token_transport: :cookie,
    names: :confirmed_emails,
    // So that an admin who leaves can be removed by another. Any admin can then demote or disable
    // the rest.
    top_role: Role.admin.rank(),
  },
}

pub State is saved_state.Stored {
  keeps_members = true
  keeps_jobs = true
  staff_role = Role.curator.rank()  // The lowest rank for an export that takes `Staff`.

  // This runs after every change, whichever mutation, job or sign-up made it. If a rule is broken,
  // nothing is saved. Each `proved require` has `stet prove` show that no mutation breaks that
  // rule.
  fn rules(before: State, after: State, edit tx: saved_state.Tx) {
    // A new table won't compile until it's listed here. Give it a rule in rules.stet.
    State {
      names: _,
      rounds: _,
      proposals: _,
      first_scores: _,
      ties: _,
      second_looks: _,
      second_scores: _,
      locks: _,
      draws: _,
      set_asides: _,
      history: _,
    } = after

    // ## Who may do what

    kept_names_are_own =
      tx.keeps_rule("only a curator can set someone else's name", names_are_own(before, after, tx))
    proved require kept_names_are_own

    kept_only_curators_run = tx.keeps_rule(
      "only a curator with no seat, no tie and no bar runs a round",
      only_curators_run(before, after, tx),
    )
    proved require kept_only_curators_run

    kept_bars_hold = tx.keeps_rule(
      "just those who leave the panel in its second look are barred, and for good",
      bars_hold(before, after),
    )
    proved require kept_bars_hold

    kept_scores_are_own = tx.keeps_rule(
      "only a reviewer on the panel scores, in their own name",
      scores_are_own(before, after, tx),
    )
    proved require kept_scores_are_own

    kept_scores_stand = tx.keeps_rule(
      "a score only goes with its proposal, with its reviewer, or for a tie",
      scores_stand(before, after),
    )
    proved require kept_scores_stand

    kept_ties_are_own = tx.keeps_rule(
      "a tie is only changed by the side that entered it",
      ties_are_own(before, after, tx),
    )
    proved require kept_ties_are_own

    // ## The second look

    kept_second_look_is_final = tx.keeps_rule(
      "a second look is opened once, when every proposal has a score",
      second_look_is_final(before, after),
    )
    proved require kept_second_look_is_final

    kept_first_scores_hold = tx.keeps_rule(
      "a second look fixes the first scores and the proposals",
      first_scores_hold(before, after),
    )
    proved require kept_first_scores_hold

    kept_second_scores_fit = tx.keeps_rule(
      "a reviewer who scored a disputed proposal gives their own second score, within its first",
      second_scores_fit(before, after, tx),
    )
    proved require kept_second_scores_fit

    kept_second_scores_follow = tx.keeps_rule(
      "second scores all go with a first score, and otherwise only when their author clears them",
      second_scores_follow(before, after, tx),
    )
    proved require kept_second_scores_follow

    // ## The lock, the draw and setting aside

    kept_locks_hold = tx.keeps_rule(
      "once a round is locked, nothing that it rests on changes",
      locks_hold(before, after),
    )
    proved require kept_locks_hold

    kept_locks_are_true =
      tx.keeps_rule("a lock has every proposal's true range", locks_are_true(before, after))
    proved require kept_locks_are_true

    kept_drawn_once =
      tx.keeps_rule("lots are drawn once, after the lock", drawn_once(before, after))
    proved require kept_drawn_once

    kept_only_close_calls_drawn =
      tx.keeps_rule("just the close calls are drawn", only_close_calls_drawn(before, after))
    proved require kept_only_close_calls_drawn

    kept_awards_fit =
      tx.keeps_rule("awards use up the grains, and never outnumber them", awards_fit(before, after))
    proved require kept_awards_fit

    kept_lowest_tickets_win =
      tx.keeps_rule("the seed's lowest tickets win", lowest_tickets_win(before, after))
    proved require kept_lowest_tickets_win

    kept_set_aside_is_final = tx.keeps_rule(
      "a round is set aside once, after the lock, and no lots are drawn from then on",
      set_aside_is_final(before, after),
    )
    proved require kept_set_aside_is_final

    // ## The record

    kept_history_stands =
      tx.keeps_rule("a round's history is only added to", history_stands(before, after))
    proved require kept_history_stands

    kept_signatures_are_true = tx.keeps_rule(
      "each step of a round, and each line of its history, names who made it, and when",
      signatures_are_true(before, after, tx),
    )
    proved require kept_signatures_are_true

    kept_changes_are_recorded = tx.keeps_rule(
      "every change to a round but a score is in its history",
      changes_are_recorded(before, after),
    )
    proved require kept_changes_are_recorded

    kept_renamings_are_recorded = tx.keeps_rule(
      "renaming a reviewer is in the history of each of their unlocked rounds",
      renamings_are_recorded(before, after),
    )
    proved require kept_renamings_are_recorded

    kept_numbers_are_new =
      tx.keeps_rule("a proposal's number is never used again", numbers_are_new(before, after))
    proved require kept_numbers_are_new

    kept_only_empty_rounds_go = tx.keeps_rule(
      "a round is only deleted while it has no proposals",
      only_empty_rounds_go(before, after),
    )
    proved require kept_only_empty_rounds_go

    // ## What the claims about replies and ranges rest on

    // Only the tests skip a proof, to break the rules on purpose.
    if not tx.skips_proof {
      proved require if before.is_valid() { after.is_valid() }
      proved require if before.only_narrows() { after.only_narrows() }
    }
  }

  // A release also tests these on the rows that it starts with.
  fn invariants(before: State, after: State, edit checks: saved_state.Checks) {
    kept_no_tied_scores = checks.keeps_rule(
      "nobody has a score on a proposal that they have a tie to",
      no_tied_scores(before, after),
    )
    proved require kept_no_tied_scores

    kept_no_orphans =
      checks.keeps_rule("a proposal's scores and ties go with it", no_orphans(before, after))
    proved require kept_no_orphans

    // A start has no locks before it, so it tests them all.
    checks.guard_rule(
      "each lock matches its round, and each draw settles its lock",
      before.locks.size() > 0 or after.has_valid_decisions(),
    )
  }
}

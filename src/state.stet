// What the server saves, and the rules that it follows. Rows are held in memory, and each change is
// synced to a log on disk before the reply is sent.
part rules

import server/members
import server/saved_state
import server/store
import ../share/cutoff { Grains }
import ./lottery
import ./roles { Role }

// A form shows the message that follows each `where`.
pub type UserName = Text
  where not it.is_blank() and it.char_count() <= 100, "Enter a name of up to 100 characters."

pub type Title = Text
  where not it.is_blank() and it.char_count() <= 160, "Enter a title of up to 160 characters."

pub type Laboratory = Text
  where not it.is_blank() and it.char_count() <= 160, "Name the laboratory in up to 160 characters."

pub type Paragraphs = Text where it.char_count() <= 5_000, "Keep this to 5,000 characters."

// One call for proposals.
pub data Round {
  title: Title,
  sample: Paragraphs,
  grains: Grains,
  panel: List<Text> = [],  // its reviewers' ids
  last_number: Int = 0,    // the newest proposal's, even if that has been withdrawn
}

// `revision` goes up with each edit.
pub data Proposal { title: Title, laboratory: Laboratory, summary: Paragraphs, revision: Int = 1 }

pub type State {
  // By user id. Show these to others, and not email addresses.
  pub names: store.Table<Text, UserName> = store.Table(),
  pub rounds: store.Table<Text, Round> = store.Table(),               // by id
  pub proposals: store.Table<(Text, Int), Proposal> = store.Table(),  // by round and number
}

pub State is store.Tables

pub const database = saved_state.Database<State>.new()

// Users sign in with an email address that they've shown is theirs. Their session is in a cookie.
pub const store_options: saved_state.Options = saved_state.Options {
  members: members.Options {
    token_transport: :cookie,
    names: :confirmed_emails,
    // So that an admin who leaves can be removed by another. Any admin can then demote or disable
    // the rest, so say that in your README.
    top_role: Role.admin.rank(),
  },
}

pub State is saved_state.Stored {
  keeps_members = true
  keeps_jobs = true
  staff_role = Role.curator.rank()  // The lowest rank for an export that takes `Staff`.

  // This runs after every change, whichever mutation, job or sign-up made it. If a rule is broken,
  // nothing is saved. Each `proved require` has `stet prove` show that no mutation breaks that
  // rule.
  fn rules(before: State, after: State, edit tx: saved_state.Tx) {
    // A new table won't compile until it's listed here. Give it a rule in rules.stet.
    State { names: _, rounds: _, proposals: _ } = after

    tx.guard_rule("only a curator can set someone else's name", names_are_own(before, after, tx))

    kept_curators =
      tx.keeps_rule("only a curator runs a round", only_curators_run(before, after, tx))
    proved require kept_curators
  }
}

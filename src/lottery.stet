// Draws lots among the proposals that are too close to call. A random seed gives each a ticket, and
// the lowest tickets win. The seed is then shown, so that anyone can work the draw out again.
import codec
import sha256
import ../share/cutoff { Contest, Entry }
import ../share/cutoff_proofs

// Both lists are in the order that they were drawn.
pub data Lots { winners: List<Entry>, others: List<Entry> }

pub fn new_seed() -> Text { codec.hex(Random.bytes(16)) }

// Scores play no part in a ticket, so everyone in the lottery has the same chance.
pub fn ticket(seed: Str, number: Int) -> Text { codec.hex(sha256.sha256("{seed}:{number}")) }

pub fn draw(contest: Contest, seed: Str) -> Lots {
  // Just those in the lottery are drawn, once each.
  claim is_permutation(result.winners + result.others, contest.entries_with(:lottery))

  // Awards never outnumber the grains, and no grain is left over while a proposal goes without.
  claim contest.entries_with(:accepted).size + result.winners.size
    == min(contest.grains, contest.entries.size)

  // They're drawn in the order of their tickets, so the lowest win.
  spec in_order = result.winners + result.others
  claim every i in 1..in_order.size {
    ticket(seed, in_order[i - 1].number) <= ticket(seed, in_order[i].number)
  }

  proof cutoff_proofs.clear_winners_fit(contest)
  proof cutoff_proofs.enough_are_left(contest)
  drawn = contest.entries_with(:lottery).sorted_by(entry => ticket(seed, entry.number))
  places = min(contest.grains_left(), drawn.size)
  Lots { winners: drawn[..places], others: drawn[places..] }
}

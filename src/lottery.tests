import ../share/cutoff { contest_of }

// Proposal 1 is accepted and 6 is declined. The other four draw for the two grains that are left.
fn close_contest() -> Contest {
  contest_of(3, [(10, 10), (6, 9), (6, 7), (4, 8), (5, 6), (1, 2)])
}

fn numbers(entries: [Entry]) -> List<Int> { entries.map(entry => entry.number) }

// The tickets were worked out with `printf bennu:2 | sha256sum` and so on.
test "the lowest tickets win" {
  expect [2, 3, 4, 5].map(number => Text(ticket("bennu", number)[..4]))
    == ["c5dc", "52a3", "3c77", "fb0a"]
  lots = draw(close_contest(), "bennu")
  expect numbers(lots.winners) == [4, 3] and numbers(lots.others) == [2, 5]
}

test "everyone in the lottery wins about as often, whatever their scores" {
  var wins = [0; 7]
  for _ in 0..4_000 {
    for winner in draw(close_contest(), new_seed()).winners { wins[winner.number] += 1 }
  }

  // Each should win 2,000 times, with a standard deviation of 32.
  expect wins[2..=5].all(count => 1_800 < count < 2_200)
  expect wins[1] == 0 and wins[6] == 0
}

test "if the scores settle everything, nobody is drawn" {
  expect draw(contest_of(1, [(8, 9), (2, 7)]), "bennu") == Lots { winners: [], others: [] }
}

type Amount = Int where -3 <= it <= 6

fn plain_spent_from(balances: [Int], first: Int, last: Int) -> Int? {
  for start in reverse 0..first + 1 {
    if balances[start..last + 1].sum() <= 0 { return start }
  }

  none
}

test "the shortest spent run is found" {
  balances = Balances([-9, 1, -3, 2, 1])
  expect balances.spent_from(3, 4) == 2
  expect balances.spent_from(1, 4) == 0
  expect Balances([1, 0, 1]).spent_from(1, 2) is none
}

test "the largest balances don't overflow" {
  expect Balances(List.filled(9, Int.max_value())).spent_from(4, 8) is none
}

test "it agrees with a plain list" (start: List<Amount>, changes: List<(u8, Amount)>) {
  var plain = start.first_items(40).map(amount => Int(amount)), balances = Balances(plain)
  if plain.is_empty() { return }
  for (pick, amount) in changes {
    slot = Int(pick) % plain.size
    plain[slot] -= amount
    balances.add(slot, -amount)
  }

  for last in 0..plain.size {
    for first in 0..=last {
      expect balances.spent_from(first, last) == plain_spent_from(plain, first, last)
    }
  }
}

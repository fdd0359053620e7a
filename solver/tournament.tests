import ./pool { Bid }

type Value = Int where 0 <= it <= 3

fn bid_for(value: Value?, index: Int) -> Bid? { Bid { value: try value, index } }

test "it agrees with a plain list" (values: List<Value?>, changes: List<(u8, Value?)>) {
  var plain = List.filled_by(min(values.size, 20), slot => bid_for(values[slot], slot))
  plain.push(none)  // So that there's always a slot to change.
  var tournament = Tournament(plain)
  for (pick, value) in changes {
    slot = Int(pick) % plain.size
    plain[slot] = bid_for(value, slot)
    tournament.set(slot, plain[slot])
  }

  for last in 0..plain.size {
    for first in 0..=last + 1 {
      bids = plain[first..last + 1].filter_map(bid => bid)
      expect tournament.best(first, last) == bids.min_by(bid => (bid.value, -bid.index))
    }
  }
}

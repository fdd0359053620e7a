type SlotCount = Int where 1 <= it <= 11
type Value = Int where -3 <= it <= 3
type Step = add(u8, Value) | remove(u8)

test "a bid that isn't the lowest can be removed" {
  var pool = SortedPool(2)
  for index in 0..3 { pool.add(1, Bid { value: 10 * index, index }) }
  pool.remove(1, Bid { value: 10, index: 1 })
  expect pool.lowest_in(0, 1) == Bid { value: 0, index: 0 }
  pool.remove(1, Bid { value: 0, index: 0 })
  expect pool.lowest_in(0, 1) == Bid { value: 20, index: 2 }
  expect pool.lowest_in(0, 0) is none
}

test "it agrees with a plain list" (slot_count: SlotCount, steps: List<Step>) {
  var pool = SortedPool(slot_count), plain = List<(Int, Bid)>()
  for index, step in steps {
    match step {
      :add(pick, value) => {
        slot = Int(pick) % slot_count
        pool.add(slot, Bid { value, index })
        plain.push((slot, Bid { value, index }))
      }
      :remove(pick) => {
        if plain.is_empty() { continue }
        (slot, bid) = plain.remove(Int(pick) % plain.size)
        pool.remove(slot, bid)
      }
    }
  }

  for last in 0..slot_count {
    for first in 0..=last {
      bids = plain.filter(((slot, _)) => first <= slot <= last).map(((_, bid)) => bid)
      lowest = pool.lowest_in(first, last)
      expect lowest?.value == bids.map(bid => bid.value).min()
      if lowest is some(bid) { expect bids.has(bid) }
    }
  }
}

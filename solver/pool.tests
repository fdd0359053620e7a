type SlotCount = Int where 1 <= it <= 11
type Value = Int where 0 <= it <= 3
type Step = add(u8, Value) | remove(u8)

fn plain_weakest(bids: [Bid]) -> Bid? { bids.sorted_by(bid => (bid.value, -bid.index)).first() }

test "of two equal bids, the later is the weaker" {
  var pool = Pool(3)
  pool.add(0, Bid { value: 5, index: 1 })
  pool.add(1, Bid { value: 5, index: 0 })
  expect pool.weakest(0, 2) == Bid { value: 5, index: 1 }
  expect pool.weakest(2, 2) is none
}

test "it agrees with plain lists" (slot_count: SlotCount, steps: List<Step>) {
  var pool = Pool(slot_count), plain = List.filled(slot_count, List<Bid>())
  for index, step in steps {
    match step {
      :add(pick, value) => {
        slot = Int(pick) % slot_count
        pool.add(slot, Bid { value, index })
        plain[slot].push(Bid { value, index })
      }
      :remove(pick) => {
        slot = Int(pick) % slot_count
        pool.remove_weakest(slot)
        weakest = plain_weakest(plain[slot])
        plain[slot].retain(bid => bid != weakest)
      }
    }
  }

  for last in 0..slot_count {
    for first in 0..=last {
      bids = plain[first..last + 1].flat_map(each_slot => each_slot)
      expect pool.weakest(first, last) == plain_weakest(bids)
    }
  }
}

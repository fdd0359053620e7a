type SlotCount = Int where 1 <= it <= 11
type SortKey = Int where -3 <= it <= 3
type Step = add(u8, SortKey) | remove(u8)

test "an entry that isn't the lowest can be removed" {
  var pool = SortedPool(2)
  for index in 0..3 { pool.add(1, Entry { key: 10 * index, index }) }
  pool.remove(1, Entry { key: 10, index: 1 })
  expect pool.lowest_in(0, 1) == Entry { key: 0, index: 0 }
  pool.remove(1, Entry { key: 0, index: 0 })
  expect pool.lowest_in(0, 1) == Entry { key: 20, index: 2 }
  expect pool.lowest_in(0, 0) is none
}

test "it agrees with a plain list" (slot_count: SlotCount, steps: List<Step>) {
  var pool = SortedPool(slot_count), plain = List<(Int, Entry)>()
  for index, step in steps {
    match step {
      :add(pick, key) => {
        slot = Int(pick) % slot_count
        pool.add(slot, Entry { key, index })
        plain.push((slot, Entry { key, index }))
      }
      :remove(pick) => {
        if plain.is_empty() { continue }
        (slot, entry) = plain.remove(Int(pick) % plain.size)
        pool.remove(slot, entry)
      }
    }
  }

  for last in 0..slot_count {
    for first in 0..=last {
      entries = plain.filter(((slot, _)) => first <= slot <= last).map(((_, entry)) => entry)
      lowest = pool.lowest_in(first, last)
      expect lowest?.key == entries.map(entry => entry.key).min()
      if lowest is some(entry) { expect entries.has(entry) }
    }
  }
}

// Finds the lowest bid in a run of slots, as Pool does, but can remove any bid and not just a
// slot's weakest. That takes several times as long.

import sorted { SortedMap }
import ./pool { Bid, Pool }

// `keys` has the value and the index of each bid in a slot, and `lowest` has just the first of
// them.
pub type SortedPool { keys: List<SortedMap<(Int, Int), ()>>, lowest: Pool }

pub fn SortedPool.new(slot_count: Size) -> SortedPool {
  SortedPool {
    keys: List.filled(slot_count, SortedMap<(Int, Int), ()>()),
    lowest: Pool(slot_count),
  }
}

pub fn SortedPool.add(edit self, slot: Int, bid: Bid) {
  _ = @keys[slot].put((bid.value, bid.index), ())
  refile(edit @lowest, slot, @keys[slot])
}

pub fn SortedPool.remove(edit self, slot: Int, bid: Bid) {
  _ = @keys[slot].remove((bid.value, bid.index))
  refile(edit @lowest, slot, @keys[slot])
}

// Returns a bid of the lowest value in the slots from `first` to `last`, or none if they have none.
pub fn SortedPool.lowest_in(self, first: Int, last: Int) -> Bid? { @lowest.weakest(first, last) }

fn refile(edit lowest: Pool, slot: Int, keys: SortedMap<(Int, Int), ()>) {
  lowest.remove_weakest(slot)
  if keys.first() is some(entry) {
    lowest.add(slot, Bid { value: entry.key.0, index: entry.key.1 })
  }
}

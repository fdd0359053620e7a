// Finds the lowest bid in a run of slots, as Pool does, but can remove any bid and not just a
// slot's weakest. That takes several times as long.

import sorted { SortedMap }
import ./pool { Pool }
import ./tournament { Bid }

// `keys` has the value and the index of each bid in a slot, and `lowest` has just the first of
// them.
pub type SortedPool { keys: List<SortedMap<(Int, Int), ()>>, lowest: Pool }
  claim @keys.size == @lowest.slot_count
  claim every slot, keys in @keys { keys.is_valid() and is_first_of(@lowest.bids(slot), keys) }

pub fn SortedPool.new(slot_count: Size) -> SortedPool {
  claim result.slot_count() == slot_count
  claim every slot in 0..slot_count {
    result.count(slot) == 0 and every bid: Bid { not result.has(slot, bid) }
  }

  SortedPool {
    keys: List.filled(slot_count, SortedMap<(Int, Int), ()>()),
    lowest: Pool(slot_count),
  }
}

pub fn SortedPool.add(edit self, slot: Int, bid: Bid) {
  require 0 <= slot < @keys.size, @keys[slot].size < 1 << 48  // That's all that a SortedMap holds.
  proved require not @has(slot, bid)
  claim @slot_count() == (old self).slot_count()
  claim every at in 0..@slot_count() { @count(at) == (old self).count(at) + Int(at == slot) }
  claim every at in 0..@slot_count() {
    every other: Bid {
      @has(at, other) == ((old self).has(at, other) or (at == slot and other == bid))
    }
  }

  _ = @keys[slot].put((bid.value, bid.index), ())
  refile(edit @lowest, slot, @keys[slot])
}

pub fn SortedPool.remove(edit self, slot: Int, bid: Bid) {
  proved require @has(slot, bid)
  claim @slot_count() == (old self).slot_count()
  claim every at in 0..@slot_count() { @count(at) == (old self).count(at) - Int(at == slot) }
  claim every at in 0..@slot_count() {
    every other: Bid {
      @has(at, other) == ((old self).has(at, other) and (at != slot or other != bid))
    }
  }

  _ = @keys[slot].remove((bid.value, bid.index))
  refile(edit @lowest, slot, @keys[slot])
}

// Returns a bid of the lowest value in the slots from `first` to `last`, or none if they have none.
pub fn SortedPool.lowest_in(self, first: Int, last: Int) -> Bid? {
  proved require 0 <= first <= last < @slot_count()
  claim if result is some(found) {
    any slot in first..=last { @has(slot, found) }
  }

  claim @has_none_below(first, last, result)

  @lowest.weakest(first, last)
}

fn refile(edit lowest: Pool, slot: Int, keys: SortedMap<(Int, Int), ()>) {
  proved require 0 <= slot < lowest.slot_count and lowest.bids(slot).size <= 1 and keys.is_valid()
  claim lowest.slot_count == old lowest.slot_count and is_first_of(lowest.bids(slot), keys)
  claim every other in 0..lowest.slot_count {
    other == slot or lowest.bids(other) == (old lowest).bids(other)
  }

  lowest.remove_weakest(slot)
  if keys.first() is some(entry) {
    lowest.add(slot, Bid { value: entry.key.0, index: entry.key.1 })
  }
}

pub spec fn SortedPool.slot_count(self) -> Int { @keys.size }

pub spec fn SortedPool.has(self, slot: Int, bid: Bid) -> Bool {
  0 <= slot < @keys.size and @keys[slot].has((bid.value, bid.index))
}

// Whether no bid in some slots is lower than `lowest`. If that's none, they have no bids at all.
pub spec fn SortedPool.has_none_below(self, first: Int, last: Int, lowest: Bid?) -> Bool {
  every slot in first..=last {
    every bid: Bid {
      if @has(slot, bid) { lowest is some(found) and found.value <= bid.value }
    }
  }
}

pub spec fn SortedPool.count(self, slot: Int) -> Int {
  if 0 <= slot < @keys.size { @keys[slot].size } else { 0 }
}

// Whether `bids` holds just a bid of the lowest value among the keys, or nothing if there's none.
spec fn is_first_of(bids: [Bid], keys: SortedMap<(Int, Int), ()>) -> Bool {
  bids.size <= 1 and (every bid in bids { keys.has((bid.value, bid.index)) }) and every bid: Bid {
    if keys.has((bid.value, bid.index)) { bids.size == 1 and bids[0].value <= bid.value }
  }
}

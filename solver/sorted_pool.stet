// Finds the lowest bid in a run of slots, as Pool does, but can remove any bid and not just a
// slot's weakest. That takes several times as long.

import sorted { SortedMap }
import ./tournament { Bid, Tournament }

// `keys` has the value and the index of each bid in a slot, and `lowest` has just the first of
// them.
pub type SortedPool { keys: List<SortedMap<(Int, Int), ()>>, lowest: Tournament }
  claim @keys.size == @lowest.slot_count
  claim every slot, keys in @keys { keys.is_valid() and @lowest.bid(slot) == first_bid(keys) }

pub fn SortedPool.new(slot_count: Size) -> SortedPool {
  claim result.slot_count() == slot_count
  claim every slot in 0..slot_count {
    result.count(slot) == 0 and every bid: Bid { not result.has(slot, bid) }
  }

  SortedPool {
    keys: List.filled(slot_count, SortedMap<(Int, Int), ()>()),
    lowest: Tournament(List<Bid?>.filled(slot_count, none)),
  }
}

pub fn SortedPool.add(edit self, slot: Int, bid: Bid) {
  require 0 <= slot < @keys.size, @keys[slot].size < 1 << 48  // That's all that a SortedMap holds.
  proved require not @has(slot, bid)
  claim @slot_count() == (old self).slot_count()
  claim every at in 0..@slot_count() { @count(at) == (old self).count(at) + Int(at == slot) }
  claim every at in 0..@slot_count() {
    every other: Bid {
      @has(at, other) == ((old self).has(at, other) or (at == slot and other == bid))
    }
  }

  _ = @keys[slot].put((bid.value, bid.index), ())
  @lowest.set(slot, first_bid(@keys[slot]))
}

pub fn SortedPool.remove(edit self, slot: Int, bid: Bid) {
  proved require @has(slot, bid)
  claim @slot_count() == (old self).slot_count()
  claim every at in 0..@slot_count() { @count(at) == (old self).count(at) - Int(at == slot) }
  claim every at in 0..@slot_count() {
    every other: Bid {
      @has(at, other) == ((old self).has(at, other) and (at != slot or other != bid))
    }
  }

  _ = @keys[slot].remove((bid.value, bid.index))
  @lowest.set(slot, first_bid(@keys[slot]))
}

// Returns a bid of the lowest value in the slots from `first` to `last`, or none if they have none.
pub fn SortedPool.lowest_in(self, first: Int, last: Int) -> Bid? {
  proved require 0 <= first <= last < @slot_count()
  claim if result is some(found) {
    any slot in first..=last { @has(slot, found) }
  }

  claim @has_none_below(first, last, result)

  @lowest.weakest(first, last)
}

fn first_bid(keys: SortedMap<(Int, Int), ()>) -> Bid? {
  entry = try keys.first()
  Bid { value: entry.key.0, index: entry.key.1 }
}

pub spec fn SortedPool.slot_count(self) -> Int { @keys.size }

pub spec fn SortedPool.has(self, slot: Int, bid: Bid) -> Bool {
  0 <= slot < @keys.size and @keys[slot].has((bid.value, bid.index))
}

// Whether no bid in some slots is lower than `lowest`. If that's none, they have no bids at all.
pub spec fn SortedPool.has_none_below(self, first: Int, last: Int, lowest: Bid?) -> Bool {
  every slot in first..=last {
    every bid: Bid {
      if @has(slot, bid) { lowest is some(found) and found.value <= bid.value }
    }
  }
}

pub spec fn SortedPool.count(self, slot: Int) -> Int {
  if 0 <= slot < @keys.size { @keys[slot].size } else { 0 }
}

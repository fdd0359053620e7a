// Files bids under slots, and finds the weakest in a run of slots. Changes and searches take
// logarithmic time.

import ./tournament { Entrant, Tournament }

// An item's claim to a place. `index` is its position in the request.
pub data Bid { value: Int, index: Int }

// A pool looks for the item to drop, so its best entrant is the weakest bid.
pub Bid is Entrant {
  fn beats(self, other: Bid) -> Bool { is_weaker(self, other) }
}

// Between equal values, the item that's listed later loses.
pub fn is_weaker(a: Bid, b: Bid) -> Bool {
  a.value < b.value or (a.value == b.value and a.index > b.index)
}

// `firsts` has the weakest bid in each slot's heap.
pub type Pool { pub readonly slot_count: Size, heaps: List<Heap<Bid>>, firsts: Tournament<Bid> }
  claim @heaps.size == @slot_count and @firsts.slot_count == @slot_count
  claim every slot, heap in @heaps {
    is_heap(heap.items(), is_weaker) and @firsts.entrant(slot) == heap.items().first()
  }

pub fn Pool.new(slot_count: Size) -> Pool {
  claim result.slot_count == slot_count
  claim every slot in 0..slot_count { result.bids(slot).size == 0 }

  Pool {
    slot_count,
    heaps: List.filled(slot_count, Heap<Bid>()),
    firsts: Tournament(List<Bid?>.filled(slot_count, none)),
  }
}

pub fn Pool.add(edit self, slot: Int, bid: Bid) {
  require 0 <= slot < @slot_count
  claim @slot_count == old @slot_count
  claim is_permutation(@bids(slot), (old self).bids(slot) + [bid])
  claim every other in 0..@slot_count { other == slot or @bids(other) == (old self).bids(other) }

  @heaps[slot].push(bid, is_weaker)
  @firsts.set(slot, @heaps[slot].peek())
}

pub fn Pool.remove_weakest(edit self, slot: Int) {
  require 0 <= slot < @slot_count
  claim @slot_count == old @slot_count
  claim if (old self).bids(slot).first() is some(bid) {
    is_permutation(@bids(slot) + [bid], (old self).bids(slot))
  }

  claim every other in 0..@slot_count { other == slot or @bids(other) == (old self).bids(other) }

  @heaps[slot].pop(is_weaker)
  @firsts.set(slot, @heaps[slot].peek())
}

// Returns the weakest bid in the slots from `first` to `last`, or none if they have no bids.
pub fn Pool.weakest(self, first: Int, last: Int) -> Bid? {
  require 0 <= first <= last < @slot_count
  claim result is none or any slot in first..=last { @bids(slot).first() == result }
  claim every slot in first..=last {
    every bid in @bids(slot) { result is some(found) and not is_weaker(bid, found) }
  }

  weakest = @firsts.best(first, last)

  // No bid in a heap is weaker than its first.
  prove every slot in first..=last {
    every bid in @bids(slot) { weakest is some(found) and not is_weaker(bid, found) }
  } by {
    heap_root_is_minimum(@bids(slot), is_weaker)
  }

  weakest
}

// A slot's bids, with the weakest first.
pub spec fn Pool.bids(self, slot: Int) -> [Bid] {
  if 0 <= slot < @heaps.size { @heaps[slot].items() } else { [] }
}

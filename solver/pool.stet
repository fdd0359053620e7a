// Files bids under slots, and finds the weakest in a run of slots. Changes and searches take
// logarithmic time.

// An item's claim to a place. `index` is its position in the request.
pub data Bid { value: Int, index: Int }

// The nodes are a segment tree, laid out as in Balances. Each holds the weakest bid in its slots.
pub type Pool { heaps: List<Heap<Bid>>, nodes: List<Bid?> }

// Between equal values, the item that's listed later loses.
pub fn is_weaker(a: Bid, b: Bid) -> Bool {
  a.value < b.value or (a.value == b.value and a.index > b.index)
}

pub fn Pool.new(slot_count: Size) -> Pool {
  Pool { heaps: List.filled(slot_count, Heap<Bid>()), nodes: List.filled(2 * slot_count, none) }
}

pub fn Pool.add(edit self, slot: Int, bid: Bid) {
  @heaps[slot].push(bid, is_weaker)
  set_leaf(edit @nodes, @heaps.size + slot, @heaps[slot].peek())
}

pub fn Pool.remove_weakest(edit self, slot: Int) {
  @heaps[slot].pop(is_weaker)
  set_leaf(edit @nodes, @heaps.size + slot, @heaps[slot].peek())
}

// Returns the weakest bid in the slots from `first` to `last`, or none if they have no bids.
pub fn Pool.weakest(self, first: Int, last: Int) -> Bid? {
  var low = @heaps.size + first, high = @heaps.size + last + 1, weakest: Bid? = none
  while low < high {
    if low % 2 == 1 { weakest = weaker_of(weakest, @nodes[low]) }
    if high % 2 == 1 { weakest = weaker_of(weakest, @nodes[high - 1]) }
    low = (low + 1) / 2
    high /= 2
  }

  weakest
}

fn set_leaf(edit nodes: [Bid?], leaf: Int, bid: Bid?) {
  var node = leaf, weakest = bid

  // The nodes above one that doesn't change are already right.
  while nodes[node] != weakest {
    nodes[node] = weakest
    if node == 1 { return }
    node /= 2
    weakest = weaker_of(nodes[2 * node], nodes[2 * node + 1])
  }
}

fn weaker_of(a: Bid?, b: Bid?) -> Bid? {
  first = a else return b
  second = b else return a
  if is_weaker(second, first) { b } else { a }
}

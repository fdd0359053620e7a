// Holds up to one bid for each slot, and finds the weakest in a run of slots. Changes and searches
// take logarithmic time.

import ./proofs/levels { levels }

part proofs/tournament

// An item's claim to a place. `index` is its position in the request.
pub data Bid { value: Int, index: Int }

// The nodes are a segment tree, laid out as in Balances. Each holds the weakest bid in its slots.
pub type Tournament { pub readonly slot_count: Size, nodes: List<Bid?> }
  claim is_tree(@nodes, @slot_count)

// Between equal values, the item that's listed later loses.
pub fn is_weaker(a: Bid, b: Bid) -> Bool {
  a.value < b.value or (a.value == b.value and a.index > b.index)
}

// Takes each slot's bid, if it has one.
pub fn Tournament.new(bids: [Bid?]) -> Tournament {
  claim result.slot_count == bids.size
  claim every slot in 0..bids.size { result.bid(slot) == bids[slot] }

  slot_count = bids.size
  var nodes = List<Bid?>.filled(slot_count, none)
  nodes.extend(bids)
  for node in reverse 1..slot_count {
    nodes[node] = weaker_of(nodes[2 * node], nodes[2 * node + 1])
  }

  Tournament { slot_count, nodes }
}

pub fn Tournament.bid(self, slot: Int) -> Bid? {
  require 0 <= slot < @slot_count

  @nodes[@slot_count + slot]
}

pub fn Tournament.set(edit self, slot: Int, bid: Bid?) {
  require 0 <= slot < @slot_count
  claim @slot_count == old @slot_count
  claim every other in 0..@slot_count {
    @bid(other) == if other == slot { bid } else { (old self).bid(other) }
  }

  set_leaf(edit @nodes, @slot_count + slot, bid)
}

// Returns the weakest bid in the slots from `first` to `last`, or none if they have no bids or
// there are no such slots.
pub fn Tournament.weakest(self, first: Int, last: Int) -> Bid? {
  require 0 <= first <= @slot_count, -1 <= last < @slot_count
  claim result is none or any slot in first..=last { @bid(slot) == result }
  claim every slot in first..=last {
    if @bid(slot) is some(bid) { result is some(found) and not is_weaker(bid, found) }
  }

  var low = @slot_count + first, high = @slot_count + last + 1, weakest: Bid? = none
  while low < high {
    invariant weaker_of(weakest, weakest_node(@nodes, low, high))
      == weakest_node(@nodes, @slot_count + first, @slot_count + last + 1)
    decreases levels(high)  // This keeps the walk logarithmic.

    proof weakest_by_pairs(@nodes, @slot_count, low, high)

    // The row above may cover these two as well, but it's quicker to read them than to ask.
    weakest = weaker_of(weaker_of(weakest, @nodes[low]), @nodes[high - 1])
    low = (low + 1) / 2
    high /= 2
  }

  proof weakest_node_is_weakest(@nodes, @slot_count + first, @slot_count + max(first, last + 1))
  weakest
}

fn set_leaf(edit nodes: [Bid?], leaf: Int, bid: Bid?) {
  proved require is_tree(nodes, nodes.size / 2) and nodes.size / 2 <= leaf < nodes.size
  claim is_tree(nodes, nodes.size / 2)
  claim every at in nodes.size / 2..nodes.size {
    nodes[at] == if at == leaf { bid } else { (old nodes)[at] }
  }

  var node = leaf, weakest = bid

  // The nodes above one that doesn't change are already right.
  while nodes[node] != weakest {
    invariant node >= 1
    decreases levels(node)  // This keeps the walk logarithmic.
    invariant every at in 1..nodes.size / 2 { at == node or is_joined(nodes, at) }
    invariant if node == leaf {
      weakest == bid
    } else {
      node < nodes.size / 2
        and nodes[leaf] == bid
        and weakest == weaker_of(nodes[2 * node], nodes[2 * node + 1])
    }

    nodes[node] = weakest
    if node == 1 { return }
    node /= 2
    weakest = weaker_of(nodes[2 * node], nodes[2 * node + 1])
  }
}

pub fn weaker_of(a: Bid?, b: Bid?) -> Bid? {
  first = a else return b
  second = b else return a
  if is_weaker(second, first) { b } else { a }
}

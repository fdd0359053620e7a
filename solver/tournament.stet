// Holds up to one entrant for each slot, and finds the best in a run of slots. Changes and searches
// take logarithmic time.

import ./proofs/levels { levels }

part proofs/tournament

// What a tournament holds. Each kind of entrant has its own rule for ties: of any two that differ,
// one has to beat the other.
pub trait Entrant: Plain + Equal { beats(self, other: Self) -> Bool uses nothing }

// The nodes are a segment tree, laid out as in Balances. Each holds the best entrant in its slots.
pub type Tournament<T: Entrant> { pub readonly slot_count: Size, nodes: List<T?> }
  claim is_tree(@nodes, @slot_count)

// Takes each slot's entrant, if it has one.
pub fn Tournament.new(entrants: [T?]) -> Tournament<T> {
  claim result.slot_count == entrants.size
  claim every slot in 0..entrants.size { result.entrant(slot) == entrants[slot] }

  slot_count = entrants.size
  var nodes = List<T?>.filled(slot_count, none)
  nodes.extend(entrants)
  for node in reverse 1..slot_count {
    nodes[node] = better_of(nodes[2 * node], nodes[2 * node + 1])
  }

  Tournament { slot_count, nodes }
}

pub fn Tournament.entrant(self, slot: Int) -> T? {
  require 0 <= slot < @slot_count

  @nodes[@slot_count + slot]
}

pub fn Tournament.set(edit self, slot: Int, entrant: T?) {
  require 0 <= slot < @slot_count
  claim @slot_count == old @slot_count
  claim every other in 0..@slot_count {
    @entrant(other) == if other == slot { entrant } else { (old self).entrant(other) }
  }

  set_leaf(edit @nodes, @slot_count + slot, entrant)
}

// Returns the best entrant in the slots from `first` to `last`, or none if they have no entrants or
// there are no such slots.
pub fn Tournament.best(self, first: Int, last: Int) -> T? {
  require 0 <= first <= @slot_count, -1 <= last < @slot_count
  claim result is none or any slot in first..=last { @entrant(slot) == result }
  claim every slot in first..=last {
    if @entrant(slot) is some(entrant) { result is some(found) and not entrant.beats(found) }
  }

  var low = @slot_count + first, high = @slot_count + last + 1, best: T? = none
  while low < high {
    invariant better_of(best, best_node(@nodes, low, high))
      == best_node(@nodes, @slot_count + first, @slot_count + last + 1)
    decreases levels(high)  // This keeps the walk logarithmic.

    proof best_by_pairs(@nodes, @slot_count, low, high)

    // The row above may cover these two as well, but it's quicker to read them than to ask.
    best = better_of(better_of(best, @nodes[low]), @nodes[high - 1])
    low = (low + 1) / 2
    high /= 2
  }

  proof best_node_is_best(@nodes, @slot_count + first, @slot_count + max(first, last + 1))
  best
}

fn set_leaf<T: Entrant>(edit nodes: [T?], leaf: Int, entrant: T?) {
  proved require is_tree(nodes, nodes.size / 2) and nodes.size / 2 <= leaf < nodes.size
  claim is_tree(nodes, nodes.size / 2)
  claim every at in nodes.size / 2..nodes.size {
    nodes[at] == if at == leaf { entrant } else { (old nodes)[at] }
  }

  var node = leaf, best = entrant

  // The nodes above one that doesn't change are already right.
  while nodes[node] != best {
    invariant node >= 1
    decreases levels(node)  // This keeps the walk logarithmic.
    invariant every at in 1..nodes.size / 2 { at == node or is_joined(nodes, at) }
    invariant if node == leaf {
      best == entrant
    } else {
      node < nodes.size / 2
        and nodes[leaf] == entrant
        and best == better_of(nodes[2 * node], nodes[2 * node + 1])
    }

    nodes[node] = best
    if node == 1 { return }
    node /= 2
    best = better_of(nodes[2 * node], nodes[2 * node + 1])
  }
}

pub fn better_of<T: Entrant>(a: T?, b: T?) -> T? {
  first = a else return b
  second = b else return a
  if second.beats(first) { b } else { a }
}

part of tournament

spec fn is_tree(nodes: [Bid?], slot_count: Int) -> Bool {
  nodes.size == 2 * slot_count and every at in 1..slot_count { is_joined(nodes, at) }
}

spec fn is_joined(nodes: [Bid?], at: Int) -> Bool {
  0 <= at and 2 * at + 1 < nodes.size and nodes[at] == weaker_of(nodes[2 * at], nodes[2 * at + 1])
}

spec fn weakest_node(nodes: [Bid?], from: Int, to: Int) -> Bid? {
  decreases to - from

  if 0 <= from < to <= nodes.size {
    weaker_of(weakest_node(nodes, from, to - 1), nodes[to - 1])
  } else {
    none
  }
}

proof fn weakest_node_is_weakest(nodes: [Bid?], from: Int, to: Int) {
  require 0 <= from <= to <= nodes.size
  decreases to - from

  spec weakest = weakest_node(nodes, from, to)
  claim weakest is none or any at in from..to { nodes[at] == weakest }
  claim every at in from..to { weaker_of(weakest, nodes[at]) == weakest }
  if from < to { weakest_node_is_weakest(nodes, from, to - 1) }
}

proof fn weakest_splits(nodes: [Bid?], from: Int, middle: Int, to: Int) {
  require 0 <= from <= middle <= to <= nodes.size
  decreases to - middle
  claim weakest_node(nodes, from, to)
    == weaker_of(weakest_node(nodes, from, middle), weakest_node(nodes, middle, to))

  if middle < to { weakest_splits(nodes, from, middle, to - 1) }
}

// A run of nodes is the pairs that the row above covers, and the one at either end.
proof fn weakest_by_pairs(nodes: [Bid?], slot_count: Int, low: Int, high: Int) {
  require is_tree(nodes, slot_count), 1 <= low < high <= nodes.size

  spec above = weakest_node(nodes, (low + 1) / 2, high / 2)
  claim weakest_node(nodes, low, high) == weaker_of(weaker_of(nodes[low], nodes[high - 1]), above)

  weakest_splits(nodes, low, 2 * ((low + 1) / 2), 2 * (high / 2))
}

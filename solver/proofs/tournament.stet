part of tournament

spec fn is_tree<T: Entrant>(nodes: [T?], slot_count: Int) -> Bool {
  nodes.size == 2 * slot_count and every at in 1..slot_count { is_joined(nodes, at) }
}

spec fn is_joined<T: Entrant>(nodes: [T?], at: Int) -> Bool {
  0 <= at and 2 * at + 1 < nodes.size and nodes[at] == better_of(nodes[2 * at], nodes[2 * at + 1])
}

spec fn best_node<T: Entrant>(nodes: [T?], from: Int, to: Int) -> T? {
  decreases to - from

  if 0 <= from < to <= nodes.size {
    better_of(best_node(nodes, from, to - 1), nodes[to - 1])
  } else {
    none
  }
}

proof fn best_node_is_best<T: Entrant>(nodes: [T?], from: Int, to: Int) {
  require 0 <= from <= to <= nodes.size
  decreases to - from

  spec best = best_node(nodes, from, to)
  claim best is none or any at in from..to { nodes[at] == best }
  claim every at in from..to { better_of(best, nodes[at]) == best }
  if from < to { best_node_is_best(nodes, from, to - 1) }
}

// A run of nodes is the pairs that the row above covers, and the one at either end.
proof fn best_by_pairs<T: Entrant>(nodes: [T?], slot_count: Int, low: Int, high: Int) {
  require is_tree(nodes, slot_count), 1 <= low < high <= nodes.size

  spec above = best_node(nodes, (low + 1) / 2, high / 2)
  claim best_node(nodes, low, high) == better_of(better_of(nodes[low], nodes[high - 1]), above)
}

part of balances

spec fn is_tree(nodes: [Node], slot_count: Int) -> Bool {
  nodes.size == 2 * slot_count
    and (every at in 1..slot_count { is_joined(nodes, at) })
    and every at in slot_count..nodes.size { nodes[at].least_tail == nodes[at].total }
}

spec fn is_joined(nodes: [Node], at: Int) -> Bool {
  0 <= at
    and 2 * at + 1 < nodes.size
    and nodes[at].total == nodes[2 * at].total + nodes[2 * at + 1].total
    and nodes[at].least_tail
      == min(nodes[2 * at].least_tail + nodes[2 * at + 1].total, nodes[2 * at + 1].least_tail)
}

spec fn total(nodes: [Node], from: Int, to: Int) -> Int {
  decreases to - from

  if 0 <= from < to <= nodes.size { total(nodes, from, to - 1) + nodes[to - 1].total } else { 0 }
}

// Whether a scan can get from `start` to `end` with its sum above 0 all the way.
spec fn has_passed(nodes: [Node], start: Scan, end: Scan) -> Bool {
  0 <= end.at <= start.at <= nodes.size
    and end.sum == start.sum + total(nodes, end.at, start.at)
    and every at in end.at..start.at {
      start.sum + total(nodes, at + 1, start.at) + nodes[at].least_tail > 0
    }
}

proof fn total_splits(nodes: [Node], from: Int, middle: Int, to: Int) {
  require 0 <= from <= middle <= to <= nodes.size
  decreases to - middle
  claim total(nodes, from, to) == total(nodes, from, middle) + total(nodes, middle, to)

  if middle < to { total_splits(nodes, from, middle, to - 1) }
}

proof fn total_of_row_below(nodes: [Node], slot_count: Int, from: Int, to: Int) {
  require is_tree(nodes, slot_count), 1 <= from <= to <= slot_count
  decreases to - from
  claim total(nodes, 2 * from, 2 * to) == total(nodes, from, to)

  if from < to {
    total_of_row_below(nodes, slot_count, from, to - 1)
    prove is_joined(nodes, to - 1)
    prove total(nodes, 2 * from, 2 * to - 1)
      == total(nodes, 2 * from, 2 * to - 2) + nodes[2 * to - 2].total
  }
}

// A run of nodes is the pairs that the row above covers, and an odd one at either end.
proof fn total_by_pairs(nodes: [Node], slot_count: Int, low: Int, high: Int) {
  require is_tree(nodes, slot_count), 1 <= low < high <= nodes.size
  claim total(nodes, low, high)
    == total(nodes, (low + 1) / 2, high / 2)
      + (if low % 2 == 1 { nodes[low].total } else { 0 })
      + (if high % 2 == 1 { nodes[high - 1].total } else { 0 })

  total_of_row_below(nodes, slot_count, (low + 1) / 2, high / 2)
  total_splits(nodes, low, 2 * ((low + 1) / 2), 2 * (high / 2))
  total_splits(nodes, low, 2 * (high / 2), high)
}

proof fn passing_pairs(
  nodes: [Node],
  slot_count: Int,
  above_start: Scan,
  above_end: Scan,
  start: Scan,
  end: Scan,
) {
  require is_tree(nodes, slot_count), has_passed(nodes, above_start, above_end)
  require 1 <= above_end.at, above_start.at <= slot_count
  require start.at == 2 * above_start.at, start.sum == above_start.sum
  require end.at == 2 * above_end.at, end.sum == above_end.sum
  claim has_passed(nodes, start, end)

  total_of_row_below(nodes, slot_count, above_end.at, above_start.at)
  prove every at in end.at..start.at {
    start.sum + total(nodes, at + 1, start.at) + nodes[at].least_tail > 0
  } by {
    prove is_joined(nodes, at / 2)
    prove start.sum + total(nodes, at / 2 + 1, above_start.at) + nodes[at / 2].least_tail > 0
    total_of_row_below(nodes, slot_count, at / 2 + 1, above_start.at)
    total_splits(nodes, at + 1, 2 * (at / 2 + 1), start.at)
  }
}

proof fn passing_adds_up(nodes: [Node], start: Scan, middle: Scan, end: Scan) {
  require has_passed(nodes, start, middle), has_passed(nodes, middle, end)
  claim has_passed(nodes, start, end)

  total_splits(nodes, end.at, middle.at, start.at)
  prove every at in end.at..middle.at {
    start.sum + total(nodes, at + 1, start.at) + nodes[at].least_tail > 0
  } by {
    total_splits(nodes, at + 1, middle.at, start.at)
  }
}

proof fn run_is_total(balances: Balances, first: Int, last: Int) {
  require 0 <= first <= last + 1 <= balances.slot_count
  decreases last - first + 1
  claim balances.run(first, last)
    == total(balances.nodes, balances.slot_count + first, balances.slot_count + last + 1)

  if first <= last { run_is_total(balances, first, last - 1) }
}

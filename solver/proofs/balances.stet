part of balances

spec fn is_tree(nodes: [Node], slot_count: Int) -> Bool {
  nodes.size == 2 * slot_count
    and (every at in 1..slot_count { is_joined(nodes, at) })
    and every at in slot_count..nodes.size { nodes[at].least_tail == nodes[at].total }
}

spec fn is_joined(nodes: [Node], at: Int) -> Bool {
  0 <= at
    and 2 * at + 1 < nodes.size
    and nodes[at].total == nodes[2 * at].total + nodes[2 * at + 1].total
    and nodes[at].least_tail
      == min(nodes[2 * at].least_tail + nodes[2 * at + 1].total, nodes[2 * at + 1].least_tail)
}

spec fn total(nodes: [Node], from: Int, to: Int) -> Int {
  decreases to - from

  if 0 <= from < to <= nodes.size { total(nodes, from, to - 1) + nodes[to - 1].total } else { 0 }
}

// Whether a scan can get from `start` to `end` with its sum above 0 all the way.
spec fn has_passed(nodes: [Node], start: Scan, end: Scan) -> Bool {
  0 <= end.at <= start.at <= nodes.size
    and end.sum == start.sum + total(nodes, end.at, start.at)
    and every at in end.at..start.at {
      start.sum + total(nodes, at + 1, start.at) + nodes[at].least_tail > 0
    }
}

proof fn total_splits(nodes: [Node], from: Int, middle: Int, to: Int) {
  require 0 <= from <= middle <= to <= nodes.size
  decreases to - middle
  claim total(nodes, from, to) == total(nodes, from, middle) + total(nodes, middle, to)

  if middle < to { total_splits(nodes, from, middle, to - 1) }
}

proof fn total_of_row_below(nodes: [Node], slot_count: Int, from: Int, to: Int) {
  require is_tree(nodes, slot_count), 1 <= from <= to <= slot_count
  decreases to - from
  claim total(nodes, 2 * from, 2 * to) == total(nodes, from, to)

  if from < to { total_of_row_below(nodes, slot_count, from, to - 1) }
}

// A run of nodes is the pairs that the row above covers, and an odd one at either end.
proof fn total_by_pairs(nodes: [Node], slot_count: Int, low: Int, high: Int) {
  require is_tree(nodes, slot_count), 1 <= low < high <= nodes.size
  claim total(nodes, low, high)
    == total(nodes, (low + 1) / 2, high / 2)
      + (if low % 2 == 1 { nodes[low].total } else { 0 })
      + (if high % 2 == 1 { nodes[high - 1].total } else { 0 })
}

proof fn passing_pairs(
  nodes: [Node],
  slot_count: Int,
  above_start: Scan,
  above_end: Scan,
  start: Scan,
  end: Scan,
) {
  require is_tree(nodes, slot_count), has_passed(nodes, above_start, above_end)
  require 1 <= above_end.at, above_start.at <= slot_count
  require start.at == 2 * above_start.at, start.sum == above_start.sum
  require end.at == 2 * above_end.at, end.sum == above_end.sum
  claim has_passed(nodes, start, end)

  prove every at in end.at..start.at {
    start.sum + total(nodes, at + 1, start.at) + nodes[at].least_tail > 0
  } by {
    prove start.sum + total(nodes, at / 2 + 1, above_start.at) + nodes[at / 2].least_tail > 0
    total_of_row_below(nodes, slot_count, at / 2 + 1, above_start.at)
  }
}

proof fn passing_adds_up(nodes: [Node], start: Scan, middle: Scan, end: Scan) {
  require has_passed(nodes, start, middle), has_passed(nodes, middle, end)
  claim has_passed(nodes, start, end)
}

proof fn run_is_total(balances: Balances, first: Int, last: Int) {
  require 0 <= first <= last + 1 <= balances.slot_count
  decreases last - first + 1
  claim balances.run(first, last)
    == total(balances.nodes, balances.slot_count + first, balances.slot_count + last + 1)

  if first <= last { run_is_total(balances, first, last - 1) }
}

// The rest shows that no sum overflows. Node n holds at most an nth of `bound`, which leaves room
// for any Int at a leaf.

spec fn bound() -> Int { 1 << 121 }

spec fn share(at: Int) -> Int {
  opaque

  claim 0 <= result <= bound()
  claim if 1 <= at <= Size.largest() { result >= 1 << 63 }

  bound() / max(at, 1)
}

spec fn are_bounded(nodes: [Node]) -> Bool {
  every at in 1..nodes.size {
    -share(at) <= nodes[at].total <= share(at) and -share(at) <= nodes[at].least_tail <= share(at)
  }
}

spec fn is_small(sum: Int) -> Bool { -2 * bound() <= sum <= 2 * bound() }

// Whether a scan's sum is small wherever it may stop.
spec fn stays_small(nodes: [Node], low: Int, scan: Scan) -> Bool {
  every at in low..=scan.at { is_small(scan.sum + total(nodes, at, scan.at)) }
}

proof fn shares_add_up(at: Int) {
  require at >= 1
  claim share(2 * at) + share(2 * at + 1) <= share(at)
}

proof fn shares_shrink(first: Int, second: Int) {
  require 1 <= first <= second
  claim share(second) <= share(first)
}

proof fn total_is_bounded(nodes: [Node], from: Int, to: Int) {
  require are_bounded(nodes), 1 <= from <= to <= nodes.size
  decreases to - from
  claim -(to - from) * share(from) <= total(nodes, from, to) <= (to - from) * share(from)

  if from < to {
    total_is_bounded(nodes, from, to - 1)
    shares_shrink(from, to - 1)
  }
}

proof fn row_is_bounded(nodes: [Node], from: Int, to: Int) {
  require are_bounded(nodes), 1 <= from <= to <= nodes.size, to <= 2 * from
  claim -bound() <= total(nodes, from, to) <= bound()

  total_is_bounded(nodes, from, to)
}

proof fn scan_starts_small(nodes: [Node], slot_count: Int, scan: Scan, end: Int) {
  require are_bounded(nodes),
    nodes.size == 2 * slot_count,
    1 <= slot_count <= scan.at <= end <= nodes.size
  require scan.sum == total(nodes, scan.at, end)
  claim stays_small(nodes, slot_count, scan)

  row_is_bounded(nodes, scan.at, end)
}

proof fn stays_small_above(
  nodes: [Node],
  slot_count: Int,
  low: Int,
  start: Scan,
  below: Scan,
  above: Scan,
) {
  require is_tree(nodes, slot_count),
    stays_small(nodes, low, start),
    has_passed(nodes, start, below)
  require 1 <= low <= below.at, below.at == 2 * above.at, below.sum == above.sum
  claim stays_small(nodes, (low + 1) / 2, above)

  prove every at in (low + 1) / 2..=above.at {
    is_small(above.sum + total(nodes, at, above.at))
  } by {
    total_of_row_below(nodes, slot_count, at, above.at)
    total_splits(nodes, 2 * at, below.at, start.at)
  }
}

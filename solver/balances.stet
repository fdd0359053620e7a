// Keeps a balance for each slot, and finds runs of slots whose balances add up to nothing. Changes
// and searches take logarithmic time.

import ./proofs/levels { levels }

part proofs/balances

// A segment tree. Slot s is node `slot_count + s`, node n covers nodes 2n and 2n + 1, and node 0 is
// unused.
pub type Balances { pub readonly slot_count: Size, nodes: List<Node> }
  claim is_tree(@nodes, @slot_count) and are_bounded(@nodes)

// Describes a run of slots: the sum of all of them, and the smallest sum of the last one or more.
// These are i128s so that a caller can give many slots the largest capacity, to mean "no limit".
data Node { total: i128, least_tail: i128 }

// How far left a scan has come in one row of the tree, and the sum of all that it has passed.
data Scan { at: Int, sum: i128 }

pub fn Balances.new(balances: [Int]) -> Balances {
  claim result.slot_count == balances.size
  claim every slot in 0..balances.size { result.balance(slot) == balances[slot] }

  slot_count = balances.size
  var nodes = List.filled(2 * slot_count, leaf(0))
  for slot, balance in balances { nodes[slot_count + slot] = leaf(balance) }
  for node in reverse 1..slot_count {
    invariant nodes.size == 2 * slot_count and are_bounded(nodes)

    proof shares_add_up(node)
    nodes[node] = join(nodes[2 * node], nodes[2 * node + 1])
  }

  Balances { slot_count, nodes }
}

pub fn Balances.add(edit self, slot: Int, amount: Int) {
  require 0 <= slot < @slot_count
  proved require Int.min_value() <= @balance(slot) + amount <= Int.max_value()
  claim @slot_count == old @slot_count
  claim every other in 0..@slot_count {
    @balance(other) == (old self).balance(other) + if other == slot { amount } else { 0 }
  }

  var node = @slot_count + slot
  @nodes[node] = leaf(@nodes[node].total + amount)
  while node > 1 {
    invariant 1 <= node < @nodes.size and @nodes.size == 2 * @slot_count and are_bounded(@nodes)
    invariant every at in 1..@slot_count { at == node / 2 or is_joined(@nodes, at) }
    decreases levels(node)  // This keeps the walk logarithmic.

    node /= 2
    proof shares_add_up(node)
    @nodes[node] = join(@nodes[2 * node], @nodes[2 * node + 1])
  }
}

// Looks for a run that ends at `last`, starts at `first` or before, and adds up to 0 or less.
// Returns the start of the shortest.
pub fn Balances.spent_from(self, first: Int, last: Int) -> Int? {
  require 0 <= first <= last < @slot_count
  claim if result is some(start) { 0 <= start <= first and @run(start, last) <= 0 }
  claim every start in (result else -1) + 1..=first { @run(start, last) > 0 }

  after_first = @slot_count + first + 1
  var scan = Scan { at: after_first, sum: @sum(after_first, @slot_count + last + 1) }
  proof scan_starts_small(@nodes, @slot_count, scan, @slot_count + last + 1)
  @scan_left(@slot_count, edit scan)
  prove every start in 0..=first {
    @run(start, last)
      == @nodes[@slot_count + start].least_tail
        + total(@nodes, @slot_count + start + 1, after_first)
        + total(@nodes, after_first, @slot_count + last + 1)
  } by {
    run_is_total(self, start, last)
    total_splits(@nodes, @slot_count + start, after_first, @slot_count + last + 1)
    total_splits(@nodes, @slot_count + start, @slot_count + start + 1, after_first)
  }

  if scan.at > @slot_count { scan.at - 1 - @slot_count } else { none }
}

// Adds up the nodes in `from..to`.
fn Balances.sum(self, from: Int, to: Int) -> i128 {
  require 1 <= from <= to <= @nodes.size, to <= 2 * from
  claim result == total(@nodes, from, to)

  var low = from, high = to, sum: i128 = 0
  while low < high {
    invariant sum + total(@nodes, low, high) == total(@nodes, from, to)
    decreases levels(high)  // This keeps the walk logarithmic.

    proof total_by_pairs(@nodes, @slot_count, low, high)
    proof row_is_bounded(@nodes, from, to)
    proof row_is_bounded(@nodes, low, high)
    if low % 2 == 1 { sum += @nodes[low].total }
    if high % 2 == 1 { sum += @nodes[high - 1].total }
    low = (low + 1) / 2
    high /= 2
  }

  sum
}

// Moves the scan left as far as `low`, but stops before a node in which its sum would drop to 0.
// The row above skips whole pairs, which leaves at most one node to pass on either side of them.
fn Balances.scan_left(self, low: Int, edit scan: Scan) {
  require 1 <= low <= scan.at <= @nodes.size
  proved require stays_small(@nodes, low, scan)
  decreases levels(scan.at)  // This keeps the depth logarithmic.
  claim terminates
  claim low <= scan.at and has_passed(@nodes, old scan, scan)
  claim scan.at == low or scan.sum + @nodes[scan.at - 1].least_tail <= 0

  spec start = scan
  if scan.at % 2 == 1 and not @pass_node(low, edit scan) { return }
  if scan.at - low >= 2 {
    spec before = scan
    scan.at /= 2
    spec above_before = scan
    proof stays_small_above(@nodes, @slot_count, low, start, before, scan)

    // allow(deep-input): each call is a level higher in the tree, as the `decreases` proves.
    @scan_left((low + 1) / 2, edit scan)
    spec above = scan
    scan.at *= 2
    proof passing_pairs(@nodes, @slot_count, above_before, above, before, scan)
    proof passing_adds_up(@nodes, start, before, scan)
  }

  _ = @pass_node(low, edit scan)
}

// Moves the scan past one node. Returns false if it has to stop where it is.
fn Balances.pass_node(self, low: Int, edit scan: Scan) -> Bool {
  require 1 <= low <= scan.at <= @nodes.size
  proved require is_small(scan.sum)
  claim has_passed(@nodes, old scan, scan)

  if scan.at == low { return false }
  node = @nodes[scan.at - 1]
  if scan.sum + node.least_tail <= 0 { return false }
  scan = Scan { at: scan.at - 1, sum: scan.sum + node.total }
  true
}

fn leaf(balance: i128) -> Node { Node { total: balance, least_tail: balance } }

fn join(left: Node, right: Node) -> Node {
  Node {
    total: left.total + right.total,
    least_tail: min(left.least_tail + right.total, right.least_tail),
  }
}

pub spec fn Balances.balance(self, slot: Int) -> Int {
  if 0 <= slot < @slot_count { @nodes[@slot_count + slot].total } else { 0 }
}

// The sum of the balances from `first` to `last`.
pub spec fn Balances.run(self, first: Int, last: Int) -> Int {
  decreases last - first + 1

  if last < first { 0 } else { @run(first, last - 1) + @balance(last) }
}

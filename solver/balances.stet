// Keeps a balance for each slot, and finds runs of slots whose balances add up to nothing. Changes
// and searches take logarithmic time.

// A segment tree. Slot s is node `slot_count + s`, node n covers nodes 2n and 2n + 1, and node 0 is
// unused.
pub type Balances { slot_count: Size, nodes: List<Node> }

// Describes a run of slots: the sum of all of them, and the smallest sum of the last one or more.
// These are i128s so that a caller can give many slots the largest capacity, to mean "no limit".
data Node { total: i128, least_tail: i128 }

// How far left a scan has come in one row of the tree, and the sum of all that it has passed.
data Scan { at: Int, sum: i128 }

pub fn Balances.new(balances: [Int]) -> Balances {
  slot_count = balances.size
  var nodes = List.filled(2 * slot_count, leaf(0))
  for slot, balance in balances { nodes[slot_count + slot] = leaf(balance) }
  for node in reverse 1..slot_count { nodes[node] = join(nodes[2 * node], nodes[2 * node + 1]) }

  Balances { slot_count, nodes }
}

pub fn Balances.add(edit self, slot: Int, amount: Int) {
  var node = @slot_count + slot
  @nodes[node] = leaf(@nodes[node].total + amount)
  while node > 1 {
    node /= 2
    @nodes[node] = join(@nodes[2 * node], @nodes[2 * node + 1])
  }
}

// Looks for a run that ends at `last`, starts at `first` or before, and adds up to 0 or less.
// Returns the start of the shortest.
pub fn Balances.spent_from(self, first: Int, last: Int) -> Int? {
  after_first = @slot_count + first + 1
  var scan = Scan { at: after_first, sum: @sum(after_first, @slot_count + last + 1) }
  @scan_left(@slot_count, edit scan)
  if scan.at > @slot_count { scan.at - 1 - @slot_count } else { none }
}

// Adds up the nodes in `from..to`.
fn Balances.sum(self, from: Int, to: Int) -> i128 {
  var low = from, high = to, sum: i128 = 0
  while low < high {
    if low % 2 == 1 { sum += @nodes[low].total }
    if high % 2 == 1 { sum += @nodes[high - 1].total }
    low = (low + 1) / 2
    high /= 2
  }

  sum
}

// Moves the scan left as far as `low`, but stops before a node in which its sum would drop to 0.
// The row above skips whole pairs, which leaves at most one node to pass on either side of them.
fn Balances.scan_left(self, low: Int, edit scan: Scan) {
  if scan.at % 2 == 1 and not @pass_node(low, edit scan) { return }
  if scan.at - low >= 2 {
    scan.at /= 2
    @scan_left((low + 1) / 2, edit scan)
    scan.at *= 2
  }

  _ = @pass_node(low, edit scan)
}

// Moves the scan past one node. Returns false if it has to stop where it is.
fn Balances.pass_node(self, low: Int, edit scan: Scan) -> Bool {
  if scan.at == low { return false }
  node = @nodes[scan.at - 1]
  if scan.sum + node.least_tail <= 0 { return false }
  scan = Scan { at: scan.at - 1, sum: scan.sum + node.total }
  true
}

fn leaf(balance: i128) -> Node { Node { total: balance, least_tail: balance } }

fn join(left: Node, right: Node) -> Node {
  Node {
    total: left.total + right.total,
    least_tail: min(left.least_tail + right.total, right.least_tail),
  }
}

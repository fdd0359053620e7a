// The measure that limits the work on a tree. Nothing here is built.

// How many levels a binary tree has from the root down to a node, which is 1 + log2(node).
pub spec fn levels(node: Int) -> Int {
  decreases node
  claim result >= 0

  if node <= 0 { 0 } else { 1 + levels(node / 2) }
}

pub proof fn levels_grow(a: Int, b: Int) {
  require a <= b
  decreases b
  claim levels(a) <= levels(b)

  if a > 0 { levels_grow(a / 2, b / 2) }
}

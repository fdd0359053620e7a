// The measure that limits a walk up a tree. Nothing here is built.

// How many levels a binary tree has from the root down to a node, which is 1 + log2(node). A loop
// or a recursion that `decreases` this can't go on for more passes than that.
pub spec fn levels(node: Int) -> Int {
  decreases node
  claim result >= 0

  if node <= 0 { 0 } else { 1 + levels(node / 2) }
}

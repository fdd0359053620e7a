part of moves

// Whether only the items' slots have changed, and no slot is any more overfull than it was.
spec fn has_eased(before: Layout, after: Layout, has_shifted: Bool) -> Bool {
  after.terms == before.terms
    and after.prices == before.prices
    and keep_same_items(before.slots, after.slots)
    and (every slot, room in after.room { room >= min(before.room[slot], 0) })
    and excess(after.room) + Int(has_shifted) <= excess(before.room)
}

// Whether each overfull slot before `end` has been searched to the full.
spec fn has_searched(search: Search, layout: Layout, end: Int) -> Bool {
  search.is_thorough(layout, [])
    and every slot, room in layout.room { slot >= end or room >= 0 or search.is_visited[slot] }
}

proof fn excess_falls(before: [Int], after: [Int], from: Int, to: Int) {
  require 0 <= from < before.size, 0 <= to < before.size, before[from] < 0, before[to] > 0
  require is_shifted(before, after, from, to)
  claim excess(after) == excess(before) - 1
}

import ../slotfit { Item, picks_before }

// Returns the items' positions, in order of their latest slots. Ties keep the request's order.
pub fn by_deadline(items: [Item]) -> List<Int> {
  claim is_by_deadline(items, result)

  var order = List.filled_by(items.size, index => Int(index))
  order.sort_by_int(index => items[index].latest)
  order
}

pub spec fn is_by_deadline(items: [Item], order: [Int]) -> Bool {
  opaque
  order.size == items.size
    and (every index in order { 0 <= index < items.size })
    and (every index in 0..items.size { order.has(index) })
    and every at, index in order {
      every before in order[..at] { picks_before(items, before, index, :early) }
    }
}

// Whether an item is among the first `count` in the order.
pub spec fn has_arrived(order: [Int], count: Int, index: Int) -> Bool {
  opaque
  any at in 0..min(count, order.size) { order[at] == index }
}

// The next item is new, and each that has arrived ends before it, or ties and is listed first.
pub proof fn next_arrival(items: [Item], order: [Int], at: Int) {
  require is_by_deadline(items, order), 0 <= at < order.size
  claim 0 <= order[at] < items.size and not has_arrived(order, at, order[at])
  claim every index in 0..items.size {
    has_arrived(order, at + 1, index) == (has_arrived(order, at, index) or index == order[at])
  }

  claim every index in 0..items.size {
    if has_arrived(order, at, index) { picks_before(items, index, order[at], :early) }
  }
}

import ../slotfit { Item }

// Returns the items' positions, in order of their latest slots. Ties keep the request's order.
pub fn by_deadline(items: [Item]) -> List<Int> {
  var order = List.filled_by(items.size, index => Int(index))
  order.sort_by_int(index => items[index].latest)
  order
}

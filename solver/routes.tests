import ../model { item }
import ../slotfit { Item }

// Every item is promised and not booked, so it can shift anywhere in its range.
fn promised(items: [Item], capacities: [Int], slots: List<Int?>) -> Layout {
  Layout(items, List.filled(items.size, :promised), capacities, slots)
}

test "the slots are ranked by their shortest chains, on both sides in turn" {
  items = [item(2, 3, 1), item(1, 2, 1), item(0, 1, 1), item(3, 4, 1)]
  routes = find_routes(promised(items, [1; 6], [2, 2, 1, 3]))
  expect routes.order == [2, 3, 1, 4, 0]
  expect routes.ranks == [4, 2, 0, 1, 3, 6]
}

import ../model { item }
import ../slotfit { Item, Standing }

// Every item is promised and not booked, so it can shift anywhere in its range.
fn promised(items: [Item], capacities: [Int], slots: List<Int?>) -> Layout {
  Layout(items, List.filled(items.size, :promised), capacities, slots)
}

test "the slots are ranked by their shortest chains, on both sides in turn" {
  items = [item(2, 3, 1), item(1, 2, 1), item(0, 1, 1), item(3, 4, 1)]
  var layout = promised(items, [1; 6], [2, 2, 1, 3]), top_price = 0
  routes = raise_prices_and_route(edit layout, edit top_price)
  expect routes.order == [2, 3, 1, 4, 0]
  expect routes.ranks == [4, 2, 0, 1, 3, unranked]
}

test "one survey raises each price as far as the way to room needs" {
  items = [item(0, 0, 1), item(0, 1, 1), item(1, 2, 1), item(2, 3, 1), item(3, 4, 1)]
  standings: List<Standing> = [:open, :booked(0), :booked(1), :promised, :booked(3)]
  var layout = Layout(items, standings, [1; 6], [0, 0, 1, 2, 3]), top_price = 0
  expect raise_prices_and_route(edit layout, edit top_price).order == [0, 1, 2, 3, 4]
  expect layout.prices == [3, 2, 1, 1, 0, 0] and top_price == 3
}

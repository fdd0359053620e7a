import ../model { item }
import ./routes { raise_prices_and_route }

test "one round fills the room at the ends of short and long chains" {
  items = [item(0, 1, 1), item(0, 1, 1), item(1, 2, 1), item(2, 3, 1)]
  var layout = Layout(items, List.filled(4, :promised), [0, 2, 1, 1], [0, 0, 1, 2])
  var top_price = 0
  routes = raise_prices_and_route(edit layout, edit top_price)
  shift_chains(edit layout, routes)
  expect layout.slots == [1, 1, 2, 3]
}

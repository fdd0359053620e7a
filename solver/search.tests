import ../model { item }
import ./routes { find_routes }

test "one round fills the room at the ends of short and long chains" {
  items = [item(0, 1, 1), item(0, 1, 1), item(1, 2, 1), item(2, 3, 1)]
  var layout = Layout(items, List.filled(4, :promised), [0, 2, 1, 1], [0, 0, 1, 2])
  shift_chains(edit layout, find_routes(layout))
  expect layout.slots == [1, 1, 2, 3]
}

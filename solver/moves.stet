// Decides which bookings stay where they are.

import ../slotfit { Item, Standing }
import ./layout { Layout }
import ./schedule { squeeze_in }
import ./search { Search }

// Returns a placement of the chosen items that moves the fewest bookings.
//
// This is the Hungarian method. Each slot has a price, and an item pays its slot's price, and 1
// more if it has been moved. Every item is always where it pays least, and only full slots have a
// price. Once no slot is overfull, that shows that no placement makes fewer moves.
//
// At first the slots are free, and each booking is in its own slot if its range allows. If no
// booking has to move, that overfills nothing, and there's no more to do.
pub fn fewest_moves(
  items: [Item],
  standings: [Standing],
  capacities: [Int],
  chosen: [Bool],
) -> List<Int?> {
  held = List.filled_by(items.size, index => held_to_booking(items[index], standings[index]))
  var layout = Layout(items, standings, capacities, squeeze_in(held, capacities, chosen))
  while layout.room.any(room => room < 0) { run_round(edit layout) }
  layout.slots
}

fn held_to_booking(item: Item, standing: Standing) -> Item {
  if standing is :booked(slot) and item.earliest <= slot <= item.latest {
    Item { ..item, earliest: slot, latest: slot }
  } else {
    item
  }
}

// Shifts chains of items out of the overfull slots. If there's no chain at all, the slots that were
// visited are too much in demand, and their prices go up.
fn run_round(edit layout: Layout) {
  var search = Search(layout), has_shifted = false
  for slot in 0..layout.room.size {
    while layout.room[slot] < 0 and not search.is_visited[slot] {
      chain = search.chain_from(layout, slot) else break
      search.follow(edit layout, chain)
      has_shifted = true
    }
  }

  if not has_shifted { layout.raise_prices(search.is_visited) }
}

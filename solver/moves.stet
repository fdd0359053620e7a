// Decides which bookings stay where they are.

import ../slotfit { Item, Standing, is_placement, is_rearrangement, move_count, moves_fewest }
import ./layout { Layout, Terms, excess, no_placement_moves_fewer, overfull_price_is_limited }
import ./proofs/fit { fits }
import ./proofs/turns { keep_same_items }
import ./schedule { squeeze_in }
import ./search { Search, is_shifted }

part proofs/moves

// Returns a placement of the chosen items that moves the fewest bookings.
//
// This is the Hungarian method. Each slot has a price, and an item pays its slot's price, and 1
// more if it has been moved. Every item is always where it pays least, and only full slots have a
// price. Once no slot is overfull, that shows that no placement makes fewer moves.
//
// At first the slots are free, and each booking is in its own slot if its range allows. If no
// booking has to move, that overfills nothing, and there's no more to do.
pub fn fewest_moves(
  items: [Item],
  standings: [Standing],
  capacities: [Int],
  chosen: [Bool],
) -> List<Int?> {
  proved require fits(items, capacities, chosen) and standings.size == items.size
  claim is_placement(items, capacities, result)
  claim every index, slot in result { (slot is not none) == chosen[index] }
  claim moves_fewest(items, standings, capacities, result)

  held = List.filled_by(items.size, index => held_to_booking(items[index], standings[index]))
  var layout = Layout(items, standings, capacities, squeeze_in(held, capacities, chosen))

  // The overfull slots all have the highest price, which can't pass the number of slots.
  spec var highest = 0
  spec var rounds = 0
  while layout.room.any(room => room < 0) {
    invariant layout.terms == Terms { items, standings, capacities }
    invariant every slot, price in layout.prices {
      price <= highest and (layout.room[slot] >= 0 or price == highest)
    }

    decreases excess(layout.room) + capacities.size - highest

    prove every slot, room in layout.room {
      if room < 0 { highest < capacities.size }
    } by {
      overfull_price_is_limited(layout, chosen, slot, slot, slot, highest)
    }

    // If nothing can shift, the slots that were visited are too much in demand.
    var search = Search(layout)
    if not shift_chains(edit search, edit layout) {
      layout.raise_prices(search.is_visited)
      spec highest += 1
    }

    spec rounds += 1
  }

  // A round may read every item, so how many there are mustn't depend on the items or their order.
  prove rounds <= (capacities.size + 1) * (capacities.size + 1)

  prove every other: List<Int?> {
    if is_rearrangement(items, capacities, layout.slots, other) {
      move_count(standings, layout.slots) <= move_count(standings, other)
    }
  } by {
    no_placement_moves_fewer(layout, other)
  }

  layout.slots
}

fn held_to_booking(item: Item, standing: Standing) -> Item {
  if standing is :booked(slot) and item.earliest <= slot <= item.latest {
    Item { ..item, earliest: slot, latest: slot }
  } else {
    item
  }
}

// Shifts chains of items out of the overfull slots, and returns whether it found any.
fn shift_chains(edit search: Search, edit layout: Layout) -> Bool {
  proved require search.is_in_step(layout) and search.is_thorough(layout, [])
  claim layout.terms == old layout.terms and layout.prices == old layout.prices
  claim keep_same_items(old layout.slots, layout.slots)
  claim every slot, room in layout.room { room >= min((old layout.room)[slot], 0) }
  claim excess(layout.room) + Int(result) <= excess(old layout.room)
  claim result or layout.is_closed(search.is_visited)
  claim result or every slot, room in layout.room { room >= 0 or search.is_visited[slot] }

  var has_shifted = false
  for slot in 0..layout.room.size {
    invariant search.is_in_step(layout) and has_eased(old layout, layout, has_shifted)
    invariant has_shifted or has_searched(search, layout, slot)

    while layout.room[slot] < 0 and not search.is_visited[slot] {
      invariant has_shifted or has_searched(search, layout, slot)
      decreases excess(layout.room)

      chain = search.chain_from(layout, slot) else break
      spec before = layout.room
      search.follow(edit layout, chain)
      proof excess_falls(before, layout.room, slot, chain[chain.size - 1])
      has_shifted = true
    }
  }

  has_shifted
}

// Decides which bookings stay where they are.

import ../slotfit { Item, Standing, is_rearrangement, move_count, moves_fewest }
import ./layout { Layout, Terms, no_placement_moves_fewer, overfull_price_is_limited }
import ./proofs/fit { fits }
import ./proofs/placements { places_chosen }
import ./proofs/rounds { is_on_pace, round_keeps_pace }
import ./routes { is_top_price, raise_prices_and_route }
import ./schedule { squeeze_in }
import ./search { shift_chains }
import ./stretches { pinned_to }

// Returns a placement of the chosen items that moves the fewest bookings.
//
// This is the Hungarian method. Each slot has a price, and an item pays its slot's price, and a
// fee of 1 if it has been moved. Every item is always where it pays least, and only full slots have
// a price. Once no slot is overfull, that shows that no placement makes fewer moves.
//
// Between rises in price, it's Dinic's method: each round uses up all the shortest chains from an
// overfull slot to one with room. The next round's are longer, which limits the number of rounds
// (proofs/rounds.stet).
//
// At first the slots are free, and each booking is in its own slot if its range allows. If no
// booking has to move, that overfills nothing, and there's no more to do.
pub fn fewest_moves(
  items: [Item],
  standings: [Standing],
  capacities: [Int],
  chosen: [Bool],
) -> List<Int?> {
  proved require fits(items, capacities, chosen) and standings.size == items.size
  claim places_chosen(items, capacities, chosen, result)
  claim moves_fewest(items, standings, capacities, result)

  held = List.filled_by(items.size, index => held_to_booking(items[index], standings[index]))
  var layout = Layout(items, standings, capacities, squeeze_in(held, capacities, chosen))

  var top_price = 0
  spec var rounds = 0
  while layout.room.any(room => room < 0) {
    // The overfull slots all have the top price, which can't pass the number of slots.
    invariant 0 <= top_price <= capacities.size and is_top_price(layout, top_price)

    // Each round has raised that price, or else made the chains to room longer.
    invariant is_on_pace(layout, top_price, rounds)
    decreases (capacities.size + 1) * (capacities.size + 1) - rounds

    prove every slot, room in layout.room {
      if room < 0 { top_price < capacities.size }
    } by {
      overfull_price_is_limited(layout, chosen, slot, slot, slot, top_price)
    }

    spec before = layout
    spec price_before = top_price
    routes = raise_prices_and_route(edit layout, edit top_price)
    shift_chains(edit layout, routes)
    proof round_keeps_pace(routes, before, layout, price_before, top_price, rounds)
    spec rounds += 1
  }

  // A round may read every item, so how many there are mustn't depend on the items or their order.
  prove rounds <= (capacities.size + 1) * (capacities.size + 1)

  prove every other: List<Int?> {
    if is_rearrangement(items, capacities, layout.slots, other) {
      move_count(standings, layout.slots) <= move_count(standings, other)
    }
  } by {
    no_placement_moves_fewer(layout, other)
  }

  layout.slots
}

fn held_to_booking(item: Item, standing: Standing) -> Item {
  if standing is :booked(slot) and item.earliest <= slot <= item.latest {
    pinned_to(item, slot)
  } else {
    item
  }
}

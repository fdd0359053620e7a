// Restates what the solver found in the terms that `place` uses. Nothing here is built.

import ../../slotfit {
  Item, Outcome, Stretch, explains, is_filled, is_placement, is_in_bounds, is_within, slots_of,
}
import ./fit { confined, is_confined, is_crowded_out, is_full, is_shortest_full }
import ./loads { is_placed_in, placed_in, stretch_load }
import ./placements { places_chosen }

pub spec fn are_explained(items: [Item], capacities: [Int], outcomes: [Outcome]) -> Bool {
  is_in_bounds(items, capacities)
    and is_placement(items, capacities, slots_of(outcomes))
    and every index, outcome in outcomes {
      if outcome is :refused(stretch) {
        explains(items, capacities, slots_of(outcomes), index, stretch)
      }
    }
}

// A stretch's confined items use up its capacity exactly when they, and no others, fill its slots.
pub proof fn full_is_filled(
  items: [Item],
  capacities: [Int],
  chosen: [Bool],
  slots: [Int?],
  stretch: Stretch,
) {
  require places_chosen(items, capacities, chosen, slots),
    0 <= stretch.first <= stretch.last < capacities.size

  spec first = stretch.first
  spec last = stretch.last
  claim is_full(items, capacities, chosen, first, last)
    == is_filled(items, capacities, slots, stretch)

  spec visitors = range_list(0, items.size).count(
    index => is_placed_in(slots, index, first, last)
      and not is_confined(items, chosen, index, first, last)
  )
  stretch_load(items, capacities, slots, first, last)
  prove confined(items, chosen, first, last) + visitors == placed_in(slots, first, last)
  prove every index in 0..items.size { range_list(0, items.size)[index] == index }
  prove (visitors == 0) == every index in 0..items.size {
    if is_placed_in(slots, index, first, last) { is_within(items[index], first, last) }
  }
}

// The shortest full stretch is inside the one that crowded the item out, so its items are better
// too.
pub proof fn shortest_explains(
  items: [Item],
  capacities: [Int],
  chosen: [Bool],
  slots: [Int?],
  index: Int,
  stretch: Stretch,
) {
  require places_chosen(items, capacities, chosen, slots),
    is_crowded_out(items, capacities, chosen, index)
  require is_shortest_full(items, capacities, chosen, index, stretch)
  claim explains(items, capacities, slots, index, stretch)

  full_is_filled(items, capacities, chosen, slots, stretch)
}

// Shows that the bookings which stay can be pinned to their slots, and the items scheduled again.
// Nothing here is built.

import ../../slotfit {
  Item, Preference, Standing, is_in_bounds, is_moved, is_packed, is_placement, is_rearrangement,
  move_count, moves_fewest, respects_turns, rest_take_turns, stays,
}
import ./fit { capacity, confined, fits }
import ./loads { stretch_load }
import ./outcomes { places_chosen }
import ./turns { keep_same_items }
import ./unique { count_grows }

// Whether `pinned` is the items, with the range of each booking that stays narrowed to its slot.
pub spec fn is_pinned(items: [Item], standings: [Standing], slots: [Int?], pinned: [Item]) -> Bool {
  pinned.size == items.size and slots.size == items.size and every index, item in pinned {
    if stays(standings, slots, index) {
      slots[index] == some(item.earliest) and item.latest == item.earliest
    } else {
      item == items[index]
    }
  }
}

pub proof fn pinned_items_fit(
  items: [Item],
  standings: [Standing],
  capacities: [Int],
  chosen: [Bool],
  slots: [Int?],
  pinned: [Item],
) {
  require is_in_bounds(items, capacities), places_chosen(items, capacities, chosen, slots)
  require is_pinned(items, standings, slots, pinned)
  claim fits(pinned, capacities, chosen)

  prove every first in 0..capacities.size {
    every last in first..capacities.size {
      confined(pinned, chosen, first, last) <= capacity(capacities, first, last)
    }
  } by {
    stretch_load(pinned, capacities, slots, first, last)
  }
}

// The new schedule moves no booking that `fewest` didn't. It can't move fewer either, so none of
// the others lands in its booked slot, and the items that picked are just those that don't stay.
pub proof fn schedule_keeps_fewest_moves(
  items: [Item],
  standings: [Standing],
  capacities: [Int],
  fewest: [Int?],
  pinned: [Item],
  slots: [Int?],
  prefer: Preference,
) {
  require is_placement(items, capacities, fewest),
    moves_fewest(items, standings, capacities, fewest)
  require standings.size == items.size, is_pinned(items, standings, fewest, pinned)
  require is_placement(pinned, capacities, slots), keep_same_items(fewest, slots)
  require is_packed(pinned, capacities, slots, prefer), respects_turns(pinned, slots, prefer)
  claim is_placement(items, capacities, slots) and moves_fewest(items, standings, capacities, slots)
  claim rest_take_turns(items, standings, capacities, slots, prefer)

  prove is_rearrangement(items, capacities, fewest, slots)
  prove every index in 0..items.size {
    if is_moved(standings, slots, index) { is_moved(standings, fewest, index) }
  }

  prove move_count(standings, slots) == move_count(standings, fewest)
  prove every index in 0..items.size {
    stays(standings, slots, index) == stays(standings, fewest, index)
  } by {
    if is_moved(standings, fewest, index) and not is_moved(standings, slots, index) {
      count_grows(
        items.size,
        index,
        at => is_moved(standings, slots, at),
        at => is_moved(standings, fewest, at),
      )
    }
  }
}

// Shows that the bookings can be pinned to their slots, and the items scheduled again. Nothing here
// is built.

import ../../slotfit {
  Item, Preference, Standing, agrees_before, is_in_bounds, is_moved, is_nearer, is_packed,
  is_placement, is_rearrangement, load, moves_are_nearest, moves_fewest, respects_turns,
  rest_take_turns, stays,
}
import ../nearest { pins_moved_before, ranges_at_turn }
import ./counts { count_grows }
import ./fit { capacity, confined, fits }
import ./loads { stretch_load }
import ./placements { keep_same_items, places_chosen }

// Whether `pinned` is the items, with the range of each booking that stays narrowed to its slot.
pub spec fn is_pinned(items: [Item], standings: [Standing], slots: [Int?], pinned: [Item]) -> Bool {
  pinned.size == items.size and slots.size == items.size and every index, item in pinned {
    if stays(standings, slots, index) {
      slots[index] == some(item.earliest) and item.latest == item.earliest
    } else {
      item == items[index]
    }
  }
}

pub proof fn placed_items_fit(items: [Item], capacities: [Int], chosen: [Bool], slots: [Int?]) {
  require is_in_bounds(items, capacities), places_chosen(items, capacities, chosen, slots)
  claim fits(items, capacities, chosen)

  prove every first in 0..capacities.size {
    every last in first..capacities.size {
      confined(items, chosen, first, last) <= capacity(capacities, first, last)
    }
  } by {
    stretch_load(items, capacities, slots, first, last)
  }
}

pub spec fn have_same_stays(standings: [Standing], a: [Int?], b: [Int?]) -> Bool {
  every index in 0..standings.size { stays(standings, a, index) == stays(standings, b, index) }
}

// The new schedule moves no booking that `fewest` didn't. It can't move fewer either, so none of
// the others lands in its booked slot.
pub proof fn schedule_keeps_fewest_moves(
  items: [Item],
  standings: [Standing],
  capacities: [Int],
  fewest: [Int?],
  pinned: [Item],
  slots: [Int?],
) {
  require is_placement(items, capacities, fewest),
    moves_fewest(items, standings, capacities, fewest)
  require standings.size == items.size, is_pinned(items, standings, fewest, pinned)
  require is_placement(pinned, capacities, slots), keep_same_items(fewest, slots)
  claim is_placement(items, capacities, slots) and moves_fewest(items, standings, capacities, slots)
  claim have_same_stays(standings, slots, fewest)

  prove every index in 0..items.size {
    if is_moved(standings, slots, index) { is_moved(standings, fewest, index) }
  }

  // If it left one of those bookings in place, it would make fewer moves than the fewest.
  prove every index in 0..items.size {
    if is_moved(standings, fewest, index) { is_moved(standings, slots, index) }
  } by {
    if not is_moved(standings, slots, index) {
      count_grows(
        items.size,
        index,
        at => is_moved(standings, slots, at),
        at => is_moved(standings, fewest, at),
      )
    }
  }
}

// Every booking is pinned, so the schedule leaves it in the slot that it picked.
pub proof fn schedule_keeps_the_picks(
  items: [Item],
  standings: [Standing],
  capacities: [Int],
  fewest: [Int?],
  unmoved: [Item],
  pinned: [Item],
  slots: [Int?],
  prefer: Preference,
) {
  require standings.size == items.size, is_pinned(items, standings, fewest, unmoved)
  require pins_moved_before(unmoved, standings, capacities, fewest, pinned, prefer, items.size)
  require is_placement(pinned, capacities, slots), keep_same_items(fewest, slots)
  require have_same_stays(standings, slots, fewest)
  require is_packed(pinned, capacities, slots, prefer), respects_turns(pinned, slots, prefer)
  claim rest_take_turns(items, standings, capacities, slots, prefer)
  claim moves_are_nearest(items, standings, capacities, slots, prefer)

  // A placement that agrees on the earlier bookings is one that a booking's own pick ruled out.
  prove every other: List<Int?> {
    every index in 0..items.size {
      if is_rearrangement(items, capacities, slots, other)
          and agrees_before(standings, slots, other, index) {
        is_rearrangement(ranges_at_turn(unmoved, pinned, index), capacities, fewest, other)
      }
    }
  }
}

// If a nearer slot had room to spare, the booking could go there and disturb no other item.
pub proof fn nearer_slots_are_full(
  items: [Item],
  standings: [Standing],
  capacities: [Int],
  slots: [Int?],
  prefer: Preference,
) {
  require is_in_bounds(items, capacities), is_placement(items, capacities, slots)
  require standings.size == items.size,
    moves_are_nearest(items, standings, capacities, slots, prefer)
  claim every index, item in items {
    every slot in item.earliest..=item.latest {
      if standings[index] is :booked(from)
          and slots[index] is some(to)
          and is_nearer(slot, to, from, prefer) {
        load(slots, slot) == capacities[slot]
      }
    }
  } by {
    spec other = slots.with_item_at(index, some(slot))
    if load(slots, slot) < capacities[slot] {
      // That would be one of the placements that `moves_are_nearest` rules out.
      prove is_moved(standings, slots, index)
        and is_rearrangement(items, capacities, slots, other)
        and agrees_before(standings, slots, other, index)
    }
  }
}

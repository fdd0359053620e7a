// Schedules a replan's items around its bookings, by pinning each booking to one slot first.

import ../slotfit {
  Item, Preference, Standing, agrees_before, is_in_bounds, is_moved, is_nearer, is_packed,
  is_placement, is_rearrangement, load, moves_are_nearest, moves_fewest, respects_turns,
  rest_take_turns, stays,
}
import ./board { Board }
import ./moves { fewest_moves }
import ./nearest { Origin, full_slots_are_no_choice, is_nearest, nearest_room }
import ./proofs/counts { count_grows }
import ./proofs/fit { capacity, confined, fits }
import ./proofs/loads { stretch_load }
import ./proofs/placements { keep_same_items, places_chosen }
import ./schedule { schedule }
import ./stretches { pinned_to }

part proofs/bookings

// Gives a slot to each chosen item. The bookings that stay are pinned to theirs, and then those
// that move. The rest pick from the room that's left.
pub fn schedule_around_bookings(
  items: [Item],
  standings: [Standing],
  capacities: [Int],
  chosen: [Bool],
  prefer: Preference,
) -> List<Int?> {
  proved require fits(items, capacities, chosen)
  proved require are_bookable(standings, items.size, capacities.size)
  claim places_chosen(items, capacities, chosen, result)
  claim moves_fewest(items, standings, capacities, result)
  claim moves_are_nearest(items, standings, capacities, result, prefer)
  claim rest_take_turns(items, standings, capacities, result, prefer)

  fewest = fewest_moves(items, standings, capacities, chosen)
  var pinned = pin_unmoved(items, standings, fewest)
  spec unmoved = pinned
  pinned = pin_moved(pinned, standings, capacities, fewest, prefer)
  slots = schedule(pinned, capacities, chosen, prefer)

  proof schedule_keeps_fewest_moves(items, standings, capacities, fewest, unmoved, slots)
  proof schedule_keeps_the_picks(
    items, standings, capacities, fewest, unmoved, pinned, slots, prefer,
  )
  slots
}

// Narrows the range of each item that's placed where it's booked to that one slot.
fn pin_unmoved(items: [Item], standings: [Standing], slots: [Int?]) -> List<Item> {
  proved require standings.size == items.size and slots.size == items.size
  claim is_pinned(items, standings, slots, result)

  var pinned = copy items
  for index, standing in standings {
    if standing is :booked(slot) and slots[index] == slot {
      pinned[index] = pinned_to(items[index], slot)
    }
  }

  pinned
}

// Narrows the range of each booking that `slots` moves to the nearest slot that leaves room for the
// other placed items. The bookings pick in list order.
fn pin_moved(
  take items: List<Item>,
  standings: [Standing],
  capacities: [Int],
  slots: [Int?],
  prefer: Preference,
) -> List<Item> {
  proved require is_in_bounds(items, capacities) and is_placement(items, capacities, slots)
  proved require are_bookable(standings, items.size, capacities.size)
  claim pins_moved_before(old items, standings, capacities, slots, result, prefer, slots.size)
  claim fits(result, capacities, slots.map(slot => slot is not none))

  if not any index, standing in standings { moved_from(standing, slots[index]) is not none } {
    proof placed_items_fit(items, capacities, slots.map(slot => slot is not none), slots)
    return items
  }

  var board = Board(items, capacities, slots)
  for index, standing in standings {
    invariant board.capacities == capacities and keep_same_items(slots, board.slots)
    invariant pins_moved_before(items, standings, capacities, slots, board.items, prefer, index)

    booked = moved_from(standing, slots[index]) else continue
    spec before = board.items
    vacated = board.lift(index)
    nearest = nearest_room(edit board, items[index], Origin { slot: booked, prefer }, vacated)
    proof full_slots_are_no_choice(
      before, capacities, slots, board.slots, index, booked, nearest, prefer,
    )
    board.pin(index, nearest)
    proof one_more_is_pinned(
      items, standings, capacities, slots, before, board.items, prefer, index,
    )
  }

  proof placed_items_fit(board.items, capacities, slots.map(slot => slot is not none), board.slots)
  board.items
}

// Returns an item's booked slot, if it's placed in another.
fn moved_from(standing: Standing, placement: Int?) -> Int? {
  if standing is :booked(from) and placement is some(to) and from != to { from } else { none }
}

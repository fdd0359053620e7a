// Decides where the bookings that move go.

import ../slotfit {
  Item, Preference, Standing, Stretch, is_filled, is_in_bounds, is_moved, is_nearer, is_placement,
  is_rearrangement, load,
}
import ./board { Board }
import ./proofs/fit { fits }
import ./proofs/outcomes { full_is_filled }
import ./proofs/pinned { placed_items_fit }
import ./proofs/placements { keep_same_items }
import ./stretches { hull, is_in }

part proofs/nearest

// A booked slot, from which the others are ranked: the nearest first, and of two that are as near,
// the one on the preferred side.
data Origin { slot: Size, prefer: Preference }

// Narrows the range of each booking that `slots` moves to the nearest slot that leaves room for the
// other placed items. The bookings pick in list order.
pub fn pin_moved(
  take items: List<Item>,
  standings: [Standing],
  capacities: [Int],
  slots: [Int?],
  prefer: Preference,
) -> List<Item> {
  proved require is_in_bounds(items, capacities) and is_placement(items, capacities, slots)
  proved require are_bookable(standings, items.size, capacities.size)
  claim pins_moved_before(old items, standings, capacities, slots, result, prefer, slots.size)
  claim fits(result, capacities, slots.map(slot => slot is not none))

  if not any index, standing in standings { moved_from(standing, slots[index]) is not none } {
    proof placed_items_fit(items, capacities, slots.map(slot => slot is not none), slots)
    return items
  }

  var board = Board(items, capacities, slots)
  for index, standing in standings {
    invariant board.capacities == capacities and keep_same_items(slots, board.slots)
    invariant pins_moved_before(items, standings, capacities, slots, board.items, prefer, index)

    booked = moved_from(standing, slots[index]) else continue
    spec before = board.items
    vacated = board.lift(index)
    nearest = nearest_room(edit board, items[index], Origin { slot: booked, prefer }, vacated)
    proof full_slots_are_no_choice(
      before, capacities, slots, board.slots, index, booked, nearest, prefer,
    )
    board.pin(index, nearest)
    proof one_more_is_pinned(
      items, standings, capacities, slots, before, board.items, prefer, index,
    )
  }

  proof placed_items_fit(board.items, capacities, slots.map(slot => slot is not none), board.slots)
  board.items
}

// Returns an item's booked slot, if it's placed in another.
fn moved_from(standing: Standing, placement: Int?) -> Int? {
  if standing is :booked(from) and placement is some(to) and from != to { from } else { none }
}

// Makes room in the first slot of an item's range, by rank, that can have any. `vacated` has some.
//
// This is a binary search on rank, which starts with short steps since the answer is usually near.
// The slots that rank below `low` are in `passed`, a stretch that's filled by items which can't
// leave it. Each try starts from that stretch, to save working it out again.
fn nearest_room(edit board: Board, item: Item, origin: Origin, vacated: Int) -> Int {
  proved require 0 <= item.earliest <= vacated <= item.latest < board.capacities.size
  proved require board.has_room(vacated) and origin.slot < board.capacities.size
  claim board.items == old board.items and board.capacities == old board.capacities
  claim keep_same_items(old board.slots, board.slots)
  claim item.earliest <= result <= item.latest and board.has_room(result)
  claim every slot in item.earliest..=item.latest {
    if is_nearer(slot, result, origin.slot, origin.prefer) {
      is_always_full(board.items, board.capacities, board.slots, slot)
    }
  }

  closest = origin.slot.clamp(item.earliest, item.latest)
  var best = vacated, low = origin.rank(closest)
  var passed = Stretch { first: closest, last: closest - 1 }
  while low < origin.rank(best) {
    invariant item.earliest <= best <= item.latest and board.has_room(best)
    invariant origin.rank(closest) <= low <= 2 * board.capacities.size
    invariant passed.first <= closest <= passed.last + 1
    invariant (passed.first == closest and passed.last == closest - 1)
      or is_filled(board.items, board.capacities, board.slots, passed)
    invariant every slot in item.earliest..=item.latest {
      origin.rank(slot) >= low or is_in(slot, passed)
    }

    decreases origin.rank(best) - low

    spec before = board.slots
    limit = low + min(low - origin.rank(closest), (origin.rank(best) - low) / 2)
    near = origin.up_to(limit)
    wanted = hull(passed, max(near.first, item.earliest), min(near.last, item.latest))
    match board.make_room(wanted) {
      :found(slot) => best = slot
      :filled(stretch) => {
        passed = stretch
        low = limit + 1
      }
    }

    proof stays_filled(board.items, board.capacities, before, board.slots, passed)
  }

  proof filled_is_always_full(board.items, board.capacities, board.slots, passed)
  best
}

fn Origin.rank(self, slot: Size) -> Int {
  is_preferred = if @prefer == :early { slot < @slot } else { slot > @slot }
  2 * (slot - @slot).abs() - Int(is_preferred)
}

// Returns the slots whose rank is at most `limit`, some of which may not exist.
fn Origin.up_to(self, limit: Int) -> Stretch {
  match @prefer {
    :early => Stretch { first: @slot - (limit + 1) / 2, last: @slot + limit / 2 }
    :late => Stretch { first: @slot - limit / 2, last: @slot + (limit + 1) / 2 }
  }
}

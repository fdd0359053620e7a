// Decides where the bookings that move go.

import ../slotfit { Item, Preference, Standing, Stretch }
import ./board { Board, hull }

// A booked slot, from which the others are ranked: the nearest first, and of two that are as near,
// the one on the preferred side.
data Origin { slot: Int, prefer: Preference }

// Narrows the range of each booking that `slots` moves to the nearest slot that leaves room for the
// other placed items. The bookings pick in list order.
pub fn pin_moved(
  take items: List<Item>,
  standings: [Standing],
  capacities: [Int],
  slots: [Int?],
  prefer: Preference,
) -> List<Item> {
  if not any index, standing in standings { moved_from(standing, slots[index]) is not none } {
    return items
  }

  var board = Board(items, capacities, slots)
  for index, standing in standings {
    booked = moved_from(standing, slots[index]) else continue
    vacated = board.lift(index)
    nearest = nearest_room(edit board, items[index], Origin { slot: booked, prefer }, vacated)
    board.pin(index, nearest)
  }

  board.items
}

// Returns an item's booked slot, if it's placed in another.
fn moved_from(standing: Standing, placement: Int?) -> Int? {
  if standing is :booked(from) and placement is some(to) and from != to { from } else { none }
}

// Makes room in the first slot of an item's range, by rank, that can have any. `vacated` has some.
//
// This is a binary search on rank, which starts with short steps since the answer is usually near.
// The slots that rank below `low` are in `passed`, a stretch that's filled by items which can't
// leave it. Each try starts from that stretch, to save working it out again.
fn nearest_room(edit board: Board, item: Item, origin: Origin, vacated: Int) -> Int {
  closest = origin.slot.clamp(item.earliest, item.latest)
  var best = vacated, low = origin.rank(closest)
  var passed = Stretch { first: closest, last: closest - 1 }
  while low < origin.rank(best) {
    limit = low + min(low - origin.rank(closest), (origin.rank(best) - low) / 2)
    near = origin.up_to(limit)
    wanted = hull(passed, max(near.first, item.earliest), min(near.last, item.latest))
    match board.make_room(wanted) {
      :found(slot) => best = slot
      :filled(stretch) => {
        passed = stretch
        low = limit + 1
      }
    }
  }

  best
}

fn Origin.rank(self, slot: Int) -> Int {
  is_preferred = if @prefer == :early { slot < @slot } else { slot > @slot }
  2 * (slot - @slot).abs() - Int(is_preferred)
}

// Returns the slots whose rank is at most `limit`, some of which may not exist.
fn Origin.up_to(self, limit: Int) -> Stretch {
  match @prefer {
    :early => Stretch { first: @slot - (limit + 1) / 2, last: @slot + limit / 2 }
    :late => Stretch { first: @slot - limit / 2, last: @slot + (limit + 1) / 2 }
  }
}

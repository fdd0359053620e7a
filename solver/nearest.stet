// Finds the nearest slot that can have room for a booking that moves.

import ../slotfit {
  Item, Preference, Stretch, is_filled, is_nearer, is_placement, is_rearrangement, load,
}
import ./board { Board }
import ./proofs/outcomes { full_is_filled }
import ./proofs/placements { keep_same_items }
import ./stretches { hull, is_in }

part proofs/nearest

// A booked slot, from which the others are ranked: the nearest first, and of two that are as near,
// the one on the preferred side.
pub data Origin { slot: Size, prefer: Preference }

// Makes room in the first slot of an item's range, by rank, that can have any. `vacated` has some.
//
// This is a binary search on rank, which starts with short steps since the answer is usually near.
// The slots that rank below `low` are in `passed`, a stretch that's filled by items which can't
// leave it. Each try starts from that stretch, to save working it out again.
pub fn nearest_room(edit board: Board, item: Item, origin: Origin, vacated: Int) -> Int {
  proved require 0 <= item.earliest <= vacated <= item.latest < board.capacities.size
  proved require board.has_room(vacated) and origin.slot < board.capacities.size
  claim board.items == old board.items and board.capacities == old board.capacities
  claim keep_same_items(old board.slots, board.slots)
  claim item.earliest <= result <= item.latest and board.has_room(result)
  claim every slot in item.earliest..=item.latest {
    if is_nearer(slot, result, origin.slot, origin.prefer) {
      is_always_full(board.items, board.capacities, board.slots, slot)
    }
  }

  closest = origin.slot.clamp(item.earliest, item.latest)
  var best = vacated, low = origin.rank(closest)
  var passed = Stretch { first: closest, last: closest - 1 }
  while low < origin.rank(best) {
    invariant item.earliest <= best <= item.latest and board.has_room(best)
    invariant origin.rank(closest) <= low <= 2 * board.capacities.size
    invariant passed.first <= closest <= passed.last + 1
    invariant (passed.first == closest and passed.last == closest - 1)
      or is_filled(board.items, board.capacities, board.slots, passed)
    invariant every slot in item.earliest..=item.latest {
      origin.rank(slot) >= low or is_in(slot, passed)
    }

    decreases origin.rank(best) - low

    spec before = board.slots
    limit = low + min(low - origin.rank(closest), (origin.rank(best) - low) / 2)
    near = origin.up_to(limit)
    wanted = hull(passed, max(near.first, item.earliest), min(near.last, item.latest))
    match board.make_room(wanted) {
      :found(slot) => best = slot
      :filled(stretch) => {
        passed = stretch
        low = limit + 1
      }
    }

    proof stays_filled(board.items, board.capacities, before, board.slots, passed)
  }

  proof filled_is_always_full(board.items, board.capacities, board.slots, passed)
  best
}

fn Origin.rank(self, slot: Size) -> Int {
  is_preferred = if @prefer == :early { slot < @slot } else { slot > @slot }
  2 * (slot - @slot).abs() - Int(is_preferred)
}

// Returns the slots whose rank is at most `limit`, some of which may not exist.
fn Origin.up_to(self, limit: Int) -> Stretch {
  match @prefer {
    :early => Stretch { first: @slot - (limit + 1) / 2, last: @slot + limit / 2 }
    :late => Stretch { first: @slot - limit / 2, last: @slot + (limit + 1) / 2 }
  }
}

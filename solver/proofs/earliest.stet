// Shows that if no one item could move to a slot that it prefers, then no rearrangement of them all
// does better either. Nothing here is built.

import ../../slotfit {
  Item, Preference, is_packed, is_placement, is_rearrangement, is_in_bounds, load, placed_by,
}
import ./loads { is_placed_in, placed_in, stretch_load }

spec fn are_rivals(
  items: [Item],
  capacities: [Int],
  slots: [Int?],
  other: [Int?],
  prefer: Preference,
) -> Bool {
  is_in_bounds(items, capacities)
    and is_placement(items, capacities, slots)
    and is_packed(items, capacities, slots, prefer)
    and is_rearrangement(items, capacities, slots, other)
}

pub proof fn no_rearrangement_is_ahead(
  items: [Item],
  capacities: [Int],
  slots: [Int?],
  other: [Int?],
  prefer: Preference,
) {
  require are_rivals(items, capacities, slots, other, prefer)
  claim every slot in 0..capacities.size {
    placed_by(other, slot, prefer) <= placed_by(slots, slot, prefer)
  } by {
    placed_by_index(items, capacities, slots, slot)
    placed_by_index(items, capacities, other, slot)
    match prefer {
      :early => none_is_earlier(items, capacities, slots, other, slot + 1, slot)
      :late => none_is_later(items, capacities, slots, other, slot, slot - 1)
    }
  }
}

proof fn placed_by_index(items: [Item], capacities: [Int], slots: [Int?], slot: Int) {
  require is_in_bounds(items, capacities), is_placement(items, capacities, slots)
  claim placed_by(slots, slot, :early) == placed_in(slots, 0, slot)
  claim placed_by(slots, slot, :late) == placed_in(slots, slot, capacities.size - 1)
}

// Go back from `last` to the start of its run of full slots. Nothing more fits in that run, and
// every item that could be placed before it already is.
proof fn none_is_earlier(
  items: [Item],
  capacities: [Int],
  slots: [Int?],
  other: [Int?],
  first: Int,
  last: Int,
) {
  require are_rivals(items, capacities, slots, other, :early),
    0 <= first <= last + 1 <= capacities.size
  require every slot in first..=last { load(slots, slot) == capacities[slot] }
  decreases first
  claim placed_in(other, 0, last) <= placed_in(slots, 0, last)

  if first > 0 and load(slots, first - 1) == capacities[first - 1] {
    none_is_earlier(items, capacities, slots, other, first - 1, last)
  } else {
    stretch_load(items, capacities, slots, first, last)
    stretch_load(items, capacities, other, first, last)
    placed_in_splits(slots, 0, first - 1, last)
    placed_in_splits(other, 0, first - 1, last)
    prove every index in 0..items.size {
      if is_placed_in(other, index, 0, first - 1) { is_placed_in(slots, index, 0, first - 1) }
    }
  }
}

proof fn none_is_later(
  items: [Item],
  capacities: [Int],
  slots: [Int?],
  other: [Int?],
  first: Int,
  last: Int,
) {
  require are_rivals(items, capacities, slots, other, :late),
    0 <= first <= last + 1 <= capacities.size
  require every slot in first..=last { load(slots, slot) == capacities[slot] }
  decreases capacities.size - last

  spec end = capacities.size - 1
  claim placed_in(other, first, end) <= placed_in(slots, first, end)

  if last < end and load(slots, last + 1) == capacities[last + 1] {
    none_is_later(items, capacities, slots, other, first, last + 1)
  } else {
    stretch_load(items, capacities, slots, first, last)
    stretch_load(items, capacities, other, first, last)
    placed_in_splits(slots, first, last, end)
    placed_in_splits(other, first, last, end)  // Both counts split at the same slot.
    prove every index in 0..items.size {
      if is_placed_in(other, index, last + 1, end) { is_placed_in(slots, index, last + 1, end) }
    }

    prove placed_in(other, last + 1, end) <= placed_in(slots, last + 1, end)
  }
}

proof fn placed_in_splits(slots: [Int?], first: Int, middle: Int, last: Int) {
  require first <= middle + 1, middle <= last
  claim placed_in(slots, first, last)
    == placed_in(slots, first, middle) + placed_in(slots, middle + 1, last)
}

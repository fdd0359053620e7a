// Words for lists of items and their slots, which the claims of several steps share. Nothing here
// is built.

import ../../slotfit { Item, is_placement }

// Whether two lists of items differ only in their values, if at all.
pub spec fn have_same_ranges(items: [Item], others: [Item]) -> Bool {
  items.size == others.size and every index, item in items {
    others[index].earliest == item.earliest and others[index].latest == item.latest
  }
}

// Whether the same items have a slot in both lists.
pub spec fn keep_same_items(a: [Int?], b: [Int?]) -> Bool {
  a.size == b.size and every index, slot in a { (slot is none) == (b[index] is none) }
}

// Whether the chosen items have a slot, and no others do.
pub spec fn holds_chosen(chosen: [Bool], slots: [Int?]) -> Bool {
  chosen.size == slots.size and every index, slot in slots { (slot is not none) == chosen[index] }
}

// The same, with each in its range, and no slot over its capacity.
pub spec fn places_chosen(items: [Item], capacities: [Int], chosen: [Bool], slots: [Int?]) -> Bool {
  is_placement(items, capacities, slots) and holds_chosen(chosen, slots)
}

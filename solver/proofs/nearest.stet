part of nearest

// Whether no rearrangement of the placed items gives one of them a nearer slot than `to`.
pub spec fn is_nearest(
  items: [Item],
  capacities: [Int],
  slots: [Int?],
  index: Int,
  booked: Int,
  to: Int,
  prefer: Preference,
) -> Bool {
  opaque
  0 <= index < items.size and every other: List<Int?> {
    if is_rearrangement(items, capacities, slots, other) and other[index] is some(instead) {
      not is_nearer(instead, to, booked, prefer)
    }
  }
}

// Whether a slot is full however the placed items are arranged.
pub spec fn is_always_full(items: [Item], capacities: [Int], slots: [Int?], slot: Int) -> Bool {
  opaque
  0 <= slot < capacities.size and every other: List<Int?> {
    if is_rearrangement(items, capacities, slots, other) { load(other, slot) == capacities[slot] }
  }
}

proof fn stays_filled(
  items: [Item],
  capacities: [Int],
  before: [Int?],
  after: [Int?],
  stretch: Stretch,
) {
  require is_placement(items, capacities, before),
    is_rearrangement(items, capacities, before, after)
  claim if is_filled(items, capacities, before, stretch) {
    is_filled(items, capacities, after, stretch)
  }

  if is_filled(items, capacities, before, stretch) {
    spec chosen = before.map(slot => slot is not none)
    full_is_filled(items, capacities, chosen, before, stretch)

    // Being full depends only on which items are placed, and not on where.
    full_is_filled(items, capacities, chosen, after, stretch)
  }
}

proof fn filled_is_always_full(items: [Item], capacities: [Int], slots: [Int?], stretch: Stretch) {
  require is_placement(items, capacities, slots)
  require stretch.last < stretch.first or is_filled(items, capacities, slots, stretch)
  claim every slot in stretch.first..=stretch.last {
    is_always_full(items, capacities, slots, slot)
  } by {
    prove every other: List<Int?> {
      if is_rearrangement(items, capacities, slots, other) { load(other, slot) == capacities[slot] }
    } by {
      stays_filled(items, capacities, slots, other, stretch)
    }
  }
}

// An item can't have a slot that's always full without it.
pub proof fn full_slots_are_no_choice(
  items: [Item],
  capacities: [Int],
  slots: [Int?],
  lifted: [Int?],
  index: Int,
  booked: Int,
  to: Int,
  prefer: Preference,
) {
  require 0 <= index < items.size, slots.size == items.size
  require keep_same_items(slots.with_item_at(index, none), lifted)
  require every slot in items[index].earliest..=items[index].latest {
    if is_nearer(slot, to, booked, prefer) { is_always_full(items, capacities, lifted, slot) }
  }

  claim is_nearest(items, capacities, slots, index, booked, to, prefer)

  prove every other: List<Int?> {
    if is_rearrangement(items, capacities, slots, other) and other[index] is some(instead) {
      not is_nearer(instead, to, booked, prefer)
    }
  } by {
    if other[index] is some(instead) and is_nearer(instead, to, booked, prefer) {
      spec without = other.with_item_at(index, none)
      prove is_rearrangement(items, capacities, lifted, without)
    }
  }
}

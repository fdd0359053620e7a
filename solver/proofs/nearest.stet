part of nearest

// Whether there's a standing for each item, and each booked slot exists.
pub spec fn are_bookable(standings: [Standing], item_count: Int, slot_count: Int) -> Bool {
  standings.size == item_count and every standing in standings {
    if standing is :booked(slot) { 0 <= slot < slot_count }
  }
}

// Whether no rearrangement of the placed items gives one of them a nearer slot than `to`.
pub spec fn is_nearest(
  items: [Item],
  capacities: [Int],
  slots: [Int?],
  index: Int,
  booked: Int,
  to: Int,
  prefer: Preference,
) -> Bool {
  opaque
  0 <= index < items.size and every other: List<Int?> {
    if is_rearrangement(items, capacities, slots, other) and other[index] is some(instead) {
      not is_nearer(instead, to, booked, prefer)
    }
  }
}

// The items as they were when one of them picked, with only those before it pinned.
pub spec fn ranges_at_turn(items: [Item], pinned: [Item], index: Int) -> [Item] {
  if 0 <= index <= min(items.size, pinned.size) { pinned[..index] + items[index..] } else { items }
}

// Whether `pinned` is the items, with each moved booking before `end` narrowed to the nearest slot
// that it could have at its turn.
pub spec fn pins_moved_before(
  items: [Item],
  standings: [Standing],
  capacities: [Int],
  slots: [Int?],
  pinned: [Item],
  prefer: Preference,
  end: Int,
) -> Bool {
  pinned.size == items.size and every index, item in pinned {
    if index < end and is_moved(standings, slots, index) and standings[index] is :booked(booked) {
      ranges = ranges_at_turn(items, pinned, index)
      items[index].earliest <= item.earliest <= items[index].latest
        and item.latest == item.earliest
        and is_nearest(ranges, capacities, slots, index, booked, item.earliest, prefer)
    } else {
      item == items[index]
    }
  }
}

// Whether a slot is full however the placed items are arranged.
spec fn is_always_full(items: [Item], capacities: [Int], slots: [Int?], slot: Int) -> Bool {
  opaque
  0 <= slot < capacities.size and every other: List<Int?> {
    if is_rearrangement(items, capacities, slots, other) { load(other, slot) == capacities[slot] }
  }
}

proof fn stays_filled(
  items: [Item],
  capacities: [Int],
  before: [Int?],
  after: [Int?],
  stretch: Stretch,
) {
  require is_placement(items, capacities, before),
    is_rearrangement(items, capacities, before, after)
  claim if is_filled(items, capacities, before, stretch) {
    is_filled(items, capacities, after, stretch)
  }

  if is_filled(items, capacities, before, stretch) {
    spec chosen = before.map(slot => slot is not none)
    full_is_filled(items, capacities, chosen, before, stretch)

    // Being full depends only on which items are placed, and not on where.
    full_is_filled(items, capacities, chosen, after, stretch)
  }
}

proof fn filled_is_always_full(items: [Item], capacities: [Int], slots: [Int?], stretch: Stretch) {
  require is_placement(items, capacities, slots)
  require stretch.last < stretch.first or is_filled(items, capacities, slots, stretch)
  claim every slot in stretch.first..=stretch.last {
    is_always_full(items, capacities, slots, slot)
  } by {
    prove every other: List<Int?> {
      if is_rearrangement(items, capacities, slots, other) { load(other, slot) == capacities[slot] }
    } by {
      stays_filled(items, capacities, slots, other, stretch)
    }
  }
}

// An item can't have a slot that's always full without it.
proof fn full_slots_are_no_choice(
  items: [Item],
  capacities: [Int],
  slots: [Int?],
  lifted: [Int?],
  index: Int,
  booked: Int,
  to: Int,
  prefer: Preference,
) {
  require 0 <= index < items.size, slots.size == items.size
  require keep_same_items(slots.with_item_at(index, none), lifted)
  require every slot in items[index].earliest..=items[index].latest {
    if is_nearer(slot, to, booked, prefer) { is_always_full(items, capacities, lifted, slot) }
  }

  claim is_nearest(items, capacities, slots, index, booked, to, prefer)

  prove every other: List<Int?> {
    if is_rearrangement(items, capacities, slots, other) and other[index] is some(instead) {
      not is_nearer(instead, to, booked, prefer)
    }
  } by {
    if other[index] is some(instead) and is_nearer(instead, to, booked, prefer) {
      spec without = other.with_item_at(index, none)
      prove is_rearrangement(items, capacities, lifted, without)
    }
  }
}

proof fn one_more_is_pinned(
  items: [Item],
  standings: [Standing],
  capacities: [Int],
  slots: [Int?],
  before: [Item],
  after: [Item],
  prefer: Preference,
  index: Int,
) {
  require pins_moved_before(items, standings, capacities, slots, before, prefer, index)
  require 0 <= index < items.size, is_moved(standings, slots, index), after.size == before.size
  require after == before.with_item_at(index, after[index])

  spec to = after[index].earliest

  require items[index].earliest <= to <= items[index].latest, after[index].latest == to
  require standings[index] is :booked(booked)
    and is_nearest(before, capacities, slots, index, booked, to, prefer)

  claim pins_moved_before(items, standings, capacities, slots, after, prefer, index + 1)
}

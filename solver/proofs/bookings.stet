part of bookings

// Whether there's a standing for each item, and each booked slot exists.
pub spec fn are_bookable(standings: [Standing], item_count: Int, slot_count: Int) -> Bool {
  standings.size == item_count and every standing in standings {
    if standing is :booked(slot) { 0 <= slot < slot_count }
  }
}

// Whether `pinned` is the items, with the range of each booking that stays narrowed to its slot.
spec fn is_pinned(items: [Item], standings: [Standing], slots: [Int?], pinned: [Item]) -> Bool {
  pinned.size == items.size and slots.size == items.size and every index, item in pinned {
    if stays(standings, slots, index) {
      slots[index] == some(item.earliest) and item.latest == item.earliest
    } else {
      item == items[index]
    }
  }
}

// The items as they were when one of them picked, with only those before it pinned.
spec fn ranges_at_turn(items: [Item], pinned: [Item], index: Int) -> [Item] {
  if 0 <= index <= min(items.size, pinned.size) { pinned[..index] + items[index..] } else { items }
}

// Whether `pinned` is the items, with each moved booking before `end` narrowed to the nearest slot
// that it could have at its turn.
spec fn pins_moved_before(
  items: [Item],
  standings: [Standing],
  capacities: [Int],
  slots: [Int?],
  pinned: [Item],
  prefer: Preference,
  end: Int,
) -> Bool {
  pinned.size == items.size and every index, item in pinned {
    if index < end and is_moved(standings, slots, index) and standings[index] is :booked(booked) {
      ranges = ranges_at_turn(items, pinned, index)
      items[index].earliest <= item.earliest <= items[index].latest
        and item.latest == item.earliest
        and is_nearest(ranges, capacities, slots, index, booked, item.earliest, prefer)
    } else {
      item == items[index]
    }
  }
}

proof fn one_more_is_pinned(
  items: [Item],
  standings: [Standing],
  capacities: [Int],
  slots: [Int?],
  before: [Item],
  after: [Item],
  prefer: Preference,
  index: Int,
) {
  require pins_moved_before(items, standings, capacities, slots, before, prefer, index)
  require 0 <= index < items.size, is_moved(standings, slots, index), after.size == before.size
  require after == before.with_item_at(index, after[index])

  spec to = after[index].earliest

  require items[index].earliest <= to <= items[index].latest, after[index].latest == to
  require standings[index] is :booked(booked)
    and is_nearest(before, capacities, slots, index, booked, to, prefer)

  claim pins_moved_before(items, standings, capacities, slots, after, prefer, index + 1)
}

proof fn placed_items_fit(items: [Item], capacities: [Int], chosen: [Bool], slots: [Int?]) {
  require is_in_bounds(items, capacities), places_chosen(items, capacities, chosen, slots)
  claim fits(items, capacities, chosen)

  prove every first in 0..capacities.size {
    every last in first..capacities.size {
      confined(items, chosen, first, last) <= capacity(capacities, first, last)
    }
  } by {
    stretch_load(items, capacities, slots, first, last)
  }
}

spec fn have_same_stays(standings: [Standing], a: [Int?], b: [Int?]) -> Bool {
  every index in 0..standings.size { stays(standings, a, index) == stays(standings, b, index) }
}

// The new schedule moves no booking that `fewest` didn't. It can't move fewer either, so none of
// the others lands in its booked slot.
proof fn schedule_keeps_fewest_moves(
  items: [Item],
  standings: [Standing],
  capacities: [Int],
  fewest: [Int?],
  pinned: [Item],
  slots: [Int?],
) {
  require is_placement(items, capacities, fewest),
    moves_fewest(items, standings, capacities, fewest)
  require standings.size == items.size, is_pinned(items, standings, fewest, pinned)
  require is_placement(pinned, capacities, slots), keep_same_items(fewest, slots)
  claim is_placement(items, capacities, slots) and moves_fewest(items, standings, capacities, slots)
  claim have_same_stays(standings, slots, fewest)

  prove every index in 0..items.size {
    if is_moved(standings, slots, index) { is_moved(standings, fewest, index) }
  }

  // If it left one of those bookings in place, it would make fewer moves than the fewest.
  prove every index in 0..items.size {
    if is_moved(standings, fewest, index) { is_moved(standings, slots, index) }
  } by {
    // Without this, the proof takes a long search.
    if not is_moved(standings, slots, index) {
      count_grows(
        items.size,
        index,
        at => is_moved(standings, slots, at),
        at => is_moved(standings, fewest, at),
      )
    }
  }
}

// Every booking is pinned, so the schedule leaves it in the slot that it picked.
proof fn schedule_keeps_the_picks(
  items: [Item],
  standings: [Standing],
  capacities: [Int],
  fewest: [Int?],
  unmoved: [Item],
  pinned: [Item],
  slots: [Int?],
  prefer: Preference,
) {
  require standings.size == items.size, is_pinned(items, standings, fewest, unmoved)
  require pins_moved_before(unmoved, standings, capacities, fewest, pinned, prefer, items.size)
  require is_placement(pinned, capacities, slots), keep_same_items(fewest, slots)
  require have_same_stays(standings, slots, fewest)
  require is_packed(pinned, capacities, slots, prefer), respects_turns(pinned, slots, prefer)
  claim rest_take_turns(items, standings, capacities, slots, prefer)
  claim moves_are_nearest(items, standings, capacities, slots, prefer)

  // A placement that agrees on the earlier bookings is one that a booking's own pick ruled out.
  prove every other: List<Int?> {
    every index in 0..items.size {
      if is_rearrangement(items, capacities, slots, other)
          and agrees_before(standings, slots, other, index) {
        is_rearrangement(ranges_at_turn(unmoved, pinned, index), capacities, fewest, other)
      }
    }
  }
}

// If a nearer slot had room to spare, the booking could go there and disturb no other item.
pub proof fn nearer_slots_are_full(
  items: [Item],
  standings: [Standing],
  capacities: [Int],
  slots: [Int?],
  prefer: Preference,
) {
  require is_in_bounds(items, capacities), is_placement(items, capacities, slots)
  require standings.size == items.size,
    moves_are_nearest(items, standings, capacities, slots, prefer)
  claim every index, item in items {
    every slot in item.earliest..=item.latest {
      if standings[index] is :booked(from)
          and slots[index] is some(to)
          and is_nearer(slot, to, from, prefer) {
        load(slots, slot) == capacities[slot]
      }
    }
  } by {
    spec other = slots.with_item_at(index, some(slot))
    if load(slots, slot) < capacities[slot] {
      // That would be one of the placements that `moves_are_nearest` rules out.
      prove is_moved(standings, slots, index)
        and is_rearrangement(items, capacities, slots, other)
        and agrees_before(standings, slots, other, index)
    }
  }
}

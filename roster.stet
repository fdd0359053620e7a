// Looks up who is in a stretch, without reading every outcome.

import ./slotfit { Outcome, Stretch, slots_of }

// The placed items of one answer, in order of their slots. `slots` is for the claims alone.
pub type Roster { bookings: List<Booking>, pub readonly slots: ProofOnly<List<Int?>> }
  // Each placed item is booked once, in its own slot.
  claim is_permutation(@bookings.map(booking => booking.index), placed_items(@slots))
  claim every booking in @bookings {
    0 <= booking.index < @slots.size and @slots[booking.index] == some(booking.slot)
  }
  claim @bookings.sorted((a, b) => a.slot < b.slot)

// `index` is the item's position in the request.
data Booking { slot: Int, index: Int }

pub fn Roster.new(outcomes: [Outcome]) -> Roster {
  claim terminates
  claim never panics
  claim result.slots == slots_of(outcomes)

  spec slots = slots_of(outcomes)
  var bookings = List<Booking>()
  for index, outcome in outcomes {
    invariant bookings.map(booking => booking.index)
      == range_list(0, index).filter(other => is_placed(slots, other))

    if outcome is :placed(slot) { bookings.push(Booking { slot, index }) }
  }

  spec listed = bookings
  bookings.sort_by_int(booking => booking.slot)
  proof permutation_map(bookings, listed, booking => booking.index)
  Roster { bookings, slots: proof_only(slots) }
}

// Returns the positions of the items that were placed in a stretch, in list order. For k of n
// items, it takes time in proportion to log n + k log k.
pub fn Roster.occupants(self, stretch: Stretch) -> List<Int> {
  claim terminates
  claim never panics
  claim result == range_list(0, @slots.size).filter(index => stretch.holds(@slots, index))

  start = @bookings.partition_point(booking => booking.slot < stretch.first)
  end = start + @bookings[start..].partition_point(booking => booking.slot <= stretch.last)
  var occupants = @bookings[start..end].map(booking => booking.index)

  // The two searches found just the stretch's items, so sorting them gives the list that's wanted.
  spec booked = @bookings.map(booking => booking.index)
  spec wanted = range_list(0, @slots.size).filter(index => stretch.holds(@slots, index))
  prove every at, index in booked { stretch.holds(@slots, index) == (start <= at < end) }
  proof filter_keeps_a_run(booked, start, end, index => stretch.holds(@slots, index))
  prove occupants == booked[start..end]
  proof held_items_are_placed_and_in_order(@slots, stretch, @slots.size)
  occupants.sort()
  proof permutation_sorted(occupants, wanted, (a, b) => a < b)
  occupants
}

spec fn is_placed(slots: [Int?], index: Int) -> Bool {
  0 <= index < slots.size and slots[index] is not none
}

spec fn placed_items(slots: [Int?]) -> [Int] {
  range_list(0, slots.size).filter(index => is_placed(slots, index))
}

proof fn held_items_are_placed_and_in_order(slots: [Int?], stretch: Stretch, count: Int) {
  decreases count

  spec held = range_list(0, count).filter(index => stretch.holds(slots, index))
  spec placed = range_list(0, count).filter(index => is_placed(slots, index))
  claim placed.filter(index => stretch.holds(slots, index)) == held
  claim every index in held { index < count }
  claim every at in 1..held.size { held[at - 1] < held[at] }

  if count > 0 {
    held_items_are_placed_and_in_order(slots, stretch, count - 1)
  }
}

proof fn filter_keeps_a_run(items: [Int], start: Int, end: Int, keeps: fn(Int) -> Bool) {
  require 0 <= start <= end <= items.size
  require every at, item in items { keeps(item) == (start <= at < end) }
  claim items.filter(keeps) == items[start..end]

  filter_none(items[..start], keeps)
  filter_all(items[start..end], keeps)
}

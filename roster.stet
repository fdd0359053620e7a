// Looks up who is in a stretch, without reading every outcome.

import ./slotfit { Outcome, Stretch, slots_of }

// The placed items of one answer, in order of their slots. `slots` is for the claims alone.
pub type Roster { entries: List<Entry>, pub readonly slots: ProofOnly<List<Int?>> }
  // Each placed item is listed once, with its own slot.
  claim is_permutation(@entries.map(entry => entry.index), placed_items(@slots))
  claim every entry in @entries {
    0 <= entry.index < @slots.size and @slots[entry.index] == some(entry.slot)
  }
  claim @entries.sorted((a, b) => a.slot < b.slot)

// `index` is the item's position in the request.
data Entry { slot: Int, index: Int }

pub fn Roster.new(outcomes: [Outcome]) -> Roster {
  claim terminates
  claim never panics
  claim result.slots == slots_of(outcomes)

  spec slots = slots_of(outcomes)
  var entries = List<Entry>()
  for index, outcome in outcomes {
    invariant entries.map(entry => entry.index)
      == range_list(0, index).filter(other => is_placed(slots, other))

    if outcome is :placed(slot) { entries.push(Entry { slot, index }) }
  }

  spec listed = entries
  entries.sort_by_int(entry => entry.slot)
  proof permutation_map(entries, listed, entry => entry.index)
  Roster { entries, slots: proof_only(slots) }
}

// Returns the positions of the items that were placed in a stretch, in list order. For k of n
// items, it takes time in proportion to log n + k log k.
pub fn Roster.occupants(self, stretch: Stretch) -> List<Int> {
  claim terminates
  claim never panics
  claim result == range_list(0, @slots.size).filter(index => stretch.holds(@slots, index))

  start = @entries.partition_point(entry => entry.slot < stretch.first)
  end = start + @entries[start..].partition_point(entry => entry.slot <= stretch.last)
  var occupants = @entries[start..end].map(entry => entry.index)

  // The two searches found just the stretch's items, so sorting them gives the list that's wanted.
  spec indexes = @entries.map(entry => entry.index)
  spec wanted = range_list(0, @slots.size).filter(index => stretch.holds(@slots, index))

  // The stretch's items are one run of the entries.
  prove every at, index in indexes { stretch.holds(@slots, index) == (start <= at < end) }
  proof filter_keeps_a_run(indexes, start, end, index => stretch.holds(@slots, index))
  prove occupants == indexes[start..end]
  proof held_items_are_placed_and_in_order(@slots, stretch, @slots.size)
  occupants.sort()
  proof permutation_sorted(occupants, wanted, (a, b) => a < b)
  occupants
}

spec fn is_placed(slots: [Int?], index: Int) -> Bool {
  0 <= index < slots.size and slots[index] is not none
}

spec fn placed_items(slots: [Int?]) -> [Int] {
  range_list(0, slots.size).filter(index => is_placed(slots, index))
}

proof fn held_items_are_placed_and_in_order(slots: [Int?], stretch: Stretch, count: Int) {
  decreases count

  spec held = range_list(0, count).filter(index => stretch.holds(slots, index))
  spec placed = range_list(0, count).filter(index => is_placed(slots, index))
  claim placed.filter(index => stretch.holds(slots, index)) == held
  claim every index in held { index < count }
  claim every at in 1..held.size { held[at - 1] < held[at] }

  if count > 0 {
    held_items_are_placed_and_in_order(slots, stretch, count - 1)
  }
}

proof fn filter_keeps_a_run(items: [Int], start: Int, end: Int, keeps: fn(Int) -> Bool) {
  require 0 <= start <= end <= items.size
  require every at, item in items { keeps(item) == (start <= at < end) }
  claim items.filter(keeps) == items[start..end]

  filter_none(items[..start], keeps)
  filter_all(items[start..end], keeps)
}

// Connects a Balances to the choice of items that it's counting. Nothing here is built.

import ../../slotfit { Item, is_in_bounds }
import ../balances { Balances }
import ./fit { all_end_by, capacity, confined, fits, is_full }

// Each slot's balance is its capacity, less the chosen items whose range starts there.
pub spec fn tracks(room: Balances, items: [Item], capacities: [Int], chosen: [Bool]) -> Bool {
  room.slot_count == capacities.size
    and chosen.size == items.size
    and every slot in 0..capacities.size {
      room.balance(slot) == capacities[slot] - starting(items, chosen, slot, slot)
    }
}

spec fn starts_in(items: [Item], chosen: [Bool], index: Int, first: Int, last: Int) -> Bool {
  0 <= index < min(items.size, chosen.size)
    and chosen[index]
    and first <= items[index].earliest <= last
}

spec fn starting(items: [Item], chosen: [Bool], first: Int, last: Int) -> Int {
  range_list(0, items.size).count(index => starts_in(items, chosen, index, first, last))
}

// Adding an item or taking it out leaves its slot's balance inside an Int.
pub proof fn balance_fits(
  room: Balances,
  items: [Item],
  capacities: [Int],
  chosen: [Bool],
  index: Int,
) {
  require tracks(room, items, capacities, chosen),
    is_in_bounds(items, capacities),
    0 <= index < items.size

  spec slot = items[index].earliest
  claim -items.size <= room.balance(slot) <= capacities[slot] - Int(chosen[index])

  prove range_list(0, items.size)[index] == index
}

pub proof fn tracks_change(
  before: Balances,
  after: Balances,
  items: [Item],
  capacities: [Int],
  chosen: [Bool],
  index: Int,
) {
  require tracks(before, items, capacities, chosen), 0 <= index < items.size
  require after.slot_count == before.slot_count
  require every slot in 0..after.slot_count {
    after.balance(slot)
      == before.balance(slot)
        + if slot != items[index].earliest { 0 } else if chosen[index] { 1 } else { -1 }
  }

  spec changed = chosen.with_item_at(index, not chosen[index])
  claim tracks(after, items, capacities, changed)

  prove every slot in 0..capacities.size {
    after.balance(slot) == capacities[slot] - starting(items, changed, slot, slot)
  } by {
    count_differs_at(
      range_list(0, items.size),
      index,
      at => starts_in(items, changed, at, slot, slot),
      at => starts_in(items, chosen, at, slot, slot),
    )
  }
}

// What `spent_from` found is a full stretch, and it's inside every other that covers
// `first..=last`.
pub proof fn spent_is_full(
  room: Balances,
  items: [Item],
  capacities: [Int],
  chosen: [Bool],
  first: Int,
  last: Int,
  found: Int?,
) {
  require tracks(room, items, capacities, chosen), fits(items, capacities, chosen)
  require all_end_by(items, chosen, last), 0 <= first <= last < capacities.size
  require if found is some(start) { 0 <= start <= first and room.run(start, last) <= 0 }
  require every start in (found else -1) + 1..=first { room.run(start, last) > 0 }
  claim if found is some(start) { is_full(items, capacities, chosen, start, last) }
  claim every from in 0..=first {
    every to in last..capacities.size {
      if is_full(items, capacities, chosen, from, to) { from <= (found else -1) }
    }
  } by {
    run_is_spare(room, items, capacities, chosen, from, last)
  }

  if found is some(start) { run_is_spare(room, items, capacities, chosen, start, last) }
}

proof fn run_is_spare(
  room: Balances,
  items: [Item],
  capacities: [Int],
  chosen: [Bool],
  first: Int,
  last: Int,
) {
  require tracks(room, items, capacities, chosen), fits(items, capacities, chosen)
  require all_end_by(items, chosen, last), 0 <= first <= last < capacities.size
  claim room.run(first, last)
    == capacity(capacities, first, last) - confined(items, chosen, first, last)

  run_counts_starts(room, items, capacities, chosen, first, last)
}

proof fn run_counts_starts(
  room: Balances,
  items: [Item],
  capacities: [Int],
  chosen: [Bool],
  first: Int,
  last: Int,
) {
  require tracks(room, items, capacities, chosen), 0 <= first <= last < capacities.size
  decreases last - first
  claim room.run(first, last)
    == capacity(capacities, first, last) - starting(items, chosen, first, last)

  if first < last {
    run_counts_starts(room, items, capacities, chosen, first, last - 1)
  }
}

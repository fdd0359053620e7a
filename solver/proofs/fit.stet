// What it means for a choice of items to fit, and facts about full stretches. Nothing here is
// built.

import ../../slotfit { Item, Stretch, is_in_bounds, is_within, outranks }

// The capacity of the slots from `first` to `last`.
pub spec fn capacity(capacities: [Int], first: Int, last: Int) -> Int {
  decreases last - first + 1

  if last < first {
    0
  } else {
    capacity(capacities, first, last - 1) + (capacities.get(last) else 0)
  }
}

pub spec fn is_confined(items: [Item], chosen: [Bool], index: Int, first: Int, last: Int) -> Bool {
  0 <= index < min(items.size, chosen.size)
    and chosen[index]
    and is_within(items[index], first, last)
}

// The number of chosen items that can't leave a stretch.
pub spec fn confined(items: [Item], chosen: [Bool], first: Int, last: Int) -> Int {
  range_list(0, items.size).count(index => is_confined(items, chosen, index, first, last))
}

// Hall's condition: no stretch has more chosen items confined to it than it can hold.
pub spec fn fits(items: [Item], capacities: [Int], chosen: [Bool]) -> Bool {
  is_in_bounds(items, capacities)
    and chosen.size == items.size
    and every first in 0..capacities.size {
      every last in first..capacities.size {
        confined(items, chosen, first, last) <= capacity(capacities, first, last)
      }
    }
}

pub spec fn is_full(
  items: [Item],
  capacities: [Int],
  chosen: [Bool],
  first: Int,
  last: Int,
) -> Bool {
  0 <= first <= last < capacities.size
    and confined(items, chosen, first, last) == capacity(capacities, first, last)
}

// Whether no stretch around an item is full.
pub spec fn has_room(items: [Item], capacities: [Int], chosen: [Bool], item: Item) -> Bool {
  every first in 0..=item.earliest {
    every last in item.latest..capacities.size {
      not is_full(items, capacities, chosen, first, last)
    }
  }
}

// Whether a stretch around an item is full of items that outrank it.
pub spec fn crowds_out(
  items: [Item],
  capacities: [Int],
  chosen: [Bool],
  index: Int,
  first: Int,
  last: Int,
) -> Bool {
  0 <= index < items.size
    and is_within(items[index], first, last)
    and is_full(items, capacities, chosen, first, last)
    and every other in 0..items.size {
      if is_confined(items, chosen, other, first, last) { outranks(items, other, index) }
    }
}

pub spec fn is_crowded_out(items: [Item], capacities: [Int], chosen: [Bool], index: Int) -> Bool {
  opaque
  any first in 0..capacities.size {
    any last in first..capacities.size { crowds_out(items, capacities, chosen, index, first, last) }
  }
}

// Whether a stretch around an item is full, and is inside every other such stretch.
pub spec fn is_shortest_full(
  items: [Item],
  capacities: [Int],
  chosen: [Bool],
  index: Int,
  stretch: Stretch,
) -> Bool {
  opaque
  0 <= index < items.size
    and is_within(items[index], stretch.first, stretch.last)
    and is_full(items, capacities, chosen, stretch.first, stretch.last)
    and every first in 0..=items[index].earliest {
      every last in items[index].latest..capacities.size {
        if is_full(items, capacities, chosen, first, last) {
          first <= stretch.first and stretch.last <= last
        }
      }
    }
}

pub spec fn all_end_by(items: [Item], chosen: [Bool], last: Int) -> Bool {
  chosen.size == items.size and every index, item in items {
    if chosen[index] { item.latest <= last }
  }
}

pub proof fn crowded_out_by(
  items: [Item],
  capacities: [Int],
  chosen: [Bool],
  index: Int,
  first: Int,
  last: Int,
) {
  claim if crowds_out(items, capacities, chosen, index, first, last) {
    is_crowded_out(items, capacities, chosen, index)
  }
}

pub proof fn capacity_splits(capacities: [Int], first: Int, middle: Int, last: Int) {
  require first <= middle + 1, middle <= last
  decreases last - middle
  claim capacity(capacities, first, last)
    == capacity(capacities, first, middle) + capacity(capacities, middle + 1, last)

  if middle < last { capacity_splits(capacities, first, middle, last - 1) }
}

pub proof fn confined_after_change(
  items: [Item],
  chosen: [Bool],
  index: Int,
  is_chosen: Bool,
  first: Int,
  last: Int,
) {
  require chosen.size == items.size, 0 <= index < items.size

  spec changed = chosen.with_item_at(index, is_chosen)
  claim confined(items, changed, first, last)
    == confined(items, chosen, first, last)
      + if is_within(items[index], first, last) { Int(is_chosen) - Int(chosen[index]) } else { 0 }

  count_differs_at(
    range_list(0, items.size),
    index,
    at => is_confined(items, changed, at, first, last),
    at => is_confined(items, chosen, at, first, last),
  )
}

// If the full stretches from a to b and from c to d overlap, their union and their intersection are
// full too, and no item straddles them.
pub proof fn full_overlap(
  items: [Item],
  capacities: [Int],
  chosen: [Bool],
  a: Int,
  b: Int,
  c: Int,
  d: Int,
) {
  require fits(items, capacities, chosen), max(a, c) <= min(b, d)
  require is_full(items, capacities, chosen, a, b), is_full(items, capacities, chosen, c, d)
  claim is_full(items, capacities, chosen, min(a, c), max(b, d))
  claim is_full(items, capacities, chosen, max(a, c), min(b, d))
  claim every index in 0..items.size {
    if is_confined(items, chosen, index, min(a, c), max(b, d)) {
      is_within(items[index], a, b) or is_within(items[index], c, d)
    }
  }

  spec straddling = range_list(0, items.size).count(
    index => is_confined(items, chosen, index, min(a, c), max(b, d))
      and not is_confined(items, chosen, index, a, b)
      and not is_confined(items, chosen, index, c, d)
  )
  prove confined(items, chosen, a, b) + confined(items, chosen, c, d) + straddling
    == confined(items, chosen, min(a, c), max(b, d)) + confined(items, chosen, max(a, c), min(b, d))
  capacity_splits(capacities, min(a, c), max(a, c) - 1, b)
  capacity_splits(capacities, min(a, c), max(a, c) - 1, d)
}

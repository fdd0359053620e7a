// Relates the loads of single slots to the number of items in a stretch. Nothing here is built.

import ../../slotfit { Item, is_placement, load }
import ./fit { capacity }

pub spec fn is_placed_in(slots: [Int?], index: Int, first: Int, last: Int) -> Bool {
  0 <= index < slots.size and slots[index] is some(slot) and first <= slot <= last
}

pub spec fn placed_in(slots: [Int?], first: Int, last: Int) -> Int {
  range_list(0, slots.size).count(index => is_placed_in(slots, index, first, last))
}

// A stretch holds no more than its capacity, and holds that many exactly when each slot is full.
pub proof fn stretch_load(items: [Item], capacities: [Int], slots: [Int?], first: Int, last: Int) {
  require is_placement(items, capacities, slots), 0 <= first <= last + 1 <= capacities.size
  decreases last - first + 1
  claim placed_in(slots, first, last) <= capacity(capacities, first, last)
  claim (placed_in(slots, first, last) == capacity(capacities, first, last))
    == every slot in first..=last { load(slots, slot) == capacities[slot] }

  if first <= last {
    stretch_load(items, capacities, slots, first, last - 1)
    load_by_index(slots, last)
    prove placed_in(slots, first, last)
      == placed_in(slots, first, last - 1) + placed_in(slots, last, last)
  }
}

pub proof fn load_by_index(slots: [Int?], slot: Int) {
  claim load(slots, slot) == placed_in(slots, slot, slot)
}

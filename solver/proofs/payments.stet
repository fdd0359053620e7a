// What the items of a placement pay, if each slot has a price. Nothing here is built.

import ../../slotfit { load }
import ./loads { is_placed_in, load_by_index, placed_in }

// What an item pays in the placement `slots`, if its slot is before `end`.
pub spec fn payment(prices: [Int], slots: [Int?], index: Int, end: Int) -> Int {
  if 0 <= index < slots.size and slots[index] is some(slot) and 0 <= slot < min(end, prices.size) {
    prices[slot]
  } else {
    0
  }
}

pub spec fn payments(prices: [Int], slots: [Int?], end: Int) -> Int {
  range_list(0, slots.size).sum(index => payment(prices, slots, index, end))
}

// If `other` has no more items than `ours` in any slot that has a price, it pays no more.
pub proof fn no_placement_pays_more(prices: [Int], ours: [Int?], other: [Int?], end: Int) {
  require 0 <= end <= prices.size
  require every slot, price in prices {
    price == 0 or (price > 0 and load(other, slot) <= load(ours, slot))
  }

  decreases end
  claim payments(prices, other, end) <= payments(prices, ours, end)

  if end > 0 {
    spec slot = end - 1
    no_placement_pays_more(prices, ours, other, slot)
    payments_by_slot(prices, other, slot)
    payments_by_slot(prices, ours, slot)
  }
}

proof fn payments_by_slot(prices: [Int], slots: [Int?], slot: Int) {
  require 0 <= slot < prices.size

  spec slot_price = prices[slot]
  claim payments(prices, slots, slot + 1)
    == payments(prices, slots, slot) + slot_price * load(slots, slot)

  spec indexes = range_list(0, slots.size)
  load_by_index(slots, slot)
  sum_scaled(
    indexes,
    slot_price,
    index => Int(is_placed_in(slots, index, slot, slot)),
    index => if is_placed_in(slots, index, slot, slot) { slot_price } else { 0 },
  )
  prove indexes.sum(index => Int(is_placed_in(slots, index, slot, slot)))
    == placed_in(slots, slot, slot)
  prove payments(prices, slots, slot + 1)
    == payments(prices, slots, slot)
      + indexes.sum(index => if is_placed_in(slots, index, slot, slot) { slot_price } else { 0 })
}

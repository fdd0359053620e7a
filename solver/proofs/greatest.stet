// Shows that a placement whose refusals are all explained is worth the most. Nothing here is built.
//
// Give each slot a price: the greatest value of a refused item whose stretch covers it. An item's
// gain is its value less the price of its slot, or 0 if it's left out. No item could gain more than
// it does, and only full slots have a price, so no other placement pays more. The total value is
// the gains plus the payments.

import ../../slotfit { Item, Outcome, is_placement, load, slots_of, total_value, value_placed }
import ./loads { is_placed_in, load_by_index, placed_in }
import ./outcomes { are_explained }

spec fn is_refused_over(outcomes: [Outcome], index: Int, slot: Int) -> Bool {
  0 <= index < outcomes.size
    and outcomes[index] is :refused(stretch)
    and stretch.first <= slot <= stretch.last
}

// The price that the first `count` items put on a slot.
spec fn price(items: [Item], outcomes: [Outcome], slot: Int, count: Int) -> Int {
  opaque

  decreases count
  claim result >= 0
  claim every index in 0..count {
    if count <= items.size and is_refused_over(outcomes, index, slot) {
      items[index].value <= result
    }
  }

  claim result == 0
    or (count <= items.size and any index in 0..count {
      is_refused_over(outcomes, index, slot) and items[index].value == result
    })

  if count <= 0 or count > items.size { return 0 }
  before = price(items, outcomes, slot, count - 1)
  if is_refused_over(outcomes, count - 1, slot) {
    max(before, items[count - 1].value)
  } else {
    before
  }
}

// What an item pays in the placement `slots`, if its slot is before `end`.
spec fn payment(items: [Item], outcomes: [Outcome], slots: [Int?], index: Int, end: Int) -> Int {
  if 0 <= index < slots.size and slots[index] is some(slot) and 0 <= slot < end {
    price(items, outcomes, slot, items.size)
  } else {
    0
  }
}

spec fn payments(items: [Item], outcomes: [Outcome], slots: [Int?], end: Int) -> Int {
  range_list(0, slots.size).sum(index => payment(items, outcomes, slots, index, end))
}

spec fn gain(items: [Item], outcomes: [Outcome], slots: [Int?], index: Int, end: Int) -> Int {
  value_placed(items, slots, index) - payment(items, outcomes, slots, index, end)
}

pub proof fn no_placement_is_worth_more(
  items: [Item],
  capacities: [Int],
  outcomes: [Outcome],
  other: [Int?],
) {
  require are_explained(items, capacities, outcomes), is_placement(items, capacities, other)

  spec ours = slots_of(outcomes)
  claim total_value(items, other) <= total_value(items, ours)

  spec end = capacities.size

  // This is the heart of the argument, and the only place that needs the items to be confined.
  prove every index in 0..items.size {
    gain(items, outcomes, other, index, end) <= gain(items, outcomes, ours, index, end)
  } by {
    // This gives the reason, first for a refused item and then for a placed one.
    no_item_gains_more(items, capacities, outcomes, other, index)
  }

  sum_le(
    range_list(0, items.size),
    index => gain(items, outcomes, other, index, end),
    index => gain(items, outcomes, ours, index, end),
  )
  value_is_gains_and_payments(items, outcomes, other, end)
  value_is_gains_and_payments(items, outcomes, ours, end)
  no_placement_pays_more(items, capacities, outcomes, other, end)
}

proof fn value_is_gains_and_payments(items: [Item], outcomes: [Outcome], slots: [Int?], end: Int) {
  require slots.size == items.size
  claim total_value(items, slots)
    == payments(items, outcomes, slots, end)
      + range_list(0, items.size).sum(index => gain(items, outcomes, slots, index, end))
}

proof fn no_item_gains_more(
  items: [Item],
  capacities: [Int],
  outcomes: [Outcome],
  other: [Int?],
  index: Int,
) {
  require are_explained(items, capacities, outcomes),
    is_placement(items, capacities, other),
    0 <= index < items.size

  spec end = capacities.size
  claim gain(items, outcomes, other, index, end)
    <= gain(items, outcomes, slots_of(outcomes), index, end)

  match outcomes[index] {
    // Every slot in its range costs at least what it's worth.
    :refused(_) => if other[index] is some(moved) { prove is_refused_over(outcomes, index, moved) }

    // The refusal that set its slot's price is worth no more, and covers its whole range.
    :placed(slot) => {
      prove every refused in 0..items.size {
        if is_refused_over(outcomes, refused, slot) {
          items[refused].value <= items[index].value
            and (other[index] is not some(moved) or is_refused_over(outcomes, refused, moved))
        }
      } by {
        if outcomes[refused] is :refused(stretch) { prove stretch.holds(slots_of(outcomes), index) }
      }
    }
  }
}

proof fn no_placement_pays_more(
  items: [Item],
  capacities: [Int],
  outcomes: [Outcome],
  other: [Int?],
  end: Int,
) {
  require are_explained(items, capacities, outcomes),
    is_placement(items, capacities, other),
    0 <= end <= capacities.size
  decreases end

  spec ours = slots_of(outcomes)
  claim payments(items, outcomes, other, end) <= payments(items, outcomes, ours, end)

  if end > 0 {
    spec slot = end - 1
    spec slot_price = price(items, outcomes, slot, items.size)
    no_placement_pays_more(items, capacities, outcomes, other, slot)
    payments_by_slot(items, outcomes, other, slot)
    payments_by_slot(items, outcomes, ours, slot)
    prove slot_price == 0 or load(ours, slot) == capacities[slot]
  }
}

proof fn payments_by_slot(items: [Item], outcomes: [Outcome], slots: [Int?], slot: Int) {
  require slot >= 0

  spec slot_price = price(items, outcomes, slot, items.size)
  claim payments(items, outcomes, slots, slot + 1)
    == payments(items, outcomes, slots, slot) + slot_price * load(slots, slot)

  spec indexes = range_list(0, slots.size)
  load_by_index(slots, slot)
  sum_scaled(
    indexes,
    slot_price,
    index => Int(is_placed_in(slots, index, slot, slot)),
    index => if is_placed_in(slots, index, slot, slot) { slot_price } else { 0 },
  )
  prove indexes.sum(index => Int(is_placed_in(slots, index, slot, slot)))
    == placed_in(slots, slot, slot)
  prove payments(items, outcomes, slots, slot + 1)
    == payments(items, outcomes, slots, slot)
      + indexes.sum(index => if is_placed_in(slots, index, slot, slot) { slot_price } else { 0 })
}

// Shows that a placement whose refusals are all explained is worth the most, by any measure of
// worth that agrees with the items' ranking. Nothing here is built.
//
// Give each slot a price: the greatest worth of a refused item whose stretch covers it. An item's
// gain is its worth less the price of its slot, or 0 if it's left out. No item could gain more than
// it does, and only full slots have a price, so no other placement pays more. The total worth is
// the gains plus the payments.

import ../../slotfit {
  Item, Outcome, is_placement, is_well_formed, load, outranks, slots_of, total_value,
}
import ./outcomes { are_explained }
import ./payments { no_placement_pays_more, payment, payments }

// Whether no item is worth less than nothing, or less than one that it outranks.
pub spec fn agrees_with_ranking(items: [Item], worths: [Int]) -> Bool {
  worths.size == items.size and every index, worth in worths {
    worth >= 0 and every other in 0..items.size {
      if outranks(items, other, index) { worths[other] >= worth }
    }
  }
}

pub spec fn worth_placed(worths: [Int], slots: [Int?], index: Int) -> Int {
  if 0 <= index < min(worths.size, slots.size) and slots[index] is not none {
    worths[index]
  } else {
    0
  }
}

pub spec fn total_worth(worths: [Int], slots: [Int?]) -> Int {
  range_list(0, worths.size).sum(index => worth_placed(worths, slots, index))
}

spec fn is_refused_over(outcomes: [Outcome], index: Int, slot: Int) -> Bool {
  0 <= index < outcomes.size
    and outcomes[index] is :refused(stretch)
    and stretch.first <= slot <= stretch.last
}

// The price that the first `count` items put on a slot.
spec fn price(worths: [Int], outcomes: [Outcome], slot: Int, count: Int) -> Int {
  opaque

  decreases count
  claim result >= 0
  claim every index in 0..count {
    if count <= worths.size and is_refused_over(outcomes, index, slot) { worths[index] <= result }
  }

  claim result == 0
    or (count <= worths.size and any index in 0..count {
      is_refused_over(outcomes, index, slot) and worths[index] == result
    })

  if count <= 0 or count > worths.size { return 0 }
  before = price(worths, outcomes, slot, count - 1)
  if is_refused_over(outcomes, count - 1, slot) { max(before, worths[count - 1]) } else { before }
}

spec fn prices_of(worths: [Int], outcomes: [Outcome], slot_count: Int) -> [Int] {
  range_list(0, slot_count).map(slot => price(worths, outcomes, slot, worths.size))
}

spec fn gain(worths: [Int], prices: [Int], slots: [Int?], index: Int) -> Int {
  worth_placed(worths, slots, index) - payment(prices, slots, index, prices.size)
}

pub proof fn no_placement_has_more_value(
  items: [Item],
  capacities: [Int],
  outcomes: [Outcome],
  other: [Int?],
) {
  require is_well_formed(items, capacities)
  require are_explained(items, capacities, outcomes), is_placement(items, capacities, other)
  claim total_value(items, other) <= total_value(items, slots_of(outcomes))

  spec values = items.map(item => item.value)
  no_placement_is_worth_more(items, values, capacities, outcomes, other)
  prove total_value(items, other) == total_worth(values, other)
  prove total_value(items, slots_of(outcomes)) == total_worth(values, slots_of(outcomes))
}

pub proof fn no_placement_is_worth_more(
  items: [Item],
  worths: [Int],
  capacities: [Int],
  outcomes: [Outcome],
  other: [Int?],
) {
  require are_explained(items, capacities, outcomes), is_placement(items, capacities, other)
  require agrees_with_ranking(items, worths)

  spec ours = slots_of(outcomes)
  claim total_worth(worths, other) <= total_worth(worths, ours)

  spec prices = prices_of(worths, outcomes, capacities.size)

  // This is the heart of the argument, and the only place that needs the items to be confined.
  prove every index in 0..items.size {
    gain(worths, prices, other, index) <= gain(worths, prices, ours, index)
  } by {
    // This gives the reason, first for a refused item and then for a placed one.
    no_item_gains_more(items, worths, capacities, outcomes, other, index)
  }

  sum_le(
    range_list(0, items.size),
    index => gain(worths, prices, other, index),
    index => gain(worths, prices, ours, index),
  )
  worth_is_gains_and_payments(worths, prices, other)
  worth_is_gains_and_payments(worths, prices, ours)
  prove every slot, slot_price in prices { slot_price == 0 or load(ours, slot) == capacities[slot] }
  no_placement_pays_more(prices, ours, other, prices.size)
}

proof fn worth_is_gains_and_payments(worths: [Int], prices: [Int], slots: [Int?]) {
  require slots.size == worths.size
  claim total_worth(worths, slots)
    == payments(prices, slots, prices.size)
      + range_list(0, worths.size).sum(index => gain(worths, prices, slots, index))
}

proof fn no_item_gains_more(
  items: [Item],
  worths: [Int],
  capacities: [Int],
  outcomes: [Outcome],
  other: [Int?],
  index: Int,
) {
  require are_explained(items, capacities, outcomes),
    is_placement(items, capacities, other),
    agrees_with_ranking(items, worths),
    0 <= index < items.size

  spec prices = prices_of(worths, outcomes, capacities.size)
  claim gain(worths, prices, other, index) <= gain(worths, prices, slots_of(outcomes), index)

  match outcomes[index] {
    // Every slot in its range costs at least what it's worth.
    :refused(_) => if other[index] is some(moved) { prove is_refused_over(outcomes, index, moved) }

    // The refusal that set its slot's price is worth no more, and covers its whole range.
    :placed(slot) => {
      prove every refused in 0..items.size {
        if is_refused_over(outcomes, refused, slot) {
          worths[refused] <= worths[index]
            and (other[index] is not some(moved) or is_refused_over(outcomes, refused, moved))
        }
      } by {
        if outcomes[refused] is :refused(stretch) { prove stretch.holds(slots_of(outcomes), index) }
      }
    }
  }
}

part of layout

spec fn Terms.is_sound(self) -> Bool {
  is_in_bounds(@items, @capacities) and @standings.size == @items.size
}

spec fn is_room_left(room: [Int], capacities: [Int], slots: [Int?]) -> Bool {
  room.size == capacities.size
    and every slot, capacity in capacities { room[slot] == capacity - load(slots, slot) }
}

// Each placed item is listed once, under its slot, and nothing else is.
spec fn lists_residents(residents: [List<Resident>], terms: Terms, slots: [Int?]) -> Bool {
  opaque
  every slot in 0..residents.size {
    every resident: Resident {
      residents[slot].count_of(resident) == Int(lives_in(terms, slots, slot, resident))
    }
  }
}

spec fn lives_in(terms: Terms, slots: [Int?], slot: Int, resident: Resident) -> Bool {
  0 <= resident.index < min(slots.size, min(terms.items.size, terms.standings.size))
    and slots[resident.index] is some(own)
    and own == slot
    and terms.items[resident.index] == resident.item
    and terms.standings[resident.index] == resident.standing
}

// No item would pay less in another placement of the same items, and that placement pays no more in
// prices. So it makes at least as many moves.
pub proof fn no_placement_moves_fewer(layout: Layout, other: [Int?]) {
  spec standings = layout.terms.standings
  spec ours = layout.slots

  require is_placement(layout.terms.items, layout.terms.capacities, other)
  require keep_same_items(ours, other)

  claim move_count(standings, ours) <= move_count(standings, other)

  spec prices = layout.prices
  prove every index in 0..ours.size {
    outlay(standings, prices, ours, index) <= outlay(standings, prices, other, index)
  } by {
    no_item_pays_less(layout, other, index)
  }

  sum_le(
    range_list(0, ours.size),
    index => outlay(standings, prices, ours, index),
    index => outlay(standings, prices, other, index),
  )
  outlay_is_moves_and_payments(standings, prices, ours)
  outlay_is_moves_and_payments(standings, prices, other)
  no_placement_pays_more(prices, ours, other, prices.size)
}

spec fn outlay(standings: [Standing], prices: [Int], slots: [Int?], index: Int) -> Int {
  Int(is_moved(standings, slots, index)) + payment(prices, slots, index, prices.size)
}

proof fn outlay_is_moves_and_payments(standings: [Standing], prices: [Int], slots: [Int?]) {
  require slots.size == standings.size
  claim range_list(0, slots.size).sum(index => outlay(standings, prices, slots, index))
    == move_count(standings, slots) + payments(prices, slots, prices.size)
}

proof fn no_item_pays_less(layout: Layout, other: [Int?], index: Int) {
  spec terms = layout.terms

  require are_in_range(terms.items, other), keep_same_items(layout.slots, other)
  require 0 <= index < other.size

  claim outlay(terms.standings, layout.prices, layout.slots, index)
    <= outlay(terms.standings, layout.prices, other, index)

  placed_item_pays_least(layout, index)
}

// Takes a run of slots around an overfull one, which all cost at least `least`. Their items can't
// all be confined to the run, as the items fit, so a slot beside it costs at most 1 less. That can
// only go on until the slots run out, which limits the overfull slot's price.
pub proof fn overfull_price_is_limited(
  layout: Layout,
  chosen: [Bool],
  overfull: Int,
  first: Int,
  last: Int,
  least: Int,
) {
  spec items = layout.terms.items
  spec prices = layout.prices

  require fits(items, layout.terms.capacities, chosen)
  require holds_chosen(chosen, layout.slots)
  require 0 <= first <= overfull <= last < prices.size, layout.room[overfull] < 0
  require every slot in first..=last { prices[slot] >= least }
  decreases prices.size - (last - first)

  claim least + last - first < prices.size

  if first > 0 and prices[first - 1] >= least - 1 {
    overfull_price_is_limited(layout, chosen, overfull, first - 1, last, least - 1)
  } else if last + 1 < prices.size and prices[last + 1] >= least - 1 {
    overfull_price_is_limited(layout, chosen, overfull, first, last + 1, least - 1)
  } else if least > 0 {
    prove every index in 0..items.size {
      if is_placed_in(layout.slots, index, first, last) {
        is_confined(items, chosen, index, first, last)
      }
    } by {
      placed_item_pays_least(layout, index)
    }

    prove placed_in(layout.slots, first, last) <= confined(items, chosen, first, last)
    run_is_overfull(layout, overfull, first, last)
  }
}

proof fn run_is_overfull(layout: Layout, overfull: Int, first: Int, last: Int) {
  require 0 <= first <= last + 1 <= layout.room.size
  require every slot in first..=last { layout.room[slot] <= 0 - Int(slot == overfull) }
  decreases last - first + 1
  claim placed_in(layout.slots, first, last)
    >= capacity(layout.terms.capacities, first, last) + Int(first <= overfull <= last)

  if first <= last {
    run_is_overfull(layout, overfull, first, last - 1)
    load_by_index(layout.slots, last)
    prove placed_in(layout.slots, first, last)
      == placed_in(layout.slots, first, last - 1) + placed_in(layout.slots, last, last)
  }
}

proof fn placed_item_pays_least(layout: Layout, index: Int) {
  require 0 <= index < layout.slots.size, layout.slots.size <= Size.largest()

  spec resident = Resident {
    index,
    item: layout.terms.items[index],
    standing: layout.terms.standings[index],
  }

  claim if layout.slots[index] is some(slot) { resident.pays_least_in(slot, layout.prices) }
}

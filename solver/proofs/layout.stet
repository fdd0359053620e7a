part of layout

spec fn Request.is_sound(self) -> Bool {
  is_in_bounds(@items, @capacities) and @standings.size == @items.size
}

spec fn is_room_left(room: [Int], capacities: [Int], slots: [Int?]) -> Bool {
  room.size == capacities.size
    and every slot, capacity in capacities { room[slot] == capacity - load(slots, slot) }
}

// Each placed item is listed once, under its slot, and nothing else is.
spec fn lists_residents(residents: [List<Resident>], request: Request, slots: [Int?]) -> Bool {
  opaque
  every slot in 0..residents.size {
    every resident: Resident {
      residents[slot].count_of(resident) == Int(lives_in(request, slots, slot, resident))
    }
  }
}

spec fn lives_in(request: Request, slots: [Int?], slot: Int, resident: Resident) -> Bool {
  0 <= resident.index < min(slots.size, min(request.items.size, request.standings.size))
    and slots[resident.index] is some(own)
    and own == slot
    and request.items[resident.index] == resident.item
    and request.standings[resident.index] == resident.standing
}

proof fn residents_are_placed(residents: [List<Resident>], request: Request, slots: [Int?]) {
  require lists_residents(residents, request, slots)
  claim every slot, listed in residents {
    every resident in listed { lives_in(request, slots, slot, resident) }
  } by {
    prove residents[slot].count_of(resident) > 0
  }
}

proof fn lists_after_shift(
  before: [List<Resident>],
  after: [List<Resident>],
  request: Request,
  slots: [Int?],
  from: Int,
  at: Int,
  to: Int,
) {
  require lists_residents(before, request, slots), after.size == before.size
  require 0 <= from < before.size, 0 <= to < before.size, from != to, 0 <= at < before[from].size

  spec shifted = before[from][at]

  require lives_in(request, slots, from, shifted)
  require after[from] == before[from].swap_removed(at), after[to] == before[to] + [shifted]
  require every slot in 0..after.size { slot == from or slot == to or after[slot] == before[slot] }

  spec changed = slots.with_item_at(shifted.index, to)
  claim lists_residents(after, request, changed)

  prove every slot in 0..after.size {
    every resident: Resident {
      after[slot].count_of(resident) == Int(lives_in(request, changed, slot, resident))
    }
  } by {
    prove before[slot].count_of(resident) == Int(lives_in(request, slots, slot, resident))
    prove after[from].count_of(resident)
      == before[from].count_of(resident) - Int(resident == shifted)
    prove after[to].count_of(resident) == before[to].count_of(resident) + Int(resident == shifted)
  }
}

// No item would pay less in another placement of the same items, and that placement pays no more in
// prices. So it makes at least as many moves, and an overfull slot's price more than that.
pub proof fn no_placement_moves_fewer(layout: Layout, other: [Int?]) {
  spec standings = layout.request.standings
  spec ours = layout.slots

  require is_placement(layout.request.items, layout.request.capacities, other)
  require keep_same_items(ours, other)

  claim move_count(standings, ours) <= move_count(standings, other)
  claim every slot, price in layout.prices {
    if layout.room[slot] < 0 {
      move_count(standings, ours) + price <= move_count(standings, other)
    }
  }

  spec prices = layout.prices
  prove every index in 0..ours.size {
    outlay(standings, prices, ours, index) <= outlay(standings, prices, other, index)
  } by {
    no_item_pays_less(layout, other, index)
  }

  sum_le(
    range_list(0, ours.size),
    index => outlay(standings, prices, ours, index),
    index => outlay(standings, prices, other, index),
  )
  outlay_is_moves_and_payments(standings, prices, ours)
  outlay_is_moves_and_payments(standings, prices, other)
  no_placement_pays_more(prices, ours, other, prices.size)
}

spec fn outlay(standings: [Standing], prices: [Int], slots: [Int?], index: Int) -> Int {
  Int(is_moved(standings, slots, index)) + payment(prices, slots, index, prices.size)
}

proof fn outlay_is_moves_and_payments(standings: [Standing], prices: [Int], slots: [Int?]) {
  require slots.size == standings.size
  claim range_list(0, slots.size).sum(index => outlay(standings, prices, slots, index))
    == move_count(standings, slots) + payments(prices, slots, prices.size)

  prove range_list(0, slots.size).sum(index => Int(is_moved(standings, slots, index)))
    == move_count(standings, slots)
}

proof fn no_item_pays_less(layout: Layout, other: [Int?], index: Int) {
  spec request = layout.request

  require are_in_range(request.items, other), keep_same_items(layout.slots, other)
  require 0 <= index < other.size

  claim outlay(request.standings, layout.prices, layout.slots, index)
    <= outlay(request.standings, layout.prices, other, index)

  if layout.slots[index] is some(slot) and other[index] is some(elsewhere) {
    spec resident = Resident {
      index,
      item: request.items[index],
      standing: request.standings[index],
    }

    prove layout.residents[slot].count_of(resident) == 1
    prove resident.pays_least_in(slot, layout.prices)
    prove resident.pays(slot, layout.prices) <= resident.pays(elsewhere, layout.prices)
  }
}

// Where the chosen items are, and what each slot costs, while the fewest moves are being found.

import ../slotfit {
  Item, Standing, are_in_range, is_in_bounds, is_moved, is_placement, load, move_count,
}
import ./proofs/fit { capacity, confined, fits, is_confined }
import ./proofs/loads { is_placed_in, load_by_index, placed_in }
import ./proofs/payments { no_placement_pays_more, payment, payments }
import ./proofs/placements { holds_chosen, keep_same_items }

part proofs/layout

// What a booked item pays, on top of the price, in any slot but its own.
pub const move_fee = 1

// `room` is negative in a slot that's overfull. `residents` lists each slot's items. `terms` is
// for the claims alone.
pub type Layout {
  pub readonly slots: List<Int?>,
  pub readonly room: List<Int>,
  pub readonly residents: List<List<Resident>>,
  pub readonly prices: List<Int>,
  pub readonly terms: ProofOnly<Terms>,
}
  claim @terms.is_sound() and are_in_range(@terms.items, @slots)
  claim is_room_left(@room, @terms.capacities, @slots)
  claim @residents.size == @room.size and lists_residents(@residents, @terms, @slots)

  // Only full slots have a price, and every item is where it pays least.
  claim @prices.size == @room.size and every slot, price in @prices {
    0 <= price <= @prices.size and (price == 0 or @room[slot] <= 0)
  }
  claim every slot, residents in @residents {
    every resident in residents { resident.pays_least_in(slot, @prices) }
  }

pub data Terms { items: List<Item>, standings: List<Standing>, capacities: List<Int> }

// A copy of what a search needs to know of an item, so that it can read a slot's items in one run
// of memory. `index` is the item's position in the request.
pub data Resident { index: Int, item: Item, standing: Standing }

// Starts with each item where `slots` puts it, and with every slot free of charge.
pub fn Layout.new(
  items: [Item],
  standings: [Standing],
  capacities: [Int],
  take slots: List<Int?>,
) -> Layout {
  proved require is_in_bounds(items, capacities) and standings.size == items.size
  proved require are_in_range(items, slots) and every index, standing in standings {
    if standing is :booked(slot) and items[index].earliest <= slot <= items[index].latest {
      not is_moved(standings, slots, index)
    }
  }

  claim result.terms == Terms { items, standings, capacities } and result.slots == slots
  claim every price in result.prices { price == 0 }

  spec terms = Terms { items, standings, capacities }
  var room = copy capacities, residents = List.filled(capacities.size, List<Resident>())
  for index, placement in slots {
    invariant is_room_left(room, capacities, slots[..index])

    slot = placement else continue
    room[slot] -= 1
    residents[slot].push(Resident { index, item: items[index], standing: standings[index] })
  }

  prices = List.filled(capacities.size, 0)
  Layout { slots, room, residents, prices, terms: proof_only(terms) }
}

// Moves the resident at a position in an overfull slot's list to the end of another's.
pub fn Layout.shift(edit self, from: Int, at: Int, to: Int) {
  proved require 0 <= from < @room.size and @room[from] < 0 and 0 <= at < @residents[from].size
  proved require from != to and @residents[from][at].can_shift(from, to, @prices)
  claim @terms == old @terms and @prices == old @prices and keep_same_items(old @slots, @slots)
  claim @room
    == (old @room).with_item_at(from, (old @room)[from] + 1).with_item_at(to, (old @room)[to] - 1)
  claim @residents[from].size == (old @residents)[from].size - 1
  claim every other, resident in @residents[from] {
    resident == (old @residents)[from][if other == at { @residents[from].size } else { other }]
  }

  claim @residents[to] == (old @residents)[to] + [(old @residents)[from][at]]
  claim every slot, residents in @residents {
    slot == from or slot == to or residents == (old @residents)[slot]
  }

  resident = @residents[from].swap_remove(at)
  @slots[resident.index] = to
  @residents[to].push(resident)
  @room[from] += 1
  @room[to] -= 1
}

// Adds to the prices of some full slots, so long as every item is still where it pays least.
pub fn Layout.raise_prices(edit self, rises: [Int]) {
  proved require @can_rise(rises)
  claim @terms == old @terms and @slots == old @slots and @room == old @room
  claim @residents == old @residents
  claim every slot, price in @prices { price == (old @prices)[slot] + rises[slot] }

  @prices = List.filled_by(@prices.size, slot => @prices[slot] + rises[slot])
}

// What an item pays in a slot: its price, and the fee if being there is a move.
pub fn charge(standing: Standing, prices: [Int], slot: Int) -> Int {
  prices[slot] + move_fee * Int(standing is :booked(booked) and booked != slot)
}

pub spec fn Resident.pays(self, slot: Int, prices: [Int]) -> Int {
  (prices.get(slot) else 0) + Int(@standing is :booked(booked) and booked != slot)
}

pub spec fn Resident.pays_least_in(self, slot: Int, prices: [Int]) -> Bool {
  0 <= @item.earliest <= slot <= @item.latest < prices.size
    and every other in @item.earliest..=@item.latest { @pays(slot, prices) <= @pays(other, prices) }
}

// Whether an item could go to another slot, and pay no more.
pub spec fn Resident.can_shift(self, from: Int, to: Int, prices: [Int]) -> Bool {
  @item.earliest <= to <= @item.latest and @pays(to, prices) <= @pays(from, prices)
}

// Whether only full slots would rise, and by so little that no item would rather be in another.
pub spec fn Layout.can_rise(self, rises: [Int]) -> Bool {
  rises.size == @room.size and every slot, residents in @residents {
    0 <= rises[slot] <= @room.size - @prices[slot]
      and (rises[slot] == 0 or @room[slot] <= 0)
      and every resident in residents {
        every other in resident.item.earliest..=resident.item.latest {
          resident.pays(slot, @prices) + rises[slot] <= resident.pays(other, @prices) + rises[other]
        }
      }
  }
}

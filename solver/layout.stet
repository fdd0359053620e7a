// Where the chosen items are, and what each slot costs, while the fewest moves are being found.

import ../slotfit { Item, Standing }

// `room` is negative in a slot that's overfull. `residents` lists each slot's items.
pub data Layout {
  slots: List<Int?>,
  room: List<Int>,
  residents: List<List<Resident>>,
  prices: List<Int>,
}

// A copy of what a search needs to know of an item, so that it can read a slot's items in one run
// of memory. `index` is the item's position in the request.
pub data Resident { index: Int, item: Item, standing: Standing }

// Starts with each item where `slots` puts it, and with every slot free of charge.
pub fn Layout.new(
  items: [Item],
  standings: [Standing],
  capacities: [Int],
  take slots: List<Int?>,
) -> Layout {
  var room = copy capacities, residents = List.filled(capacities.size, List<Resident>())
  for index, placement in slots {
    slot = placement else continue
    room[slot] -= 1
    residents[slot].push(Resident { index, item: items[index], standing: standings[index] })
  }

  Layout { slots, room, residents, prices: List.filled(capacities.size, 0) }
}

// Moves the resident at a position in one slot's list to the end of another's.
pub fn Layout.shift(edit self, from: Int, at: Int, to: Int) {
  resident = @residents[from].swap_remove(at)
  @slots[resident.index] = to
  @residents[to].push(resident)
  @room[from] += 1
  @room[to] -= 1
}

// What an item pays in a slot: its price, and 1 more if being there is a move.
pub fn charge(standing: Standing, prices: [Int], slot: Int) -> Int {
  prices[slot] + Int(standing is :booked(booked) and booked != slot)
}

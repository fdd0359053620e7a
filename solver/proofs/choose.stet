part of choose

spec fn Choice.is_in_step(self, items: [Item], capacities: [Int]) -> Bool {
  tracks(@room, items, capacities, @chosen)
    and @rivals.slot_count == capacities.size
    and files(@rivals, items, @chosen)
}

// The pool holds one bid for each chosen item, under its earliest slot, and nothing else.
spec fn files(rivals: Pool, items: [Item], chosen: [Bool]) -> Bool {
  opaque
  every slot in 0..rivals.slot_count {
    every bid: Bid {
      rivals.bids(slot).count_of(bid) == Int(belongs(items, chosen, slot, bid))
    }
  }
}

spec fn belongs(items: [Item], chosen: [Bool], slot: Int, bid: Bid) -> Bool {
  0 <= bid.index < min(items.size, chosen.size)
    and chosen[bid.index]
    and items[bid.index].value == bid.value
    and items[bid.index].earliest == slot
}

// What `Pool.weakest` found is the weakest of the items that are confined to the stretch.
proof fn weakest_is_confined(
  rivals: Pool,
  items: [Item],
  chosen: [Bool],
  first: Int,
  last: Int,
  found: Bid?,
) {
  require files(rivals, items, chosen),
    all_end_by(items, chosen, last),
    items.size <= Size.largest()
  require every item in items { item.earliest <= item.latest }
  require 0 <= first <= last < rivals.slot_count
  require found is none or any slot in first..=last { rivals.bids(slot).first() == found }
  require every slot in first..=last {
    every bid in rivals.bids(slot) { found is some(weakest) and not is_weaker(bid, weakest) }
  }

  claim if found is some(bid) {
    is_confined(items, chosen, bid.index, first, last)
      and items[bid.index].value == bid.value
      and rivals.bids(items[bid.index].earliest).first() == found
  }

  claim every index in 0..items.size {
    if is_confined(items, chosen, index, first, last) {
      found is some(bid) and not outranks(items, bid.index, index)
    }
  } by {
    spec bid = Bid { value: items[index].value, index }
    prove rivals.bids(items[index].earliest).count_of(bid) == 1
  }
}

// Every full stretch around the newcomer holds the rival too, so taking the rival out leaves it
// room.
proof fn room_after_removal(
  items: [Item],
  capacities: [Int],
  chosen: [Bool],
  rival: Int,
  index: Int,
) {
  require fits(items, capacities, chosen),
    0 <= rival < items.size,
    0 <= index < items.size,
    chosen[rival]
  require every first in 0..=items[index].earliest {
    every last in items[index].latest..capacities.size {
      if is_full(items, capacities, chosen, first, last) { is_within(items[rival], first, last) }
    }
  }

  spec without = chosen.with_item_at(rival, false)
  claim fits(items, capacities, without) and has_room(items, capacities, without, items[index])

  prove every first in 0..capacities.size {
    every last in first..capacities.size {
      confined(items, without, first, last) + Int(is_within(items[index], first, last))
        <= capacity(capacities, first, last)
    }
  } by {
    confined_after_change(items, chosen, rival, false, first, last)
  }
}

proof fn fits_after_adding(items: [Item], capacities: [Int], chosen: [Bool], index: Int) {
  require fits(items, capacities, chosen),
    0 <= index < items.size,
    has_room(items, capacities, chosen, items[index])

  spec changed = chosen.with_item_at(index, true)
  claim fits(items, capacities, changed)
}

// An item that had room isn't in any stretch that explains a refusal, so those all still stand.
proof fn refusals_survive_adding(items: [Item], capacities: [Int], chosen: [Bool], index: Int) {
  require chosen.size == items.size,
    0 <= index < items.size,
    has_room(items, capacities, chosen, items[index])

  spec changed = chosen.with_item_at(index, true)
  claim every refused in 0..items.size {
    if is_crowded_out(items, capacities, chosen, refused) {
      is_crowded_out(items, capacities, changed, refused)
    }
  }
}

// The newcomer takes the place of the weakest item in the full stretch from `start` to `end`.
spec fn is_exchange(
  items: [Item],
  capacities: [Int],
  chosen: [Bool],
  rival: Int,
  index: Int,
  start: Int,
  end: Int,
) -> Bool {
  0 <= index < items.size
    and is_confined(items, chosen, rival, start, end)
    and fits(items, capacities, chosen)
    and fits(items, capacities, exchanged(chosen, rival, index))
    and not chosen[index]
    and is_within(items[index], start, end)
    and outranks(items, index, rival)
    and is_full(items, capacities, chosen, start, end)
    and every other in 0..items.size {
      if is_confined(items, chosen, other, start, end) { not outranks(items, rival, other) }
    }
}

spec fn exchanged(chosen: [Bool], rival: Int, index: Int) -> [Bool] {
  if 0 <= rival < chosen.size and 0 <= index < chosen.size {
    chosen.with_item_at(rival, false).with_item_at(index, true)
  } else {
    chosen
  }
}

proof fn confined_after_exchange(
  items: [Item],
  chosen: [Bool],
  rival: Int,
  index: Int,
  first: Int,
  last: Int,
) {
  require chosen.size == items.size,
    0 <= rival < items.size,
    0 <= index < items.size,
    chosen[rival],
    not chosen[index]
  claim confined(items, exchanged(chosen, rival, index), first, last)
    == confined(items, chosen, first, last)
      + Int(is_within(items[index], first, last))
      - Int(is_within(items[rival], first, last))

  confined_after_change(items, chosen, rival, false, first, last)
  confined_after_change(items, chosen.with_item_at(rival, false), index, true, first, last)
}

// The rival is crowded out by the stretch that it left. A stretch that relied on the rival is
// replaced by its union with that one.
proof fn refusals_survive_exchange(
  items: [Item],
  capacities: [Int],
  chosen: [Bool],
  rival: Int,
  index: Int,
  start: Int,
  end: Int,
) {
  require is_exchange(items, capacities, chosen, rival, index, start, end)

  spec changed = exchanged(chosen, rival, index)
  claim is_crowded_out(items, capacities, changed, rival) by {
    confined_after_exchange(items, chosen, rival, index, start, end)
  }

  claim every refused in 0..items.size {
    if is_crowded_out(items, capacities, chosen, refused) {
      is_crowded_out(items, capacities, changed, refused)
    }
  } by {
    prove every first in 0..capacities.size {
      every last in first..capacities.size {
        if crowds_out(items, capacities, chosen, refused, first, last) {
          is_crowded_out(items, capacities, changed, refused)
        }
      }
    } by {
      if is_within(items[rival], first, last) {
        full_overlap(items, capacities, chosen, first, last, start, end)
        confined_after_exchange(items, chosen, rival, index, min(first, start), max(last, end))
        crowded_out_by(items, capacities, changed, refused, min(first, start), max(last, end))
      } else {
        confined_after_exchange(items, chosen, rival, index, first, last)
        crowded_out_by(items, capacities, changed, refused, first, last)
      }
    }
  }
}

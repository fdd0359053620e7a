part of search

pub spec fn Search.is_in_step(self, layout: Layout) -> Bool {
  @is_visited.size == layout.room.size
    and @untried.size == layout.room.size
    and @unvisited.slot_count == layout.room.size
    and (every slot, count in @untried { 0 <= count <= layout.residents[slot].size })
    and every slot, is_visited in @is_visited {
      is_filed(@unvisited, layout.prices, slot, is_visited)
    }
}

// Whether the pool holds what it should for a slot: a bid at its price, unless it's visited.
spec fn is_filed(unvisited: Pool, prices: [Int], slot: Int, is_visited: Bool) -> Bool {
  bids = unvisited.bids(slot)
  0 <= slot < prices.size
    and if is_visited {
      bids.size == 0
    } else {
      bids.size == 1 and bids[0].index == slot and 0 <= bids[0].value - 2 * prices[slot] <= 1
    }
}

// Whether the last untried item in one slot can shift to another.
pub spec fn Search.is_link(self, layout: Layout, from: Int, to: Int) -> Bool {
  0 <= from < min(@untried.size, layout.room.size)
    and 0 <= to < layout.room.size
    and 0 < @untried[from] <= layout.residents[from].size
    and layout.residents[from][@untried[from] - 1].can_shift(from, to, layout.prices)
}

// Whether these are different visited slots, and each but the last is full and linked to the next.
pub spec fn Search.is_chain(self, layout: Layout, chain: [Int]) -> Bool {
  (every at, slot in chain {
    0 <= slot < @is_visited.size
      and @is_visited[slot]
      and every before in 0..at { chain[before] != slot }
  })
    and every at in 1..chain.size {
      @is_link(layout, chain[at - 1], chain[at]) and layout.room[chain[at - 1]] <= 0
    }
}

// Whether no item that was tried can leave the visited slots, and those that aren't on the chain
// are full and have no item left to try. That stays true until an item shifts.
pub spec fn Search.is_thorough(self, layout: Layout, chain: [Int]) -> Bool {
  @is_visited.size == layout.room.size
    and @untried.size == layout.room.size
    and (every slot, residents in layout.residents {
      every at, resident in residents {
        at < @untried[slot] or resident.is_held_by(@is_visited, slot, layout.prices)
      }
    })
    and every slot, is_visited in @is_visited {
      not is_visited or chain.has(slot) or (@untried[slot] == 0 and layout.room[slot] <= 0)
    }
}

// Whether a stretch is around `from`, and its slots that aren't visited all cost at least so much.
spec fn costs_at_least(
  is_visited: [Bool],
  prices: [Int],
  from: Int,
  stretch: Stretch,
  least: Int,
) -> Bool {
  0 <= stretch.first <= from <= stretch.last < min(is_visited.size, prices.size)
    and every slot in stretch.first..=stretch.last { is_visited[slot] or prices[slot] >= least }
}

// Whether the room has changed as if one item had gone from one slot to another.
pub spec fn is_shifted(before: [Int], after: [Int], from: Int, to: Int) -> Bool {
  after.size == before.size
    and every slot, room in after { room == before[slot] + Int(slot == from) - Int(slot == to) }
}

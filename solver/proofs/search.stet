part of search

spec fn Search.is_in_step(self, layout: Layout) -> Bool {
  @routes.is_sound(layout.room.size)
    and @tried.size == layout.room.size
    and @live.slot_count == layout.room.size
    and (every slot, count in @tried { 0 <= count <= layout.residents[slot].size })
    and (every slot, rank in @routes.ranks {
      if @live.entrant(slot) is some(stop) {
        rank != unranked and stop.price == layout.prices[slot] and stop.rank == rank
      } else {
        rank == unranked or @tried[slot] == layout.residents[slot].size
      }
    })
    and every slot, residents in layout.residents {
      every at, resident in residents {
        at >= @tried[slot] or @is_stuck(resident, slot, layout.prices)
      }
    }
}

spec fn Search.is_live(self, slot: Int) -> Bool {
  0 <= slot < @live.slot_count and @live.entrant(slot) is not none
}

spec fn Search.live_count(self) -> Int {
  range_list(0, @live.slot_count).count(slot => @is_live(slot))
}

spec fn Search.leads_on(self, from: Int, to: Int) -> Bool {
  @is_live(to) and @routes.rank(to) > @routes.rank(from)
}

// Whether an item can't shift to any live slot of later rank.
spec fn Search.is_stuck(self, resident: Resident, from: Int, prices: [Int]) -> Bool {
  every to in 0..prices.size {
    not (@leads_on(from, to) and resident.can_shift(from, to, prices))
  }
}

// Whether no slot that has room is a dead end.
spec fn Search.leaves_room_live(self, layout: Layout) -> Bool {
  every slot, room in layout.room {
    room <= 0 or @is_live(slot) or @routes.rank(slot) == unranked
  }
}

spec fn Search.has_revived_none(self, before: Search) -> Bool {
  every slot in 0..@tried.size { before.is_live(slot) or not @is_live(slot) }
}

// Whether the first untried item in one slot can shift to another.
spec fn Search.is_link(self, layout: Layout, from: Int, to: Int) -> Bool {
  0 <= from < min(@tried.size, layout.room.size)
    and 0 <= to < layout.room.size
    and @leads_on(from, to)
    and 0 <= @tried[from] < layout.residents[from].size
    and layout.residents[from][@tried[from]].can_shift(from, to, layout.prices)
}

// Whether these slots rise in rank, and each but the last is full and linked to the next.
spec fn Search.is_chain(self, layout: Layout, chain: [Int]) -> Bool {
  (every at, slot in chain {
    0 <= slot < layout.room.size
      and every before in 0..at { @routes.rank(chain[before]) < @routes.rank(slot) }
  })
    and every at in 1..chain.size {
      @is_link(layout, chain[at - 1], chain[at]) and layout.room[chain[at - 1]] <= 0
    }
}

// Whether a stretch is around `from`, and its slots that lead on all cost at least so much.
spec fn Search.costs_at_least(
  self,
  prices: [Int],
  from: Int,
  stretch: Stretch,
  least: Int,
) -> Bool {
  0 <= stretch.first <= from <= stretch.last < prices.size
    and every slot in stretch.first..=stretch.last {
      not @leads_on(from, slot) or prices[slot] >= least
    }
}

// Whether the room has changed as if one item had gone from one slot to another.
spec fn is_shifted(before: [Int], after: [Int], from: Int, to: Int) -> Bool {
  after.size == before.size
    and every slot, room in after { room == before[slot] + Int(slot == from) - Int(slot == to) }
}

// Whether only the items' slots have changed, and no slot has become overfull or gained room.
pub spec fn has_eased(before: Layout, after: Layout) -> Bool {
  after.terms == before.terms
    and after.prices == before.prices
    and keep_same_items(before.slots, after.slots)
    and every slot, room in after.room {
      min(before.room[slot], 0) <= room <= max(before.room[slot], 0)
    }
}

// Whether no item has gone to a slot of earlier rank.
pub spec fn goes_forward(routes: Routes, before: Layout, after: Layout) -> Bool {
  every slot, residents in after.residents {
    every resident in residents { was_no_later(routes, before, resident, routes.rank(slot)) }
  }
}

spec fn was_no_later(routes: Routes, layout: Layout, resident: Resident, rank: Int) -> Bool {
  any from, residents in layout.residents { routes.rank(from) <= rank and residents.has(resident) }
}

// Whether no chain of rising ranks leads from an overfull slot to room.
pub spec fn is_blocked(routes: Routes, layout: Layout) -> Bool {
  opaque
  any live: List<Bool> { is_cut_off(routes, layout, live) }
}

// Whether `live` takes in all the room that has a rank, and no overfull slot, and no item in
// another slot could shift to a live one of later rank.
pub spec fn is_cut_off(routes: Routes, layout: Layout, live: [Bool]) -> Bool {
  slot_count = layout.room.size
  live.size == slot_count
    and (every slot, room in layout.room {
      if live[slot] {
        room >= 0 and routes.rank(slot) != unranked
      } else {
        room <= 0 or routes.rank(slot) == unranked
      }
    })
    and every from, residents in layout.residents {
      every to, is_live in live {
        if is_live and not live[from] and routes.rank(from) < routes.rank(to) {
          every resident in residents { not resident.can_shift(from, to, layout.prices) }
        }
      }
    }
}

proof fn dead_ends_block(search: Search, layout: Layout) {
  require search.is_in_step(layout), search.leaves_room_live(layout)
  require every slot, room in layout.room { room >= 0 or not search.is_live(slot) }
  claim is_blocked(search.routes, layout)

  spec live = range_list(0, layout.room.size).map(slot => search.is_live(slot))
  prove is_cut_off(search.routes, layout, live)
}

proof fn dead_end_counts(before: Search, after: Search, dead_end: Int) {
  require after.live.slot_count == before.live.slot_count
  require every slot in 0..after.live.slot_count {
    after.is_live(slot) == (before.is_live(slot) and slot != dead_end)
  }

  claim after.live_count() + Int(before.is_live(dead_end)) <= before.live_count()

  if before.is_live(dead_end) {
    count_grows(
      after.live.slot_count,
      dead_end,
      slot => after.is_live(slot),
      slot => before.is_live(slot),
    )
  }
}

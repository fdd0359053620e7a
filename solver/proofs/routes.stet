part of routes

pub spec fn Routes.rank(self, slot: Int) -> Int { @ranks.get(slot) else unranked }

// Whether `order` and `ranks` say the same.
pub spec fn Routes.is_sound(self, slot_count: Int) -> Bool {
  @ranks.size == slot_count
    and @order.size <= slot_count
    and (every rank, slot in @order { 0 <= slot < slot_count and @ranks[slot] == rank })
    and every slot, rank in @ranks {
      rank == unranked or (0 <= rank < @order.size and @order[rank] == slot)
    }
}

// Whether no slot costs more than a price, and the overfull ones all cost just that.
pub spec fn is_top_price(layout: Layout, top_price: Int) -> Bool {
  every slot, price in layout.prices {
    price <= top_price and (layout.room[slot] >= 0 or price == top_price)
  }
}

spec fn Survey.is_in_step(self, layout: Layout) -> Bool {
  slot_count = layout.room.size
  @routes.is_sound(slot_count)
    and @routes.order.size + @routes.ranks.count(rank => rank == unranked) == slot_count
    and @unreached.slot_count == slot_count
    and @joined.size == slot_count
    and @dues.size == slot_count
    and @waiting.size == slot_count + 1
    and 0 <= @scanned <= @routes.order.size
    and 0 <= @top_price <= slot_count
    and (every price in layout.prices { price <= @top_price })
    and (every slot, price in layout.prices {
      if @routes.ranks[slot] != unranked {
        @unreached.entrant(slot) is none and price <= @joined[slot] <= @top_price
      } else {
        @unreached.entrant(slot) is some(offer)
          and offer.price == price
          and offer.slot == slot
          and @joined[slot] == at_no_price
          and @dues[slot] == 0
      }
    })
    and (every slots in @waiting {
      every slot in slots { @is_reached(slot) }
    })
    and (every slot, due in @dues {
      if @top_price < due <= slot_count { @waiting[due].has(slot) }
    })
    and every slot, due in @dues {
      @routes.ranks[slot] == unranked or is_content(layout, @joined, slot, max(due, @top_price))
    }
}

// Whether no item in a slot would rather be in another, if prices rose until the top price was
// `until`.
spec fn is_content(layout: Layout, joined: [Int], from: Int, until: Int) -> Bool {
  0 <= from < layout.room.size
    and joined.size == layout.room.size
    and every resident in layout.residents[from] {
      every to in 0..joined.size {
        if resident.item.earliest <= to <= resident.item.latest {
          resident.pays(from, layout.prices) - joined[from] + min(joined[to], until)
            <= resident.pays(to, layout.prices)
        }
      }
    }
}

// Whether the only change is that some more slots have been reached, apart from who is waiting.
spec fn Survey.extends(self, before: Survey) -> Bool {
  @top_price == before.top_price
    and @scanned == before.scanned
    and @has_room == before.has_room
    and @routes.order.size >= before.routes.order.size
    and @joined.size == before.joined.size
    and every slot, joined in @joined {
      (joined == before.joined[slot] and @routes.rank(slot) == before.routes.rank(slot))
        or (@is_new(before, slot)
          and joined == @top_price
          and @routes.rank(slot) >= before.routes.order.size)
    }
}

spec fn Survey.is_reached(self, slot: Int) -> Bool { @routes.rank(slot) != unranked }

spec fn Survey.is_new(self, before: Survey, slot: Int) -> Bool {
  @is_reached(slot) and not before.is_reached(slot)
}

spec fn Survey.keeps_joined(self, before: Survey) -> Bool {
  @joined.size == before.joined.size and every slot, joined in @joined {
    not before.is_reached(slot) or joined == before.joined[slot]
  }
}

// Whether a stretch is just `from`, and the ranges of those of its first `count` items that are
// booked there, or of those that aren't.
spec fn is_hull(stretch: Stretch, layout: Layout, from: Int, count: Int, are_booked: Bool) -> Bool {
  0 <= stretch.first <= from <= stretch.last < layout.room.size
    and (every at, resident in layout.residents[from] {
      if at < count and is_booked_in(resident, from) == are_booked {
        stretch.first <= resident.item.earliest and resident.item.latest <= stretch.last
      }
    })
    and (stretch.first == from or any resident in layout.residents[from] {
      is_booked_in(resident, from) == are_booked and resident.item.earliest == stretch.first
    })
    and (stretch.last == from or any resident in layout.residents[from] {
      is_booked_in(resident, from) == are_booked and resident.item.latest == stretch.last
    })
}

spec fn is_booked_in(resident: Resident, slot: Int) -> Bool {
  resident.standing is :booked(booked) and booked == slot
}

// Whether each slot that has been scanned can wait for the next rise, and any room was noticed.
spec fn Survey.is_thorough(self, layout: Layout) -> Bool {
  @dues.size == layout.room.size
    and @joined.size == layout.room.size
    and (every slot, room in layout.room {
      if @routes.rank(slot) < @scanned { @dues[slot] > @top_price and (room <= 0 or @has_room) }
    })
    and (every slot, room in layout.room { room <= 0 or @joined[slot] >= @top_price })
    and if @has_room {
      any slot, room in layout.room { room > 0 and @is_reached(slot) }
    }
}

// Whether no price has risen yet, and each slot was reached by one of its shortest chains.
spec fn Survey.is_breadth_first(self, layout: Layout) -> Bool {
  (every slot, joined in @joined { not @is_reached(slot) or joined == @top_price })
    and are_breadth_first(@routes, layout, @scanned)
}

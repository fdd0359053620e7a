// Shows that a survey ranks the slots by their shortest chains, until prices rise. A hop is one
// item's shift. Only the limit on rounds needs this, and nothing here is built.

import ../layout { Layout, Resident }
import ../routes { Routes, unranked }

// Whether some item in one slot could shift to another.
pub spec fn leads_to(layout: Layout, from: Int, to: Int) -> Bool {
  0 <= from < layout.room.size
    and any resident in layout.residents[from] { resident.can_shift(from, to, layout.prices) }
}

// Whether an item can't shift to any slot that's more than one hop beyond its own.
pub spec fn is_graded(resident: Resident, hops: [Int], from: Int, prices: [Int]) -> Bool {
  0 <= from < hops.size and every to, count in hops {
    count <= hops[from] + 1 or not resident.can_shift(from, to, prices)
  }
}

// Whether no slot has fewer hops than one that's earlier in rank.
pub spec fn are_in_order(routes: Routes, hops: [Int]) -> Bool {
  hops.size == routes.ranks.size and every a, rank in routes.ranks {
    every b, other in routes.ranks { rank > other or hops[a] <= hops[b] }
  }
}

// Whether a slot is overfull, or else an item could come to it from one that's a hop nearer.
pub spec fn is_led_to(layout: Layout, hops: [Int], slot: Int) -> Bool {
  opaque
  0 <= slot < min(hops.size, layout.room.size)
    and (layout.room[slot] < 0
      or any from, count in hops { count == hops[slot] - 1 and leads_to(layout, from, slot) })
}

// The hops of a slot that hasn't been reached, which are more than any chain could have.
pub spec fn too_many_hops(layout: Layout) -> Int { layout.room.size + 1 }

// Whether `hops` has the length of the shortest chain to each slot that has been reached, once the
// first `scanned` of them have been scanned.
pub spec fn are_hops(routes: Routes, layout: Layout, scanned: Int, hops: [Int]) -> Bool {
  slot_count = layout.room.size
  routes.is_sound(slot_count)
    and are_in_order(routes, hops)
    and (every slot, rank in routes.ranks {
      if rank != unranked {
        0 <= hops[slot] <= rank
          and is_led_to(layout, hops, slot)
          and if routes.order.get(scanned) is some(next) { hops[slot] <= hops[next] + 1 }
      } else {
        hops[slot] == too_many_hops(layout)
      }
    })
    and (every slot, room in layout.room { room >= 0 or hops[slot] == 0 })
    and every slot, residents in layout.residents {
      if routes.ranks[slot] < scanned {
        every resident in residents { is_graded(resident, hops, slot, layout.prices) }
      }
    }
}

pub spec fn are_breadth_first(routes: Routes, layout: Layout, scanned: Int) -> Bool {
  opaque
  any hops: List<Int> { are_hops(routes, layout, scanned, hops) }
}

// Whether the routes are a whole breadth-first search, which met room.
pub spec fn are_shortest(routes: Routes, layout: Layout) -> Bool {
  are_breadth_first(routes, layout, routes.order.size)
    and any slot, room in layout.room { room > 0 and routes.rank(slot) != unranked }
}

pub proof fn start_is_breadth_first(routes: Routes, layout: Layout) {
  spec slot_count = layout.room.size

  require routes.is_sound(slot_count), slot_count <= Size.largest()
  require every slot, room in layout.room { (routes.ranks[slot] != unranked) == (room < 0) }

  claim are_breadth_first(routes, layout, 0)

  spec hops = layout.room.map(room => if room < 0 { 0 } else { too_many_hops(layout) })
  prove are_hops(routes, layout, 0, hops)
}

// Whether `after` adds just the slots that `from` leads to, behind those that were reached before.
pub spec fn is_scan(before: Routes, after: Routes, layout: Layout, from: Int) -> Bool {
  slot_count = layout.room.size
  before.is_sound(slot_count) and after.is_sound(slot_count) and every slot, rank in after.ranks {
    if before.ranks[slot] != unranked {
      rank == before.ranks[slot]
    } else {
      rank >= before.order.size and (rank != unranked) == leads_to(layout, from, slot)
    }
  }
}

pub proof fn scan_is_breadth_first(before: Routes, after: Routes, layout: Layout, scanned: Int) {
  require 0 <= scanned < before.order.size, layout.room.size <= Size.largest()

  spec from = before.order[scanned]
  claim if are_breadth_first(before, layout, scanned) and is_scan(before, after, layout, from) {
    are_breadth_first(after, layout, scanned + 1)
  }

  prove every hops: List<Int> {
    if are_hops(before, layout, scanned, hops) and is_scan(before, after, layout, from) {
      are_breadth_first(after, layout, scanned + 1)
    }
  } by {
    scan_adds_a_hop(before, after, layout, scanned, hops)
  }
}

// The slots that a scan reaches are one hop beyond the slot that was scanned.
proof fn scan_adds_a_hop(before: Routes, after: Routes, layout: Layout, scanned: Int, hops: [Int]) {
  require 0 <= scanned < before.order.size, layout.room.size <= Size.largest()

  spec from = before.order[scanned]

  require are_hops(before, layout, scanned, hops), is_scan(before, after, layout, from)

  claim are_breadth_first(after, layout, scanned + 1)

  spec further = range_list(0, hops.size)
    .map(slot => if after.ranks[slot] == before.ranks[slot] { hops[slot] } else { hops[from] + 1 })
  prove are_in_order(after, further)
  prove every slot, rank in after.ranks { rank == unranked or is_led_to(layout, further, slot) }
  prove are_hops(after, layout, scanned + 1, further)
}

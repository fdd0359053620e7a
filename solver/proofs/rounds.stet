// Shows that m slots need at most (m + 1)² rounds. Nothing here is built.
//
// The top price can rise at most m times. Between rises, each round uses up the shortest chains to
// room, so the next round's are longer. No chain passes a slot twice, so that's at most m rounds.

import ../layout { Layout }
import ../routes { Routes, unranked }
import ../search { goes_forward, has_eased, is_blocked, is_cut_off }
import ./hops { are_hops, are_shortest, is_graded, is_led_to, leads_to }

// Whether no chain from an overfull slot to any slot s can have fewer than `floor[s]` shifts.
spec fn is_floor(layout: Layout, floor: [Int]) -> Bool {
  floor.size == layout.room.size
    and (every slot, room in layout.room { room >= 0 or floor[slot] <= 0 })
    and every slot, residents in layout.residents {
      every resident in residents { is_graded(resident, floor, slot, layout.prices) }
    }
}

spec fn is_floor_of(layout: Layout, floor: [Int], count: Int) -> Bool {
  is_floor(layout, floor) and every slot, room in layout.room { room <= 0 or floor[slot] >= count }
}

// Whether every chain from an overfull slot to one with room has at least so many shifts.
spec fn needs_shifts(layout: Layout, count: Int) -> Bool {
  opaque
  any floor: List<Int> { is_floor_of(layout, floor, count) }
}

// Whether so many rounds are accounted for. Each rise in the top price pays for m + 1 of them, and
// each of the others has made the chains to room a shift longer.
pub spec fn is_on_pace(layout: Layout, top_price: Int, rounds: Int) -> Bool {
  streak = rounds - top_price * (layout.room.size + 1)
  streak <= 0 or (streak <= layout.room.size and needs_shifts(layout, streak))
}

// Whether a round has shifted items along the shortest chains, until none was left.
pub spec fn uses_up_chains(routes: Routes, before: Layout, after: Layout) -> Bool {
  are_shortest(routes, before)
    and has_eased(before, after)
    and goes_forward(routes, before, after)
    and is_blocked(routes, after)
}

pub proof fn round_keeps_pace(
  routes: Routes,
  before: Layout,
  after: Layout,
  price_before: Int,
  price_after: Int,
  rounds: Int,
) {
  spec slot_count = before.room.size

  require is_on_pace(before, price_before, rounds)
  require after.room.size == slot_count, slot_count <= Size.largest(), price_before <= price_after
  require price_before < price_after or uses_up_chains(routes, before, after)

  claim is_on_pace(after, price_after, rounds + 1)

  spec streak = rounds - price_before * (slot_count + 1)
  if price_before == price_after and streak >= 0 {
    prove is_floor_of(before, before.room.map(_ => 0), 0)
    chains_get_longer(routes, before, after, streak)
  }
}

proof fn chains_get_longer(routes: Routes, before: Layout, after: Layout, count: Int) {
  spec slot_count = before.room.size

  require uses_up_chains(routes, before, after), needs_shifts(before, count)
  require slot_count <= Size.largest()

  claim count < slot_count and needs_shifts(after, count + 1)

  prove every hops: List<Int> {
    if are_hops(routes, before, routes.order.size, hops) {
      count < slot_count and needs_shifts(after, count + 1)
    }
  } by {
    room_is_far(routes, before, hops, count)
    hops_stay_a_floor(routes, before, after, hops)
    prove every live: List<Bool> {
      if is_cut_off(routes, after, live) { needs_shifts(after, count + 1) }
    } by {
      live_slots_are_further(routes, before, after, hops, live, count)
    }
  }
}

proof fn room_is_far(routes: Routes, layout: Layout, hops: [Int], count: Int) {
  require are_hops(routes, layout, routes.order.size, hops), needs_shifts(layout, count)
  claim every slot, room in layout.room {
    if room > 0 and routes.ranks[slot] != unranked { count <= hops[slot] }
  } by {
    prove every floor: List<Int> {
      if is_floor_of(layout, floor, count) { count <= hops[slot] }
    } by {
      no_floor_is_higher(routes, layout, hops, floor, slot)
    }
  }
}

// A slot's hops count the shifts of a real chain, so no floor is above them.
proof fn no_floor_is_higher(routes: Routes, layout: Layout, hops: [Int], floor: [Int], slot: Int) {
  require are_hops(routes, layout, routes.order.size, hops), is_floor(layout, floor)
  require 0 <= slot < layout.room.size, routes.ranks[slot] != unranked
  decreases hops[slot]
  claim floor[slot] <= hops[slot]

  prove every from, count in hops {
    if count == hops[slot] - 1 and leads_to(layout, from, slot) { floor[slot] <= hops[slot] }
  } by {
    no_floor_is_higher(routes, layout, hops, floor, from)
  }
}

// An item that has shifted can go to the same slots as before, from one that has no fewer hops.
proof fn hops_stay_a_floor(routes: Routes, before: Layout, after: Layout, hops: [Int]) {
  require are_hops(routes, before, routes.order.size, hops)
  require has_eased(before, after), goes_forward(routes, before, after)
  claim is_floor(after, hops)
}

// No shortest chain leads from a dead end to a live slot, so those are all a hop further away.
proof fn live_slots_are_further(
  routes: Routes,
  before: Layout,
  after: Layout,
  hops: [Int],
  live: [Bool],
  count: Int,
) {
  spec slot_count = before.room.size

  require are_hops(routes, before, routes.order.size, hops), has_eased(before, after)
  require is_floor(after, hops), is_cut_off(routes, after, live)
  require count < slot_count, slot_count <= Size.largest()
  require every slot, room in before.room {
    if room > 0 and routes.ranks[slot] != unranked { count <= hops[slot] }
  }

  claim needs_shifts(after, count + 1)

  spec floor = range_list(0, slot_count).map(slot => hops[slot] + Int(live[slot]))
  prove is_floor_of(after, floor, count + 1)
}

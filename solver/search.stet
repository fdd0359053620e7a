// Finds chains of items that can each shift to the next one's slot, and be no worse off at the
// current prices. moves.stet says what the prices mean.

import ../slotfit { Item, Standing }
import ./pool { Bid, Pool }

// Each chosen item is in a slot of its range. `room` is negative in a slot that's overfull.
pub data Layout { slots: List<Int?>, room: List<Int>, prices: List<Int> }

// One link of a chain. `index` is the item's position in the request.
pub data Hop { index: Int, from: Int, to: Int }

// The state of one round of depth-first searches, which starts with each item untried. An item is
// dropped once it has shifted or has nowhere new to go, so a round takes (n + m) log m in all.
// `unvisited` holds one bid for each slot that isn't visited.
pub type Search { pub readonly is_visited: List<Bool>, unvisited: Pool, untried: List<List<Int>> }

pub fn Search.new(layout: Layout) -> Search {
  slot_count = layout.room.size
  var search = Search {
    is_visited: List.filled(slot_count, true),
    unvisited: Pool(slot_count),
    untried: List.filled(slot_count, List<Int>()),
  }

  for slot in 0..slot_count { search.reopen(layout, slot) }
  for index, placement in layout.slots {
    if placement is some(slot) { search.untried[slot].push(index) }
  }

  search
}

// Returns a chain from `start` to a slot with room. If there's none, every slot that it could reach
// is left visited.
pub fn Search.chain_from(
  edit self,
  items: [Item],
  standings: [Standing],
  layout: Layout,
  start: Int,
) -> List<Hop>? {
  var chain = List<Hop>(), slot = start
  @visit(start)
  while layout.room[slot] <= 0 {
    if @next_hop(items, standings, layout, slot) is some(hop) {
      chain.push(hop)
      slot = hop.to
      @visit(slot)
    } else {
      slot = (try chain.pop()).from
    }
  }

  chain
}

// Lets later searches pass through a slot again.
pub fn Search.reopen(edit self, layout: Layout, slot: Int) {
  @is_visited[slot] = false
  @unvisited.add(slot, bid_for(layout, slot))
}

fn Search.visit(edit self, slot: Int) {
  @is_visited[slot] = true
  @unvisited.remove_weakest(slot)
}

// Finds an item in a slot that would do as well in one that isn't visited.
fn Search.next_hop(
  edit self,
  items: [Item],
  standings: [Standing],
  layout: Layout,
  from: Int,
) -> Hop? {
  while @untried[from].last() is some(index) {
    if layout.slots[index] == from
        and @as_cheap(items[index], standings[index], layout.prices, from) is some(to) {
      return Hop { index, from, to }
    }

    @untried[from].pop()
  }

  none
}

// Returns a slot that isn't visited, in which an item would pay no more than it does in `from`.
fn Search.as_cheap(self, item: Item, standing: Standing, prices: [Int], from: Int) -> Int? {
  paid = charge(standing, prices, from)
  if standing is :booked(slot) and item.earliest <= slot <= item.latest {
    if not @is_visited[slot] and charge(standing, prices, slot) <= paid { return slot }
  }

  cheapest = (try @unvisited.weakest(item.earliest, item.latest)).index
  if charge(standing, prices, cheapest) <= paid { cheapest } else { none }
}

// Between equal prices, a slot with room comes first, which keeps the chains short.
fn bid_for(layout: Layout, slot: Int) -> Bid {
  Bid { value: 2 * layout.prices[slot] + Int(layout.room[slot] <= 0), index: slot }
}

// What an item pays in a slot: its price, and 1 more if being there is a move.
fn charge(standing: Standing, prices: [Int], slot: Int) -> Int {
  prices[slot] + Int(standing is :booked(booked) and booked != slot)
}

// Empties overfull slots along chains of items, each of which can shift to the next one's slot and
// pay no more. moves.stet says what the prices mean.

import ../slotfit { Stretch }
import ./layout { Layout, Resident, charge }
import ./pool { Bid, Pool }

// One round of depth-first searches. `unvisited` holds one bid for each slot that isn't visited,
// and the first `untried[s]` residents of slot s are still to be tried. An item isn't tried again
// once it has shifted or has nowhere new to go, so a whole round takes (n + m) log m.
pub type Search { pub readonly is_visited: List<Bool>, unvisited: Pool, untried: List<Int> }

pub fn Search.new(layout: Layout) -> Search {
  slot_count = layout.room.size
  var unvisited = Pool(slot_count)
  for slot in 0..slot_count { unvisited.add(slot, bid_for(layout, slot)) }
  Search {
    is_visited: List.filled(slot_count, false),
    unvisited,
    untried: layout.residents.map(residents => Int(residents.size)),
  }
}

// Returns the slots of a chain from `start` to a slot with room. The item that leaves each is its
// last untried one. If there's no chain, every slot that `start` leads to is left visited.
pub fn Search.chain_from(edit self, layout: Layout, start: Int) -> List<Int>? {
  var chain: List<Int> = [start]
  @visit(start)
  while chain.last() is some(slot) {
    if layout.room[slot] > 0 { return chain }
    if @next_slot(layout, slot) is some(next) {
      @visit(next)
      chain.push(next)
    } else {
      chain.pop()
    }
  }

  none
}

// Shifts an item along each link of a chain, and lets later searches pass through its slots again.
pub fn Search.follow(edit self, edit layout: Layout, chain: [Int]) {
  for at in reverse 1..chain.size {
    from = chain[at - 1]
    @untried[from] -= 1
    layout.shift(from, @untried[from], chain[at])
  }

  for slot in chain {
    @is_visited[slot] = false
    @unvisited.add(slot, bid_for(layout, slot))
  }
}

fn Search.visit(edit self, slot: Int) {
  @is_visited[slot] = true
  @unvisited.remove_weakest(slot)
}

// Tries a slot's items, until one could go to a slot that isn't visited and pay no more.
fn Search.next_slot(edit self, layout: Layout, from: Int) -> Int? {
  // The ranges that have been searched in vain, for the items that are booked here and for the
  // others. Most items' ranges are inside these, and skipping them saves most of a round's time.
  var for_booked = Stretch { first: from, last: from }, for_others = copy for_booked
  while @untried[from] > 0 {
    Resident { item, standing, .. } = layout.residents[from][@untried[from] - 1]
    paid = charge(standing, layout.prices, from)
    if standing is :booked(slot) and item.earliest <= slot <= item.latest {
      if not @is_visited[slot] and layout.prices[slot] <= paid { return slot }
    }

    edit searched = if standing == :booked(from) { for_booked } else { for_others }
    if item.earliest < searched.first or searched.last < item.latest {
      if @unvisited.weakest(item.earliest, item.latest) is some(cheapest) {
        if charge(standing, layout.prices, cheapest.index) <= paid { return cheapest.index }
      }

      searched.first = min(searched.first, item.earliest)
      searched.last = max(searched.last, item.latest)
    }

    @untried[from] -= 1
  }

  none
}

// The cheapest slot comes first, and then one with room, which keeps the chains short.
fn bid_for(layout: Layout, slot: Int) -> Bid {
  Bid { value: 2 * layout.prices[slot] + Int(layout.room[slot] <= 0), index: slot }
}

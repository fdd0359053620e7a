// Empties overfull slots along chains of items, each of which can shift to the next one's slot and
// pay no more. moves.stet says what the prices mean.

import ../slotfit { Stretch }
import ./layout { Layout, Resident, charge }
import ./pool { Pool }
import ./proofs/turns { keep_same_items }
import ./tournament { Bid }

part proofs/search

// One round of depth-first searches. `unvisited` holds one bid for each slot that isn't visited,
// and the first `untried[s]` residents of slot s are still to be tried. An item isn't tried again
// once it has shifted or has nowhere new to go, so a whole round takes (n + m) log m.
pub type Search { pub readonly is_visited: List<Bool>, unvisited: Pool, untried: List<Int> }

pub fn Search.new(layout: Layout) -> Search {
  claim result.is_in_step(layout) and result.is_thorough(layout, [])

  slot_count = layout.room.size
  var unvisited = Pool(slot_count)
  for slot in 0..slot_count {
    invariant every other in 0..slot_count {
      is_filed(unvisited, layout.prices, other, other >= slot)
    }

    unvisited.add(slot, bid_for(layout, slot))
  }

  Search {
    is_visited: List.filled(slot_count, false),
    unvisited,
    untried: layout.residents.map(residents => Int(residents.size)),
  }
}

// Returns the slots of a chain from `start` to a slot with room. The item that leaves each is its
// last untried one. If there's no chain, every slot that `start` leads to is left visited.
pub fn Search.chain_from(edit self, layout: Layout, start: Int) -> List<Int>? {
  proved require @is_in_step(layout) and 0 <= start < layout.room.size and not @is_visited[start]
  claim @is_in_step(layout)
  claim if result is some(chain) {
    @is_chain(layout, chain) and chain.first() == start and layout.room[chain[chain.size - 1]] > 0
  } else {
    @is_visited[start]
      and (every slot, was_visited in old @is_visited {
        if was_visited { @is_visited[slot] }
      })
      and if (old self).is_thorough(layout, []) { @is_thorough(layout, []) }
  }

  spec was_thorough = @is_thorough(layout, [])
  var chain: List<Int> = [start]
  @visit(proof_only(layout), start)
  while chain.last() is some(slot) {
    invariant @is_in_step(layout) and @is_chain(layout, chain) and @is_visited[start]
    invariant if was_thorough { @is_thorough(layout, chain) }
    decreases 2 * @is_visited.count(is_visited => not is_visited) + chain.size

    if layout.room[slot] > 0 { return chain }
    if @next_slot(layout, slot) is some(next) {
      @visit(proof_only(layout), next)
      chain.push(next)
    } else {
      chain.pop()
    }
  }

  none
}

// Shifts an item along each link of a chain, and lets later searches pass through its slots again.
pub fn Search.follow(edit self, edit layout: Layout, chain: [Int]) {
  proved require @is_in_step(layout) and @is_chain(layout, chain) and chain.size > 0
  proved require layout.room[chain[0]] < 0 and layout.room[chain[chain.size - 1]] > 0
  claim @is_in_step(layout) and layout.terms == old layout.terms
  claim layout.prices == old layout.prices and keep_same_items(old layout.slots, layout.slots)
  claim is_shifted(old layout.room, layout.room, chain[0], chain[chain.size - 1])

  for at in 1..chain.size {
    invariant is_shifted(old layout.room, layout.room, chain[0], chain[at - 1])
    invariant every link in at..chain.size { @is_link(layout, chain[link - 1], chain[link]) }

    from = chain[at - 1]
    @untried[from] -= 1
    layout.shift(from, @untried[from], chain[at])
  }

  for at, slot in chain {
    invariant @is_in_step(layout) and every rest in at..chain.size { @is_visited[chain[rest]] }

    @is_visited[slot] = false
    @unvisited.add(slot, bid_for(layout, slot))
  }
}

fn Search.visit(edit self, layout: ProofOnly<Layout>, slot: Int) {
  proved require @is_in_step(layout) and 0 <= slot < @is_visited.size and not @is_visited[slot]
  claim @is_in_step(layout) and @untried == old @untried
  claim @is_visited == (old @is_visited).with_item_at(slot, true)

  @is_visited[slot] = true
  @unvisited.remove_weakest(slot)
}

// Tries a slot's items, until one could go to a slot that isn't visited and pay no more.
fn Search.next_slot(edit self, layout: Layout, from: Int) -> Int? {
  proved require @is_in_step(layout) and 0 <= from < layout.room.size and @is_visited[from]
  claim @is_in_step(layout) and @is_visited == old @is_visited
  claim @untried == (old @untried).with_item_at(from, @untried[from])
  claim every at in @untried[from]..(old @untried)[from] {
    layout.residents[from][at].is_held_by(@is_visited, from, layout.prices)
  }

  claim if result is some(to) {
    @is_link(layout, from, to) and not @is_visited[to]
  } else {
    @untried[from] == 0
  }

  // The ranges that have been searched in vain, for the items that are booked here and for the
  // others. Most items' ranges are inside these, and skipping them saves most of a round's time.
  var for_booked = Stretch { first: from, last: from }, for_others = copy for_booked
  while @untried[from] > 0 {
    invariant costs_at_least(@is_visited, layout.prices, from, for_booked, layout.prices[from])
    invariant costs_at_least(@is_visited, layout.prices, from, for_others, layout.prices[from] + 1)
    decreases @untried[from]

    // An item is only dropped when it has nowhere new to go, even if its range was skipped.
    invariant every at in @untried[from]..(old @untried)[from] {
      layout.residents[from][at].is_held_by(@is_visited, from, layout.prices)
    }

    Resident { item, standing, .. } = layout.residents[from][@untried[from] - 1]
    paid = charge(standing, layout.prices, from)
    if standing is :booked(slot) and item.earliest <= slot <= item.latest {
      if not @is_visited[slot] and layout.prices[slot] <= paid { return slot }
    }

    edit searched = if standing == :booked(from) { for_booked } else { for_others }
    if item.earliest < searched.first or searched.last < item.latest {
      if @cheapest(proof_only(layout), item.earliest, item.latest) is some(cheapest) {
        if charge(standing, layout.prices, cheapest) <= paid { return cheapest }
      }

      searched.first = min(searched.first, item.earliest)
      searched.last = max(searched.last, item.latest)
    }

    @untried[from] -= 1
  }

  none
}

// Returns the cheapest of the slots from `first` to `last` that aren't visited.
fn Search.cheapest(self, layout: ProofOnly<Layout>, first: Int, last: Int) -> Int? {
  proved require @is_in_step(layout) and 0 <= first <= last < @is_visited.size
  claim if result is some(found) { first <= found <= last and not @is_visited[found] }
  claim every slot in first..=last {
    @is_visited[slot] or (result is some(found) and layout.prices[found] <= layout.prices[slot])
  }

  @unvisited.weakest(first, last)?.index
}

// The cheapest slot comes first, and then one with room, which keeps the chains short.
fn bid_for(layout: Layout, slot: Int) -> Bid {
  Bid { value: 2 * layout.prices[slot] + Int(layout.room[slot] <= 0), index: slot }
}

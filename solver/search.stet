// Empties overfull slots along chains of items, each of which can shift to the next one's slot and
// pay no more. moves.stet says what the prices mean.

import ../slotfit { Stretch }
import ./layout { Layout, Resident, charge }
import ./proofs/counts { count_grows }
import ./proofs/placements { keep_same_items }
import ./routes { Routes, unranked }
import ./stretches { hull }
import ./tournament { Entrant, Tournament, better_of }

part proofs/search

// One round of depth-first searches, whose chains only go to slots of later rank. So a chain never
// stands in its own way, and a slot that's a dead end once stays one.
type Search {
  routes: read Routes,

  // The live slots, which are those that have a rank and aren't known to be dead ends.
  live: Tournament<Stop>,

  // How many of each slot's residents, from the first on, are known to have nowhere to go.
  tried: List<Int>,
}

// A slot that a chain could go to, by its price and its rank.
data Stop { price: Int, rank: Int }

// The cheapest wins, and then the latest in rank. `Search.next_slot` needs that rule for ties,
// since it only looks at the winner.
Stop is Entrant {
  fn beats(self, other: Stop) -> Bool {
    @price < other.price or (@price == other.price and @rank > other.rank)
  }
}

// Shifts chains of items out of the overfull slots, until no chain of rising ranks leads to room.
pub fn shift_chains(edit layout: Layout, routes: Routes) {
  proved require routes.is_sound(layout.room.size)
  claim has_eased(old layout, layout) and goes_forward(routes, old layout, layout)
  claim is_blocked(routes, layout)

  var search = Search(layout, routes)
  for slot in 0..layout.room.size {
    while layout.room[slot] < 0 {
      invariant search.is_in_step(layout) and search.leaves_room_live(layout)
      invariant search.routes == routes and has_eased(old layout, layout)
      invariant goes_forward(search.routes, old layout, layout)
      invariant every done in 0..slot { layout.room[done] >= 0 or not search.is_live(done) }
      decreases -layout.room[slot]

      chain = search.chain_from(layout, slot) else break
      search.follow(edit layout, chain)
    }
  }

  proof dead_ends_block(search, layout)
}

fn Search.new(layout: Layout, routes: Routes) -> Search {
  from routes
  proved require routes.is_sound(layout.room.size)
  claim result.routes == routes and result.is_in_step(layout) and result.leaves_room_live(layout)

  stops = List<Stop?>.filled_by(layout.room.size, slot => {
    if routes.has(slot) {
      Stop { price: layout.prices[slot], rank: routes.ranks[slot] }
    } else {
      none
    }
  })

  Search { routes, live: Tournament(stops), tried: List.filled(layout.room.size, 0) }
}

// Returns the slots of a chain from `start` to a slot with room. The item that leaves each is its
// first untried one. If there's no chain, `start` is left as a dead end.
fn Search.chain_from(edit self, layout: Layout, start: Int) -> List<Int>? {
  proved require @is_in_step(layout) and @leaves_room_live(layout) and 0 <= start < layout.room.size
  claim @is_in_step(layout) and @leaves_room_live(layout)
  claim @routes == old @routes and @has_revived_none(old self)
  claim if result is some(chain) {
    @is_chain(layout, chain) and chain.first() == start and layout.room[chain[chain.size - 1]] > 0
  } else {
    not @is_live(start)
  }

  var chain: List<Int> = [start]
  while chain.last() is some(slot) {
    invariant @is_in_step(layout) and @leaves_room_live(layout) and @is_chain(layout, chain)
    invariant if chain.size > 0 { chain[0] == start } else { not @is_live(start) }
    decreases (@live_count() + Int(chain.size > 0), unranked - @routes.rank(chain.last() else 0))

    spec before = self
    if layout.room[slot] > 0 { return chain }
    if @next_slot(layout, slot) is some(next) {
      chain.push(next)
    } else {
      @live.set(slot, none)
      chain.pop()
      proof dead_end_counts(before, self, slot)
    }
  }

  none
}

// Shifts an item along each link of a chain.
fn Search.follow(self, edit layout: Layout, chain: [Int]) {
  proved require @is_in_step(layout) and @is_chain(layout, chain) and chain.size > 0
  proved require layout.room[chain[0]] < 0 and layout.room[chain[chain.size - 1]] > 0
  claim @is_in_step(layout) and layout.terms == old layout.terms
  claim layout.prices == old layout.prices and keep_same_items(old layout.slots, layout.slots)
  claim goes_forward(@routes, old layout, layout)
  claim is_shifted(old layout.room, layout.room, chain[0], chain[chain.size - 1])

  for at in 1..chain.size {
    invariant @is_in_step(layout) and goes_forward(@routes, old layout, layout)
    invariant is_shifted(old layout.room, layout.room, chain[0], chain[at - 1])
    invariant every link in at..chain.size { @is_link(layout, chain[link - 1], chain[link]) }

    from = chain[at - 1]
    layout.shift(from, @tried[from], chain[at])
  }
}

// Tries a slot's items, until one could go to a live slot of later rank and pay no more. It goes
// to its booked slot, or else to the latest in rank that it can, so it shifts at most twice in a
// round.
fn Search.next_slot(edit self, layout: Layout, from: Int) -> Int? {
  proved require @is_in_step(layout) and 0 <= from < layout.room.size
  claim @is_in_step(layout) and @routes == old @routes and identical(@live, old @live)
  claim @tried == (old @tried).with_item_at(from, @tried[from])
  claim if result is some(to) {
    @is_link(layout, from, to)
  } else {
    @tried[from] == layout.residents[from].size
  }

  // The ranges that have been searched in vain, for the items that are booked here and for the
  // others. Looking only outside these saves most of a round's time.
  var for_booked = Stretch { first: from, last: from }, for_others = copy for_booked
  while @tried[from] < layout.residents[from].size {
    invariant @is_in_step(layout)
    invariant @costs_at_least(layout.prices, from, for_booked, layout.prices[from])
    invariant @costs_at_least(layout.prices, from, for_others, layout.prices[from] + 1)
    decreases layout.residents[from].size - @tried[from]

    Resident { item, standing, .. } = layout.residents[from][@tried[from]]
    paid = charge(standing, layout.prices, from)
    if standing is :booked(slot) and item.earliest <= slot <= item.latest {
      if @is_ahead(from, slot) and layout.prices[slot] <= paid { return slot }
    }

    edit searched = if standing == :booked(from) { for_booked } else { for_others }
    if item.earliest < searched.first or searched.last < item.latest {
      back = @live.best(item.earliest, searched.first - 1)
      if better_of(back, @live.best(searched.last + 1, item.latest)) is some(stop) {
        // Ties go to the latest in rank, so if this isn't ahead, no slot that's as cheap is.
        cheapest = @routes.order[stop.rank]
        is_ahead = stop.rank > @routes.ranks[from]
        if is_ahead and charge(standing, layout.prices, cheapest) <= paid { return cheapest }
      }

      searched = hull(searched, item.earliest, item.latest)
    }

    @tried[from] += 1
  }

  none
}

fn Search.is_ahead(self, from: Int, to: Int) -> Bool {
  @routes.ranks[to] > @routes.ranks[from] and @live.entrant(to) is not none
}

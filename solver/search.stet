// Empties overfull slots along chains of items, each of which can shift to the next one's slot and
// pay no more. moves.stet says what the prices mean.

import ../slotfit { Stretch }
import ./layout { Layout, Resident, charge }
import ./routes { Routes }
import ./stretches { hull }
import ./tournament { Bid, Tournament, weaker_of }

// One round of depth-first searches, whose chains only go to slots of higher rank. So a chain never
// stands in its own way, and a slot that's a dead end once stays one.
//
// `open` holds a bid for each ranked slot that isn't a dead end, with its price and its rank. The
// first `tried[s]` residents of slot s have nowhere to go.
type Search { routes: Routes, open: Tournament, tried: List<Int> }

// Shifts chains of items out of the overfull slots, until no chain of rising ranks leads to room.
pub fn shift_chains(edit layout: Layout, take routes: Routes) {
  var search = Search(layout, routes)
  for slot in 0..layout.room.size {
    while layout.room[slot] < 0 {
      chain = search.chain_from(layout, slot) else break
      search.follow(edit layout, chain)
    }
  }
}

fn Search.new(layout: Layout, take routes: Routes) -> Search {
  var bids = List<Bid?>.filled(layout.room.size, none)
  for rank, slot in routes.order { bids[slot] = Bid { value: layout.prices[slot], index: rank } }
  Search { routes, open: Tournament(bids), tried: List.filled(layout.room.size, 0) }
}

// Returns the slots of a chain from `start` to a slot with room. The item that leaves each is its
// first untried one. If there's no chain, `start` is left as a dead end.
fn Search.chain_from(edit self, layout: Layout, start: Int) -> List<Int>? {
  var chain: List<Int> = [start]
  while chain.last() is some(slot) {
    if layout.room[slot] > 0 { return chain }
    if @next_slot(layout, slot) is some(next) {
      chain.push(next)
    } else {
      @open.set(slot, none)
      chain.pop()
    }
  }

  none
}

// Shifts an item along each link of a chain.
fn Search.follow(self, edit layout: Layout, chain: [Int]) {
  for at in 1..chain.size {
    from = chain[at - 1]
    layout.shift(from, @tried[from], chain[at])
  }
}

// Tries a slot's items, until one could go to an open slot of higher rank and pay no more. It goes
// to its booked slot or else to the highest that it can, so it shifts at most twice in a round.
fn Search.next_slot(edit self, layout: Layout, from: Int) -> Int? {
  // The ranges that have been searched in vain, for the items that are booked here and for the
  // others. Looking only outside these saves most of a round's time.
  var for_booked = Stretch { first: from, last: from }, for_others = copy for_booked
  while @tried[from] < layout.residents[from].size {
    Resident { item, standing, .. } = layout.residents[from][@tried[from]]
    paid = charge(standing, layout.prices, from)
    if standing is :booked(slot) and item.earliest <= slot <= item.latest {
      if @is_ahead(from, slot) and layout.prices[slot] <= paid { return slot }
    }

    edit searched = if standing == :booked(from) { for_booked } else { for_others }
    if item.earliest < searched.first or searched.last < item.latest {
      back = @open.weakest(item.earliest, searched.first - 1)
      if weaker_of(back, @open.weakest(searched.last + 1, item.latest)) is some(bid) {
        cheapest = @routes.order[bid.index]
        is_ahead = bid.index > @routes.ranks[from]
        if is_ahead and charge(standing, layout.prices, cheapest) <= paid { return cheapest }
      }

      searched = hull(searched, item.earliest, item.latest)
    }

    @tried[from] += 1
  }

  none
}

fn Search.is_ahead(self, from: Int, to: Int) -> Bool {
  @routes.ranks[to] > @routes.ranks[from] and @open.bid(to) is not none
}

// Finds the slots that the overfull ones lead to, by chains of items that can each shift and pay no
// more. moves.stet says what the prices mean.

import ../slotfit { Stretch }
import ./layout { Layout, Resident }
import ./stretches { hull }
import ./tournament { Bid, Tournament }

// `order` lists the slots that were reached, those with the shortest chains first. `ranks` has each
// slot's position in it, or the number of slots if it wasn't reached.
pub data Routes { order: List<Int>, ranks: List<Int> }

// A breadth-first search, which carries on from where it was when prices rise, as Dijkstra's does.
//
// `unreached` holds a bid at the price of each slot that has no rank, and the first `scanned` of
// the others have been scanned. `highest` is the price of the overfull slots. Slot s was reached
// when that was `joined[s]`, and its own price has kept pace since then. The slots in `waiting[p]`
// may lead somewhere new when it gets to p.
type Survey {
  routes: Routes,
  unreached: Tournament,
  scanned: Int,
  has_room: Bool,
  highest: Int,
  joined: List<Int>,
  waiting: List<List<Int>>,
}

// Raises prices as little as it takes for some route to lead to room, and returns the routes.
// `highest` is the price of the overfull slots.
pub fn find_routes(edit layout: Layout, edit highest: Int) -> Routes {
  var survey = Survey(layout, highest)
  for slot, room in layout.room {
    if room < 0 { survey.reach(slot) }
  }

  // Until a route leads to room, the slots that were reached are too much in demand.
  survey.spread(layout)
  while not survey.has_room and survey.highest < layout.room.size {
    survey.raise(layout)
    survey.spread(layout)
  }

  highest = survey.highest
  layout.raise_prices(List.filled_by(layout.room.size, slot => survey.rise(slot)))
  survey.routes
}

fn Routes.has(self, slot: Int) -> Bool { @ranks[slot] < @ranks.size }

fn Survey.new(layout: Layout, highest: Int) -> Survey {
  slot_count = layout.room.size
  bids = List<Bid?>.filled_by(slot_count, slot => Bid { value: layout.prices[slot], index: slot })
  Survey {
    routes: Routes { order: [], ranks: List.filled(slot_count, Int(slot_count)) },
    unreached: Tournament(bids),
    scanned: 0,
    has_room: false,
    highest,
    joined: List.filled(slot_count, highest),
    waiting: List.filled(slot_count + 2, List<Int>()),
  }
}

// How far a slot's price has risen in this survey.
fn Survey.rise(self, slot: Int) -> Int {
  if @routes.has(slot) { @highest - @joined[slot] } else { 0 }
}

// Scans the slots that have been reached, and those that they lead to.
fn Survey.spread(edit self, layout: Layout) {
  while @scanned < @routes.order.size {
    slot = @routes.order[@scanned]
    if layout.room[slot] > 0 { @has_room = true }
    @scan(layout, slot)
    @scanned += 1
  }
}

// Adds 1 to the prices of the slots that have been reached, and scans those that were waiting for
// it.
fn Survey.raise(edit self, layout: Layout) {
  @highest += 1
  for slot in replace(edit @waiting[@highest], []) { @scan(layout, slot) }
}

fn Survey.reach(edit self, slot: Int) {
  @routes.ranks[slot] = @routes.order.size
  @routes.order.push(slot)
  @unreached.set(slot, none)
  @joined[slot] = @highest
}

// Reaches every slot that an item in `from` could shift to, and waits for the next.
fn Survey.scan(edit self, layout: Layout, from: Int) {
  price = layout.prices[from] + @rise(from)
  var due = layout.room.size + 1

  // Every range here covers `from`, so together they make one stretch for the items that are booked
  // here, and one for the others.
  var for_booked = Stretch { first: from, last: from }, for_others = copy for_booked
  for resident in layout.residents[from] {
    Resident { item, standing, .. } = resident
    if standing == :booked(from) {
      for_booked = hull(for_booked, item.earliest, item.latest)
    } else {
      for_others = hull(for_others, item.earliest, item.latest)
      if standing is :booked(slot) and item.earliest <= slot <= item.latest {
        if not @routes.has(slot) {
          @reach_up_to(Stretch { first: slot, last: slot }, price + 1, edit due)
        }
      }
    }
  }

  @reach_up_to(for_others, price, edit due)
  @reach_up_to(for_booked, price - 1, edit due)
  @waiting[due].push(from)
}

// Reaches the slots of a stretch that cost no more than a price. If it leaves any, it brings `due`
// down to what `highest` will be when that price has caught up with the cheapest.
fn Survey.reach_up_to(edit self, stretch: Stretch, price: Int, edit due: Int) {
  while @unreached.weakest(stretch.first, stretch.last) is some(bid) {
    if bid.value > price {
      due = min(due, @highest + bid.value - price)
      return
    }

    @reach(bid.index)
  }
}

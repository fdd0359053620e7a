// Finds the slots that the overfull ones lead to, by chains of items that can each shift and pay no
// more. moves.stet says what the prices mean.

import ../slotfit { Stretch }
import ./layout { Layout, Resident }
import ./stretches { hull }
import ./tournament { Bid, Tournament }

// `order` lists the slots that were reached, those with the shortest chains first. `ranks` has each
// slot's position in it, or the number of slots if it wasn't reached.
pub data Routes { order: List<Int>, ranks: List<Int> }

// A breadth-first search. `unreached` holds a bid at the price of each slot that has no rank.
type Survey { routes: Routes, unreached: Tournament }

pub fn find_routes(layout: Layout) -> Routes {
  var survey = Survey(layout)
  for slot, room in layout.room {
    if room < 0 { survey.reach(slot) }
  }

  var rank = 0
  while rank < survey.routes.order.size {
    survey.scan(layout, survey.routes.order[rank])
    rank += 1
  }

  survey.routes
}

pub fn Routes.has(self, slot: Int) -> Bool { @ranks[slot] < @ranks.size }

fn Survey.new(layout: Layout) -> Survey {
  slot_count = layout.room.size
  bids = List<Bid?>.filled_by(slot_count, slot => Bid { value: layout.prices[slot], index: slot })
  Survey {
    routes: Routes { order: [], ranks: List.filled(slot_count, Int(slot_count)) },
    unreached: Tournament(bids),
  }
}

fn Survey.reach(edit self, slot: Int) {
  @routes.ranks[slot] = @routes.order.size
  @routes.order.push(slot)
  @unreached.set(slot, none)
}

// Reaches every slot that an item in `from` could shift to.
fn Survey.scan(edit self, layout: Layout, from: Int) {
  price = layout.prices[from]

  // Every range here covers `from`, so together they make one stretch for the items that are booked
  // here, and one for the others.
  var for_booked = Stretch { first: from, last: from }, for_others = copy for_booked
  for resident in layout.residents[from] {
    Resident { item, standing, .. } = resident
    if standing == :booked(from) {
      for_booked = hull(for_booked, item.earliest, item.latest)
    } else {
      for_others = hull(for_others, item.earliest, item.latest)
      if standing is :booked(slot) and item.earliest <= slot <= item.latest {
        if not @routes.has(slot) and layout.prices[slot] <= price + 1 { @reach(slot) }
      }
    }
  }

  @reach_up_to(for_others, price)
  @reach_up_to(for_booked, price - 1)
}

// Reaches the slots of a stretch that cost no more than a price.
fn Survey.reach_up_to(edit self, stretch: Stretch, price: Int) {
  while @unreached.weakest(stretch.first, stretch.last) is some(bid) and bid.value <= price {
    @reach(bid.index)
  }
}

// Finds the slots that the overfull ones lead to, by chains of items that can each shift and pay no
// more. moves.stet says what the prices mean.

import ../slotfit { Stretch }
import ./layout { Layout, Resident, move_fee }
import ./proofs/hops {
  are_breadth_first, are_shortest, leads_to, scan_is_breadth_first, start_is_breadth_first,
}
import ./stretches { hull, is_in }
import ./tournament { Entrant, Tournament }

part proofs/routes

// The rank of a slot that hasn't been reached, which comes after every real one.
pub const unranked = Int.max_value()

// A survey tells time by its top price, which never gets this high. So this stands for "never".
const at_no_price = Int.max_value()

// `order` lists the slots that were reached, those with the shortest chains first. `ranks` has each
// slot's position in it, or else `unranked`.
pub data Routes { order: List<Int>, ranks: List<Int> }

// A slot that has yet to be reached, and what it costs.
data Offer { price: Int, slot: Int }

// The cheapest is reached first, and then the latest slot. That sets their ranks, so another rule
// for ties would change which bookings move.
Offer is Entrant {
  fn beats(self, other: Offer) -> Bool {
    @price < other.price or (@price == other.price and @slot > other.slot)
  }
}

// A breadth-first search from the overfull slots. When it runs out of slots without meeting room,
// those that it has reached all rise in price together, and it carries on from where it was, as
// Dijkstra's does. The layout keeps its old prices until the survey is over.
type Survey {
  // The slots that have been reached so far.
  routes: Routes,

  // The other slots, at the layout's prices.
  unreached: Tournament<Offer>,

  // How many slots, from the start of `routes.order`, have had their items looked at.
  scanned: Int,

  // Whether any of those has room.
  has_room: Bool,

  // What the overfull slots cost by now. No slot costs more.
  top_price: Int,

  // What the top price was when each slot was reached, or else `at_no_price`. A slot that has been
  // reached has risen along with it since.
  joined: List<Int>,

  // The slots in `waiting[p]` may lead somewhere new once the top price is p, and are then scanned
  // again.
  waiting: List<List<Int>>,

  // Tells the claims which of those lists each slot is in.
  dues: ProofOnly<List<Int>>,
}

// Raises prices as little as it takes for some route to lead to room, and returns the routes.
// `top_price` is the price of the overfull slots.
pub fn raise_prices_and_route(edit layout: Layout, edit top_price: Int) -> Routes {
  proved require 0 <= top_price < layout.room.size and is_top_price(layout, top_price)
  claim layout.terms == old layout.terms
    and layout.slots == old layout.slots
    and layout.room == old layout.room
  claim old top_price <= top_price <= layout.room.size and is_top_price(layout, top_price)
  claim result.is_sound(layout.room.size)
  claim if top_price == old top_price {
    identical(layout, old layout) and are_shortest(result, layout)
  }

  var survey = Survey(layout, top_price)
  survey.spread(layout)

  // Until a route leads to room, the slots that were reached are too much in demand.
  while not survey.has_room and survey.top_price < layout.room.size {
    invariant survey.is_in_step(layout)
      and survey.is_thorough(layout)
      and survey.scanned == survey.routes.order.size
    invariant top_price <= survey.top_price
    invariant every slot, room in layout.room { room >= 0 or survey.joined[slot] == top_price }
    decreases layout.room.size - survey.top_price

    // The routes are only known to be the shortest if no price has had to rise.
    invariant survey.top_price > top_price or survey.is_breadth_first(layout)

    survey.raise(layout)
    survey.spread(layout)
  }

  if survey.top_price > top_price {
    top_price = survey.top_price
    rises = survey.joined.map(joined => if joined == at_no_price { 0 } else { top_price - joined })
    layout.raise_prices(rises)
  }

  survey.routes
}

pub fn Routes.has(self, slot: Int) -> Bool { @ranks[slot] != unranked }

// Starts from the overfull slots.
fn Survey.new(layout: Layout, top_price: Int) -> Survey {
  proved require 0 <= top_price <= layout.room.size and is_top_price(layout, top_price)
  claim result.is_in_step(layout)
    and result.top_price == top_price
    and result.scanned == 0
    and not result.has_room
  claim result.is_breadth_first(layout)
  claim every slot, room in layout.room {
    result.is_reached(slot) == (room < 0)
      and result.joined[slot] == (if room < 0 { top_price } else { at_no_price })
  }

  slot_count = layout.room.size
  offers = List<Offer?>.filled_by(slot_count, slot => Offer { price: layout.prices[slot], slot })
  var survey = Survey {
    routes: Routes { order: [], ranks: List.filled(slot_count, unranked) },
    unreached: Tournament(offers),
    scanned: 0,
    has_room: false,
    top_price,
    joined: List.filled(slot_count, at_no_price),
    waiting: List.filled(slot_count + 1, List<Int>()),
    dues: proof_only(List.filled(slot_count, 0)),
  }

  for slot, room in layout.room {
    invariant every other, left in layout.room {
      survey.is_reached(other) == (other < slot and left < 0)
    }

    if room < 0 { survey.reach(proof_only(layout), slot) }
  }

  proof start_is_breadth_first(survey.routes, layout)
  survey
}

// Scans the slots that have been reached, and those that they lead to.
fn Survey.spread(edit self, layout: Layout) {
  proved require @is_in_step(layout) and @is_thorough(layout)
  claim @is_in_step(layout) and @is_thorough(layout) and @scanned == @routes.order.size
  claim @top_price == old @top_price and @keeps_joined(old self)
  claim if (old self).is_breadth_first(layout) { @is_breadth_first(layout) }

  while @scanned < @routes.order.size {
    invariant @is_in_step(layout) and @is_thorough(layout)
    decreases layout.room.size - @scanned

    // Until prices rise, each slot is reached by one of its shortest chains.
    invariant if (old self).is_breadth_first(layout) { @is_breadth_first(layout) }

    spec before = self
    slot = @routes.order[@scanned]
    @scan(layout, slot)
    proof scan_is_breadth_first(before.routes, @routes, layout, @scanned)
    @scanned += 1
    if layout.room[slot] > 0 { @has_room = true }
  }
}

// Adds 1 to the prices of the slots that have been reached, and scans those that were waiting for
// it.
fn Survey.raise(edit self, layout: Layout) {
  proved require @is_in_step(layout) and @is_thorough(layout) and @scanned == @routes.order.size
  proved require not @has_room and @top_price < layout.room.size
  claim @is_in_step(layout) and @is_thorough(layout)
  claim @top_price == old @top_price + 1 and @keeps_joined(old self)

  @top_price += 1
  woken = replace(edit @waiting[@top_price], [])
  spec raised = self
  for at, slot in woken {
    invariant @is_in_step(layout) and @extends(raised)
    invariant every other, due in @dues {
      not raised.is_reached(other) or due > @top_price or woken[at..].has(other)
    }

    @scan(layout, slot)
  }
}

fn Survey.reach(edit self, layout: ProofOnly<Layout>, slot: Int) {
  proved require @is_in_step(layout) and 0 <= slot < @joined.size and not @is_reached(slot)
  claim @is_in_step(layout) and @extends(old self) and @dues == old @dues
  claim @routes.order.size == old @routes.order.size + 1
  claim every other in 0..@joined.size { @is_new(old self, other) == (other == slot) }

  @routes.ranks[slot] = @routes.order.size
  @routes.order.push(slot)
  @unreached.set(slot, none)
  @joined[slot] = @top_price
}

// Reaches every slot that an item in `from` could shift to and pay no more. Then `from` waits for
// the first rise in price that could bring another within reach.
fn Survey.scan(edit self, layout: Layout, from: Int) {
  proved require @is_in_step(layout) and @is_reached(from)
  claim @is_in_step(layout) and @extends(old self)
  claim @dues == (old @dues).with_item_at(from, @dues[from]) and @dues[from] > @top_price
  claim if @joined[from] == @top_price {
    every slot in 0..@joined.size { not @is_new(old self, slot) or leads_to(layout, from, slot) }
  }

  price = layout.prices[from] + @top_price - @joined[from]
  var due: Int = at_no_price

  // Every range here covers `from`, so together they make one stretch for the items that are booked
  // here, and one for the others.
  var for_booked = Stretch { first: from, last: from }, for_others = copy for_booked
  for at, resident in layout.residents[from] {
    invariant @is_in_step(layout) and @extends(old self) and @dues == old @dues
    invariant @top_price < due
    invariant is_hull(for_booked, layout, from, at, true)
      and is_hull(for_others, layout, from, at, false)
    invariant every other in layout.residents[from][..at] {
      if other.standing is :booked(slot) and other.item.earliest <= slot <= other.item.latest {
        @is_reached(slot) or layout.prices[slot] >= price + 1 + due - @top_price
      }
    }

    invariant if @joined[from] == @top_price {
      every slot in 0..@joined.size { not @is_new(old self, slot) or leads_to(layout, from, slot) }
    }

    Resident { item, standing, .. } = resident
    if standing == :booked(from) {
      for_booked = hull(for_booked, item.earliest, item.latest)
    } else {
      for_others = hull(for_others, item.earliest, item.latest)
      if standing is :booked(slot)
          and item.earliest <= slot <= item.latest
          and not @routes.has(slot) {
        // Going back to its booked slot would save the item its fee, so that slot may cost more.
        home = Stretch { first: slot, last: slot }
        @reach_up_to(proof_only(layout), home, price + move_fee, edit due)
      }
    }
  }

  // Any other shift of an item that isn't booked here leaves its fee as it is, if it pays one.
  @reach_up_to(proof_only(layout), for_others, price, edit due)

  // One that's booked here would start to pay the fee, so it needs a slot that's that much cheaper.
  @reach_up_to(proof_only(layout), for_booked, price - move_fee, edit due)
  prove is_content(layout, @joined, from, due)

  // The top price can't pass the number of slots, so a longer wait would never end.
  if due <= layout.room.size { @waiting[due].push(from) }
  @dues = proof_only(@dues.with_item_at(from, due))
}

// Reaches the slots of a stretch that cost no more than a price. If it leaves any, it brings `due`
// down to what the top price will be when that price has caught up with the cheapest.
fn Survey.reach_up_to(
  edit self,
  layout: ProofOnly<Layout>,
  stretch: Stretch,
  price: Int,
  edit due: Int,
) {
  proved require @is_in_step(layout) and 0 <= stretch.first <= stretch.last < @joined.size
  proved require -1 <= price <= @top_price + 1 and @top_price < due
  claim @is_in_step(layout)
    and @extends(old self)
    and @dues == old @dues
    and @top_price < due <= old due
  claim every slot, cost in layout.prices {
    if is_in(slot, stretch) {
      if @is_reached(slot) {
        (old self).is_reached(slot) or cost <= price
      } else {
        cost >= price + due - @top_price
      }
    } else {
      not @is_new(old self, slot)
    }
  }

  while @unreached.best(stretch.first, stretch.last) is some(cheapest) {
    invariant every slot, cost in layout.prices {
      if @is_new(old self, slot) { is_in(slot, stretch) and cost <= price }
    }

    decreases @joined.size - @routes.order.size

    if cheapest.price > price {
      due = min(due, @top_price + cheapest.price - price)
      return
    }

    @reach(layout, cheapest.slot)
  }
}

// Builds large replans, and times them, for the scripts in the folder above.

import random
import slotfit { Item, Plan, Preference, Standing }

// The slowest request takes under 2 s in a script's build. This leaves room for a slow or busy
// machine.
const time_limit = 10s

pub data Request { items: List<Item>, standings: List<Standing>, capacities: List<Int> }

pub fn Request.new(take capacities: List<Int>) -> Request {
  Request { items: [], standings: [], capacities }
}

// Lists some more items, which are all alike.
pub fn Request.add(
  edit self,
  count: Size,
  earliest: Int,
  latest: Int,
  standing: Standing,
  value: Int = 1,
) {
  @items.grow_by(count, Item { earliest, latest, value })
  @standings.grow_by(count, standing)
}

// Lists the items in another order, by a key for each one's position.
pub fn Request.listed_by(self, key: fn(Int) -> Int) -> Request {
  order = List.filled_by(@items.size, index => Int(index)).sorted_by(index => key(index))
  Request {
    items: order.map(index => @items[index]),
    standings: order.map(index => @standings[index]),
    capacities: @capacities,
  }
}

pub fn Request.reversed(self) -> Request { @listed_by(index => -index) }

pub fn Request.shuffled(self, seed: u32) -> Request {
  var keys = List.filled_by(@items.size, index => Int(index)), rng = random.new(seed)
  rng.shuffle(edit keys)
  @listed_by(index => keys[index])
}

// Replans a request, and panics if that's too slow or breaks a range or a capacity.
pub fn timed_plan(name: Str, request: Request, prefer: Preference) -> Plan {
  start = Clock.monotonic()
  plan = slotfit.replan(request.items, request.standings, request.capacities, prefer)
  elapsed = Clock.monotonic() - start
  Console.print("{name}, {prefer.name}: {plan.moves.size} moves in {elapsed.ms()} ms")
  if elapsed > time_limit { panic("the replan took too long") }

  var room = copy request.capacities
  for index, item in request.items {
    slot = plan.outcomes[index].slot() else continue
    room[slot] -= 1
    if slot < item.earliest or slot > item.latest { panic("an item is outside its range") }
    if room[slot] < 0 { panic("a slot is over its capacity") }
  }

  plan
}

// Builds large replans, and times and checks them, for the scripts in the folder above.

import random
import slotfit { Item, Move, Plan, Preference, Standing }

// The slowest scenario takes under 2 s in a script's build. This leaves room for a slow or busy
// machine.
const time_limit = 10s

// All that a replan is given, apart from the preference.
pub data Scenario { items: List<Item>, standings: List<Standing>, capacities: List<Int> }

pub fn Scenario.new(take capacities: List<Int>) -> Scenario {
  Scenario { items: [], standings: [], capacities }
}

// Lists some more items, which are all alike.
pub fn Scenario.add(
  edit self,
  count: Size,
  earliest: Int,
  latest: Int,
  standing: Standing,
  value: Int = 1,
) {
  @items.grow_by(count, Item { earliest, latest, value })
  @standings.grow_by(count, standing)
}

// Lists the items in another order, by a key for each one's position.
pub fn Scenario.listed_by(self, key: fn(Int) -> Int) -> Scenario {
  order = List.filled_by(@items.size, index => Int(index)).sorted_by(index => key(index))
  Scenario {
    items: order.map(index => @items[index]),
    standings: order.map(index => @standings[index]),
    capacities: @capacities,
  }
}

pub fn Scenario.reversed(self) -> Scenario { @listed_by(index => -index) }

pub fn Scenario.shuffled(self, seed: u32) -> Scenario {
  var keys = List.filled_by(@items.size, index => Int(index)), rng = random.new(seed)
  rng.shuffle(edit keys)
  @listed_by(index => keys[index])
}

// Panics unless some number that was read from a plan is as it should be. `what` says which.
pub fn check_number(what: Str, found: Int, expected: Int) {
  if found != expected { panic("{what}: expected {expected}, but found {found}") }
}

pub fn check_all_placed(plan: Plan) {
  check_number("items refused", plan.outcomes.count(outcome => outcome is :refused(_)), 0)
}

// Panics unless a plan has just so many moves, and each of them passes a test.
pub fn check_moves(plan: Plan, count: Int, is_right: fn(Move) -> Bool) {
  check_number("moves", plan.moves.size, count)
  if plan.moves.first_where(move => not is_right(move)) is some(move) {
    panic("item {move.item} shouldn't move from slot {move.from} to {move.to}")
  }
}

// Replans a scenario, and panics if that's too slow or breaks a range or a capacity.
pub fn timed_plan(name: Str, scenario: Scenario, prefer: Preference) -> Plan {
  start = Clock.monotonic()
  plan = slotfit.replan(scenario.items, scenario.standings, scenario.capacities, prefer)
  elapsed = Clock.monotonic() - start
  Console.print("{name}, {prefer.name}: {plan.moves.size} moves in {elapsed.ms()} ms")
  if elapsed > time_limit { panic("the replan took too long") }

  var room = copy scenario.capacities
  for index, item in scenario.items {
    slot = plan.outcomes[index].slot() else continue
    room[slot] -= 1
    if slot < item.earliest or slot > item.latest { panic("an item is outside its range") }
    if room[slot] < 0 { panic("a slot is over its capacity") }
  }

  plan
}

// Checks README.md's promise that 365 slots with 100,000 bookings and 2,000 new orders take a few
// seconds at most, on the shapes that were slowest among thousands of generated ones.

import random
import slotfit { Item, Plan, Preference, Standing }

const days = 365
const booking_count = 100_000
const order_count = 2_000

// The slowest year takes about 2 s in a script's build. This leaves room for a slow or busy
// machine.
const time_limit = 10s

data Year { items: List<Item>, standings: List<Standing>, capacities: List<Int> }

// A range runs up to `back` days before its booking and `ahead` days after. `changed_percent` of
// the customers have since asked for a range somewhere else.
table Ranges | back: Int | ahead: Int | changed_percent: Int {
  next_day   | 0         | 1          | 0
  fortnight  | 7         | 7          | 0
  any_day    | 365       | 365        | 0
  long_back  | 100       | 8          | 0
  long_ahead | 3         | 365        | 0
  changed    | 100       | 1          | 50
}

// Where the capacity that isn't booked is.
type Spare = first_day | every_day | last_day

// The new orders all need the days at one end of the year, and a week closes near that end.
fn crowded_year(ranges: Ranges, spare: Spare) -> Year {
  var rng = random.new(1), capacities = List.filled(days, 0), booked = List<(Item, Int)>()
  for count in 0..booking_count {
    day = count % days
    capacities[day] += 1
    wanted = if rng.below(100) < ranges.changed_percent { rng.below(days) } else { day }
    earliest = max(wanted - rng.below(ranges.back + 1), 0)
    latest = min(wanted + rng.below(ranges.ahead + 1), days - 1)
    booked.push((Item { earliest, latest, value: rng.below(1_000) }, day))
  }

  // This is the worst order for the search, which tries a slot's items from the last to the first.
  booked.sort_by(((item, _)) => item.earliest - item.latest)
  var items = booked.map(((item, _)) => item)
  var standings = booked.map(((_, day)) => Standing.booked(day))

  busy_from = if spare == :last_day { 0 } else { days - 21 }
  for day in busy_from + 7..busy_from + 14 { capacities[day] = 0 }
  for _ in 0..order_count {
    day = busy_from + rng.below(21)
    items.push(Item { earliest: day, latest: day, value: rng.below(1_000) })
    standings.push(:open)
  }

  for count in 0..2 * order_count {
    day = match spare {
      :first_day => 0
      :every_day => count % busy_from
      :last_day => days - 1
    }

    capacities[day] += 1
  }

  Year { items, standings, capacities }
}

// Each even day is fully booked, and gets 10 new orders that can't go anywhere else.
fn alternating_year() -> Year {
  var year = Year { items: [], standings: [], capacities: List.filled(days, 300) }
  for day in 0..days - 1 {
    count = if day % 2 == 0 { 300 } else { 280 }
    year.items += List.filled(count, Item { earliest: day, latest: day + 1, value: 10 })
    year.standings += List.filled(count, Standing.booked(day))
    if day % 2 == 0 {
      year.items += List.filled(10, Item { earliest: day, latest: day, value: 1 })
      year.standings += List.filled(10, Standing.open)
    }
  }

  year
}

// Any day suits each booking, and the days from 100 to 106 close.
fn closed_week_year() -> Year {
  Year {
    items: List.filled(274 * days, Item { earliest: 0, latest: days - 1, value: 10 }),
    standings: List.filled_by(274 * days, at => Standing.booked(at / 274)),
    capacities: List.filled_by(days, day => if 100 <= day <= 106 { 0 } else { 300 }),
  }
}

// Every booking is in the last day, which closes, and only the first has room. Each day between is
// needed by a new order, which only shows by following the whole chain of them.
fn blocked_year() -> Year {
  var year = Year {
    items: List.filled(booking_count, Item { earliest: 0, latest: days - 1, value: 10 }),
    standings: List.filled(booking_count, Standing.booked(days - 1)),
    capacities: [booking_count] + List.filled(days - 2, 1) + [0],
  }

  for day in 1..days - 1 {
    year.items.push(Item { earliest: max(day - 1, 1), latest: day, value: 1 })
    year.standings.push(:open)
  }

  year
}

// Replans a year, and panics if that's too slow or breaks a range or a capacity.
fn timed_plan(name: Str, year: Year, prefer: Preference) -> Plan {
  start = Clock.monotonic()
  plan = slotfit.replan(year.items, year.standings, year.capacities, prefer)
  elapsed = Clock.monotonic() - start
  Console.print("{name}, {prefer.name}: {plan.moves.size} moves in {elapsed.ms()} ms")
  if elapsed > time_limit { panic("the replan took too long") }

  var room = copy year.capacities
  for index, item in year.items {
    slot = plan.outcomes[index].slot() else continue
    room[slot] -= 1
    if slot < item.earliest or slot > item.latest { panic("an item is outside its range") }
    if room[slot] < 0 { panic("a slot is over its capacity") }
  }

  plan
}

fn main() {
  for prefer in Preference.all {
    plan = timed_plan("alternating days", alternating_year(), prefer)
    placed = plan.outcomes.count(outcome => outcome is :placed(_))
    are_short = plan.moves.all(move => move.from % 2 == 0 and move.to == move.from + 1)
    if placed != 107_380 or plan.moves.size != 1_820 or not are_short { panic("the plan is wrong") }
  }

  for (prefer, distance) in [(Preference.early, 41_608), (Preference.late, 41_788)] {
    plan = timed_plan("a closed week", closed_week_year(), prefer)
    targets = plan.moves.map(move => move.to)
    is_right = plan.outcomes.all(outcome => outcome is :placed(_))
      and plan.moves.size == 1_918
      and targets.min() == 66
      and targets.max() == 146
      and plan.moves.sum(move => (move.to - move.from).abs()) == distance
    if not is_right { panic("the plan is wrong") }
  }

  blocked = timed_plan("blocked days", blocked_year(), :early)
  if blocked.moves.count(move => move.to == 0) != booking_count { panic("the plan is wrong") }

  for ranges in Ranges.all {
    for spare in Spare.all {
      _ = timed_plan("{ranges.name}, spare on {spare.name}", crowded_year(ranges, spare), :early)
    }
  }
}

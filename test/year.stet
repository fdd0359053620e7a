// Checks README.md's promise that 365 slots with 100,000 bookings and 2,000 new orders take a few
// seconds at most, on the shapes that were slowest among thousands of generated ones.

import random
import slotfit { Item, Preference, Standing }
import ./support/timed { Request, timed_plan }

const days = 365
const booking_count = 100_000
const order_count = 2_000
const closed_day_pairs = 5_016

// A range runs up to `back` days before its booking and `ahead` days after. `changed_percent` of
// the customers have since asked for a range somewhere else.
table Ranges | back: Int | ahead: Int | changed_percent: Int {
  next_day   | 0         | 1          | 0
  fortnight  | 7         | 7          | 0
  any_day    | 365       | 365        | 0
  long_back  | 100       | 8          | 0
  long_ahead | 3         | 365        | 0
  changed    | 100       | 1          | 50
}

// Where the capacity that isn't booked is.
type Spare = first_day | every_day | last_day

// The new orders all need the days at one end of the year, and a week closes near that end.
fn crowded_year(ranges: Ranges, spare: Spare) -> Request {
  var rng = random.new(1), capacities = List.filled(days, 0), booked = List<(Item, Int)>()
  for count in 0..booking_count {
    day = count % days
    capacities[day] += 1
    wanted = if rng.below(100) < ranges.changed_percent { rng.below(days) } else { day }
    earliest = max(wanted - rng.below(ranges.back + 1), 0)
    latest = min(wanted + rng.below(ranges.ahead + 1), days - 1)
    booked.push((Item { earliest, latest, value: rng.below(1_000) }, day))
  }

  // This is the worst order for the search, which tries a slot's items from the last to the first.
  booked.sort_by(((item, _)) => item.earliest - item.latest)
  var items = booked.map(((item, _)) => item)
  var standings = booked.map(((_, day)) => Standing.booked(day))

  busy_from = if spare == :last_day { 0 } else { days - 21 }
  for day in busy_from + 7..busy_from + 14 { capacities[day] = 0 }
  for _ in 0..order_count {
    day = busy_from + rng.below(21)
    items.push(Item { earliest: day, latest: day, value: rng.below(1_000) })
    standings.push(:open)
  }

  for count in 0..2 * order_count {
    day = match spare {
      :first_day => 0
      :every_day => count % busy_from
      :last_day => days - 1
    }

    capacities[day] += 1
  }

  Request { items, standings, capacities }
}

// Each even day is fully booked, and gets 10 new orders that can't go anywhere else.
fn alternating_year() -> Request {
  var year = Request { items: [], standings: [], capacities: List.filled(days, 300) }
  for day in 0..days - 1 {
    count = if day % 2 == 0 { 300 } else { 280 }
    year.items += List.filled(count, Item { earliest: day, latest: day + 1, value: 10 })
    year.standings += List.filled(count, Standing.booked(day))
    if day % 2 == 0 {
      year.items += List.filled(10, Item { earliest: day, latest: day, value: 1 })
      year.standings += List.filled(10, Standing.open)
    }
  }

  year
}

// Any day suits each booking, and the days from 100 to 106 close.
fn closed_week_year() -> Request {
  Request {
    items: List.filled(274 * days, Item { earliest: 0, latest: days - 1, value: 10 }),
    standings: List.filled_by(274 * days, at => Standing.booked(at / 274)),
    capacities: List.filled_by(days, day => if 100 <= day <= 106 { 0 } else { 300 }),
  }
}

// Every booking is in the last day, which closes, and only the first has room. Each day between is
// needed by a new order, which only shows by following the whole chain of them.
fn blocked_year() -> Request {
  var year = Request {
    items: List.filled(booking_count, Item { earliest: 0, latest: days - 1, value: 10 }),
    standings: List.filled(booking_count, Standing.booked(days - 1)),
    capacities: [booking_count] + List.filled(days - 2, 1) + [0],
  }

  for day in 1..days - 1 {
    year.items.push(Item { earliest: max(day - 1, 1), latest: day, value: 1 })
    year.standings.push(:open)
  }

  year
}

// The same from the other end, but the chain's last order could go back to its start, so the board
// never guesses where a search will end.
fn looped_year() -> Request {
  var year = Request([0] + List.filled(days - 2, 1) + [booking_count])
  year.add(booking_count, 2, days - 1, :booked(0))
  year.add(1, 1, days - 2, :open)
  for day in 1..days - 2 { year.add(1, day, day + 1, :open) }
  year
}

// Slot 5 closes. Half of its bookings start a chain back to slot 0, and the rest start one that
// goes forward and then turns back. The later days have no room, but are within that chain's reach.
fn closed_day_year(pair: [Item]) -> Request {
  h = closed_day_pairs
  var year = Request([2 * h + 1_999, 2 * h + 2, h, h + 1, h, 0, h, h, h] + List.filled(356, 140))
  year.add(2 * h, 0, 1, :booked(1))
  for day in [2, 3, 4] { year.add(h, day - 1, day, :booked(day)) }
  for day in [6, 7] { year.add(h, day, day + 1, :booked(day)) }
  year.add(h, 1, days - 1, :booked(8))
  for _ in 0..h {
    for item in pair { year.add(1, item.earliest, item.latest, :booked(5)) }
  }

  for day in 9..days {
    for reach in reverse 1..=140 {
      year.add(1, max(day - reach, 9), min(day + reach, days - 1), :booked(day))
    }
  }

  year.add(1, 3, 7, :open)
  year.add(1_999, 0, 0, :open)
  year
}

fn check_closed_day(name: Str, year: Request, prefer: Preference) {
  plan = timed_plan(name, year, prefer)
  are_moves_right = plan.moves.all(move => match move.from {
    1..=4 => move.to == move.from - 1
    5 => move.to == 4 or move.to == 6
    6 | 7 => move.to == move.from + 1
    else => move.from == 8 and move.to == 1
  })

  order = year.items.find(Item { earliest: 3, latest: 7, value: 1 }) else panic("it isn't listed")
  is_right = are_moves_right
    and plan.moves.size == 50_158
    and plan.moves.count(move => move.from == 1) == 2 * closed_day_pairs - 2
    and plan.outcomes.count(outcome => outcome is :placed(_)) == 102_000
    and plan.outcomes[order] == :placed(3)
  if not is_right { panic("the plan is wrong") }
}

fn main() {
  for prefer in Preference.all {
    plan = timed_plan("alternating days", alternating_year(), prefer)
    placed = plan.outcomes.count(outcome => outcome is :placed(_))
    are_short = plan.moves.all(move => move.from % 2 == 0 and move.to == move.from + 1)
    if placed != 107_380 or plan.moves.size != 1_820 or not are_short { panic("the plan is wrong") }
  }

  for (prefer, distance) in [(Preference.early, 41_608), (Preference.late, 41_788)] {
    plan = timed_plan("a closed week", closed_week_year(), prefer)
    targets = plan.moves.map(move => move.to)
    is_right = plan.outcomes.all(outcome => outcome is :placed(_))
      and plan.moves.size == 1_918
      and targets.min() == 66
      and targets.max() == 146
      and plan.moves.sum(move => (move.to - move.from).abs()) == distance
    if not is_right { panic("the plan is wrong") }
  }

  blocked = timed_plan("blocked days", blocked_year(), :early)
  if blocked.moves.count(move => move.to == 0) != booking_count { panic("the plan is wrong") }

  looped = timed_plan("a loop of blocked days", looped_year(), :early)
  if looped.moves.count(move => move.to == days - 1) != booking_count { panic("the plan is wrong") }

  back = Item { earliest: 4, latest: 5, value: 1 }
  ahead = Item { earliest: 5, latest: 6, value: 1 }
  for prefer in Preference.all {
    check_closed_day("a closed day", closed_day_year([back, ahead]), prefer)
    check_closed_day("its pairs swapped", closed_day_year([ahead, back]), prefer)
    check_closed_day("its list shuffled", closed_day_year([back, ahead]).shuffled(1), prefer)
  }

  for ranges in Ranges.all {
    for spare in Spare.all {
      _ = timed_plan("{ranges.name}, spare on {spare.name}", crowded_year(ranges, spare), :early)
    }
  }
}

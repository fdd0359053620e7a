// Checks README.md's promise that 365 slots with 100,000 bookings and 2,000 new orders take a few
// seconds at most, on the shapes that were slowest among thousands of generated ones.

import random
import slotfit { Item, Preference }
import ./support/timed { Scenario, check_all_placed, check_moves, check_number, timed_plan }

const days = 365
const booking_count = 100_000
const order_count = 2_000
const closed_day_pairs = 5_016

// A range runs up to `back` days before its booking and `ahead` days after. `changed_percent` of
// the customers have since asked for a range somewhere else.
table Ranges | back: Int | ahead: Int | changed_percent: Int {
  next_day   | 0         | 1          | 0
  fortnight  | 7         | 7          | 0
  any_day    | 365       | 365        | 0
  long_back  | 100       | 8          | 0
  long_ahead | 3         | 365        | 0
  changed    | 100       | 1          | 50
}

// Where the capacity that isn't booked is.
type Spare = first_day | every_day | last_day

// The search tries a slot's items from first to last, so it's usually slower with the narrowest
// ranges first. That isn't so of every year, and both orders are timed.
type Listing = widest_first | narrowest_first

// The new orders all need the days at one end of the year, and a week closes near that end.
fn crowded_year(ranges: Ranges, spare: Spare, listing: Listing) -> Scenario {
  var rng = random.new(1), booked = Scenario(List.filled(days, 0))
  for count in 0..booking_count {
    day = count % days
    booked.capacities[day] += 1
    wanted = if rng.below(100) < ranges.changed_percent { rng.below(days) } else { day }
    earliest = max(wanted - rng.below(ranges.back + 1), 0)
    latest = min(wanted + rng.below(ranges.ahead + 1), days - 1)
    booked.add(1, earliest, latest, :booked(day), value: rng.below(1_000))
  }

  var year = booked.listed_by(index => {
    width = booked.items[index].latest - booked.items[index].earliest
    if listing == :widest_first { -width } else { width }
  })

  busy_from = if spare == :last_day { 0 } else { days - 21 }
  for day in busy_from + 7..busy_from + 14 { year.capacities[day] = 0 }
  for _ in 0..order_count {
    day = busy_from + rng.below(21)
    year.add(1, day, day, :open, value: rng.below(1_000))
  }

  for count in 0..2 * order_count {
    day = match spare {
      :first_day => 0
      :every_day => count % busy_from
      :last_day => days - 1
    }

    year.capacities[day] += 1
  }

  year
}

// Each even day is fully booked, and gets 10 new orders that can't go anywhere else.
fn alternating_year() -> Scenario {
  var year = Scenario(List.filled(days, 300))
  for day in 0..days - 1 {
    year.add(if day % 2 == 0 { 300 } else { 280 }, day, day + 1, :booked(day), value: 10)
    if day % 2 == 0 { year.add(10, day, day, :open) }
  }

  year
}

// Any day suits each booking, and the days from 100 to 106 close.
fn closed_week_year() -> Scenario {
  var year = Scenario(List.filled_by(days, day => if 100 <= day <= 106 { 0 } else { 300 }))
  for day in 0..days { year.add(274, 0, days - 1, :booked(day), value: 10) }
  year
}

// Every booking is in the last day, which closes, and only the first has room. Each day between is
// needed by a new order, which only shows by following the whole chain of them.
fn blocked_year() -> Scenario {
  var year = Scenario([booking_count] + List.filled(days - 2, 1) + [0])
  year.add(booking_count, 0, days - 1, :booked(days - 1), value: 10)
  for day in 1..days - 1 { year.add(1, max(day - 1, 1), day, :open) }
  year
}

// The same from the other end, but the chain's last order could go back to its start, so the board
// never guesses where a search will end.
fn looped_year() -> Scenario {
  var year = Scenario([0] + List.filled(days - 2, 1) + [booking_count])
  year.add(booking_count, 2, days - 1, :booked(0))
  year.add(1, 1, days - 2, :open)
  for day in 1..days - 2 { year.add(1, day, day + 1, :open) }
  year
}

// Slot 5 closes. Half of its bookings start a chain back to slot 0, and the rest start one that
// goes forward and then turns back. The later days have no room, but are within that chain's reach.
fn closed_day_year(pair: [Item]) -> Scenario {
  h = closed_day_pairs
  var year = Scenario([2 * h + 1_999, 2 * h + 2, h, h + 1, h, 0, h, h, h] + List.filled(356, 140))
  year.add(2 * h, 0, 1, :booked(1))
  for day in [2, 3, 4] { year.add(h, day - 1, day, :booked(day)) }
  for day in [6, 7] { year.add(h, day, day + 1, :booked(day)) }
  year.add(h, 1, days - 1, :booked(8))
  for _ in 0..h {
    for item in pair { year.add(1, item.earliest, item.latest, :booked(5)) }
  }

  for day in 9..days {
    for reach in reverse 1..=140 {
      year.add(1, max(day - reach, 9), min(day + reach, days - 1), :booked(day))
    }
  }

  year.add(1, 3, 7, :open)
  year.add(1_999, 0, 0, :open)
  year
}

fn check_alternating_days(prefer: Preference) {
  plan = timed_plan("alternating days", alternating_year(), prefer)
  check_number("items placed", plan.outcomes.count(outcome => outcome is :placed(_)), 107_380)
  check_moves(plan, 1_820, move => move.from % 2 == 0 and move.to == move.from + 1)
}

fn check_closed_week(prefer: Preference, distance: Int) {
  plan = timed_plan("a closed week", closed_week_year(), prefer)
  check_all_placed(plan)
  check_moves(plan, 1_918, move => 66 <= move.to <= 146)
  for day in [66, 146] {
    if not plan.moves.any(move => move.to == day) { panic("no booking moved as far as day {day}") }
  }

  check_number("days moved", plan.moves.sum(move => (move.to - move.from).abs()), distance)
}

fn check_closed_day(name: Str, year: Scenario, prefer: Preference) {
  plan = timed_plan(name, year, prefer)
  check_number("items placed", plan.outcomes.count(outcome => outcome is :placed(_)), 102_000)
  check_moves(plan, 50_158, move => match move.from {
    1..=4 => move.to == move.from - 1
    5 => move.to == 4 or move.to == 6
    6 | 7 => move.to == move.from + 1
    else => move.from == 8 and move.to == 1
  })

  from_day_one = plan.moves.count(move => move.from == 1)
  check_number("moves from day 1", from_day_one, 2 * closed_day_pairs - 2)

  order = year.items.find(Item { earliest: 3, latest: 7, value: 1 }) else panic("it isn't listed")
  if plan.outcomes[order] != :placed(3) { panic("the order for days 3 to 7 didn't get day 3") }
}

fn main() {
  for prefer in Preference.all { check_alternating_days(prefer) }
  check_closed_week(:early, 41_608)
  check_closed_week(:late, 41_788)

  blocked = timed_plan("blocked days", blocked_year(), :early)
  check_moves(blocked, booking_count, move => move.to == 0)

  looped = timed_plan("a loop of blocked days", looped_year(), :early)
  check_moves(looped, booking_count, move => move.to == days - 1)

  back = Item { earliest: 4, latest: 5, value: 1 }
  ahead = Item { earliest: 5, latest: 6, value: 1 }
  for prefer in Preference.all {
    check_closed_day("a closed day", closed_day_year([back, ahead]), prefer)
    check_closed_day("its pairs swapped", closed_day_year([ahead, back]), prefer)
    check_closed_day("its list shuffled", closed_day_year([back, ahead]).shuffled(1), prefer)
  }

  for ranges in Ranges.all {
    for spare in Spare.all {
      for listing in Listing.all {
        name = "{ranges.name}, spare on {spare.name}, {listing.name}"
        _ = timed_plan(name, crowded_year(ranges, spare, listing), :early)
      }
    }
  }
}

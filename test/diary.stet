// Checks README.md's promise that a diary of 35,040 slots, with one place in each and ranges of up
// to three slots, takes a few seconds at most to replan.

import random
import slotfit { Preference, Standing }
import ./support/timed { Scenario, check_all_placed, check_moves, timed_plan }

const slot_count = 35_040
const middle = slot_count / 2
const order_count = 12

// The diary is in equal runs. A new order needs the first slot of each, and only the last is free.
fn pushed_on(run_count: Int) -> Scenario {
  length = slot_count / run_count
  var diary = Scenario(List.filled(slot_count, 1))
  for slot in 0..slot_count {
    if (slot + 1) % length != 0 { diary.add(1, slot, slot + 1, :booked(slot)) }
  }

  for run in 0..run_count { diary.add(1, run * length, run * length, :open) }
  diary
}

fn pushed_back() -> Scenario {
  var diary = Scenario(List.filled(slot_count, 1))
  for slot in 1..slot_count { diary.add(1, slot - 1, slot, :booked(slot)) }
  diary.add(1, slot_count - 1, slot_count - 1, :open)
  diary
}

// Two new orders that are worth nothing need the middle, and only the two ends are free.
fn pushed_apart() -> Scenario {
  var diary = Scenario(List.filled(slot_count, 1))
  for slot in 1..middle { diary.add(1, slot - 1, slot, :booked(slot)) }
  for slot in middle..slot_count - 1 { diary.add(1, slot, slot + 1, :booked(slot)) }
  for slot in [middle - 1, middle] { diary.add(1, slot, slot, :open, value: 0) }
  diary
}

// Each run has its own free slots. With one of every length, each needs a different number of
// moves.
type Runs = one | dozen | every_length | ragged

// How the items have to shift, and how much more their ranges allow.
type Shift = one_slot | two_slots | one_slot_or_back | one_slot_or_further | one_slot_or_either

// The items that are in the way are booked where they stand, or are booked far off and have since
// asked for another time, or some of them are only promised.
type Bookings = in_range | changed | some_promised

type Listing = forward | backward | shuffled | from_the_middle | in_strides

// Draws a diary within the limit, in which every item fits.
fn drawn_diary(edit rng: random.Rng, runs: Runs, shift: Shift, bookings: Bookings) -> Scenario {
  var diary = Scenario(List.filled(slot_count, 1)), first = 0, run = 0, orders = 0
  step = if shift == :two_slots { 2 } else { 1 }
  while first < slot_count {
    length = min(slot_count - first, match runs {
      :one => slot_count
      :dozen => slot_count / order_count
      :every_length => 3 + run
      :ragged => 3 + rng.below(2_000)
    })

    // The run's items each belong `step` slots on, which leaves its first slots for its last items.
    is_reversed = rng.below(2) == 0
    for at in 0..length {
      is_pushing = at + step >= length
      (low, high) = if is_pushing { (length - 1 - at, length - 1 - at) } else { (at, at + step) }
      (back, further) = if is_pushing { (0, 0) } else { slack(edit rng, shift) }
      (earliest, latest) = if is_reversed {
        (length - 1 - high - further, length - 1 - low + back)
      } else {
        (low - back, high + further)
      }

      booked = if is_reversed != (bookings == :changed) { length - 1 - at } else { at }
      var standing = Standing.booked(first + booked)
      if bookings == :some_promised and rng.below(4) == 0 { standing = :promised }
      if is_pushing and orders < order_count {
        standing = :open
        orders += 1
      }

      diary.add(1, max(first + earliest, 0), min(first + latest, slot_count - 1), standing)
    }

    first += length
    run += 1
  }

  diary
}

// Returns how far a range goes behind its item's shift, and beyond it.
fn slack(edit rng: random.Rng, shift: Shift) -> (Int, Int) {
  match shift {
    :one_slot | :two_slots => (0, 0)
    :one_slot_or_back => (1, 0)
    :one_slot_or_further => (0, 1)
    :one_slot_or_either => [(0, 0), (1, 0), (0, 1)][rng.below(3)]
  }
}

fn relisted(diary: Scenario, listing: Listing) -> Scenario {
  match listing {
    :forward => diary
    :backward => diary.reversed()
    :shuffled => diary.shuffled(1)
    :from_the_middle => diary.listed_by(index => (index - middle).abs())
    :in_strides => diary.listed_by(index => -(index % (slot_count / order_count)))
  }
}

// About one slot in a thousand is free, and ten new orders each need a slot of their own.
fn scattered_diary(edit rng: random.Rng) -> Scenario {
  var diary = Scenario(List.filled(slot_count, 1))
  for slot in 0..slot_count {
    if rng.below(1_000) == 0 { continue }
    (back, further) = slack(edit rng, :one_slot_or_either)
    diary.add(1, max(slot - back, 0), min(slot + 1 + further, slot_count - 1), :booked(slot))
  }

  for _ in 0..10 {
    slot = rng.below(slot_count)
    diary.add(1, slot, slot, :open)
  }

  diary
}

fn check_shift(name: Str, diary: Scenario, prefer: Preference, count: Int, step: Int) {
  plan = timed_plan(name, diary, prefer)
  check_all_placed(plan)
  check_moves(plan, count, move => move.to == move.from + step)
}

fn check_pushed_apart(prefer: Preference) {
  plan = timed_plan("two orders in the middle", pushed_apart(), prefer)
  check_all_placed(plan)
  check_moves(plan, 35_038, move => move.to == move.from + if move.from < middle { -1 } else { 1 })
}

fn main() {
  for prefer in Preference.all {
    check_shift("one order", pushed_on(1), prefer, 35_039, 1)
    check_shift("its list reversed", pushed_on(1).reversed(), prefer, 35_039, 1)
    check_shift("its list shuffled", pushed_on(1).shuffled(1), prefer, 35_039, 1)
    check_shift("one order at the end", pushed_back(), prefer, 35_039, -1)
    check_shift("a dozen orders", pushed_on(12), prefer, 35_028, 1)
    check_pushed_apart(prefer)
  }

  var rng = random.new(1)
  for prefer in Preference.all {
    _ = timed_plan("scattered", scattered_diary(edit rng), prefer)
  }

  for runs in Runs.all {
    for shift in Shift.all {
      for bookings in Bookings.all {
        diary = drawn_diary(edit rng, runs, shift, bookings)

        // Many runs are too short for their order to matter, so one listing is drawn for them.
        drawn = Listing.all[rng.below(Listing.all.size)]
        for listing in Listing.all {
          if (runs == :every_length or runs == :ragged) and listing != drawn { continue }
          name = "{runs.name}, {shift.name}, {bookings.name}, {listing.name}"
          check_all_placed(timed_plan(name, relisted(diary, listing), Preference.all[rng.below(2)]))
        }
      }
    }
  }
}

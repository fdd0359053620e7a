// Checks README.md's promise that a diary of 35,040 slots, with one place in each and ranges of up
// to three slots, takes a few seconds at most to replan.

import slotfit { Plan, Preference }
import ./support/timed { Request, timed_plan }

const slot_count = 35_040

// The diary is in equal runs. A new order needs the first slot of each, and only the last is free.
fn pushed_on(run_count: Int) -> Request {
  length = slot_count / run_count
  var diary = Request(List.filled(slot_count, 1))
  for slot in 0..slot_count {
    if (slot + 1) % length != 0 { diary.add(1, slot, slot + 1, :booked(slot)) }
  }

  for run in 0..run_count { diary.add(1, run * length, run * length, :open) }
  diary
}

fn pushed_back() -> Request {
  var diary = Request(List.filled(slot_count, 1))
  for slot in 1..slot_count { diary.add(1, slot - 1, slot, :booked(slot)) }
  diary.add(1, slot_count - 1, slot_count - 1, :open)
  diary
}

fn check_all_placed(plan: Plan) {
  if plan.outcomes.any(outcome => outcome is :refused(_)) { panic("an item was refused") }
}

fn check_shift(name: Str, diary: Request, prefer: Preference, count: Int, step: Int) {
  plan = timed_plan(name, diary, prefer)
  check_all_placed(plan)
  if plan.moves.size != count or plan.moves.any(move => move.to != move.from + step) {
    panic("the plan is wrong")
  }
}

fn main() {
  for prefer in Preference.all {
    check_shift("one order", pushed_on(1), prefer, 35_039, 1)
    check_shift("its list reversed", pushed_on(1).reversed(), prefer, 35_039, 1)
    check_shift("its list shuffled", pushed_on(1).shuffled(1), prefer, 35_039, 1)
    check_shift("one order at the end", pushed_back(), prefer, 35_039, -1)
    check_shift("a dozen orders", pushed_on(12), prefer, 35_028, 1)
  }
}

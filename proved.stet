// Laws about more than one call. Nothing here is built, and the package's users can't import it.

import ./slotfit {
  Item, Outcome, Preference, Roster, Standing, Stretch, is_kept_promise, is_moved, is_placement,
  is_promise, is_rearrangement, is_shortest_filled, is_well_formed, is_well_formed_replan,
  move_count, next_standings, place, replan, slots_of,
}
import ./solver/proofs/counts { count_grows }
import ./solver/proofs/placements { have_same_ranges, keep_same_items }
import ./solver/proofs/promises { replans_refuse_alike }
import ./solver/proofs/turns { slots_are_unique }
import ./solver/proofs/unique { refusals_are_unique }

// The claims on `place` speak of `slots_of`, so this makes them hold of the slots that callers
// read.
pub proof fn callers_read_the_proved_slots(outcomes: [Outcome]) {
  claim outcomes.map(outcome => outcome.slot()) == slots_of(outcomes)
}

pub proof fn the_preference_changes_no_refusal(items: [Item], capacities: [Int]) {
  claim if place(items, capacities, :early) returns early
      and place(items, capacities, :late) returns late {
    every index in 0..items.size {
      (early[index] is :placed(_) and late[index] is :placed(_)) or early[index] == late[index]
    }
  }

  if place(items, capacities, :early) returns early
      and place(items, capacities, :late) returns late {
    refusals_are_unique(items, capacities, early, late)
  }
}

// Values only decide which items are kept. If other values keep the same items, none of them moves.
pub proof fn values_change_no_slot(
  items: [Item],
  revalued: [Item],
  capacities: [Int],
  prefer: Preference,
) {
  require have_same_ranges(items, revalued)
  claim if place(items, capacities, prefer) returns before
      and place(revalued, capacities, prefer) returns after
      and keep_same_items(slots_of(before), slots_of(after)) {
    slots_of(before) == slots_of(after)
  }

  if place(items, capacities, prefer) returns before
      and place(revalued, capacities, prefer) returns after
      and keep_same_items(slots_of(before), slots_of(after)) {
    slots_are_unique(items, revalued, capacities, slots_of(before), slots_of(after), prefer)
  }
}

// The quick way to list a stretch gives just what reading every outcome does.
pub proof fn a_roster_lists_the_same_occupants(outcomes: [Outcome], stretch: Stretch) {
  claim Roster(outcomes).occupants(stretch) == stretch.occupants(outcomes)
}

// No placement keeps a promise that the replan broke, along with all those that it kept, even by
// leaving out every open item.
pub proof fn no_promise_is_broken_for_an_open_item(
  items: [Item],
  standings: [Standing],
  capacities: [Int],
  prefer: Preference,
  other: [Int?],
  promise: Int,
) {
  require is_placement(items, capacities, other), is_kept_promise(standings, other, promise)
  claim if replan(items, standings, capacities, prefer) returns plan
      and plan.broken_promises.has(promise) {
    any index in 0..items.size {
      is_kept_promise(standings, slots_of(plan.outcomes), index) and other[index] is none
    }
  }

  if replan(items, standings, capacities, prefer) returns plan
      and plan.broken_promises.has(promise) {
    spec ours = slots_of(plan.outcomes)
    if every index in 0..items.size {
      not is_kept_promise(standings, ours, index) or other[index] is not none
    } {
      count_grows(
        items.size,
        promise,
        index => is_kept_promise(standings, ours, index),
        index => is_kept_promise(standings, other, index),
      )
    }
  }
}

// Only which items are open decides the refusals. The booked slots and the preference don't.
pub proof fn bookings_and_the_preference_change_no_refusal(
  items: [Item],
  standings: [Standing],
  rebooked: [Standing],
  capacities: [Int],
  prefer: Preference,
  other_prefer: Preference,
) {
  require every index in 0..items.size {
    is_promise(standings, index) == is_promise(rebooked, index)
  }

  claim if replan(items, standings, capacities, prefer) returns a
      and replan(items, rebooked, capacities, other_prefer) returns b {
    every index in 0..items.size {
      (a.outcomes[index] is :placed(_) and b.outcomes[index] is :placed(_))
        or a.outcomes[index] == b.outcomes[index]
    }
  }

  if replan(items, standings, capacities, prefer) returns a
      and replan(items, rebooked, capacities, other_prefer) returns b {
    replans_refuse_alike(items, standings, capacities, a.outcomes, b.outcomes)
  }
}

pub proof fn with_every_item_open_a_replan_is_a_placing(
  items: [Item],
  standings: [Standing],
  capacities: [Int],
  prefer: Preference,
) {
  require every standing in standings { standing is :open }
  claim if replan(items, standings, capacities, prefer) returns plan
      and place(items, capacities, prefer) returns outcomes {
    plan.outcomes == outcomes
  }

  if replan(items, standings, capacities, prefer) returns plan
      and place(items, capacities, prefer) returns outcomes {
    refusals_are_unique(items, capacities, plan.outcomes, outcomes)
    slots_are_unique(items, items, capacities, slots_of(plan.outcomes), slots_of(outcomes), prefer)
  }
}

// A plan's own standings are accepted, and replanning them changes nothing.
pub proof fn replanning_a_plan_changes_nothing(
  items: [Item],
  standings: [Standing],
  capacities: [Int],
  prefer: Preference,
  next_prefer: Preference,
) {
  claim if replan(items, standings, capacities, prefer) returns plan {
    again = replan(items, next_standings(plan.outcomes), capacities, next_prefer)
    again.outcomes == plan.outcomes and again.moves.is_empty() and again.broken_promises.is_empty()
  }

  if replan(items, standings, capacities, prefer) returns plan {
    replanning_an_answer_changes_nothing(items, capacities, plan.outcomes, next_prefer)
  }
}

// The same goes for an answer from `place`.
pub proof fn replanning_a_placing_changes_nothing(
  items: [Item],
  capacities: [Int],
  prefer: Preference,
  next_prefer: Preference,
) {
  claim if place(items, capacities, prefer) returns outcomes {
    again = replan(items, next_standings(outcomes), capacities, next_prefer)
    again.outcomes == outcomes and again.moves.is_empty() and again.broken_promises.is_empty()
  }

  if place(items, capacities, prefer) returns outcomes {
    replanning_an_answer_changes_nothing(items, capacities, outcomes, next_prefer)
  }
}

// The answer's stretches hold only booked items and refuse only open ones, so they explain the
// refusals of the next round too. And the answer itself is a placement that makes no move.
proof fn replanning_an_answer_changes_nothing(
  items: [Item],
  capacities: [Int],
  outcomes: [Outcome],
  prefer: Preference,
) {
  spec slots = slots_of(outcomes)

  require is_well_formed(items, capacities), is_placement(items, capacities, slots)
  require every index, outcome in outcomes {
    if outcome is :refused(stretch) { is_shortest_filled(items, capacities, slots, index, stretch) }
  }

  claim if next_standings(outcomes) returns standings {
    is_well_formed_replan(items, standings, capacities)
  }

  claim if next_standings(outcomes) returns standings
      and replan(items, standings, capacities, prefer) returns again {
    again.outcomes == outcomes and again.moves.is_empty() and again.broken_promises.is_empty()
  }

  if next_standings(outcomes) returns standings
      and replan(items, standings, capacities, prefer) returns again {
    spec next_slots = slots_of(again.outcomes)
    replans_refuse_alike(items, standings, capacities, outcomes, again.outcomes)
    prove is_rearrangement(items, capacities, next_slots, slots)
    prove move_count(standings, slots) == 0
    prove every index in 0..items.size { not is_moved(standings, next_slots, index) } by {
      prove range_list(0, items.size)[index] == index
    }

    prove every index in 0..items.size { again.outcomes[index] == outcomes[index] }
  }
}

// Laws about more than one call. Nothing here is built, and the package's users can't import it.

import ./slotfit { Item, Outcome, Preference, Roster, Stretch, place, slots_of }
import ./solver/proofs/turns { have_same_ranges, keep_same_items, slots_are_unique }
import ./solver/proofs/unique { refusals_are_unique }

// The claims on `place` speak of `slots_of`, so this makes them hold of the slots that callers
// read.
pub proof fn callers_read_the_proved_slots(outcomes: [Outcome]) {
  claim outcomes.map(outcome => outcome.slot()) == slots_of(outcomes)
}

pub proof fn the_preference_changes_no_refusal(items: [Item], capacities: [Int]) {
  claim if place(items, capacities, :early) returns early
      and place(items, capacities, :late) returns late {
    every index in 0..items.size {
      (early[index] is :placed(_) and late[index] is :placed(_)) or early[index] == late[index]
    }
  }

  if place(items, capacities, :early) returns early
      and place(items, capacities, :late) returns late {
    refusals_are_unique(items, capacities, early, late)
  }
}

// Values only decide which items are kept. If other values keep the same items, none of them moves.
pub proof fn values_change_no_slot(
  items: [Item],
  revalued: [Item],
  capacities: [Int],
  prefer: Preference,
) {
  require have_same_ranges(items, revalued)
  claim if place(items, capacities, prefer) returns before
      and place(revalued, capacities, prefer) returns after
      and keep_same_items(slots_of(before), slots_of(after)) {
    slots_of(before) == slots_of(after)
  }

  if place(items, capacities, prefer) returns before
      and place(revalued, capacities, prefer) returns after
      and keep_same_items(slots_of(before), slots_of(after)) {
    slots_are_unique(items, revalued, capacities, slots_of(before), slots_of(after), prefer)
  }
}

// The quick way to list a stretch gives just what reading every outcome does.
pub proof fn a_roster_lists_the_same_occupants(outcomes: [Outcome], stretch: Stretch) {
  claim Roster(outcomes).occupants(stretch) == stretch.occupants(outcomes)
}

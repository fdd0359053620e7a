// Laws about more than one call. Nothing here is built, and the package's users can't import it.

import ./slotfit { Item, place }
import ./solver/proofs/unique { refusals_are_unique }

pub proof fn the_preference_changes_no_refusal(items: [Item], capacities: [Int]) {
  claim if place(items, capacities, :early) returns early
      and place(items, capacities, :late) returns late {
    every index in 0..items.size {
      (early[index] is :placed(_) and late[index] is :placed(_)) or early[index] == late[index]
    }
  }

  if place(items, capacities, :early) returns early
      and place(items, capacities, :late) returns late {
    refusals_are_unique(items, capacities, early, late)
  }
}

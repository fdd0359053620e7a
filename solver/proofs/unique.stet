// Shows that two answers whose refusals are all explained refuse the same items, with the same
// stretches. Nothing here is built.

import ../../slotfit { Item, Outcome, outranks, slots_of }
import ./counts { count_grows }
import ./loads { is_placed_in, stretch_load }
import ./outcomes { are_explained, full_is_filled }

pub proof fn refusals_are_unique(items: [Item], capacities: [Int], a: [Outcome], b: [Outcome]) {
  require are_explained(items, capacities, a), are_explained(items, capacities, b)
  claim every index in 0..items.size {
    (a[index] is :placed(_) and b[index] is :placed(_)) or a[index] == b[index]
  } by {
    if a[index] is :refused(in_a) and b[index] is :refused(in_b) {
      spec chosen = a.map(outcome => outcome is :placed(_))
      full_is_filled(items, capacities, chosen, slots_of(a), in_a)
      full_is_filled(items, capacities, chosen, slots_of(b), in_a)
    }
  }

  prove every index in 0..items.size { (a[index] is :placed(_)) == (b[index] is :placed(_)) } by {
    refused_in_both(items, capacities, a, b, index)
  }
}

spec fn rank(items: [Item], index: Int) -> Int {
  range_list(0, items.size).count(other => outranks(items, other, index))
}

// By induction on rank, `b` places all the items that fill the stretch in `a`, and has no room for
// more.
proof fn refused_in_both(items: [Item], capacities: [Int], a: [Outcome], b: [Outcome], index: Int) {
  require are_explained(items, capacities, a),
    are_explained(items, capacities, b),
    0 <= index < items.size
  decreases rank(items, index)
  claim a[index] is :placed(_) or b[index] is :refused(_)

  if a[index] is :refused(stretch) and b[index] is :placed(_) {
    spec first = stretch.first
    spec last = stretch.last
    prove every other in 0..items.size {
      if is_placed_in(slots_of(a), other, first, last) {
        is_placed_in(slots_of(b), other, first, last)
      }
    } by {
      refused_in_both(items, capacities, b, a, other)
    }

    stretch_load(items, capacities, slots_of(a), first, last)
    stretch_load(items, capacities, slots_of(b), first, last)
    count_grows(
      items.size,
      index,
      at => is_placed_in(slots_of(a), at, first, last),
      at => is_placed_in(slots_of(b), at, first, last),
    )
  }
}

// Shows that the claims on `place` leave a kept item only one possible slot. Nothing here is built.

import ../../slotfit {
  Item, Preference, is_packed, is_placement, is_in_bounds, picks_before, respects_turns,
  would_prefer,
}
import ./counts { count_grows }
import ./loads { is_placed_in, load_by_index }
import ./placements { have_same_ranges, keep_same_items }

spec fn is_schedule(items: [Item], capacities: [Int], slots: [Int?], prefer: Preference) -> Bool {
  is_placement(items, capacities, slots)
    and is_packed(items, capacities, slots, prefer)
    and respects_turns(items, slots, prefer)
}

pub proof fn slots_are_unique(
  items: [Item],
  revalued: [Item],
  capacities: [Int],
  a: [Int?],
  b: [Int?],
  prefer: Preference,
) {
  require is_in_bounds(items, capacities), have_same_ranges(items, revalued), keep_same_items(a, b)
  require is_schedule(items, capacities, a, prefer), is_schedule(revalued, capacities, b, prefer)
  claim a == b

  prove every index in 0..items.size { a[index] == b[index] } by {
    is_no_better(items, capacities, a, b, prefer, index)
    is_no_better(items, capacities, b, a, prefer, index)
  }
}

spec fn turn(items: [Item], index: Int, prefer: Preference) -> Int {
  range_list(0, items.size).count(other => picks_before(items, other, index, prefer))
}

// By induction on turns, the items that fill a better slot in `b` are there in `a` too, which
// leaves no room for this one.
proof fn is_no_better(
  items: [Item],
  capacities: [Int],
  a: [Int?],
  b: [Int?],
  prefer: Preference,
  index: Int,
) {
  require is_in_bounds(items, capacities), keep_same_items(a, b), 0 <= index < items.size
  require is_schedule(items, capacities, a, prefer), is_schedule(items, capacities, b, prefer)
  decreases turn(items, index, prefer)
  claim if a[index] is some(in_a) and b[index] is some(in_b) {
    not would_prefer(items[index], in_a, in_b, prefer)
  }

  if a[index] is some(in_a)
      and b[index] is some(in_b)
      and would_prefer(items[index], in_a, in_b, prefer) {
    prove every other in 0..items.size {
      if is_placed_in(b, other, in_a, in_a) { is_placed_in(a, other, in_a, in_a) }
    } by {
      is_no_better(items, capacities, a, b, prefer, other)
      is_no_better(items, capacities, b, a, prefer, other)
    }

    load_by_index(a, in_a)
    load_by_index(b, in_a)
    count_grows(
      items.size,
      index,
      at => is_placed_in(b, at, in_a, in_a),
      at => is_placed_in(a, at, in_a, in_a),
    )
  }
}

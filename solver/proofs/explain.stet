part of explain

// `counted` is the chosen items that have been replayed so far.
spec fn is_part(counted: [Bool], chosen: [Bool]) -> Bool {
  counted.size == chosen.size and every index, is_counted in counted {
    if is_counted { chosen[index] }
  }
}

// Whether no stretch around an item that ends before `end` is full.
spec fn has_room_before(
  items: [Item],
  capacities: [Int],
  counted: [Bool],
  index: Int,
  end: Int,
) -> Bool {
  opaque
  0 <= index < items.size and every first in 0..=items[index].earliest {
    every last in items[index].latest..min(end, capacities.size) {
      not is_full(items, capacities, counted, first, last)
    }
  }
}

// The heap holds refused items that end by `deadline`, and no stretch before `end` is full around
// them.
spec fn all_wait(
  waiting: [Waiting],
  items: [Item],
  capacities: [Int],
  counted: [Bool],
  deadline: Int,
  end: Int,
) -> Bool {
  every refused in waiting {
    0 <= refused.index < items.size
      and refused.earliest == items[refused.index].earliest
      and items[refused.index].latest <= deadline
      and has_room_before(items, capacities, counted, refused.index, end)
  }
}

// Each of the first `count` items to arrive is chosen, waiting or explained.
spec fn is_accounted_for(
  stretches: [Stretch?],
  waiting: [Waiting],
  items: [Item],
  capacities: [Int],
  chosen: [Bool],
  order: [Int],
  count: Int,
) -> Bool {
  stretches.size == items.size and chosen.size == items.size and every index in 0..items.size {
    if has_arrived(order, count, index) and not chosen[index] {
      (any refused in waiting { refused.index == index })
        or (stretches[index] is some(stretch)
          and is_shortest_full(items, capacities, chosen, index, stretch))
    }
  }
}

proof fn part_fits(items: [Item], capacities: [Int], counted: [Bool], chosen: [Bool]) {
  require fits(items, capacities, chosen), is_part(counted, chosen)
  claim fits(items, capacities, counted)
}

// Counting an item can only fill stretches that reach its deadline.
proof fn counting_fills_later(
  items: [Item],
  capacities: [Int],
  counted: [Bool],
  index: Int,
  is_counted: Bool,
) {
  require counted.size == items.size, 0 <= index < items.size

  spec changed = counted.with_item_at(index, is_counted)
  claim every refused in 0..items.size {
    if refused == index or has_room_before(items, capacities, counted, refused, capacities.size) {
      has_room_before(items, capacities, changed, refused, items[index].latest)
    }
  }
}

// What `spent_is_full` says of the stretches that reach `deadline` or beyond.
spec fn none_starts_after(
  items: [Item],
  capacities: [Int],
  counted: [Bool],
  start: Int,
  earliest: Int,
  deadline: Int,
) -> Bool {
  every first in 0..=earliest {
    every last in deadline..capacities.size {
      if is_full(items, capacities, counted, first, last) { first <= start }
    }
  }
}

proof fn still_waiting(
  waiting: [Waiting],
  items: [Item],
  capacities: [Int],
  counted: [Bool],
  deadline: Int,
) {
  require is_heap(waiting, starts_later),
    all_wait(waiting, items, capacities, counted, deadline, deadline)
  claim if waiting.first() is some(top)
      and none_starts_after(items, capacities, counted, -1, top.earliest, deadline) {
    every refused in waiting {
      has_room_before(items, capacities, counted, refused.index, capacities.size)
    }
  }
}

// The first stretch to fill up around an item is inside every one that's full in the end.
proof fn first_full_is_shortest(
  items: [Item],
  capacities: [Int],
  counted: [Bool],
  chosen: [Bool],
  index: Int,
  start: Int,
  deadline: Int,
) {
  require fits(items, capacities, chosen), is_part(counted, chosen), 0 <= index < items.size
  require is_within(items[index], start, deadline),
    is_full(items, capacities, counted, start, deadline)
  require has_room_before(items, capacities, counted, index, deadline)
  require none_starts_after(items, capacities, counted, start, items[index].earliest, deadline)
  claim is_shortest_full(items, capacities, chosen, index, Stretch { first: start, last: deadline })

  spec uncounted = range_list(0, items.size).count(
    other => is_confined(items, chosen, other, start, deadline)
      and not is_confined(items, counted, other, start, deadline)
  )
  prove confined(items, counted, start, deadline) + uncounted
    == confined(items, chosen, start, deadline)
  prove every other in 0..items.size {
    is_confined(items, chosen, other, start, deadline)
      == is_confined(items, counted, other, start, deadline)
  }

  prove every first in 0..=items[index].earliest {
    every last in items[index].latest..capacities.size {
      if is_full(items, capacities, chosen, first, last) { first <= start and deadline <= last }
    }
  } by {
    full_overlap(items, capacities, chosen, first, last, start, deadline)
    spec from = max(first, start)
    spec to = min(last, deadline)
    prove confined(items, counted, from, to) == confined(items, chosen, from, to)
  }
}

proof fn none_is_left_waiting(items: [Item], capacities: [Int], chosen: [Bool]) {
  claim every index in 0..items.size {
    not (is_crowded_out(items, capacities, chosen, index)
      and has_room_before(items, capacities, chosen, index, capacities.size))
  }
}

import ../model { checked_counts, item, most_within, plain_choice, random_request }

test "the more urgent item goes first, and a slot with no capacity is skipped" {
  items = [item(0, 4, 9), item(0, 2, 1), item(0, 0, 1)]
  capacities = [0, 1, 1, 1, 0]
  chosen = [true, true, false]
  order = each(none, some(by_deadline(items)))
  expect schedule(items, capacities, chosen, :early, order) == [2, 1, none]
  expect schedule(items, capacities, chosen, :late, order) == [3, 2, none]
}

test "an item that finds no room is squeezed into its latest slot" {
  items = [item(0, 1, 1), item(0, 1, 1), item(0, 1, 1), item(0, 2, 1), item(0, 0, 1)]
  expect squeeze_in(items, [1, 1, 1], [true, true, true, true, false]) == [0, 1, 1, 2, none]
}

test "by every slot, as many items are placed as could be" (seed: u32) {
  request = random_request(seed, 30, 12)
  chosen = plain_choice(request)
  slots = schedule(request.items, request.capacities, chosen, :early)
  expect slots.map(slot => slot is not none) == chosen

  counts = checked_counts(request, slots)
  for end in 0..counts.size {
    expect counts[..end].sum() == most_within(request, chosen, 0, end)
  }
}

test "from every slot on, as many items are placed as could be" (seed: u32) {
  request = random_request(seed, 30, 12)
  chosen = plain_choice(request)
  slots = schedule(request.items, request.capacities, chosen, :late)
  expect slots.map(slot => slot is not none) == chosen

  counts = checked_counts(request, slots)
  for start in 0..counts.size {
    expect counts[start..].sum() == most_within(request, chosen, start, counts.size)
  }
}

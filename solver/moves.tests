import ../model {
  Request, checked_counts, count_moves, item, plain_choice, plain_fewest_moves, random_request,
  random_standings, searched_fewest_moves,
}

// Returns how many moves the solver makes, after checking that it places just the chosen items.
fn moves_made(request: Request, standings: [Standing], chosen: [Bool]) -> Int {
  slots = fewest_moves(request.items, standings, request.capacities, chosen)
  expect slots.map(slot => slot is not none) == chosen
  _ = checked_counts(request, slots)
  count_moves(standings, slots)
}

test "items that aren't booked shift before any booking does" {
  items = [item(0, 3, 1), item(0, 1, 1), item(1, 2, 1), item(2, 3, 1)]
  standings: List<Standing> = [:booked(0), :open, :promised, :open]
  expect fewest_moves(items, standings, [1, 1, 1, 1], [true; 4]) == [0, 1, 2, 3]
}

test "the booking that moves is the one that can reach a slot with room" {
  // Either booking can leave slot 0, but only item 0 can reach slot 2, and item 3 needs slot 1.
  items = [item(0, 2, 1), item(0, 1, 1), item(0, 0, 1), item(1, 1, 1)]
  standings: List<Standing> = [:booked(0), :booked(0), :open, :open]
  expect fewest_moves(items, standings, [2, 1, 1], [true; 4]) == [2, 0, 0, 1]
}

test "no placement makes fewer moves" (seed: u32) {
  request = random_request(seed, 8, 5)
  standings = random_standings(seed, request)
  chosen = plain_choice(request)
  expect searched_fewest_moves(request.items, standings, request.capacities, chosen)
    == moves_made(request, standings, chosen)
}

test "it makes as few moves as the plain version" (seed: u32) {
  request = random_request(seed, 80, 30)
  standings = random_standings(seed, request)
  chosen = plain_choice(request)
  expect moves_made(request, standings, chosen) == plain_fewest_moves(request, standings, chosen)
}

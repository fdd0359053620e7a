import ./model {
  Request, item, plain_outcomes, plain_ranking, plain_replan_faults, random_request,
  random_standings,
}

fn refusal(first: Int, last: Int) -> Outcome { :refused(Stretch { first, last }) }

test "a promise outranks an open item of any value" {
  items = [item(0, 0, 10), item(0, 0, 900), item(1, 1, 0), item(0, 1, Int.max_value())]
  plan = replan(items, [:booked(0), :open, :promised, :open], [1, 1], each(Preference.all))
  expect plan.outcomes == [:placed(0), refusal(0, 0), :placed(1), refusal(0, 1)]
  expect plan.broken_promises.is_empty()
}

test "promised and booked items rank alike, by value and then in list order" {
  standings = [each(Standing.promised, :booked(0)), each(Standing.promised, :booked(0))]
  expect replan([item(0, 0, 5), item(0, 0, 5)], standings, [1]).broken_promises == [1]
  expect replan([item(0, 0, 5), item(0, 0, Int.max_value())], standings, [1]).broken_promises == [0]
}

test "the refusals are the plain version's" (seed: u32, prefer: Preference) {
  request = random_request(seed, 60, 20)
  standings = random_standings(seed, request)
  plan = replan(request.items, standings, request.capacities, prefer)
  for index, expected in plain_outcomes(plain_ranking(request, standings), prefer) {
    expect plan.outcomes[index] == expected
    expect plan.broken_promises.has(index)
      == (expected is :refused(_) and standings[index] != :open)
  }
}

test "the same promises are kept as if there were no open items" (seed: u32) {
  request = random_request(seed, 60, 20)
  standings = random_standings(seed, request)
  promises = List.filled_by(standings.size, at => Int(at)).filter(at => standings[at] != :open)
  alone = place(promises.map(index => request.items[index]), request.capacities)
  broken = replan(request.items, standings, request.capacities).broken_promises
  for at, index in promises { expect broken.has(index) == (alone[at] is :refused(_)) }
}

test "with every item open, the outcomes are those of place" (seed: u32, prefer: Preference) {
  request = random_request(seed, 80, 30)
  standings = List.filled(request.items.size, Standing.open)
  plan = replan(request.items, standings, request.capacities, prefer)
  expect plan.outcomes == place(request.items, request.capacities, prefer)
}

test "a booked slot that doesn't exist is reported after the item's other faults, and before later ones" {
  standings: List<Standing> = [:booked(each(2, -1, Int.min_value(), Int.max_value())), :open]
  prefer = each(Preference.all)
  bad = item(0, 1, -1)
  expect replan([item(0, 1, 5), bad], standings, [1, 1], prefer) fails :booked_outside_slots(0)
  expect replan([bad, bad], standings, [1, 1], prefer) fails :request(:negative_value(0))
  expect replan([bad, bad], standings, [1, -1], prefer) fails :request(:negative_capacity(1))
}

test "each item needs exactly one standing" {
  expect replan([item(0, 0, 1)], [], [-1]) fails :wrong_standing_count
  expect replan([], [:open], [1]) fails :wrong_standing_count
  expect replan([], [], []).outcomes.is_empty()
}

type Part = capacity | earliest | latest | value | booking

// These lie on both sides of each limit, in a request of up to 6 slots.
type NearLimit = Int where -2 <= it <= 7
data Edit { part: Part, pick: u8, number: NearLimit }

test "a damaged replan is rejected for its first fault, if it has one" (
  seed: u32,
  edits: List<Edit>,
) {
  var request = random_request(seed, 12, 6)
  request.items.push(item(0, 0, 0))  // So that there's always an item to damage.
  var standings = random_standings(seed, request)
  for damage in edits {
    index = Int(damage.pick) % request.items.size
    match damage.part {
      :capacity => request.capacities[Int(damage.pick) % request.capacities.size] = damage.number
      :earliest => request.items[index].earliest = damage.number
      :latest => request.items[index].latest = damage.number
      :value => request.items[index].value = damage.number
      :booking => standings[index] = :booked(damage.number)
    }

    if plain_replan_faults(request, standings).first() is some(fault) {
      expect replan(request.items, standings, request.capacities) fails fault
    } else {
      expect replan(request.items, standings, request.capacities).outcomes.size == standings.size
    }
  }
}

expect "{ReplanProblem.request(:negative_value(2))}" == "item 2 has a negative value"
expect "{ReplanProblem.booked_outside_slots(2)}" == "item 2 is booked in a slot that doesn't exist"
expect "{ReplanProblem.wrong_standing_count}" == "there isn't exactly one standing for each item"

import random
import ./damage { Damage, request_to_damage }
import ./model {
  Request, checked_counts, greatest_total, item, plain_choice, plain_faults, plain_outcomes,
  random_request, refused,
}

test "the least valuable delivery is refused, and the rest go early or late" {
  items = [item(0, 1, 90), item(0, 0, 70), item(1, 1, 20), item(1, 3, 10)]
  capacities = [1, 1, 2, 2]
  expect place(items, capacities) == [:placed(1), :placed(0), refused(0, 1), :placed(2)]
  expect place(items, capacities, :late) == [:placed(1), :placed(0), refused(0, 1), :placed(3)]
  expect Stretch { first: 0, last: 1 }.occupants(place(items, capacities)) == [0, 1]
}

expect Outcome.placed(3).slot() == 3
expect refused(3, 3).slot() is none

test "odd requests" {
  prefer = each(Preference.all)
  expect place([], [], prefer).is_empty()
  expect place([], [3], prefer).is_empty()

  // Slots with no capacity are full of nothing.
  expect place([item(1, 2, 9)], [1, 0, 0, 0], prefer) == [refused(1, 2)]

  // An item that's worth nothing still gets a slot if there's room.
  expect place([item(0, 0, 0)], [1], prefer) == [:placed(0)]

  // The first of several equal items wins.
  same = item(0, 0, 5)
  expect place([same, same, same], [1], prefer) == [:placed(0), refused(0, 0), refused(0, 0)]
}

test "the largest values and capacities don't overflow" {
  most = Int.max_value()
  items = [item(0, 0, most - 1), item(0, 0, most), item(0, 3, most)]
  capacities = [1, most, most, most]
  expect place(items, capacities) == [refused(0, 0), :placed(0), :placed(1)]
  expect place(items, capacities, :late) == [refused(0, 0), :placed(0), :placed(3)]
}

test "no placement is worth more" (seed: u32, prefer: Preference) {
  request = random_request(seed, 7, 4)
  var total = 0
  for index, outcome in place(request.items, request.capacities, prefer) {
    if outcome is :placed(_) { total += request.items[index].value }
  }

  expect total == greatest_total(request.items, request.capacities)
}

test "every outcome keeps the rules" (seed: u32, prefer: Preference) {
  request = random_request(seed, 80, 30)
  outcomes = place(request.items, request.capacities, prefer)
  expect outcomes.map(outcome => outcome is :placed(_)) == plain_choice(request)

  counts = checked_counts(request, outcomes.map(outcome => outcome.slot()))
  for index, subject in request.items {
    match outcomes[index] {
      :placed(slot) => {
        passed = if prefer == :early {
          (subject.earliest, slot)
        } else {
          (slot + 1, subject.latest + 1)
        }

        expect counts[passed.0..passed.1] == request.capacities[passed.0..passed.1]
      }
      :refused(stretch) => {
        expect stretch.first <= subject.earliest and subject.latest <= stretch.last
        occupants = stretch.occupants(outcomes)
        expect occupants.size == request.capacities[stretch.first..stretch.last + 1].sum()
        for other_index in occupants {
          other = request.items[other_index]
          expect stretch.first <= other.earliest and other.latest <= stretch.last
          expect (other.value, -other_index) > (subject.value, -index)
        }
      }
    }
  }
}

test "of items with the same deadline, the first listed picks first" {
  items = [item(0, 1, 1), item(0, 1, 9)]
  expect place(items, [1, 1]) == [:placed(0), :placed(1)]
  expect place(items, [1, 1], :late) == [:placed(1), :placed(0)]
}

fn expect_plain_outcomes(request: Request) {
  for prefer in Preference.all {
    expect place(request.items, request.capacities, prefer) == plain_outcomes(request, prefer)
  }
}

test "each item gets the very slot or stretch that the plain version gives it" (seed: u32) {
  expect_plain_outcomes(random_request(seed, 80, 30))
}

// A sort may treat a long list differently from a short one, and has to keep its ties in both.
test "hundreds of equally urgent items pick in list order" {
  var rng = random.new(1), items = List<Item>()
  for _ in 0..600 {
    items.push(item(rng.below(3), 7 + rng.below(3), rng.below(9)))
  }

  expect_plain_outcomes(Request { items, capacities: List.filled(10, 59) })
}

test "every request of three items and three slots gets the plain version's answer" {
  capacities = [each(0..3), each(0..3), each(0..3)]
  var kinds = List<Item>()
  for latest in 0..3 {
    for earliest in 0..=latest {
      kinds += [item(earliest, latest, 0), item(earliest, latest, 1)]
    }
  }

  for first in kinds {
    for second in kinds {
      for third in kinds {
        expect_plain_outcomes(Request { items: [first, second, third], capacities })
      }
    }
  }
}

// Ranges and stretches this long would make a solver that walks along them quadratic.
const many = 100_000

test "many items compete for one long range" {
  set_time_limit(120s)
  items = List.filled_by(2 * many, at => item(0, many - 1, at))
  for at, outcome in place(items, List.filled(many, 1)) {
    expect outcome == if at < many { refused(0, many - 1) } else { :placed(at - many) }
  }
}

test "many refusals reach back along one long chain" {
  set_time_limit(120s)
  chain = List.filled_by(many, at => item(max(at - 1, 0), at, 2))
  extras = List.filled_by(many, at => item(at, at, 1))
  for at, outcome in place(chain + extras, List.filled(many, 1), :late) {
    expect outcome == if at < many { :placed(at) } else { refused(0, at - many) }
  }
}

test "a bad request names the slot or the item at fault" {
  good = item(0, 1, 0)
  expect place([good], [0, -1]) fails :negative_capacity(1)
  expect place([good, item(1, 0, 5)], [1, 1]) fails :empty_range(1)
  expect place([good, item(-1, 0, 5)], [1, 1]) fails :outside_slots(1)
  expect place([good, item(0, 2, 5)], [1, 1]) fails :outside_slots(1)
  expect place([good, item(0, 1, -1)], [1, 1]) fails :negative_value(1)
  expect place([item(0, 0, 1)], []) fails :outside_slots(0)
}

test "a bad capacity is reported first, and then the first bad item" {
  items = [item(0, 0, -1), item(1, 0, 1)]
  expect place(items, [-1, -1]) fails :negative_capacity(0)
  expect place(items, [1, 1]) fails :negative_value(0)
}

test "an item with several faults is reported for an empty range first, and its value last" {
  expect place([item(5, -1, -1)], [1]) fails :empty_range(0)
  expect place([item(-1, 5, -1)], [1]) fails :outside_slots(0)
}

fn expect_first_fault_or_answer(request: Request, prefer: Preference) {
  if plain_faults(request).first() is some(fault) {
    expect place(request.items, request.capacities, prefer) fails fault
  } else {
    expect place(request.items, request.capacities, prefer) == plain_outcomes(request, prefer)
  }
}

test "a damaged request is rejected for its first fault, if it has one" (
  seed: u32,
  damages: List<Damage>,
  prefer: Preference,
) {
  var request = request_to_damage(seed)
  for damage in damages {
    damage.apply(edit request)
    expect_first_fault_or_answer(request, prefer)
  }
}

test "the most extreme numbers are rejected or answered like any others" {
  numbers = [Int.min_value(), -1, 0, 1, 2, Int.max_value()]
  items = [item(0, 1, 1), item(each(numbers), each(numbers), each(numbers))]
  capacities = [1, each(Int.min_value(), 1, Int.max_value())]
  expect_first_fault_or_answer(Request { items, capacities }, each(Preference.all))
}

expect "{Problem.negative_capacity(2)}" == "slot 2 has a negative capacity"
expect "{Problem.empty_range(2)}" == "item 2 has its earliest slot after its latest"
expect "{Problem.outside_slots(2)}" == "item 2 names a slot that doesn't exist"
expect "{Problem.negative_value(2)}" == "item 2 has a negative value"

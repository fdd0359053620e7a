import ./model { random_request }
import ./slotfit { Preference, place }

test "a stretch's occupants come in list order, whichever slots they have" {
  refusal = Outcome.refused(Stretch { first: 1, last: 2 })
  roster = Roster([:placed(2), :placed(0), refusal, :placed(1), :placed(2), :placed(4)])
  expect roster.occupants(Stretch { first: 1, last: 2 }) == [0, 3, 4]
  expect roster.occupants(Stretch { first: 3, last: 3 }).is_empty()
  expect roster.occupants(Stretch { first: 4, last: 0 }).is_empty()

  everywhere = Stretch { first: Int.min_value(), last: Int.max_value() }
  expect roster.occupants(everywhere) == [0, 1, 3, 4, 5]
  expect Roster([]).occupants(everywhere).is_empty()
}

test "it agrees with reading every outcome, for each stretch" (seed: u32, prefer: Preference) {
  request = random_request(seed, 80, 12)
  outcomes = place(request.items, request.capacities, prefer)
  roster = Roster(outcomes)
  for first in -1..=request.capacities.size {
    for last in -1..=request.capacities.size {
      stretch = Stretch { first, last }
      expect roster.occupants(stretch) == stretch.occupants(outcomes)
    }
  }
}

test "it agrees on outcomes that a caller made up" (outcomes: List<Outcome>, stretch: Stretch) {
  expect Roster(outcomes).occupants(stretch) == stretch.occupants(outcomes)
}

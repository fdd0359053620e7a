import ./damage { Damage, NearLimit, request_to_damage }
import ./model {
  Request, expect_plain_plan, item, plain_replan_faults, random_request, random_standings, refused,
}

test "a promise outranks an open item of any value" {
  items = [item(0, 0, 10), item(0, 0, 900), item(1, 1, 0), item(0, 1, Int.max_value())]
  plan = replan(items, [:booked(0), :open, :promised, :open], [1, 1], each(Preference.all))
  expect plan.outcomes == [:placed(0), refused(0, 0), :placed(1), refused(0, 1)]
  expect plan.moves.is_empty() and plan.broken_promises.is_empty()
}

test "promised and booked items rank alike, by value and then in list order" {
  standings = [each(Standing.promised, :booked(0)), each(Standing.promised, :booked(0))]
  expect replan([item(0, 0, 5), item(0, 0, 5)], standings, [1]).broken_promises == [1]
  expect replan([item(0, 0, 5), item(0, 0, Int.max_value())], standings, [1]).broken_promises == [0]
}

fn placed(slots: [Int]) -> List<Outcome> { slots.map(slot => Outcome.placed(slot)) }

test "a booking stays, and the rest pick around it" {
  items = [item(0, 3, 5), item(0, 3, 9), item(0, 3, 7)]
  standings: List<Standing> = [:booked(1), :open, :promised]
  early = Plan { outcomes: placed([1, 0, 2]), moves: [], broken_promises: [] }
  expect replan(items, standings, [1, 1, 1, 1]) == early
  expect replan(items, standings, [1, 1, 1, 1], :late)
    == Plan { ..early, outcomes: placed([1, 3, 2]) }
}

test "one long move is better than three short ones" {
  items = [item(0, 3, 90), item(0, 1, 10), item(1, 2, 10), item(2, 3, 10), item(0, 0, 1)]
  standings: List<Standing> = [:booked(0), :booked(0), :booked(1), :booked(2), :open]
  plan = replan(items, standings, [2, 1, 1, 1], each(Preference.all))
  expect plan.outcomes == placed([3, 0, 1, 2, 0])
  expect plan.moves == [Move { item: 0, from: 0, to: 3 }]
}

test "when a slot closes, its booking moves and a lesser promise is broken" {
  items = [item(0, 1, 10), item(0, 1, 30), item(0, 1, 99), item(1, 2, 5)]
  plan = replan(items, [:booked(0), :booked(1), :open, :open], [1, 0, 1], each(Preference.all))
  expect plan.outcomes == [refused(0, 1), :placed(0), refused(0, 1), :placed(2)]
  expect plan.moves == [Move { item: 1, from: 1, to: 0 }]
  expect plan.broken_promises == [0]

  stretch = Stretch { first: 0, last: 1 }
  expect stretch.occupants(plan.outcomes) == [1]
  expect Roster(plan.outcomes).occupants(stretch) == [1]

  standings = next_standings(plan.outcomes)
  expect standings == [:open, :booked(0), :open, :booked(2)]
  expect replan(items, standings, [1, 0, 1], each(Preference.all))
    == Plan { outcomes: plan.outcomes, moves: [], broken_promises: [] }
}

test "a booking that's no longer in its range moves to the nearest slot that is" {
  prefer = each(Preference.all)
  plan = replan([item(2, 3, 5), item(0, 3, 5)], [:booked(0), :booked(1)], [1, 1, 1, 1], prefer)
  expect plan.outcomes == placed([2, 1])
  expect plan.moves == [Move { item: 0, from: 0, to: 2 }]
}

test "closed slots count towards how far a booking moves" {
  plan = replan([item(0, 6, 5)], [:booked(4)], [1, 1, 1, 1, 0, 0, 1], each(Preference.all))
  expect plan.moves == [Move { item: 0, from: 4, to: 3 }]
}

test "the preference decides between two slots that are equally near" {
  (prefer, to) = each((Preference.early, 1), (Preference.late, 3))
  expect replan([item(0, 4, 5)], [:booked(2)], [1, 1, 0, 1, 1], prefer).outcomes == placed([to])
}

test "moved bookings pick in list order, whatever their values and urgency" {
  (prefer, last) = each((Preference.early, 0), (Preference.late, 6))
  items = [item(0, 6, 5), item(1, 5, 90), item(0, 6, 50)]
  plan = replan(items, [Standing.booked(3); 3], [1, 1, 1, 0, 0, 0, 1], prefer)
  expect plan.outcomes == placed([2, 1, last])
}

test "a moved booking picks before a promised item" {
  (prefer, slot) = each((Preference.early, 4), (Preference.late, 5))
  plan =
    replan([item(1, 5, 99), item(0, 5, 5)], [:promised, :booked(2)], [1, 1, 0, 0, 1, 1], prefer)
  expect plan.outcomes == placed([slot, 1])
  expect plan.moves == [Move { item: 1, from: 2, to: 1 }]
}

test "a booking that gives up its place passes over one that stays" {
  items = [item(0, 5, 5), item(3, 3, 1), item(0, 5, 5)]
  plan = replan(items, [:booked(3), :open, :booked(2)], [1; 6], each(Preference.all))
  expect plan.outcomes == placed([4, 3, 2])
  expect plan.moves == [Move { item: 0, from: 3, to: 4 }]
}

test "a moved booking leaves a nearer slot to an item that has no other" {
  standing = each(Standing.open, :promised, :booked(2))
  items = [item(0, 4, 90), item(1, 2, 1)]
  plan = replan(items, [:booked(2), standing], [1, 1, 0, 0, 0], each(Preference.all))
  expect plan.outcomes == placed([0, 1])
}

test "a moved booking takes a nearer slot if a chain of other items can make way" {
  items = [item(0, 4, 5), item(1, 2, 9), item(2, 3, 9), item(3, 4, 9)]
  standings: List<Standing> = [:booked(0), :open, :promised, :open]
  plan = replan(items, standings, [0, 1, 1, 1, 1], each(Preference.all))
  expect plan.outcomes == placed([1, 2, 3, 4])
}

test "an open item that's worth nothing can send a booking further" {
  prefer = each(Preference.all)
  capacities = [1] + List.filled(13, 0) + [1]
  plan = replan([item(0, 14, 99), item(14, 14, 0)], [:booked(13), :open], capacities, prefer)
  expect plan.outcomes == placed([0, 14]) and plan.moves == [Move { item: 0, from: 13, to: 0 }]
  expect replan([item(0, 14, 99)], [:booked(13)], capacities, prefer).outcomes == placed([14])
}

test "either of two bookings may be the one that moves, however far it has to go" {
  capacities = [1] + List.filled(12, 0) + [1, 1]
  items = [item(13, 14, 5), item(0, 13, 5)]
  plan = replan(items, [Standing.booked(13); 2], capacities, each(Preference.all))
  expect plan.moves.size == 1
  expect plan.outcomes == placed([14, 13]) or plan.outcomes == placed([13, 0])
}

test "closing a day that has gone by moves its booking, or breaks the promise" {
  prefer = each(Preference.all)
  moves: List<Move> = [Move { item: 0, from: 0, to: 1 }]
  expect replan([item(0, 2, 5)], [:booked(0)], [0, 1, 1], prefer)
    == Plan { outcomes: placed([1]), moves, broken_promises: [] }

  plan = replan([item(0, 0, 5)], [:booked(0)], [0, 1, 1], prefer)
  expect plan == Plan { outcomes: [refused(0, 0)], moves: [], broken_promises: [0] }
  expect Stretch { first: 0, last: 0 }.occupants(plan.outcomes).is_empty()
}

test "a booking whose range is one slot doesn't make way, though other slots are free" {
  items = [item(0, 0, 5), item(0, 0, 99)]
  plan = replan(items, [:booked(0), :open], [1, 1, 1], each(Preference.all))
  expect plan == Plan { outcomes: [:placed(0), refused(0, 0)], moves: [], broken_promises: [] }
  expect Stretch { first: 0, last: 0 }.occupants(plan.outcomes) == [0]
}

test "a broken promise is open in the next round" {
  prefer = each(Preference.all)
  first = replan([item(0, 0, 5)], [:promised], [0], prefer)
  expect first == Plan { outcomes: [refused(0, 0)], moves: [], broken_promises: [0] }

  var standings = next_standings(first.outcomes)
  expect standings == [:open]
  standings.push(:open)
  expect replan([item(0, 0, 5), item(0, 0, 9)], standings, [1], prefer)
    == Plan { outcomes: [refused(0, 0), :placed(0)], moves: [], broken_promises: [] }
}

test "two bookings can swap" {
  items = [item(1, 1, 5), item(0, 0, 5)]
  plan = replan(items, [:booked(0), :booked(1)], [1, 1], each(Preference.all))
  expect plan.outcomes == placed([1, 0])
  expect plan.moves == [Move { item: 0, from: 0, to: 1 }, Move { item: 1, from: 1, to: 0 }]
}

test "a stretch takes in the closed slots of its occupant's range, but not an unlimited one beside it" {
  items = [item(1, 2, 5), item(2, 3, 9)]
  plan = replan(items, [:promised, :open], [Int.max_value(), 0, 1, 0], each(Preference.all))
  expect plan.outcomes == [:placed(2), refused(1, 3)]
  expect Stretch { first: 1, last: 3 }.occupants(plan.outcomes) == [0]
}

test "the largest values and capacities don't overflow in a replan" {
  most = Int.max_value()
  items = [item(0, 0, most), item(0, 0, 0), item(0, 2, most), item(0, 2, 0)]
  plan = replan(items, [:open, :promised, :booked(0), :booked(2)], [1, most, most])
  expect plan.outcomes == [refused(0, 0), :placed(0), :placed(1), :placed(2)]
}

test "the whole plan is the plain version's" (seed: u32, prefer: Preference) {
  request = random_request(seed, 60, 20)
  standings = random_standings(seed, request)
  plan = replan(request.items, standings, request.capacities, prefer)
  expect_plain_plan(request, standings, prefer, plan)
}

type Slot = Int where 0 <= it <= 11
type Width = Int where 0 <= it <= 3
type Event = order(Slot, Width, u8) | resize(Slot, Width)

test "each round of a depot's life is planned right, and then stays as it is" (
  rounds: List<(Event, Event, Preference)>,
) {
  var request = Request { items: [], capacities: List.filled(12, 2) }, standings = List<Standing>()
  for (first, second, prefer) in rounds.first_items(30) {
    for event in [first, second] {
      match event {
        :order(earliest, width, value) => {
          request.items.push(item(earliest, min(earliest + width, 11), value))
          standings.push(:open)
        }
        :resize(slot, capacity) => request.capacities[slot] = capacity
      }
    }

    plan = replan(request.items, standings, request.capacities, prefer)
    expect_plain_plan(request, standings, prefer, plan)
    standings = next_standings(plan.outcomes)
    for again in Preference.all {
      expect replan(request.items, standings, request.capacities, again)
        == Plan { outcomes: plan.outcomes, moves: [], broken_promises: [] }
    }
  }
}

test "the same promises are kept as if there were no open items" (seed: u32) {
  request = random_request(seed, 60, 20)
  standings = random_standings(seed, request)
  promises = List.filled_by(standings.size, at => Int(at)).filter(at => standings[at] != :open)
  alone = place(promises.map(index => request.items[index]), request.capacities)
  broken = replan(request.items, standings, request.capacities).broken_promises
  for at, index in promises { expect broken.has(index) == (alone[at] is :refused(_)) }
}

test "with every item open, the outcomes are those of place" (seed: u32, prefer: Preference) {
  request = random_request(seed, 80, 30)
  standings = List.filled(request.items.size, Standing.open)
  plan = replan(request.items, standings, request.capacities, prefer)
  expect plan.outcomes == place(request.items, request.capacities, prefer)
}

test "a booked slot that doesn't exist is reported after the item's other faults, and before later ones" {
  standings: List<Standing> = [:booked(each(2, -1, Int.min_value(), Int.max_value())), :open]
  prefer = each(Preference.all)
  bad = item(0, 1, -1)
  expect replan([item(0, 1, 5), bad], standings, [1, 1], prefer) fails :booked_outside_slots(0)
  expect replan([bad, bad], standings, [1, 1], prefer) fails :request(:negative_value(0))
  expect replan([bad, bad], standings, [1, -1], prefer) fails :request(:negative_capacity(1))
}

test "with no slots, a booked item is reported for its range" {
  expect replan([item(0, 0, 5)], [:booked(0)], [], each(Preference.all)) fails :request(
    :outside_slots(0)
  )
  expect "{ReplanProblem.request(:outside_slots(0))}" == "item 0 names a slot that doesn't exist"
}

test "each item needs exactly one standing" {
  expect replan([item(0, 0, 1)], [], [-1]) fails :wrong_standing_count
  expect replan([], [:open], [1]) fails :wrong_standing_count
  expect replan([], [], []).outcomes.is_empty()
}

// A replan's standings can be damaged too, by booking the item that a number picks.
type ReplanDamage = request(Damage) | booking(u8, NearLimit)

test "a damaged replan is rejected for its first fault, if it has one" (
  seed: u32,
  damages: List<ReplanDamage>,
) {
  var request = request_to_damage(seed), standings = random_standings(seed, request)
  for each_damage in damages {
    match each_damage {
      :request(damage) => damage.apply(edit request)
      :booking(pick, slot) => standings[Int(pick) % standings.size] = :booked(slot)
    }

    if plain_replan_faults(request, standings).first() is some(fault) {
      expect replan(request.items, standings, request.capacities) fails fault
    } else {
      plan = replan(request.items, standings, request.capacities)
      expect_plain_plan(request, standings, :early, plan)
    }
  }
}

expect "{ReplanProblem.request(:negative_value(2))}" == "item 2 has a negative value"
expect "{ReplanProblem.booked_outside_slots(2)}" == "item 2 is booked in a slot that doesn't exist"
expect "{ReplanProblem.wrong_standing_count}" == "there isn't exactly one standing for each item"

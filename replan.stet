// Plans again, around the promises that have already been made.

part of slotfit

// What an item's customer has been told: nothing, that it will get some slot in its range, or that
// it will get this one.
pub type Standing = open | promised | booked(Int)

// A booked item that was placed in another slot. `item` is its position in the request.
pub data Move { item: Int, from: Int, to: Int }

// `outcomes` has one for each item, as from `place`. `broken_promises` holds the positions of the
// promised and booked items that were refused. All three are in list order.
pub data Plan { outcomes: List<Outcome>, moves: List<Move>, broken_promises: List<Int> }

// What's wrong with a replan. Problem can't have these cases, since callers of `place` match on all
// of its own.
pub type ReplanProblem = request(Problem) | booked_outside_slots(Int) | wrong_standing_count

ReplanProblem is Shown {
  fn text(self) -> Text {
    match self {
      :request(problem) => "{problem}"
      :booked_outside_slots(item) => "item {item} is booked in a slot that doesn't exist"
      :wrong_standing_count => "there isn't exactly one standing for each item"
    }
  }
}

// Places items as `place` does, but keeps promised and booked ones ahead of every open one, and
// moves as few bookings as it can. `standings` has one for each item.
pub fn replan(
  items: [Item],
  standings: [Standing],
  capacities: [Int],
  prefer: Preference = :early,
) -> Plan fails ReplanProblem {
  check_replan(items, standings, capacities)
  ranked = rank_promises_first(items, standings)
  order = by_deadline(ranked)
  chosen = choose(ranked, capacities, order)
  stretches = explain(ranked, capacities, chosen, order)

  // With the bookings that stay pinned to their slots, the rest pick from the room that's left.
  pinned = pin_unmoved(items, standings, fewest_moves(items, standings, capacities, chosen))
  slots = match prefer {
    :early => schedule_early(pinned, capacities, chosen, by_deadline(pinned))
    :late => schedule_late(pinned, capacities, chosen)
  }

  plan_of(standings, slots, stretches)
}

// Returns the standings for the round after an answer, which may come from `place` or `replan`.
// Placed items are booked where they are, and refused ones are open.
pub fn next_standings(outcomes: [Outcome]) -> List<Standing> {
  outcomes.map(outcome => if outcome is :placed(slot) { Standing.booked(slot) } else { :open })
}

// Shifts the open items' values below 0, where they keep their order and lose to every promise. A
// bonus for the promises would overflow.
fn rank_promises_first(items: [Item], standings: [Standing]) -> List<Item> {
  var ranked = copy items
  for index, standing in standings {
    if standing == :open { ranked[index].value += Int.min_value() }
  }

  ranked
}

// Narrows the range of each item that's placed where it's booked to that one slot.
fn pin_unmoved(items: [Item], standings: [Standing], slots: [Int?]) -> List<Item> {
  var pinned = copy items
  for index, standing in standings {
    if standing is :booked(slot) and slots[index] == slot {
      pinned[index] = Item { ..items[index], earliest: slot, latest: slot }
    }
  }

  pinned
}

fn plan_of(standings: [Standing], slots: [Int?], stretches: [Stretch?]) -> Plan {
  var plan = Plan { outcomes: [], moves: [], broken_promises: [] }
  for index, standing in standings {
    plan.outcomes.push(outcome_of(slots[index], stretches[index]))
    if slots[index] is some(to) {
      if standing is :booked(from) and from != to {
        plan.moves.push(Move { item: index, from, to })
      }
    } else if standing != :open {
      plan.broken_promises.push(index)
    }
  }

  plan
}

fn check_replan(items: [Item], standings: [Standing], capacities: [Int]) fails ReplanProblem {
  if standings.size != items.size { fail :wrong_standing_count }
  check_capacities(capacities) catch problem { fail :request(problem) }
  for index, item in items {
    check_item(item, index, capacities.size) catch problem { fail :request(problem) }
    if standings[index] is :booked(slot) and not (0 <= slot < capacities.size) {
      fail :booked_outside_slots(index)
    }
  }
}

// The claims are written in terms of these definitions, which are never built.

// Whether an item is booked in one slot and placed in another.
pub spec fn is_moved(standings: [Standing], slots: [Int?], index: Int) -> Bool {
  0 <= index < min(standings.size, slots.size)
    and standings[index] is :booked(from)
    and slots[index] is some(to)
    and from != to
}

pub spec fn move_count(standings: [Standing], slots: [Int?]) -> Int {
  range_list(0, standings.size).count(index => is_moved(standings, slots, index))
}

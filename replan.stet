// Plans again, around the promises that have already been made.

part of slotfit

// What an item's customer has been told: nothing, that it will get some slot in its range, or that
// it will get this one.
pub type Standing = open | promised | booked(Int)

// `outcomes` has one for each item, as from `place`. `broken_promises` holds the positions of the
// promised and booked items that were refused, in list order.
pub data Plan { outcomes: List<Outcome>, broken_promises: List<Int> }

// What's wrong with a replan. Problem can't have these cases, since callers of `place` match on all
// of its own.
pub type ReplanProblem = request(Problem) | booked_outside_slots(Int) | wrong_standing_count

ReplanProblem is Shown {
  fn text(self) -> Text {
    match self {
      :request(problem) => "{problem}"
      :booked_outside_slots(item) => "item {item} is booked in a slot that doesn't exist"
      :wrong_standing_count => "there isn't exactly one standing for each item"
    }
  }
}

// Places items as `place` does, but keeps promised and booked ones ahead of every open one.
// `standings` has one for each item.
pub fn replan(
  items: [Item],
  standings: [Standing],
  capacities: [Int],
  prefer: Preference = :early,
) -> Plan fails ReplanProblem {
  check_replan(items, standings, capacities)
  ranked = rank_promises_first(items, standings)
  order = by_deadline(ranked)
  chosen = choose(ranked, capacities, order)
  stretches = explain(ranked, capacities, chosen, order)
  slots = match prefer {
    :early => schedule_early(ranked, capacities, chosen, order)
    :late => schedule_late(ranked, capacities, chosen)
  }

  var plan = Plan { outcomes: [], broken_promises: [] }
  for index, slot in slots {
    plan.outcomes.push(outcome_of(slot, stretches[index]))
    if slot is none and standings[index] != :open { plan.broken_promises.push(index) }
  }

  plan
}

// Shifts the open items' values below 0, where they keep their order and lose to every promise. A
// bonus for the promises would overflow.
fn rank_promises_first(items: [Item], standings: [Standing]) -> List<Item> {
  var ranked = copy items
  for index, standing in standings {
    if standing == :open { ranked[index].value += Int.min_value() }
  }

  ranked
}

fn check_replan(items: [Item], standings: [Standing], capacities: [Int]) fails ReplanProblem {
  if standings.size != items.size { fail :wrong_standing_count }
  check_capacities(capacities) catch problem { fail :request(problem) }
  for index, item in items {
    check_item(item, index, capacities.size) catch problem { fail :request(problem) }
    if standings[index] is :booked(slot) and not (0 <= slot < capacities.size) {
      fail :booked_outside_slots(index)
    }
  }
}

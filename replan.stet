// Plans again, around the promises that have already been made.

part of slotfit

// What an item's customer has been told: nothing, that it will get some slot in its range, or that
// it will get this one.
pub type Standing = open | promised | booked(Int)

// A booked item that was placed in another slot. `item` is its position in the request.
pub data Move { item: Int, from: Int, to: Int }

// `outcomes` has one for each item, as from `place`. `broken_promises` holds the positions of the
// promised and booked items that were refused. All three are in list order.
pub data Plan { outcomes: List<Outcome>, moves: List<Move>, broken_promises: List<Int> }

// What's wrong with a replan. Problem can't have these cases, since callers of `place` match on all
// of its own.
pub type ReplanProblem = request(Problem) | booked_outside_slots(Int) | wrong_standing_count

ReplanProblem is Shown {
  fn text(self) -> Text {
    match self {
      :request(problem) => "{problem}"
      :booked_outside_slots(item) => "item {item} is booked in a slot that doesn't exist"
      :wrong_standing_count => "there isn't exactly one standing for each item"
    }
  }
}

// Places items as `place` does, but keeps promised and booked ones ahead of every open one, and
// moves as few bookings as it can, each to the nearest slot that has room for it. `standings` has
// one for each item.
pub fn replan(
  items: [Item],
  standings: [Standing],
  capacities: [Int],
  prefer: Preference = :early,
) -> Plan fails ReplanProblem {
  // Every well-formed request is answered, and any other is rejected for its first fault.
  claim terminates
  claim never panics except ["deep recursion"]
  claim succeeds == is_well_formed_replan(items, standings, capacities)
  claim if fails problem { is_first_replan_fault(items, standings, capacities, problem) }

  // Each placed item is within its range, and no slot is over its capacity.
  claim if succeeds { is_placement(items, capacities, slots_of(result.outcomes)) }

  // Each refusal cites a stretch that's filled by items which have priority, and can't leave it.
  claim if succeeds {
    explains_refusals(items, standings, capacities, result.outcomes)
  }

  // No other placement keeps more promises, and none that keeps as many is worth more.
  claim if succeeds {
    every other: List<Int?> {
      if is_placement(items, capacities, other) {
        keeps_no_more(items, standings, other, slots_of(result.outcomes))
      }
    }
  }

  // No placement of the kept items moves fewer bookings. Those that move pick the nearest slots,
  // and the rest pick from the room that's left.
  claim if succeeds {
    moves_fewest(items, standings, capacities, slots_of(result.outcomes))
  }

  claim if succeeds {
    moves_are_nearest(items, standings, capacities, slots_of(result.outcomes), prefer)
  }

  claim if succeeds {
    rest_take_turns(items, standings, capacities, slots_of(result.outcomes), prefer)
  }

  // No customer is sent past a slot that suits them, and that's left with room to spare.
  claim if succeeds {
    every move in result.moves {
      every slot in items[move.item].earliest..=items[move.item].latest {
        if (slot - move.from).abs() < (move.to - move.from).abs() {
          load(slots_of(result.outcomes), slot) == capacities[slot]
        }
      }
    }
  }

  claim if succeeds { lists_changes(standings, result) }

  check_replan(items, standings, capacities)
  ranked = rank_promises_first(items, standings)
  order = by_deadline(ranked)
  chosen = choose(ranked, capacities, order)
  stretches = explain(ranked, capacities, chosen, order)
  slots = schedule_around_bookings(ranked, standings, capacities, chosen, prefer)
  plan = plan_of(standings, slots, stretches)

  proof nearer_slots_are_full(ranked, standings, capacities, slots, prefer)
  proof ranked_choice_is_explained(items, standings, ranked, capacities, chosen, plan.outcomes)
  prove every other: List<Int?> {
    if is_placement(items, capacities, other) { keeps_no_more(items, standings, other, slots) }
  } by {
    no_placement_keeps_more(items, standings, ranked, capacities, plan.outcomes, other)
  }

  plan
}

// Returns the standings for the round after an answer, which may come from `place` or `replan`.
// Placed items are booked where they are, and refused ones are open.
pub fn next_standings(outcomes: [Outcome]) -> List<Standing> {
  claim never panics
  claim result.size == outcomes.size and every index, slot in slots_of(outcomes) {
    if slot is some(at) {
      result[index] is :booked(booked) and booked == at
    } else {
      result[index] is :open
    }
  }

  outcomes.map(outcome => if outcome is :placed(slot) { Standing.booked(slot) } else { :open })
}

// Shifts the open items' values below 0, where they keep their order and lose to every promise. A
// bonus for the promises would overflow.
fn rank_promises_first(items: [Item], standings: [Standing]) -> List<Item> {
  proved require standings.size == items.size and every item in items { item.value >= 0 }
  claim is_ranked(items, standings, result)

  var ranked = copy items
  for index, standing in standings {
    if standing == :open { ranked[index].value += Int.min_value() }
  }

  ranked
}

fn plan_of(standings: [Standing], slots: [Int?], stretches: [Stretch?]) -> Plan {
  proved require slots.size == standings.size and stretches.size == standings.size
  claim slots_of(result.outcomes) == slots and lists_changes(standings, result)
  claim every index, outcome in result.outcomes {
    if outcome is :refused(stretch) { stretches[index] == some(stretch) }
  }

  var plan = Plan { outcomes: [], moves: [], broken_promises: [] }
  for index, standing in standings {
    invariant lists_changes_before(standings, slots, plan, index)

    plan.outcomes.push(outcome_of(slots[index], stretches[index]))
    if slots[index] is some(to) {
      if standing is :booked(from) and from != to {
        plan.moves.push(Move { item: index, from, to })
      }
    } else if standing != :open {
      plan.broken_promises.push(index)
    }
  }

  plan
}

fn check_replan(items: [Item], standings: [Standing], capacities: [Int]) fails ReplanProblem {
  claim succeeds == is_well_formed_replan(items, standings, capacities)
  claim if fails problem { is_first_replan_fault(items, standings, capacities, problem) }

  if standings.size != items.size { fail :wrong_standing_count }
  check_capacities(capacities) catch problem { fail :request(problem) }
  for index, item in items {
    check_item(item, index, capacities.size) catch problem { fail :request(problem) }
    if standings[index] is :booked(slot) and not (0 <= slot < capacities.size) {
      fail :booked_outside_slots(index)
    }
  }
}

// The claims are written in terms of these definitions, which are never built.

pub spec fn is_well_formed_replan(items: [Item], standings: [Standing], capacities: [Int]) -> Bool {
  is_well_formed(items, capacities)
    and standings.size == items.size
    and every standing in standings {
      if standing is :booked(slot) { 0 <= slot < capacities.size }
    }
}

// Whether a replan has this fault, and none that should be reported before it.
pub spec fn is_first_replan_fault(
  items: [Item],
  standings: [Standing],
  capacities: [Int],
  problem: ReplanProblem,
) -> Bool {
  has_replan_fault(items, standings, capacities, problem) and every other: ReplanProblem {
    if has_replan_fault(items, standings, capacities, other) {
      replan_report_order(problem) <= replan_report_order(other)
    }
  }
}

pub spec fn has_replan_fault(
  items: [Item],
  standings: [Standing],
  capacities: [Int],
  problem: ReplanProblem,
) -> Bool {
  match problem {
    :request(fault) => has_fault(items, capacities, fault)
    :booked_outside_slots(index) =>
      standings.get(index) is some(:booked(slot)) and not (0 <= slot < capacities.size)
    :wrong_standing_count => standings.size != items.size
  }
}

// A bad booking comes after its item's other faults.
pub spec fn replan_report_order(problem: ReplanProblem) -> (Int, Int, Int) {
  match problem {
    :request(fault) => report_order(fault)
    :booked_outside_slots(index) => (1, index, 3)
    :wrong_standing_count => (-1, 0, 0)
  }
}

// Whether an item is promised or booked.
pub spec fn is_promise(standings: [Standing], index: Int) -> Bool {
  0 <= index < standings.size and standings[index] is not :open
}

// Whether item `a` has the better claim to a place than item `b`, in a replan.
pub spec fn has_priority(items: [Item], standings: [Standing], a: Int, b: Int) -> Bool {
  if is_promise(standings, a) == is_promise(standings, b) {
    outranks(items, a, b)
  } else {
    is_promise(standings, a)
  }
}

pub spec fn explains_refusals(
  items: [Item],
  standings: [Standing],
  capacities: [Int],
  outcomes: [Outcome],
) -> Bool {
  slots = slots_of(outcomes)
  every index, outcome in outcomes {
    if outcome is :refused(stretch) {
      is_shortest_filled(items, capacities, slots, index, stretch)
        and every other in 0..items.size {
          if stretch.holds(slots, other) { has_priority(items, standings, other, index) }
        }
    }
  }
}

pub spec fn is_kept_promise(standings: [Standing], slots: [Int?], index: Int) -> Bool {
  is_promise(standings, index) and index < slots.size and slots[index] is not none
}

pub spec fn is_broken_promise(standings: [Standing], slots: [Int?], index: Int) -> Bool {
  is_promise(standings, index) and index < slots.size and slots[index] is none
}

pub spec fn promises_kept(standings: [Standing], slots: [Int?]) -> Int {
  range_list(0, standings.size).count(index => is_kept_promise(standings, slots, index))
}

// Whether `other` keeps fewer promises than `slots`, or as many and no more value.
pub spec fn keeps_no_more(
  items: [Item],
  standings: [Standing],
  other: [Int?],
  slots: [Int?],
) -> Bool {
  (promises_kept(standings, other), total_value(items, other))
    <= (promises_kept(standings, slots), total_value(items, slots))
}

// Whether an item is booked in one slot and placed in another.
pub spec fn is_moved(standings: [Standing], slots: [Int?], index: Int) -> Bool {
  0 <= index < min(standings.size, slots.size)
    and standings[index] is :booked(from)
    and slots[index] is some(to)
    and from != to
}

pub spec fn move_count(standings: [Standing], slots: [Int?]) -> Int {
  range_list(0, standings.size).count(index => is_moved(standings, slots, index))
}

pub spec fn moves_fewest(
  items: [Item],
  standings: [Standing],
  capacities: [Int],
  slots: [Int?],
) -> Bool {
  every other: List<Int?> {
    if is_rearrangement(items, capacities, slots, other) {
      move_count(standings, slots) <= move_count(standings, other)
    }
  }
}

// Whether an item is placed in the slot that it's booked in.
pub spec fn stays(standings: [Standing], slots: [Int?], index: Int) -> Bool {
  0 <= index < min(standings.size, slots.size)
    and standings[index] is :booked(booked)
    and slots[index] is some(slot)
    and booked == slot
}

// Whether slot `a` is nearer to a booked slot than `b` is, or as near and on the preferred side.
pub spec fn is_nearer(a: Int, b: Int, booked: Int, prefer: Preference) -> Bool {
  to_a = max(a - booked, booked - a)
  to_b = max(b - booked, booked - b)
  to_a < to_b or (to_a == to_b and if prefer == :early { a < b } else { a > b })
}

// Whether `other` agrees with `slots` on each booking that has its slot before item `index` picks.
pub spec fn agrees_before(standings: [Standing], slots: [Int?], other: [Int?], index: Int) -> Bool {
  other.size == slots.size and every at, slot in slots {
    if stays(standings, slots, at) or (at < index and is_moved(standings, slots, at)) {
      other[at] == slot
    }
  }
}

// Whether no placement of the kept items gives a moved booking a nearer slot, without disturbing a
// booking that stays, or one that moved and is listed earlier.
pub spec fn moves_are_nearest(
  items: [Item],
  standings: [Standing],
  capacities: [Int],
  slots: [Int?],
  prefer: Preference,
) -> Bool {
  every other: List<Int?> {
    every index, standing in standings {
      if is_moved(standings, slots, index)
          and is_rearrangement(items, capacities, slots, other)
          and agrees_before(standings, slots, other, index)
          and standing is :booked(from)
          and slots[index] is some(to)
          and other[index] is some(instead) {
        not is_nearer(instead, to, from, prefer)
      }
    }
  }
}

pub spec fn is_booked(standings: [Standing], index: Int) -> Bool {
  0 <= index < standings.size and standings[index] is :booked(_)
}

// Whether each placed item that isn't booked only passed over slots that are full of bookings, and
// of items whose turn came first.
pub spec fn rest_take_turns(
  items: [Item],
  standings: [Standing],
  capacities: [Int],
  slots: [Int?],
  prefer: Preference,
) -> Bool {
  slots.size == items.size and every index, item in items {
    if slots[index] is some(own) and not is_booked(standings, index) {
      (every slot, capacity in capacities {
        if would_prefer(item, slot, own, prefer) { load(slots, slot) == capacity }
      })
        and every other in 0..items.size {
          if slots[other] is some(taken) and would_prefer(item, taken, own, prefer) {
            is_booked(standings, other) or picks_before(items, other, index, prefer)
          }
        }
    }
  }
}

// Whether a plan lists just its moves and its broken promises, in list order.
pub spec fn lists_changes(standings: [Standing], plan: Plan) -> Bool {
  lists_changes_before(standings, slots_of(plan.outcomes), plan, standings.size)
}

pub spec fn lists_changes_before(
  standings: [Standing],
  slots: [Int?],
  plan: Plan,
  end: Int,
) -> Bool {
  indexes = range_list(0, end)
  plan.broken_promises == indexes.filter(index => is_broken_promise(standings, slots, index))
    and plan.moves.map(move => move.item)
      == indexes.filter(index => is_moved(standings, slots, index))
    and every move in plan.moves {
      0 <= move.item < min(standings.size, slots.size)
        and standings[move.item] == :booked(move.from)
        and slots[move.item] == some(move.to)
    }
}

// Slow, plain versions of the rules, and requests to try them on. None of this calls the solver.

import graph
import random
import ./slotfit {
  Item, Move, Outcome, Plan, Preference, Problem, ReplanProblem, Standing, Stretch,
}

pub data Request { items: List<Item>, capacities: List<Int> }

pub fn item(earliest: Int, latest: Int, value: Int) -> Item { Item { earliest, latest, value } }

pub fn refused(first: Int, last: Int) -> Outcome { :refused(Stretch { first, last }) }

// Makes a request with few values and small capacities, so that ties and full slots are common.
pub fn random_request(seed: u32, max_items: Int, max_slots: Int) -> Request {
  var rng = random.new(seed)
  slot_count = 1 + rng.below(max_slots)
  capacity_limit = 2 + rng.below(3)
  width_limit = 1 + rng.below(slot_count)
  value_limit = 1 + rng.below(9)

  var request = Request { items: [], capacities: [] }
  for _ in 0..slot_count { request.capacities.push(rng.below(capacity_limit)) }
  for _ in 0..rng.below(max_items + 1) {
    width = rng.below(width_limit)
    earliest = rng.below(slot_count - width)
    request.items.push(item(earliest, earliest + width, rng.below(value_limit)))
  }

  request
}

// Gives each item a standing. Most bookings are in their own ranges, though they may overfill a
// slot, and the others are anywhere.
pub fn random_standings(seed: u32, request: Request) -> List<Standing> {
  var rng = random.new(~seed), standings = List<Standing>()
  booked_share = rng.below(12)
  for subject in request.items {
    standings.push(match rng.below(4 + booked_share) {
      0 | 1 => :open
      2 => :promised
      3 => :booked(rng.below(request.capacities.size))
      else => :booked(subject.earliest + rng.below(subject.latest - subject.earliest + 1))
    })
  }

  standings
}

// Tries every slot for every item, and leaving it out.
pub fn greatest_total(items: [Item], capacities: [Int]) -> Int {
  first = items.first() else return 0
  var best = greatest_total(items[1..], capacities), left = copy capacities
  for slot in first.earliest..=first.latest {
    if left[slot] == 0 { continue }
    left[slot] -= 1
    best = max(best, first.value + greatest_total(items[1..], left))
    left[slot] += 1
  }

  best
}

// Offers a place to each item in turn, from the most valuable down, and moves others to make room.
pub fn plain_choice(request: Request) -> List<Bool> {
  var holders = List.filled(request.capacities.size, List<Int>())
  var chosen = List.filled(request.items.size, false)
  indexes = List.filled_by(request.items.size, index => Int(index))
  for index in indexes.sorted_by(each_index => -request.items[each_index].value) {
    var tried = List.filled(request.capacities.size, false)
    chosen[index] = make_room(request, index, edit holders, edit tried)
  }

  chosen
}

fn make_room(request: Request, index: Int, edit holders: [List<Int>], edit tried: [Bool]) -> Bool {
  for slot in request.items[index].earliest..=request.items[index].latest {
    if tried[slot] { continue }
    tried[slot] = true
    if holders[slot].size < request.capacities[slot] {
      holders[slot].push(index)
      return true
    }

    for at in 0..holders[slot].size {
      if make_room(request, holders[slot][at], edit holders, edit tried) {
        holders[slot][at] = index
        return true
      }
    }
  }

  false
}

// Returns how many items each slot holds, after checking their ranges and the capacities.
pub fn checked_counts(request: Request, slots: [Int?]) -> List<Int> {
  expect slots.size == request.items.size
  var counts = List.filled(request.capacities.size, 0)
  for index, placement in slots {
    slot = placement else continue
    expect request.items[index].earliest <= slot <= request.items[index].latest
    counts[slot] += 1
    expect counts[slot] <= request.capacities[slot]
  }

  counts
}

// Returns how many of the chosen items could be placed if only the slots in `from..to` were open.
pub fn most_within(request: Request, chosen: [Bool], from: Int, to: Int) -> Int {
  var narrowed = Request { items: [], capacities: List.filled(request.capacities.size, 0) }
  for slot in from..to { narrowed.capacities[slot] = request.capacities[slot] }
  for index, is_chosen in chosen {
    if is_chosen { narrowed.items.push(request.items[index]) }
  }

  plain_choice(narrowed).count(is_chosen => is_chosen)
}

// Tries every stretch around an item, shortest first, for one that chosen items use up exactly.
pub fn plain_stretch(request: Request, chosen: [Bool], refused: Item) -> Stretch? {
  slot_count = request.capacities.size
  for length in 1..=slot_count {
    for first in 0..=slot_count - length {
      last = first + length - 1
      if refused.earliest < first or refused.latest > last { continue }
      var confined = 0
      for index, other in request.items {
        if chosen[index] and first <= other.earliest and other.latest <= last { confined += 1 }
      }

      if confined == request.capacities[first..last + 1].sum() { return Stretch { first, last } }
    }
  }

  none
}

// Lets the chosen items pick one at a time, most urgent first, and then in list order. Each walks
// along its range from the preferred end, and takes the first slot that has room.
fn plain_slots(request: Request, chosen: [Bool], prefer: Preference) -> List<Int?> {
  var slots = List<Int?>.filled(request.items.size, none), left = copy request.capacities
  indexes = List.filled_by(request.items.size, index => Int(index))
  turns = match prefer {
    :early => indexes.sorted_by(index => (request.items[index].latest, index))
    :late => indexes.sorted_by(index => (-request.items[index].earliest, index))
  }

  for index in turns.filter(turn => chosen[turn]) {
    picker = request.items[index]
    var slot = if prefer == :early { picker.earliest } else { picker.latest }
    while left[slot] == 0 {
      slot += if prefer == :early { 1 } else { -1 }
    }

    left[slot] -= 1
    slots[index] = slot
  }

  slots
}

// The whole answer to a well-formed request.
pub fn plain_outcomes(request: Request, prefer: Preference) -> List<Outcome> {
  chosen = plain_choice(request)
  var outcomes = List<Outcome>()
  for index, placement in plain_slots(request, chosen, prefer) {
    if placement is some(slot) {
      outcomes.push(:placed(slot))
    } else {
      stretch = plain_stretch(request, chosen, request.items[index])
      outcomes.push(:refused(stretch else panic("no full stretch explains a refusal")))
    }
  }

  outcomes
}

// Lists everything that's wrong with a request, in the order in which it should be reported.
pub fn plain_faults(request: Request) -> List<Problem> {
  var faults = List<Problem>()
  for slot, capacity in request.capacities {
    if capacity < 0 { faults.push(:negative_capacity(slot)) }
  }

  for index, subject in request.items {
    ends = [subject.earliest, subject.latest]
    if not ends.is_sorted() { faults.push(:empty_range(index)) }
    if ends.any(end => request.capacities.get(end) is none) { faults.push(:outside_slots(index)) }
    if subject.value < 0 { faults.push(:negative_value(index)) }
  }

  faults
}

// The same for a replan that has a standing for each item.
pub fn plain_replan_faults(request: Request, standings: [Standing]) -> List<ReplanProblem> {
  var faults = plain_faults(request).map(fault => ReplanProblem.request(fault))
  for index, standing in standings {
    if standing is :booked(slot) and request.capacities.get(slot) is none {
      faults.push(:booked_outside_slots(index))
    }
  }

  faults.sorted_by(fault => match fault {
    :request(:negative_capacity(_)) | :wrong_standing_count => -1
    :request(:empty_range(index) | :outside_slots(index) | :negative_value(index)) => index
    :booked_outside_slots(index) => index
  })
}

// Replaces each item's value with the number of items that it outranks in a replan.
pub fn plain_ranking(request: Request, standings: [Standing]) -> Request {
  var ranked = copy request
  indexes = List.filled_by(request.items.size, index => Int(index))
  weakest_first =
    indexes.sorted_by(index => (standings[index] != :open, request.items[index].value, -index))
  for rank, index in weakest_first { ranked.items[index].value = rank }
  ranked
}

pub fn count_moves(standings: [Standing], slots: [Int?]) -> Int {
  var moves = 0
  for index, standing in standings {
    if standing is :booked(from) and slots[index] is some(to) and from != to { moves += 1 }
  }

  moves
}

// Tries every slot for every chosen item. Returns none if they don't fit.
pub fn searched_fewest_moves(
  items: [Item],
  standings: [Standing],
  capacities: [Int],
  chosen: [Bool],
) -> Int? {
  first = items.first() else return 0
  if not chosen[0] {
    return searched_fewest_moves(items[1..], standings[1..], capacities, chosen[1..])
  }

  var totals = List<Int>(), left = copy capacities
  for slot in first.earliest..=first.latest {
    if left[slot] == 0 { continue }
    left[slot] -= 1
    if searched_fewest_moves(items[1..], standings[1..], left, chosen[1..]) is some(rest) {
      totals.push(rest + count_moves(standings[..1], [slot]))
    }

    left[slot] += 1
  }

  totals.min()
}

// The same for larger requests, as a textbook assignment problem. It has a row for each chosen
// item, and a column for each unit of capacity.
pub fn plain_fewest_moves(request: Request, standings: [Standing], chosen: [Bool]) -> Int {
  var columns = List<Int>(), costs = List<u32>()
  for slot, capacity in request.capacities { columns += List.filled(capacity, Int(slot)) }
  for index, subject in request.items {
    if not chosen[index] { continue }
    for slot in columns {
      is_allowed = subject.earliest <= slot <= subject.latest
      costs.push(if is_allowed { u32(count_moves([standings[index]], [slot])) } else { 1_000_000 })
    }
  }

  var moves = 0
  rows = chosen.count(is_chosen => is_chosen)
  for row, column in graph.min_cost_assignment(rows, columns.size, costs) {
    moves += costs[row * columns.size + (column else panic("the chosen items don't fit"))]
  }

  moves
}

// Walks outward from a booked slot, to the first other one that the item can take and still leave
// a place for each of those that are waiting.
fn plain_nearest(
  rest: Request,
  waiting: [Bool],
  mover: Item,
  from: Int,
  prefer: Preference,
) -> Int {
  slot_count = rest.capacities.size
  for distance in 1..slot_count {
    step = if prefer == :early { -distance } else { distance }
    for to in [from + step, from - step] {
      if to < mover.earliest or to > mover.latest or rest.capacities[to] == 0 { continue }
      var after = copy rest
      after.capacities[to] -= 1
      if most_within(after, waiting, 0, slot_count) == waiting.count(waits => waits) { return to }
    }
  }

  panic("no slot has room for a moved booking")
}

// The whole answer to a well-formed replan, given the positions of the items that move. Any set of
// the right size may do so, which leaves that the one thing that the rules don't settle.
pub fn plain_plan(
  request: Request,
  standings: [Standing],
  moved: [Int],
  prefer: Preference,
) -> Plan {
  var outcomes = plain_outcomes(plain_ranking(request, standings), prefer)

  // The bookings that stay take their slots.
  var rest = copy request, picks = outcomes.map(outcome => outcome is :placed(_))
  for index, standing in standings {
    if picks[index] and standing is :booked(slot) and not moved.has(index) {
      outcomes[index] = :placed(slot)
      rest.capacities[slot] -= 1
      picks[index] = false
    }
  }

  // Those that move pick next, in list order.
  var moves = List<Move>()
  for index, standing in standings {
    if picks[index] and standing is :booked(from) {
      picks[index] = false
      to = plain_nearest(rest, picks, request.items[index], from, prefer)
      outcomes[index] = :placed(to)
      rest.capacities[to] -= 1
      moves.push(Move { item: index, from, to })
    }
  }

  // The other kept items pick from what's left.
  var broken_promises = List<Int>()
  for index, placement in plain_slots(rest, picks, prefer) {
    if placement is some(slot) { outcomes[index] = :placed(slot) }
    if outcomes[index] is :refused(_) and standings[index] != :open { broken_promises.push(index) }
  }

  Plan { outcomes, moves, broken_promises }
}

// Checks a replan against the plain versions of all its rules.
pub fn expect_plain_plan(request: Request, standings: [Standing], prefer: Preference, plan: Plan) {
  expect plan == plain_plan(request, standings, plan.moves.map(move => move.item), prefer)
  counts = checked_counts(request, plan.outcomes.map(outcome => outcome.slot()))
  for move in plan.moves {
    for slot in request.items[move.item].earliest..=request.items[move.item].latest {
      is_nearer = (slot - move.from).abs() < (move.to - move.from).abs()
      if is_nearer { expect counts[slot] == request.capacities[slot] }
    }
  }

  chosen = plan.outcomes.map(outcome => outcome is :placed(_))
  expect plan.moves.size == plain_fewest_moves(request, standings, chosen)
}

// Places items into ordered slots when each item accepts only a consecutive range of them. It keeps
// the most valuable, and points to the overcrowded stretch behind each refusal.

pub module

import ./roster
import ./solver/bookings { nearer_slots_are_full, schedule_around_bookings }
import ./solver/choose { choose }
import ./solver/explain { explain }
import ./solver/order { by_deadline }
import ./solver/proofs/earliest { no_rearrangement_is_ahead }
import ./solver/proofs/greatest { no_placement_has_more_value }
import ./solver/proofs/outcomes { shortest_explains }
import ./solver/proofs/promises { is_ranked, no_placement_keeps_more, ranked_choice_is_explained }
import ./solver/schedule { schedule }

part replan

// An item takes one unit of a slot's capacity. Slots are numbered from 0, and the item accepts any
// from `earliest` to `latest`, including both.
pub data Item { earliest: Int, latest: Int, value: Int }

// The slots from `first` to `last`, including both.
pub data Stretch { first: Int, last: Int }

// Which way to move the items that have a choice of slots. It doesn't affect which items get one.
pub type Preference = early | late

// An item gets a slot, or else the shortest stretch that covers its range and is filled by items
// that can't leave it.
pub type Outcome = placed(Int) | refused(Stretch)

// `Roster(outcomes)` sorts an answer by slot once, and its `occupants` then lists any stretch.
pub type Roster = roster.Roster

// What's wrong with a request. Each case holds the position of the slot or the item at fault.
pub type Problem =
  | negative_capacity(Int)
  | empty_range(Int)
  | outside_slots(Int)
  | negative_value(Int)

Problem is Shown {
  fn text(self) -> Text {
    match self {
      :negative_capacity(slot) => "slot {slot} has a negative capacity"
      :empty_range(item) => "item {item} has its earliest slot after its latest"
      :outside_slots(item) => "item {item} names a slot that doesn't exist"
      :negative_value(item) => "item {item} has a negative value"
    }
  }
}

// Places the most valuable set of items that fits, and returns an outcome for each item, in the
// order of `items`. Slot s holds up to `capacities[s]` items. Between items of equal value, the one
// that's listed first wins.
pub fn place(items: [Item], capacities: [Int], prefer: Preference = :early) -> List<Outcome>
    fails Problem {
  // Every well-formed request is answered. The one recursion goes a level up a binary tree.
  claim terminates
  claim never panics except ["deep recursion"]
  claim succeeds == is_well_formed(items, capacities)

  // Any other is rejected for a fault that it really has, and has none before that one.
  claim if fails problem { is_first_fault(items, capacities, problem) }

  // Each placed item is within its range, and no slot is over its capacity.
  claim if succeeds { is_placement(items, capacities, slots_of(result)) }

  // Each refusal cites a stretch that's filled by better items, which can't leave it.
  claim if succeeds {
    every index, outcome in result {
      if outcome is :refused(stretch) {
        explains(items, capacities, slots_of(result), index, stretch)
      }
    }
  }

  // No other placement is worth more.
  claim if succeeds {
    every other: List<Int?> {
      if is_placement(items, capacities, other) {
        total_value(items, other) <= total_value(items, slots_of(result))
      }
    }
  }

  // No item could move to a slot that it prefers, and no shuffle of them all would do better.
  claim if succeeds { is_packed(items, capacities, slots_of(result), prefer) }
  claim if succeeds {
    every other: List<Int?> {
      if is_rearrangement(items, capacities, slots_of(result), other) {
        is_never_behind(slots_of(result), other, capacities.size, prefer)
      }
    }
  }

  // A slot that an item would prefer to its own went only to items whose turn came first.
  claim if succeeds { respects_turns(items, slots_of(result), prefer) }

  check_request(items, capacities)
  order = by_deadline(items)
  chosen = choose(items, capacities, order)
  stretches = explain(items, capacities, chosen, order)
  slots = schedule(items, capacities, chosen, prefer, order)

  var outcomes = List<Outcome>()
  for index, slot in slots { outcomes.push(outcome_of(slot, stretches[index])) }

  prove slots_of(outcomes) == slots
  prove every index, outcome in outcomes {
    if outcome is :refused(stretch) { explains(items, capacities, slots, index, stretch) }
  } by {
    if outcome is :refused(stretch) {
      shortest_explains(items, capacities, chosen, slots, index, stretch)
    }
  }

  prove every other: List<Int?> {
    if is_placement(items, capacities, other) {
      total_value(items, other) <= total_value(items, slots_of(outcomes))
    }
  } by {
    no_placement_has_more_value(items, capacities, outcomes, other)
  }

  prove every other: List<Int?> {
    if is_rearrangement(items, capacities, slots, other) {
      is_never_behind(slots, other, capacities.size, prefer)
    }
  } by {
    no_rearrangement_is_ahead(items, capacities, slots, other, prefer)
  }

  outcomes
}

// Returns the outcome's slot, or none if the item was refused.
pub fn Outcome.slot(self) -> Int? {
  claim never panics
  claim [result] == slots_of([self])

  match self {
    :placed(slot) => slot
    :refused(_) => none
  }
}

// Returns the positions of the items that were placed in this stretch. For a refusal's stretch,
// those are the items that crowded it out. This looks at every outcome, so to ask about many
// stretches, use a Roster.
pub fn Stretch.occupants(self, outcomes: [Outcome]) -> List<Int> {
  claim never panics
  claim result == range_list(0, outcomes.size).filter(index => @holds(slots_of(outcomes), index))

  var occupants = List<Int>()
  for index, outcome in outcomes {
    if outcome is :placed(slot) and @first <= slot <= @last { occupants.push(index) }
  }

  occupants
}

fn outcome_of(slot: Int?, stretch: Stretch?) -> Outcome {
  if slot is some(at) { return :placed(at) }
  :refused(stretch else panic("an item was left out, though there's room for it"))
}

fn check_request(items: [Item], capacities: [Int]) fails Problem {
  claim succeeds == is_well_formed(items, capacities)
  claim if fails problem { is_first_fault(items, capacities, problem) }

  check_capacities(capacities)
  for index, item in items { check_item(item, index, capacities.size) }
}

fn check_capacities(capacities: [Int]) fails Problem {
  for slot, capacity in capacities {
    if capacity < 0 { fail :negative_capacity(slot) }
  }
}

fn check_item(item: Item, index: Int, slot_count: Int) fails Problem {
  if item.earliest > item.latest { fail :empty_range(index) }
  if item.earliest < 0 or item.latest >= slot_count { fail :outside_slots(index) }

  // The best plan would leave such an item out even where there's room, and no full stretch could
  // explain that.
  if item.value < 0 { fail :negative_value(index) }
}

// The claims are written in terms of these definitions, which are never built.

pub spec fn is_well_formed(items: [Item], capacities: [Int]) -> Bool {
  is_in_bounds(items, capacities) and every item in items { item.value >= 0 }
}

// This is all that the solver needs, since it only compares values.
pub spec fn is_in_bounds(items: [Item], capacities: [Int]) -> Bool {
  (every capacity in capacities { capacity >= 0 })
    and every item in items { 0 <= item.earliest <= item.latest < capacities.size }
}

// Whether a request has this fault, and none that should be reported before it.
pub spec fn is_first_fault(items: [Item], capacities: [Int], problem: Problem) -> Bool {
  has_fault(items, capacities, problem) and every other: Problem {
    if has_fault(items, capacities, other) { report_order(problem) <= report_order(other) }
  }
}

// Whether the slot or the item that a problem names exists, and is wrong in the way that it says.
pub spec fn has_fault(items: [Item], capacities: [Int], problem: Problem) -> Bool {
  match problem {
    :negative_capacity(slot) => capacities.get(slot) is some(capacity) and capacity < 0
    :empty_range(index) => items.get(index) is some(item) and item.earliest > item.latest
    :outside_slots(index) => items.get(index) is some(item)
      and not (0 <= item.earliest < capacities.size and 0 <= item.latest < capacities.size)
    :negative_value(index) => items.get(index) is some(item) and item.value < 0
  }
}

// Faults are ordered by list (the slots come first), then by position, and then by kind.
pub spec fn report_order(problem: Problem) -> (Int, Int, Int) {
  match problem {
    :negative_capacity(slot) => (0, slot, 0)
    :empty_range(index) => (1, index, 0)
    :outside_slots(index) => (1, index, 1)
    :negative_value(index) => (1, index, 2)
  }
}

// Each item's slot, or none if it was refused.
pub spec fn slots_of(outcomes: [Outcome]) -> [Int?] {
  outcomes.map(outcome => if outcome is :placed(slot) { some(slot) } else { none })
}

// How many items a slot holds.
pub spec fn load(slots: [Int?], slot: Int) -> Int {
  slots.count(placed => placed is some(at) and at == slot)
}

// Whether each placed item is within its range, and each slot within its capacity.
pub spec fn is_placement(items: [Item], capacities: [Int], slots: [Int?]) -> Bool {
  are_in_range(items, slots)
    and every slot, capacity in capacities { load(slots, slot) <= capacity }
}

pub spec fn are_in_range(items: [Item], slots: [Int?]) -> Bool {
  slots.size == items.size and every index, item in items {
    if slots[index] is some(slot) { item.earliest <= slot <= item.latest }
  }
}

pub spec fn total_value(items: [Item], slots: [Int?]) -> Int {
  range_list(0, items.size).sum(index => value_placed(items, slots, index))
}

pub spec fn value_placed(items: [Item], slots: [Int?], index: Int) -> Int {
  if 0 <= index < min(items.size, slots.size) and slots[index] is not none {
    items[index].value
  } else {
    0
  }
}

// Whether every slot that an item would prefer to its own is full.
pub spec fn is_packed(items: [Item], capacities: [Int], slots: [Int?], prefer: Preference) -> Bool {
  slots.size == items.size and every index, item in items {
    if slots[index] is some(slot) {
      every other, capacity in capacities {
        if would_prefer(item, other, slot, prefer) { load(slots, other) == capacity }
      }
    }
  }
}

// Whether each item that's in a slot which another would prefer had its turn before that one.
pub spec fn respects_turns(items: [Item], slots: [Int?], prefer: Preference) -> Bool {
  slots.size == items.size and every index, item in items {
    every other in 0..items.size {
      if slots[index] is some(own) and slots[other] is some(taken) {
        if would_prefer(item, taken, own, prefer) { picks_before(items, other, index, prefer) }
      }
    }
  }
}

// Whether an item that's in the slot `own` would rather be in `other`.
pub spec fn would_prefer(item: Item, other: Int, own: Int, prefer: Preference) -> Bool {
  match prefer {
    :early => item.earliest <= other < own
    :late => own < other <= item.latest
  }
}

// Whether item `a` picks its slot before item `b`. It does if it's more urgent, or is just as
// urgent and is listed first.
pub spec fn picks_before(items: [Item], a: Int, b: Int, prefer: Preference) -> Bool {
  0 <= a < items.size and 0 <= b < items.size and match prefer {
    :early => items[a].latest < items[b].latest or (items[a].latest == items[b].latest and a < b)
    :late =>
      items[a].earliest > items[b].earliest or (items[a].earliest == items[b].earliest and a < b)
  }
}

// Whether `other` is a placement of the same items as `slots`.
pub spec fn is_rearrangement(
  items: [Item],
  capacities: [Int],
  slots: [Int?],
  other: [Int?],
) -> Bool {
  is_placement(items, capacities, other)
    and slots.size == other.size
    and every index, slot in slots { (slot is none) == (other[index] is none) }
}

// Whether `slots` has placed at least as many items as `other`, by every slot.
pub spec fn is_never_behind(
  slots: [Int?],
  other: [Int?],
  slot_count: Int,
  prefer: Preference,
) -> Bool {
  every slot in 0..slot_count {
    placed_by(other, slot, prefer) <= placed_by(slots, slot, prefer)
  }
}

// How many items are placed by the time a slot is reached, coming from the preferred end.
pub spec fn placed_by(slots: [Int?], slot: Int, prefer: Preference) -> Int {
  slots.count(
    placed => placed is some(at) and if prefer == :early { at <= slot } else { at >= slot }
  )
}

// Whether a stretch is the reason for an item's refusal.
pub spec fn explains(
  items: [Item],
  capacities: [Int],
  slots: [Int?],
  index: Int,
  stretch: Stretch,
) -> Bool {
  // Every item in it has a better claim to a place.
  is_shortest_filled(items, capacities, slots, index, stretch) and every other in 0..items.size {
    if stretch.holds(slots, other) { outranks(items, other, index) }
  }
}

// Whether a stretch covers an item's range and is filled, and no shorter one would do.
pub spec fn is_shortest_filled(
  items: [Item],
  capacities: [Int],
  slots: [Int?],
  index: Int,
  stretch: Stretch,
) -> Bool {
  0 <= index < items.size
    and is_within(items[index], stretch.first, stretch.last)
    and is_filled(items, capacities, slots, stretch)
    and every other: Stretch {
      if is_within(items[index], other.first, other.last)
          and is_filled(items, capacities, slots, other) {
        other.first <= stretch.first and stretch.last <= other.last
      }
    }
}

// Whether a stretch's capacity is exactly used up by items that can't leave it.
pub spec fn is_filled(items: [Item], capacities: [Int], slots: [Int?], stretch: Stretch) -> Bool {
  0 <= stretch.first <= stretch.last < capacities.size
    and (every slot in stretch.first..=stretch.last { load(slots, slot) == capacities[slot] })
    and every index, item in items {
      if stretch.holds(slots, index) { is_within(item, stretch.first, stretch.last) }
    }
}

// Whether an item is placed in this stretch.
pub spec fn Stretch.holds(self, slots: [Int?], index: Int) -> Bool {
  0 <= index < slots.size and slots[index] is some(slot) and @first <= slot <= @last
}

// Whether an item's whole range is inside the slots from `first` to `last`.
pub spec fn is_within(item: Item, first: Int, last: Int) -> Bool {
  first <= item.earliest and item.latest <= last
}

// Whether item `a` has the better claim to a place than item `b`.
pub spec fn outranks(items: [Item], a: Int, b: Int) -> Bool {
  0 <= a < items.size
    and 0 <= b < items.size
    and (items[a].value > items[b].value or (items[a].value == items[b].value and a < b))
}

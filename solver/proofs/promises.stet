// Restates what the solver found of the ranked items in terms of promises and values. Nothing here
// is built.

import ../../slotfit {
  Item, Outcome, Standing, explains, explains_refusals, is_kept_promise, is_placement, is_promise,
  is_well_formed, keeps_no_more, promises_kept, slots_of, total_value,
}
import ./fit { is_crowded_out, is_shortest_full }
import ./greatest { no_placement_is_worth_more, total_worth, worth_placed }
import ./outcomes { are_explained, shortest_explains }
import ./placements { have_same_ranges, places_chosen }
import ./unique { refusals_are_unique }

// Whether `ranked` is the items with each open one's value shifted below 0.
pub spec fn is_ranked(items: [Item], standings: [Standing], ranked: [Item]) -> Bool {
  have_same_ranges(items, ranked) and standings.size == items.size and every index, item in items {
    item.value >= 0
      and ranked[index].value
        == item.value + if is_promise(standings, index) { 0 } else { Int.min_value() }
  }
}

pub proof fn ranked_choice_is_explained(
  items: [Item],
  standings: [Standing],
  ranked: [Item],
  capacities: [Int],
  chosen: [Bool],
  outcomes: [Outcome],
) {
  spec slots = slots_of(outcomes)

  require is_well_formed(items, capacities), is_ranked(items, standings, ranked)
  require places_chosen(ranked, capacities, chosen, slots), items.size <= Size.largest()
  require every item in items { item.value <= Int.max_value() }
  require every index, outcome in outcomes {
    if outcome is :refused(stretch) {
      is_crowded_out(ranked, capacities, chosen, index)
        and is_shortest_full(ranked, capacities, chosen, index, stretch)
    }
  }

  claim are_explained(ranked, capacities, outcomes)
  claim explains_refusals(items, standings, capacities, outcomes)

  prove every index, outcome in outcomes {
    if outcome is :refused(stretch) { explains(ranked, capacities, slots, index, stretch) }
  } by {
    if outcome is :refused(stretch) {
      shortest_explains(ranked, capacities, chosen, slots, index, stretch)
    }
  }
}

// A stretch explains a refusal among the ranked items exactly when it does so in the replan.
proof fn ranking_is_priority(
  items: [Item],
  standings: [Standing],
  ranked: [Item],
  capacities: [Int],
  outcomes: [Outcome],
) {
  spec slots = slots_of(outcomes)

  require is_well_formed(items, capacities), is_ranked(items, standings, ranked)
  require is_placement(items, capacities, slots)

  claim are_explained(ranked, capacities, outcomes)
    == explains_refusals(items, standings, capacities, outcomes)
}

// Two answers whose refusals are all explained refuse the same items, with the same stretches.
pub proof fn replans_refuse_alike(
  items: [Item],
  standings: [Standing],
  capacities: [Int],
  a: [Outcome],
  b: [Outcome],
) {
  require is_well_formed(items, capacities), standings.size == items.size
  require is_placement(items, capacities, slots_of(a)),
    explains_refusals(items, standings, capacities, a)
  require is_placement(items, capacities, slots_of(b)),
    explains_refusals(items, standings, capacities, b)
  claim every index in 0..items.size {
    (a[index] is :placed(_) and b[index] is :placed(_)) or a[index] == b[index]
  }

  spec ranked = range_list(0, items.size).map(index => ranked_item(items, standings, index))

  // Both are answers for the ranked items too, and those have only one set of refusals.
  ranking_is_priority(items, standings, ranked, capacities, a)
  ranking_is_priority(items, standings, ranked, capacities, b)  // The same goes for the other.
  refusals_are_unique(ranked, capacities, a, b)
}

spec fn ranked_item(items: [Item], standings: [Standing], index: Int) -> Item {
  item = items.get(index) else Item { earliest: 0, latest: 0, value: 0 }
  if is_promise(standings, index) or item.value < 0 {
    item
  } else {
    Item { ..item, value: item.value + Int.min_value() }
  }
}

// Two measures of worth agree with the ranking. One counts promises, and the other is the value
// plus a bonus for a promise, which no value can outweigh.
pub proof fn no_placement_keeps_more(
  items: [Item],
  standings: [Standing],
  ranked: [Item],
  capacities: [Int],
  outcomes: [Outcome],
  other: [Int?],
) {
  require is_ranked(items, standings, ranked), are_explained(ranked, capacities, outcomes)
  require is_placement(items, capacities, other)

  spec ours = slots_of(outcomes)
  claim keeps_no_more(items, standings, other, ours)

  no_placement_is_worth_more(ranked, promise_counts(standings), capacities, outcomes, other)
  no_placement_is_worth_more(ranked, bonus_worths(items, standings), capacities, outcomes, other)
  worths_add_up(items, standings, other)
  worths_add_up(items, standings, ours)
}

spec fn promise_counts(standings: [Standing]) -> [Int] {
  range_list(0, standings.size).map(index => Int(is_promise(standings, index)))
}

spec fn bonus() -> Int { Int.max_value() + 1 }

spec fn bonus_worths(items: [Item], standings: [Standing]) -> [Int] {
  range_list(0, items.size).map(index => bonus_worth(items, standings, index))
}

spec fn bonus_worth(items: [Item], standings: [Standing], index: Int) -> Int {
  if 0 <= index < items.size {
    items[index].value + if is_promise(standings, index) { bonus() } else { 0 }
  } else {
    0
  }
}

proof fn worths_add_up(items: [Item], standings: [Standing], slots: [Int?]) {
  require standings.size == items.size, slots.size == items.size
  claim total_worth(promise_counts(standings), slots) == promises_kept(standings, slots)
  claim total_worth(bonus_worths(items, standings), slots)
    == total_value(items, slots) + bonus() * promises_kept(standings, slots)

  spec indexes = range_list(0, items.size)
  prove indexes.sum(index => Int(is_kept_promise(standings, slots, index)))
    == promises_kept(standings, slots)
  sum_same(
    indexes,
    index => worth_placed(promise_counts(standings), slots, index),
    index => Int(is_kept_promise(standings, slots, index)),
  )
  sum_scaled(
    indexes,
    bonus(),
    index => Int(is_kept_promise(standings, slots, index)),
    index => if is_kept_promise(standings, slots, index) { bonus() } else { 0 },
  )
  prove total_worth(bonus_worths(items, standings), slots)
    == total_value(items, slots)
      + indexes.sum(index => if is_kept_promise(standings, slots, index) { bonus() } else { 0 })
}

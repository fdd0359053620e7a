// Gives a slot to each chosen item.

import ../slotfit {
  Item, Preference, are_in_range, is_packed, is_placement, is_in_bounds, load, respects_turns,
}
import ./order { by_deadline, has_arrived, is_by_deadline, next_arrival }
import ./proofs/fit { capacity, confined, confined_after_change, fits }
import ./proofs/loads { placed_in, stretch_load }
import ./proofs/placements { holds_chosen, places_chosen }

part proofs/schedule

// The capacity that each slot has left. The slots from s up to `skip_to[s]` are full, so a slot
// with room skips to itself. `skip_to` has one more entry, for the end.
type Vacancies { left: List<Int>, skip_to: List<Int> }
  claim skips_are_full(@left, @skip_to)

// Returns each item's slot, or none if it wasn't chosen. A caller that already has the items'
// `by_deadline` order can pass it, to save sorting them again.
pub fn schedule(
  items: [Item],
  capacities: [Int],
  chosen: [Bool],
  prefer: Preference,
  known_order: [Int]? = none,
) -> List<Int?> {
  proved require fits(items, capacities, chosen)
  proved require if known_order is some(order) { is_by_deadline(items, order) }
  claim places_chosen(items, capacities, chosen, result)
  claim is_packed(items, capacities, result, prefer) and respects_turns(items, result, prefer)

  match prefer {
    :early if known_order is some(order) => schedule_early(items, capacities, chosen, order)
    :early => schedule_early(items, capacities, chosen, by_deadline(items))
    :late => schedule_late(items, capacities, chosen)
  }
}

// The most urgent item goes first, into the first slot of its range that has room.
fn schedule_early(items: [Item], capacities: [Int], chosen: [Bool], order: [Int]) -> List<Int?> {
  proved require fits(items, capacities, chosen) and is_by_deadline(items, order)
  claim places_chosen(items, capacities, chosen, result)
  claim is_packed(items, capacities, result, :early) and respects_turns(items, result, :early)

  var slots = List<Int?>.filled(items.size, none), vacancies = Vacancies(capacities)
  for at, index in order {
    invariant is_placement(items, capacities, slots) and is_packed(items, capacities, slots, :early)

    // The slots that an item passes over are already full, so no later item gets into one.
    invariant respects_turns(items, slots, :early)
    invariant vacancies.are_left_by(capacities, slots)
    invariant every other, slot in slots {
      (slot is not none) == (chosen[other] and has_arrived(order, at, other))
    }

    proof next_arrival(items, order, at)
    if not chosen[index] { continue }
    slot = vacancies.first_from(items[index].earliest)
    proof range_is_not_full(items, capacities, chosen, slots, index, items[index].earliest)

    // The chosen items fit, so this needs no test.
    prove slot <= items[index].latest
    vacancies.fill(slot)
    slots[index] = slot
  }

  slots
}

// Schedules the mirror image of the request early, and turns the answer back around.
fn schedule_late(items: [Item], capacities: [Int], chosen: [Bool]) -> List<Int?> {
  proved require fits(items, capacities, chosen)
  claim places_chosen(items, capacities, chosen, result)
  claim is_packed(items, capacities, result, :late) and respects_turns(items, result, :late)

  last = capacities.size - 1
  mirrored = items.map(item => mirror(item, last))
  proof mirror_image_fits(items, mirrored, capacities, chosen)
  early = schedule_early(mirrored, capacities.reversed(), chosen, by_deadline(mirrored))
  late: List<Int?> = early.map(slot => if slot is some(at) { last - at } else { none })
  late
}

// Puts each chosen item in its range, as `schedule_early` does, even if they don't fit together.
// One that finds no room overfills its latest slot.
pub fn squeeze_in(items: [Item], capacities: [Int], chosen: [Bool]) -> List<Int?> {
  proved require is_in_bounds(items, capacities) and chosen.size == items.size
  claim are_in_range(items, result) and holds_chosen(chosen, result)

  var slots = List<Int?>.filled(items.size, none), vacancies = Vacancies(capacities)
  order = by_deadline(items)
  for at, index in order {
    invariant every other, slot in slots {
      (slot is not none) == (chosen[other] and has_arrived(order, at, other))
    }

    if not chosen[index] { continue }
    slot = vacancies.first_from(items[index].earliest)
    if slot <= items[index].latest { vacancies.fill(slot) }
    slots[index] = min(slot, items[index].latest)
  }

  slots
}

fn mirror(item: Item, last: Int) -> Item {
  Item { ..item, earliest: last - item.latest, latest: last - item.earliest }
}

fn Vacancies.new(capacities: [Int]) -> Vacancies {
  proved require every capacity in capacities { capacity >= 0 }
  claim result.left == capacities

  var skip_to = List.filled_by(capacities.size + 1, slot => Int(slot))
  for slot, capacity in capacities {
    if capacity == 0 { skip_to[slot] = slot + 1 }
  }

  Vacancies { left: copy capacities, skip_to }
}

// Returns the first slot from `start` on that has room, or the end. It halves the path that it
// follows, so that long runs of full slots are soon crossed in a few steps.
fn Vacancies.first_from(edit self, start: Int) -> Int {
  require 0 <= start <= @left.size
  claim @left == old @left
  claim start <= result <= @left.size and (result == @left.size or @left[result] > 0)
  claim every slot in start..result { @left[slot] == 0 }

  var slot = start
  while @skip_to[slot] != slot {
    decreases @left.size - slot

    @skip_to[slot] = @skip_to[@skip_to[slot]]
    slot = @skip_to[slot]
  }

  slot
}

fn Vacancies.fill(edit self, slot: Int) {
  require 0 <= slot < @left.size, @left[slot] > 0
  claim @left == (old @left).with_item_at(slot, (old @left)[slot] - 1)

  @left[slot] -= 1
  if @left[slot] == 0 { @skip_to[slot] = slot + 1 }
}

// Gives a slot to each chosen item.

import ../slotfit { Item }
import ./order { by_deadline }

// The capacity that each slot has left. The slots from s up to `skip_to[s]` are full, so a slot
// with room skips to itself. `skip_to` has one more entry, for the end.
type Vacancies { left: List<Int>, skip_to: List<Int> }

// Returns each item's slot, or none if it wasn't chosen. `order` is what `by_deadline` returned.
// The most urgent item goes first, into the first slot of its range that has room.
pub fn schedule_early(
  items: [Item],
  capacities: [Int],
  chosen: [Bool],
  order: [Int],
) -> List<Int?> {
  var slots = List<Int?>.filled(items.size, none), vacancies = Vacancies(capacities)
  for index in order {
    if not chosen[index] { continue }
    slot = vacancies.first_from(items[index].earliest)
    vacancies.fill(slot)
    slots[index] = slot
  }

  slots
}

// Schedules the mirror image of the request early, and turns the answer back around.
pub fn schedule_late(items: [Item], capacities: [Int], chosen: [Bool]) -> List<Int?> {
  last = capacities.size - 1
  mirrored = items.map(item => mirror(item, last))
  slots = schedule_early(mirrored, capacities.reversed(), chosen, by_deadline(mirrored))
  slots.map(slot => if slot is some(at) { last - at } else { none })
}

fn mirror(item: Item, last: Int) -> Item {
  Item { ..item, earliest: last - item.latest, latest: last - item.earliest }
}

fn Vacancies.new(capacities: [Int]) -> Vacancies {
  var skip_to = List.filled_by(capacities.size + 1, slot => Int(slot))
  for slot, capacity in capacities {
    if capacity == 0 { skip_to[slot] = slot + 1 }
  }

  Vacancies { left: copy capacities, skip_to }
}

// Returns the first slot from `start` on that has room, or the end. It halves the path that it
// follows, so that long runs of full slots are soon crossed in a few steps.
fn Vacancies.first_from(edit self, start: Int) -> Int {
  var slot = start
  while @skip_to[slot] != slot {
    @skip_to[slot] = @skip_to[@skip_to[slot]]
    slot = @skip_to[slot]
  }

  slot
}

fn Vacancies.fill(edit self, slot: Int) {
  @left[slot] -= 1
  if @left[slot] == 0 { @skip_to[slot] = slot + 1 }
}

part of schedule

// Whether these are the vacancies that a placement leaves.
spec fn Vacancies.are_left_by(self, capacities: [Int], slots: [Int?]) -> Bool {
  @left.size == capacities.size
    and every slot, capacity in capacities { @left[slot] == capacity - load(slots, slot) }
}

spec fn skips_are_full(left: [Int], skip_to: [Int]) -> Bool {
  skip_to.size == left.size + 1 and every slot, target in skip_to {
    slot <= target <= left.size
      and (target > slot or slot == left.size or left[slot] > 0)
      and every skipped in slot..target { left[skipped] == 0 }
  }
}

// The next item has a slot with room. If it hadn't, the run of full slots around its range would
// hold only items that are confined to that run, and it would be one too many.
proof fn range_is_not_full(
  items: [Item],
  capacities: [Int],
  chosen: [Bool],
  slots: [Int?],
  index: Int,
  first: Int,
) {
  require fits(items, capacities, chosen),
    is_placement(items, capacities, slots),
    is_packed(items, capacities, slots, :early)
  require 0 <= index < items.size,
    chosen[index],
    slots[index] is none,
    0 <= first <= items[index].earliest
  require every other, slot in slots {
    slot is none or (chosen[other] and items[other].latest <= items[index].latest)
  }

  decreases first

  spec last = items[index].latest
  claim not every slot in first..=last { load(slots, slot) == capacities[slot] }

  if first > 0 and load(slots, first - 1) == capacities[first - 1] {
    range_is_not_full(items, capacities, chosen, slots, index, first - 1)
  } else {
    spec others = chosen.with_item_at(index, false)
    stretch_load(items, capacities, slots, first, last)
    confined_after_change(items, chosen, index, false, first, last)

    prove placed_in(slots, first, last) <= confined(items, others, first, last)
  }
}

spec fn are_mirrored(items: [Item], mirrored: [Item], last: Int) -> Bool {
  mirrored.size == items.size and every index, item in items {
    mirrored[index].earliest == last - item.latest
      and mirrored[index].latest == last - item.earliest
      and mirrored[index].value == item.value
  }
}

proof fn mirrored_capacity(capacities: [Int], first: Int, last: Int) {
  require 0 <= first <= last + 1 <= capacities.size
  decreases last - first + 1

  spec end = capacities.size - 1
  claim capacity(capacities.reversed(), first, last)
    == capacity(capacities, end - last, end - first)

  if first <= last { mirrored_capacity(capacities, first, last - 1) }
}

proof fn mirror_image_fits(items: [Item], mirrored: [Item], capacities: [Int], chosen: [Bool]) {
  spec end = capacities.size - 1

  require fits(items, capacities, chosen), are_mirrored(items, mirrored, end)

  claim fits(mirrored, capacities.reversed(), chosen)

  prove every first in 0..capacities.size {
    every last in first..capacities.size {
      confined(mirrored, chosen, first, last) <= capacity(capacities.reversed(), first, last)
    }
  } by {
    mirrored_capacity(capacities, first, last)
  }
}

part of board

// Whether an item is in a slot, and has another to go to.
spec fn is_loose_in(items: [Item], slots: [Int?], index: Int, slot: Int) -> Bool {
  0 <= index < min(items.size, slots.size)
    and slots[index] is some(at)
    and at == slot
    and items[index].earliest < items[index].latest
}

spec fn loose_count(items: [Item], slots: [Int?], slot: Int) -> Int {
  range_list(0, slots.size).count(index => is_loose_in(items, slots, index, slot))
}

spec type Side = start | end

spec fn key_of(item: Item, side: Side) -> Int {
  if side is :start { item.earliest } else { -item.latest }
}

// Whether a pool has an entry for one side of each loose item's range, and no others.
spec fn files(pool: SortedPool, side: Side, items: [Item], slots: [Int?], slot_count: Int) -> Bool {
  pool.slot_count() == slot_count
    and (every slot in 0..slot_count { pool.count(slot) == loose_count(items, slots, slot) })
    and every slot in 0..slot_count {
      every entry: Entry {
        pool.has(slot, entry)
          == (is_loose_in(items, slots, entry.index, slot)
            and entry.key == key_of(items[entry.index], side))
      }
    }
}

proof fn count_after_change(items: [Item], slots: [Int?], index: Int, placement: Int?) {
  require 0 <= index < slots.size

  spec changed = slots.with_item_at(index, placement)
  claim every slot: Int {
    loose_count(items, changed, slot) + Int(is_loose_in(items, slots, index, slot))
      == loose_count(items, slots, slot) + Int(is_loose_in(items, changed, index, slot))
  } by {
    count_differs_at(
      range_list(0, slots.size),
      index,
      at => is_loose_in(items, changed, at, slot),
      at => is_loose_in(items, slots, at, slot),
    )
  }
}

// A slot holds fewer items while one of them has yet to be put there.
proof fn part_has_room(part: [Int?], whole: [Int?], index: Int, slot: Int) {
  require part.size == whole.size,
    every at, placement in part { placement is none or placement == whole[at] }
  require 0 <= index < part.size, part[index] is none, whole[index] is some(at) and at == slot
  claim load(part, slot) < load(whole, slot)
}

// Whether no item in the `seen` slots can leave a stretch.
spec fn are_held(items: [Item], slots: [Int?], seen: Stretch, stretch: Stretch) -> Bool {
  every index, item in items {
    if seen.holds(slots, index) { is_within(item, stretch.first, stretch.last) }
  }
}

spec fn Sweep.is_in_step(self, board: Board) -> Bool {
  0 <= @stretch.first
    and @stretch.last < board.room.size
    and covers(@stretch, @seen)
    and @seen.first <= @wanted.first <= min(@seen.last + 1, @wanted.last)
    and @is_chain(board.items, board.slots)
    and (every slot in @seen.first..=@seen.last { board.room[slot] == 0 })
    and are_held(board.items, board.slots, @seen, @stretch)
}

spec fn Sweep.seen_count(self) -> Int { @seen.last + 1 - @seen.first }

// The stretch as it was with just so many links.
spec fn Sweep.stretch_at(self, at: Int) -> Stretch {
  if 0 <= at < @links.size { @links[at].stretch } else { @stretch }
}

// Whether the links' stretches grow from `wanted` to `stretch`, each by the range of an item in it.
spec fn Sweep.is_chain(self, items: [Item], slots: [Int?]) -> Bool {
  @stretch_at(0) == @wanted and covers(@stretch, @wanted) and every at, link in @links {
    next = @stretch_at(at + 1)
    0 <= link.index < items.size
      and link.stretch.holds(slots, link.index)
      and next.first == min(link.stretch.first, items[link.index].earliest)
      and next.last == max(link.stretch.last, items[link.index].latest)
      and covers(@stretch, link.stretch)
      and every earlier in 0..at { covers(link.stretch, @links[earlier].stretch) }
  }
}

// A stretch that covers some slots and the ranges of their two furthest items covers all of theirs.
proof fn furthest_hold_all(
  board: Board,
  first: Int,
  last: Int,
  start: Entry?,
  end: Entry?,
  stretch: Stretch,
) {
  require 0 <= first <= last < board.room.size, stretch.first <= first, last <= stretch.last
  require board.starts.has_none_below(first, last, start),
    board.ends.has_none_below(first, last, end)
  require if start is some(entry) { stretch.first <= entry.key }
  require if end is some(entry) { -entry.key <= stretch.last }
  claim every index, item in board.items {
    if is_placed_in(board.slots, index, first, last) {
      is_within(item, stretch.first, stretch.last)
    }
  } by {
    if board.slots[index] is some(slot) and item.earliest < item.latest {
      prove board.starts.has(slot, Entry { key: item.earliest, index })
      prove board.ends.has(slot, Entry { key: -item.latest, index })
    }
  }
}

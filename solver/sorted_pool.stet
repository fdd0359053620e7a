// Files entries under slots, and finds the one with the lowest key in a run of slots. Unlike Pool,
// it can remove any of a slot's entries, which takes several times as long.

import sorted { SortedMap }
import ./tournament { Entrant, Tournament }

// An item's position in the request, and the key that it's sorted by.
pub data Entry { key: Int, index: Int }

// No caller minds which of two equal keys wins.
pub Entry is Entrant {
  fn beats(self, other: Entry) -> Bool {
    @key < other.key or (@key == other.key and @index > other.index)
  }
}

// `sets` has the key and the index of each entry in a slot, and `lowest` has just the first of
// them.
pub type SortedPool { sets: List<SortedMap<(Int, Int), ()>>, lowest: Tournament<Entry> }
  claim @sets.size == @lowest.slot_count
  claim every slot, set in @sets { set.is_valid() and @lowest.entrant(slot) == first_entry(set) }

pub fn SortedPool.new(slot_count: Size) -> SortedPool {
  claim result.slot_count() == slot_count
  claim every slot in 0..slot_count {
    result.count(slot) == 0 and every entry: Entry { not result.has(slot, entry) }
  }

  SortedPool {
    sets: List.filled(slot_count, SortedMap<(Int, Int), ()>()),
    lowest: Tournament(List<Entry?>.filled(slot_count, none)),
  }
}

pub fn SortedPool.add(edit self, slot: Int, entry: Entry) {
  require 0 <= slot < @sets.size, @sets[slot].size < 1 << 48  // That's all that a SortedMap holds.
  proved require not @has(slot, entry)
  claim @slot_count() == (old self).slot_count()
  claim every at in 0..@slot_count() { @count(at) == (old self).count(at) + Int(at == slot) }
  claim every at in 0..@slot_count() {
    every other: Entry {
      @has(at, other) == ((old self).has(at, other) or (at == slot and other == entry))
    }
  }

  _ = @sets[slot].put((entry.key, entry.index), ())
  @lowest.set(slot, first_entry(@sets[slot]))
}

pub fn SortedPool.remove(edit self, slot: Int, entry: Entry) {
  proved require @has(slot, entry)
  claim @slot_count() == (old self).slot_count()
  claim every at in 0..@slot_count() { @count(at) == (old self).count(at) - Int(at == slot) }
  claim every at in 0..@slot_count() {
    every other: Entry {
      @has(at, other) == ((old self).has(at, other) and (at != slot or other != entry))
    }
  }

  _ = @sets[slot].remove((entry.key, entry.index))
  @lowest.set(slot, first_entry(@sets[slot]))
}

// Returns an entry with the lowest key in the slots from `first` to `last`, or none if they have
// none.
pub fn SortedPool.lowest_in(self, first: Int, last: Int) -> Entry? {
  proved require 0 <= first <= last < @slot_count()
  claim if result is some(found) {
    any slot in first..=last { @has(slot, found) }
  }

  claim @has_none_below(first, last, result)

  @lowest.best(first, last)
}

fn first_entry(set: SortedMap<(Int, Int), ()>) -> Entry? {
  (key, index) = (try set.first()).key
  Entry { key, index }
}

pub spec fn SortedPool.slot_count(self) -> Int { @sets.size }

pub spec fn SortedPool.has(self, slot: Int, entry: Entry) -> Bool {
  0 <= slot < @sets.size and @sets[slot].has((entry.key, entry.index))
}

// Whether no entry in some slots is lower than `lowest`. If that's none, they have no entries at
// all.
pub spec fn SortedPool.has_none_below(self, first: Int, last: Int, lowest: Entry?) -> Bool {
  every slot in first..=last {
    every entry: Entry {
      if @has(slot, entry) { lowest is some(found) and found.key <= entry.key }
    }
  }
}

pub spec fn SortedPool.count(self, slot: Int) -> Int {
  if 0 <= slot < @sets.size { @sets[slot].size } else { 0 }
}

// A placement whose items can shift within their ranges, to make room in a chosen run of slots.

import ../slotfit { Item, Stretch, is_filled, is_in_bounds, is_placement, is_within, load }
import ./proofs/loads { is_placed_in }
import ./proofs/placements { keep_same_items }
import ./sorted_pool { Entry, SortedPool }
import ./stretches { covers, hull, is_in, pinned_to }
import ./tournament { Entrant, Tournament }

part proofs/board

// `with_room` holds each slot that has room. `starts` and `ends` file each placed item under its
// slot, unless it has no other to go to. Their lowest entries reach the furthest.
// `last_filled` has a stretch around each slot that was once found to be filled. It's only a guess
// at what is now, since an item may have been lifted from it.
pub type Board {
  pub readonly items: List<Item>,
  pub readonly slots: List<Int?>,
  pub readonly capacities: ProofOnly<List<Int>>,
  room: List<Int>,
  with_room: Tournament<Vacancy>,
  starts: SortedPool,
  ends: SortedPool,
  last_filled: List<Stretch>,
}
  claim is_in_bounds(@items, @capacities) and is_placement(@items, @capacities, @slots)
  claim @room.size == @capacities.size
    and every slot, room in @room { room == @capacities[slot] - load(@slots, slot) }
  claim @with_room.slot_count == @room.size and every slot, room in @room {
    if @with_room.entrant(slot) is some(vacancy) {
      room > 0 and vacancy.slot == slot
    } else {
      room <= 0
    }
  }
  claim files(@starts, :start, @items, @slots, @room.size)
  claim files(@ends, :end, @items, @slots, @room.size)
  claim @last_filled.size == @room.size
    and every stretch in @last_filled { 0 <= stretch.first and stretch.last < @room.size }

// A search tries a guess once in this many passes, so that wrong guesses add little to its time.
const passes_per_guess = 32

// A slot that has room, or else a stretch that's filled by items which can't leave it.
pub type Opening = found(Int) | filled(Stretch)

// A slot that has room. Any of several would do, and the last is taken.
data Vacancy { slot: Int }

Vacancy is Entrant {
  fn beats(self, other: Vacancy) -> Bool { @slot > other.slot }
}

// An item that's in a stretch, and could leave it.
data Link { index: Int, stretch: Stretch }

pub fn Board.new(items: [Item], capacities: [Int], slots: [Int?]) -> Board {
  proved require is_in_bounds(items, capacities) and is_placement(items, capacities, slots)
  claim result.items == items and result.capacities == capacities and result.slots == slots

  with_room = Tournament(List<Vacancy?>.filled_by(capacities.size, slot => {
    if capacities[slot] > 0 { Vacancy { slot } } else { none }
  }))

  var board = Board {
    items: copy items,
    slots: List.filled(items.size, none),
    capacities: proof_only(capacities),
    room: copy capacities,
    with_room,
    starts: SortedPool(capacities.size),
    ends: SortedPool(capacities.size),
    last_filled: List.filled_by(capacities.size, slot => Stretch { first: slot, last: slot }),
  }

  for index, placement in slots {
    invariant every other, at in board.slots {
      at == if other < index { slots[other] } else { none }
    }

    slot = placement else continue
    proof part_has_room(board.slots, slots, index, slot)
    board.put(index, slot)
  }

  board
}

// Takes an item off the board, and returns the slot that it was in.
pub fn Board.lift(edit self, index: Int) -> Int {
  proved require 0 <= index < @slots.size and @slots[index] is not none
  claim @items == old @items and @capacities == old @capacities
  claim (old @slots)[index] == some(result) and @slots == (old @slots).with_item_at(index, none)
  claim @has_room(result)

  spec before = self
  slot = @slots[index] else panic("the item isn't on the board")
  item = @items[index]
  @slots[index] = none
  if @room[slot] == 0 { @with_room.set(slot, Vacancy { slot }) }
  @room[slot] += 1
  if item.earliest < item.latest {
    @starts.remove(slot, start_entry(item, index))
    @ends.remove(slot, end_entry(item, index))
  }

  proof count_after_change(@items, before.slots, index, none)
  slot
}

// Puts a lifted item in a slot that has room, and narrows its range so that it stays there.
pub fn Board.pin(edit self, index: Int, slot: Int) {
  proved require 0 <= index < @slots.size and @slots[index] is none and @has_room(slot)
  claim @capacities == old @capacities and @slots == (old @slots).with_item_at(index, some(slot))
  claim @items == (old @items).with_item_at(index, @items[index])
  claim @items[index].earliest == slot and @items[index].latest == slot

  @items[index] = pinned_to(@items[index], slot)
  @put(index, slot)
}

// Shifts items until some slot in `wanted` has room. If none can have any, no item shifts, and it
// returns a filled stretch that covers them all.
//
// The `seen` slots are full, and `stretch` is widened to cover their items' ranges. Each pass looks
// only at new slots, which keeps a long chain of short ranges cheap. A chain that an earlier search
// followed to no avail isn't followed again, or each booking along it would cost its whole length.
pub fn Board.make_room(edit self, wanted: Stretch) -> Opening {
  proved require 0 <= wanted.first <= wanted.last < @capacities.size
  claim @items == old @items and @capacities == old @capacities
  claim keep_same_items(old @slots, @slots)
  claim match result {
    :found(slot) => is_in(slot, wanted) and @has_room(slot)
    :filled(stretch) => @slots == old @slots
      and covers(stretch, wanted)
      and is_filled(@items, @capacities, @slots, stretch)
  }

  var stretch = wanted, seen = Stretch { first: wanted.first, last: wanted.first - 1 }
  var links = List<Link>(), passes = 0
  while seen != stretch {
    invariant covers(stretch, seen) and seen.first <= wanted.first <= seen.last + 1
    invariant 0 <= stretch.first and stretch.last < @room.size
    invariant is_chain(@items, @slots, wanted, links, stretch)
    invariant every slot in seen.first..=seen.last { @room[slot] == 0 }
    invariant are_held(@items, @slots, seen, stretch)
    invariant 0 <= passes <= seen.last + 1 - seen.first
    decreases @room.size - (seen.last - seen.first)

    passes += 1
    if passes % passes_per_guess == 0 {
      guess = @guess_at_end(seen, stretch)
      if @is_shut(guess) { return @give_up(links, guess) }
    }

    Stretch { first, last } = next_part(seen, stretch, passes % 2 == 0)
    if @with_room.best(first, last) is some(vacancy) {
      return :found(@follow(proof_only(wanted), links, proof_only(stretch), vacancy.slot))
    }

    start = @starts.lowest_in(first, last)
    end = @ends.lowest_in(first, last)
    if start is some(entry) {
      @widen(proof_only(wanted), edit links, edit stretch, entry.index)
    }

    if end is some(entry) {
      @widen(proof_only(wanted), edit links, edit stretch, entry.index)
    }

    proof furthest_hold_all(self, first, last, start, end, stretch)
    seen = hull(seen, first, last)
  }

  @give_up(links, stretch)
}

// Widens a stretch, on each side that has yet to be seen, as far as the last search through there.
fn Board.guess_at_end(self, seen: Stretch, stretch: Stretch) -> Stretch {
  first = if stretch.first < seen.first { @last_filled[stretch.first].first } else { stretch.first }
  last = if seen.last < stretch.last { @last_filled[stretch.last].last } else { stretch.last }
  hull(stretch, first, last)
}

// Whether a stretch has no room, and no item that could leave it.
fn Board.is_shut(self, stretch: Stretch) -> Bool {
  proved require 0 <= stretch.first <= stretch.last < @room.size
  claim if result { is_filled(@items, @capacities, @slots, stretch) }

  Stretch { first, last } = stretch
  if @with_room.best(first, last) is not none { return false }
  start = @starts.lowest_in(first, last)
  end = @ends.lowest_in(first, last)
  if start is some(entry) and @items[entry.index].earliest < first { return false }
  if end is some(entry) and @items[entry.index].latest > last { return false }
  proof furthest_hold_all(self, first, last, start, end, stretch)
  true
}

// Notes where a search ended, at each place that it passed.
fn Board.give_up(edit self, links: [Link], filled: Stretch) -> Opening {
  proved require 0 <= filled.first and filled.last < @room.size
  proved require every link in links { 0 <= link.stretch.first <= link.stretch.last < @room.size }
  claim @items == old @items and @capacities == old @capacities and @slots == old @slots
  claim result == :filled(filled)

  for link in links {
    @last_filled[link.stretch.first] = filled
    @last_filled[link.stretch.last] = filled
  }

  :filled(filled)
}

// Returns the slots of a stretch on one side of those that have been seen. The sides take turns, so
// that a long chain on one doesn't hide a short one on the other.
fn next_part(seen: Stretch, stretch: Stretch, is_back_next: Bool) -> Stretch {
  require 0 <= seen.first, seen.last <= stretch.last

  if seen.last == stretch.last or (stretch.first < seen.first and is_back_next) {
    Stretch { first: stretch.first, last: seen.first - 1 }
  } else {
    Stretch { first: seen.last + 1, last: stretch.last }
  }
}

// Widens a stretch to cover the range of an item that's in it, and notes the link if it had to.
fn Board.widen(
  self,
  wanted: ProofOnly<Stretch>,
  edit links: List<Link>,
  edit stretch: Stretch,
  index: Int,
) {
  proved require is_chain(@items, @slots, wanted, links, stretch) and stretch.holds(@slots, index)
  claim is_chain(@items, @slots, wanted, links, stretch)
  claim stretch == hull(old stretch, @items[index].earliest, @items[index].latest)

  wider = hull(stretch, @items[index].earliest, @items[index].latest)
  if wider != stretch { links.push(Link { index, stretch }) }
  stretch = wider
}

// Passes the room in a slot back into each link's stretch in turn, and returns where it ends up.
fn Board.follow(
  edit self,
  wanted: ProofOnly<Stretch>,
  links: [Link],
  widest: ProofOnly<Stretch>,
  with_room: Int,
) -> Int {
  proved require is_chain(@items, @slots, wanted, links, widest)
  proved require is_in(with_room, widest) and @has_room(with_room)
  claim @items == old @items and @capacities == old @capacities
  claim keep_same_items(old @slots, @slots) and is_in(result, wanted) and @has_room(result)

  var slot = with_room
  for at, link in reverse links {
    invariant keep_same_items(old @slots, @slots)
    invariant @has_room(slot) and is_in(slot, stretch_at(links, widest, at))

    // An item can be in two links. Once it has shifted, the room is where it was.
    invariant every earlier in links[..at] {
      is_in(slot, earlier.stretch) or earlier.stretch.holds(@slots, earlier.index)
    }

    if link.stretch.first <= slot <= link.stretch.last { continue }
    from = @lift(link.index)
    @put(link.index, slot)
    slot = from
  }

  slot
}

fn Board.put(edit self, index: Int, slot: Int) {
  proved require 0 <= index < @slots.size and @slots[index] is none and @has_room(slot)
  proved require @items[index].earliest <= slot <= @items[index].latest
  claim @items == old @items and @capacities == old @capacities
  claim @slots == (old @slots).with_item_at(index, some(slot))

  proof count_after_change(@items, @slots, index, some(slot))
  item = @items[index]
  @slots[index] = slot
  @room[slot] -= 1
  if @room[slot] == 0 { @with_room.set(slot, none) }
  if item.earliest < item.latest {
    @starts.add(slot, start_entry(item, index))
    @ends.add(slot, end_entry(item, index))
  }
}

fn start_entry(item: Item, index: Int) -> Entry { Entry { key: item.earliest, index } }

// A pool finds its lowest key, so negating this one makes it find the range that ends last.
fn end_entry(item: Item, index: Int) -> Entry { Entry { key: -item.latest, index } }

pub spec fn Board.has_room(self, slot: Int) -> Bool {
  0 <= slot < @capacities.size and load(@slots, slot) < @capacities[slot]
}

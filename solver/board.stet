// A placement whose items can shift within their ranges, to make room in a chosen run of slots.

import ../slotfit { Item, Stretch, is_filled, is_in_bounds, is_placement, is_within, load }
import ./guesses { Guesses }
import ./proofs/loads { is_placed_in }
import ./proofs/placements { keep_same_items }
import ./sorted_pool { Entry, SortedPool }
import ./stretches { covers, hull, is_in, pinned_to }
import ./tournament { Entrant, Tournament }

part proofs/board

// `with_room` holds each slot that has room. `starts` and `ends` file each placed item under its
// slot, unless it has no other to go to. Their lowest entries reach the furthest.
pub type Board {
  pub readonly items: List<Item>,
  pub readonly slots: List<Int?>,
  pub readonly capacities: ProofOnly<List<Int>>,
  room: List<Int>,
  with_room: Tournament<Vacancy>,
  starts: SortedPool,
  ends: SortedPool,
  guesses: Guesses,
}
  claim is_in_bounds(@items, @capacities) and is_placement(@items, @capacities, @slots)
  claim @room.size == @capacities.size
    and every slot, room in @room { room == @capacities[slot] - load(@slots, slot) }
  claim @with_room.slot_count == @room.size and every slot, room in @room {
    if @with_room.entrant(slot) is some(vacancy) {
      room > 0 and vacancy.slot == slot
    } else {
      room <= 0
    }
  }
  claim files(@starts, :start, @items, @slots, @room.size)
  claim files(@ends, :end, @items, @slots, @room.size)
  claim @guesses.slot_count == @room.size

// A search tries a guess once in this many passes, so that wrong guesses add little to its time.
const passes_per_guess = 32

// A slot that has room, or else a stretch that's filled by items which can't leave it.
pub type Opening = found(Int) | filled(Stretch)

// A slot that has room. Any of several would do, and the last is taken.
data Vacancy { slot: Int }

Vacancy is Entrant {
  fn beats(self, other: Vacancy) -> Bool { @slot > other.slot }
}

// An item that's in a stretch, and could leave it.
data Link { index: Int, stretch: Stretch }

// A search for room, outward from the `wanted` slots. The `seen` slots are full, and `stretch` has
// been widened to cover their items' ranges. `links` has the items that widened it, in order.
type Sweep {
  wanted: ProofOnly<Stretch>,
  stretch: Stretch,
  seen: Stretch,
  links: List<Link>,
  is_back_next: Bool,
}

pub fn Board.new(items: [Item], capacities: [Int], slots: [Int?]) -> Board {
  proved require is_in_bounds(items, capacities) and is_placement(items, capacities, slots)
  claim result.items == items and result.capacities == capacities and result.slots == slots

  with_room = Tournament(List<Vacancy?>.filled_by(capacities.size, slot => {
    if capacities[slot] > 0 { Vacancy { slot } } else { none }
  }))

  var board = Board {
    items: copy items,
    slots: List.filled(items.size, none),
    capacities: proof_only(capacities),
    room: copy capacities,
    with_room,
    starts: SortedPool(capacities.size),
    ends: SortedPool(capacities.size),
    guesses: Guesses(capacities.size),
  }

  for index, placement in slots {
    invariant every other, at in board.slots {
      at == if other < index { slots[other] } else { none }
    }

    slot = placement else continue
    proof part_has_room(board.slots, slots, index, slot)
    board.put(index, slot)
  }

  board
}

// Takes an item off the board, and returns the slot that it was in.
pub fn Board.lift(edit self, index: Int) -> Int {
  proved require 0 <= index < @slots.size and @slots[index] is not none
  claim @items == old @items and @capacities == old @capacities
  claim (old @slots)[index] == some(result) and @slots == (old @slots).with_item_at(index, none)
  claim @has_room(result)

  spec before = self
  slot = @slots[index] else panic("the item isn't on the board")
  item = @items[index]
  @slots[index] = none
  if @room[slot] == 0 { @with_room.set(slot, Vacancy { slot }) }
  @room[slot] += 1
  if item.earliest < item.latest {
    @starts.remove(slot, start_entry(item, index))
    @ends.remove(slot, end_entry(item, index))
  }

  proof count_after_change(@items, before.slots, index, none)
  slot
}

// Puts a lifted item in a slot that has room, and narrows its range so that it stays there.
pub fn Board.pin(edit self, index: Int, slot: Int) {
  proved require 0 <= index < @slots.size and @slots[index] is none and @has_room(slot)
  claim @capacities == old @capacities and @slots == (old @slots).with_item_at(index, some(slot))
  claim @items == (old @items).with_item_at(index, @items[index])
  claim @items[index].earliest == slot and @items[index].latest == slot

  @items[index] = pinned_to(@items[index], slot)
  @put(index, slot)
}

// Shifts items until some slot in `wanted` has room. If none can have any, no item shifts, and it
// returns a filled stretch that covers them all.
pub fn Board.make_room(edit self, wanted: Stretch) -> Opening {
  proved require 0 <= wanted.first <= wanted.last < @capacities.size
  claim @items == old @items and @capacities == old @capacities
  claim keep_same_items(old @slots, @slots)
  claim match result {
    :found(slot) => is_in(slot, wanted) and @has_room(slot)
    :filled(stretch) => @slots == old @slots
      and covers(stretch, wanted)
      and is_filled(@items, @capacities, @slots, stretch)
  }

  var sweep = Sweep(wanted)
  match @find_opening(edit sweep) {
    :found(slot) => :found(@follow(sweep, slot))
    :filled(stretch) => {
      for link in sweep.links { @guesses.record(link.stretch, stretch) }
      :filled(stretch)
    }
  }
}

// Sweeps until it meets room, or has seen its whole stretch. Between runs of passes, it tries to
// skip to where an earlier sweep ended.
fn Board.find_opening(self, edit sweep: Sweep) -> Opening {
  proved require sweep.is_in_step(self)
  claim sweep.is_in_step(self) and sweep.wanted == old sweep.wanted
  claim match result {
    :found(slot) => is_in(slot, sweep.stretch) and @has_room(slot)
    :filled(stretch) =>
      covers(stretch, sweep.wanted) and is_filled(@items, @capacities, @slots, stretch)
  }

  loop {
    invariant sweep.is_in_step(self) and sweep.wanted == old sweep.wanted
    decreases @room.size - sweep.seen_count()

    spec seen_before = sweep.seen_count()
    for passes in 0..passes_per_guess {
      invariant sweep.seen_count() >= seen_before + passes

      if sweep.is_done() { return :filled(sweep.stretch) }
      if @make_pass(edit sweep) is some(slot) { return :found(slot) }
    }

    guess = @guesses.likely_end(sweep.seen, sweep.stretch)
    if @is_shut(guess) { return :filled(guess) }
  }
}

// Returns a slot with room in the next part of a sweep, or else widens the sweep by that part's
// items. It looks only at new slots, which keeps a long chain of short ranges cheap. Without
// `inline`, following such a chain takes a tenth longer.
inline fn Board.make_pass(self, edit sweep: Sweep) -> Int? {
  proved require sweep.is_in_step(self) and not sweep.is_done()
  claim sweep.is_in_step(self) and sweep.wanted == old sweep.wanted
  claim if result is some(slot) {
    is_in(slot, sweep.stretch) and @has_room(slot)
  } else {
    sweep.seen_count() > (old sweep).seen_count()
  }

  Stretch { first, last } = sweep.next_part()
  if @with_room.best(first, last) is some(vacancy) { return vacancy.slot }

  start = @starts.lowest_in(first, last)
  end = @ends.lowest_in(first, last)
  if start is some(entry) { sweep.widen(self, entry.index) }
  if end is some(entry) { sweep.widen(self, entry.index) }
  proof furthest_hold_all(self, first, last, start, end, sweep.stretch)
  sweep.seen = hull(sweep.seen, first, last)
  sweep.is_back_next = not sweep.is_back_next
  none
}

// Whether a stretch has no room, and no item that could leave it. If so, a sweep of it ends at
// once.
fn Board.is_shut(self, stretch: Stretch) -> Bool {
  proved require 0 <= stretch.first <= stretch.last < @room.size
  claim if result { is_filled(@items, @capacities, @slots, stretch) }

  var sweep = Sweep(stretch)
  @make_pass(edit sweep) is none and sweep.is_done()
}

// Passes the room in a slot back into each link's stretch in turn, and returns where it ends up.
fn Board.follow(edit self, sweep: Sweep, with_room: Int) -> Int {
  proved require sweep.is_chain(@items, @slots)
  proved require is_in(with_room, sweep.stretch) and @has_room(with_room)
  claim @items == old @items and @capacities == old @capacities
  claim keep_same_items(old @slots, @slots) and is_in(result, sweep.wanted) and @has_room(result)

  var slot = with_room
  for at, link in reverse sweep.links {
    invariant keep_same_items(old @slots, @slots)
    invariant @has_room(slot) and is_in(slot, sweep.stretch_at(at))

    // An item can be in two links. Once it has shifted, the room is where it was.
    invariant every earlier in sweep.links[..at] {
      is_in(slot, earlier.stretch) or earlier.stretch.holds(@slots, earlier.index)
    }

    if link.stretch.first <= slot <= link.stretch.last { continue }
    from = @lift(link.index)
    @put(link.index, slot)
    slot = from
  }

  slot
}

fn Board.put(edit self, index: Int, slot: Int) {
  proved require 0 <= index < @slots.size and @slots[index] is none and @has_room(slot)
  proved require @items[index].earliest <= slot <= @items[index].latest
  claim @items == old @items and @capacities == old @capacities
  claim @slots == (old @slots).with_item_at(index, some(slot))

  proof count_after_change(@items, @slots, index, some(slot))
  item = @items[index]
  @slots[index] = slot
  @room[slot] -= 1
  if @room[slot] == 0 { @with_room.set(slot, none) }
  if item.earliest < item.latest {
    @starts.add(slot, start_entry(item, index))
    @ends.add(slot, end_entry(item, index))
  }
}

fn Sweep.new(wanted: Stretch) -> Sweep {
  seen = Stretch { first: wanted.first, last: wanted.first - 1 }
  Sweep { wanted: proof_only(wanted), stretch: wanted, seen, links: [], is_back_next: false }
}

fn Sweep.is_done(self) -> Bool { @seen == @stretch }

// Returns the slots of the stretch on one side of those that have been seen. The sides take turns,
// so that a long chain on one doesn't hide a short one on the other.
fn Sweep.next_part(self) -> Stretch {
  require 0 <= @seen.first, @seen.last <= @stretch.last

  if @seen.last == @stretch.last or (@stretch.first < @seen.first and @is_back_next) {
    Stretch { first: @stretch.first, last: @seen.first - 1 }
  } else {
    Stretch { first: @seen.last + 1, last: @stretch.last }
  }
}

// Widens the stretch to cover the range of an item that's in it, and notes the link if it had to.
fn Sweep.widen(edit self, board: Board, index: Int) {
  proved require @is_chain(board.items, board.slots) and @stretch.holds(board.slots, index)
  claim @is_chain(board.items, board.slots) and @wanted == old @wanted and @seen == old @seen
  claim @stretch == hull(old @stretch, board.items[index].earliest, board.items[index].latest)

  wider = hull(@stretch, board.items[index].earliest, board.items[index].latest)
  if wider != @stretch { @links.push(Link { index, stretch: @stretch }) }
  @stretch = wider
}

fn start_entry(item: Item, index: Int) -> Entry { Entry { key: item.earliest, index } }

// A pool finds its lowest key, so negating this one makes it find the range that ends last.
fn end_entry(item: Item, index: Int) -> Entry { Entry { key: -item.latest, index } }

pub spec fn Board.has_room(self, slot: Int) -> Bool {
  0 <= slot < @capacities.size and load(@slots, slot) < @capacities[slot]
}

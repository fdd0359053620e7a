// A placement whose items can shift within their ranges, to make room in a chosen run of slots.

import ../slotfit { Item, Stretch }
import ./pool { Bid, Pool }
import ./sorted_pool { SortedPool }

// `with_room` holds one bid for each slot that has room. `starts` and `ends` file each placed item
// under its slot, unless it has no other to go to. Their lowest bids reach the furthest.
pub type Board {
  pub readonly items: List<Item>,
  pub readonly slots: List<Int?>,
  room: List<Int>,
  with_room: Pool,
  starts: SortedPool,
  ends: SortedPool,
}

// A slot that has room, or else a stretch that's filled by items which can't leave it.
pub type Opening = found(Int) | filled(Stretch)

// An item that's in a stretch, and could leave it.
data Link { index: Int, stretch: Stretch }

pub fn Board.new(items: [Item], capacities: [Int], slots: [Int?]) -> Board {
  var with_room = Pool(capacities.size)
  for slot, capacity in capacities {
    if capacity > 0 { with_room.add(slot, Bid { value: 0, index: slot }) }
  }

  var board = Board {
    items: copy items,
    slots: List.filled(items.size, none),
    room: copy capacities,
    with_room,
    starts: SortedPool(capacities.size),
    ends: SortedPool(capacities.size),
  }

  for index, placement in slots {
    if placement is some(slot) { board.put(index, slot) }
  }

  board
}

// Takes an item off the board, and returns the slot that it was in.
pub fn Board.lift(edit self, index: Int) -> Int {
  slot = @slots[index] else panic("the item isn't on the board")
  item = @items[index]
  @slots[index] = none
  if @room[slot] == 0 { @with_room.add(slot, Bid { value: 0, index: slot }) }
  @room[slot] += 1
  if item.earliest < item.latest {
    @starts.remove(slot, Bid { value: item.earliest, index })
    @ends.remove(slot, Bid { value: -item.latest, index })
  }

  slot
}

// Puts a lifted item in a slot that has room, and narrows its range so that it stays there.
pub fn Board.pin(edit self, index: Int, slot: Int) {
  @items[index] = Item { ..@items[index], earliest: slot, latest: slot }
  @put(index, slot)
}

// Shifts items until some slot in `wanted` has room. If none can have any, it changes nothing, and
// returns a filled stretch that covers them all.
//
// The `seen` slots are full, and `stretch` is widened to cover their items' ranges. Each pass looks
// only at new slots, which keeps a long chain of short ranges cheap.
pub fn Board.make_room(edit self, wanted: Stretch) -> Opening {
  var stretch = wanted, seen = Stretch { first: wanted.first, last: wanted.first - 1 }
  var links = List<Link>()
  while seen != stretch {
    Stretch { first, last } = next_part(wanted, seen, stretch)
    if @with_room.weakest(first, last) is some(bid) { return :found(@follow(links, bid.index)) }
    for furthest in [@starts.lowest_in(first, last), @ends.lowest_in(first, last)] {
      index = furthest?.index else continue
      wider = hull(stretch, @items[index].earliest, @items[index].latest)
      if wider != stretch { links.push(Link { index, stretch }) }
      stretch = wider
    }

    seen = hull(seen, first, last)
  }

  :filled(stretch)
}

// Returns the shortest stretch that covers another, and the slots from `first` to `last`.
pub fn hull(stretch: Stretch, first: Int, last: Int) -> Stretch {
  Stretch { first: min(stretch.first, first), last: max(stretch.last, last) }
}

// Returns the slots of a stretch on one side of those that have been seen. It takes the side that's
// nearer to `wanted`, so that a long chain on the other doesn't hide a short one.
fn next_part(wanted: Stretch, seen: Stretch, stretch: Stretch) -> Stretch {
  is_back_nearer = wanted.first - seen.first < seen.last - wanted.last
  if seen.last == stretch.last or (stretch.first < seen.first and is_back_nearer) {
    Stretch { first: stretch.first, last: seen.first - 1 }
  } else {
    Stretch { first: seen.last + 1, last: stretch.last }
  }
}

// Passes the room in a slot back into each link's stretch in turn, and returns where it ends up.
fn Board.follow(edit self, links: [Link], with_room: Int) -> Int {
  var slot = with_room
  for link in reverse links {
    if link.stretch.first <= slot <= link.stretch.last { continue }
    from = @lift(link.index)
    @put(link.index, slot)
    slot = from
  }

  slot
}

fn Board.put(edit self, index: Int, slot: Int) {
  item = @items[index]
  @slots[index] = slot
  @room[slot] -= 1
  if @room[slot] == 0 { @with_room.remove_weakest(slot) }
  if item.earliest < item.latest {
    @starts.add(slot, Bid { value: item.earliest, index })
    @ends.add(slot, Bid { value: -item.latest, index })
  }
}

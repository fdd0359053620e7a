// A placement whose items can shift within their ranges, to make room in a chosen run of slots.

import ../slotfit { Item, Stretch }
import ./pool { Bid, Pool }
import ./sorted_pool { SortedPool }

// `with_room` holds one bid for each slot that has room. `starts` and `ends` file each placed item
// under its slot, unless it has no other to go to. Their lowest bids reach the furthest.
pub type Board {
  pub readonly items: List<Item>,
  pub readonly slots: List<Int?>,
  room: List<Int>,
  with_room: Pool,
  starts: SortedPool,
  ends: SortedPool,
}

// A slot that has room, or else a stretch that's filled by items which can't leave it.
pub type Opening = found(Int) | filled(Stretch)

// An item that's in a stretch, and could leave it.
data Link { index: Int, stretch: Stretch }

pub fn Board.new(items: [Item], capacities: [Int], slots: [Int?]) -> Board {
  var with_room = Pool(capacities.size)
  for slot, capacity in capacities {
    if capacity > 0 { with_room.add(slot, Bid { value: 0, index: slot }) }
  }

  var board = Board {
    items: copy items,
    slots: List.filled(items.size, none),
    room: copy capacities,
    with_room,
    starts: SortedPool(capacities.size),
    ends: SortedPool(capacities.size),
  }

  for index, placement in slots {
    if placement is some(slot) { board.put(index, slot) }
  }

  board
}

// Takes an item off the board, and returns the slot that it was in.
pub fn Board.lift(edit self, index: Int) -> Int {
  slot = @slots[index] else panic("the item isn't on the board")
  item = @items[index]
  @slots[index] = none
  if @room[slot] == 0 { @with_room.add(slot, Bid { value: 0, index: slot }) }
  @room[slot] += 1
  if item.earliest < item.latest {
    @starts.remove(slot, Bid { value: item.earliest, index })
    @ends.remove(slot, Bid { value: -item.latest, index })
  }

  slot
}

// Puts a lifted item in a slot that has room, and narrows its range so that it stays there.
pub fn Board.pin(edit self, index: Int, slot: Int) {
  @items[index] = Item { ..@items[index], earliest: slot, latest: slot }
  @put(index, slot)
}

// Shifts items until some slot in `wanted` has room. If none can have any, it changes nothing, and
// returns a filled stretch that covers them all.
//
// While a stretch is full, an item that could leave it widens it by its own range.
pub fn Board.make_room(edit self, wanted: Stretch) -> Opening {
  var stretch = wanted, links = List<Link>()
  loop {
    if @with_room.weakest(stretch.first, stretch.last) is some(bid) {
      return :found(@follow(links, bid.index))
    }

    index = @furthest_leaver(stretch) else return :filled(stretch)
    links.push(Link { index, stretch })
    stretch = hull(stretch, @items[index].earliest, @items[index].latest)
  }
}

// Returns the shortest stretch that covers another, and the slots from `first` to `last`.
pub fn hull(stretch: Stretch, first: Int, last: Int) -> Stretch {
  Stretch { first: min(stretch.first, first), last: max(stretch.last, last) }
}

// Returns the item in a stretch whose range reaches furthest out of it, or none if none can leave.
fn Board.furthest_leaver(self, stretch: Stretch) -> Int? {
  start = try @starts.lowest_in(stretch.first, stretch.last)
  end = try @ends.lowest_in(stretch.first, stretch.last)
  back = stretch.first - start.value
  ahead = -end.value - stretch.last
  if max(back, ahead) <= 0 { none } else if back > ahead { start.index } else { end.index }
}

// Passes the room in a slot back into each link's stretch in turn, and returns where it ends up.
fn Board.follow(edit self, links: [Link], with_room: Int) -> Int {
  var slot = with_room
  for link in reverse links {
    if link.stretch.first <= slot <= link.stretch.last { continue }
    from = @lift(link.index)
    @put(link.index, slot)
    slot = from
  }

  slot
}

fn Board.put(edit self, index: Int, slot: Int) {
  item = @items[index]
  @slots[index] = slot
  @room[slot] -= 1
  if @room[slot] == 0 { @with_room.remove_weakest(slot) }
  if item.earliest < item.latest {
    @starts.add(slot, Bid { value: item.earliest, index })
    @ends.add(slot, Bid { value: -item.latest, index })
  }
}

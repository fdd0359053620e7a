// Decides which items get a place.

import ../slotfit { Item }
import ./balances { Balances }
import ./pool { Bid, Pool, is_weaker }

// Returns whether each item is chosen. `order` is what `by_deadline` returned.
//
// Items fit together exactly when no stretch of slots has more items confined to it than it has
// capacity. They arrive in order of deadline, so a newcomer can only overfill a stretch that ends
// at its own deadline. If it would, the weakest item in the shortest such stretch has to go, and
// that may be the newcomer.
pub fn choose(items: [Item], capacities: [Int], order: [Int]) -> List<Bool> {
  var chosen = List.filled(items.size, false)

  // Both of these file a chosen item under its earliest slot. None ends after the newcomer, so the
  // ones that start in a stretch are the ones that are confined to it.
  var room = Balances(capacities), rivals = Pool(capacities.size)

  for index in order {
    item = items[index]
    bid = Bid { value: item.value, index }
    if room.spent_from(item.earliest, item.latest) is some(start) {
      // A full stretch has no items if it has no capacity.
      rival = rivals.weakest(start, item.latest) else continue
      if is_weaker(bid, rival) { continue }
      rival_slot = items[rival.index].earliest
      chosen[rival.index] = false
      room.add(rival_slot, 1)
      rivals.remove_weakest(rival_slot)
    }

    chosen[index] = true
    room.add(item.earliest, -1)
    rivals.add(item.earliest, bid)
  }

  chosen
}

// Finds the full stretch behind each refusal.

import ../slotfit { Item, Stretch }
import ./balances { Balances }

// A refused item whose stretch hasn't filled up yet.
data Waiting { earliest: Int, index: Int }

// Returns the shortest full stretch around each item that wasn't chosen, and none for the others.
// `order` is what `by_deadline` returned.
//
// This replays the final choice. The stretches that `choose` saw won't do, because an item in one
// may have been displaced since.
pub fn explain(items: [Item], capacities: [Int], chosen: [Bool], order: [Int]) -> List<Stretch?> {
  var stretches = List<Stretch?>.filled(items.size, none)
  var room = Balances(capacities), waiting = Heap<Waiting>()
  for index in order {
    item = items[index]
    if chosen[index] {
      room.add(item.earliest, -1)
    } else {
      waiting.push(Waiting { earliest: item.earliest, index }, starts_later)
    }

    // If no full stretch reaches back to the one that starts last, none reaches the others.
    while waiting.peek() is some(refused) {
      first = room.spent_from(refused.earliest, item.latest) else break
      stretches[refused.index] = Stretch { first, last: item.latest }
      waiting.pop(starts_later)
    }
  }

  stretches
}

fn starts_later(a: Waiting, b: Waiting) -> Bool { a.earliest > b.earliest }

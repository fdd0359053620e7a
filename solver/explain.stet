// Finds the full stretch behind each refusal.

import ../slotfit { Item, Stretch, is_within }
import ./balances { Balances }
import ./order { has_arrived, is_by_deadline, next_arrival }
import ./proofs/fit {
  confined, fits, full_overlap, is_confined, is_crowded_out, is_full, is_shortest_full,
}
import ./proofs/room { spent_is_full, tracks, tracks_change }

part proofs/explain

// A refused item whose stretch hasn't filled up yet.
data Waiting { earliest: Int, index: Int }

// Returns the shortest full stretch around each item that wasn't chosen, and none for the others.
// `order` is what `by_deadline` returned.
//
// This replays the final choice. The stretches that `choose` saw won't do, because an item in one
// may have been displaced since.
pub fn explain(items: [Item], capacities: [Int], chosen: [Bool], order: [Int]) -> List<Stretch?> {
  proved require fits(items, capacities, chosen) and is_by_deadline(items, order)
  proved require every index in 0..items.size {
    chosen[index] or is_crowded_out(items, capacities, chosen, index)
  }

  claim result.size == items.size
  claim every index in 0..items.size {
    chosen[index]
      or (result[index] is some(stretch)
        and is_shortest_full(items, capacities, chosen, index, stretch))
  }

  var stretches = List<Stretch?>.filled(items.size, none)
  var room = Balances(capacities), waiting = Heap<Waiting>()
  spec var counted = chosen.map(_ => false)

  for at, index in order {
    invariant tracks(room, items, capacities, counted) and is_heap(waiting.items(), starts_later)
    invariant every other in 0..items.size {
      counted[other] == (chosen[other] and has_arrived(order, at, other))
    }

    invariant every refused in waiting.items() { has_arrived(order, at, refused.index) }
    invariant all_wait(
      waiting.items(),
      items,
      capacities,
      counted,
      capacities.size,
      capacities.size,
    )
    invariant is_accounted_for(stretches, waiting.items(), items, capacities, chosen, order, at)

    proof next_arrival(items, order, at)
    proof counting_fills_later(items, capacities, counted, index, chosen[index])
    item = items[index]
    if chosen[index] {
      spec before = room
      room.add(item.earliest, -1)
      proof tracks_change(before, room, items, capacities, counted, index)
    } else {
      waiting.push(Waiting { earliest: item.earliest, index }, starts_later)
    }

    spec counted = counted.with_item_at(index, chosen[index])
    proof part_fits(items, capacities, counted, chosen)

    // If no full stretch reaches back to the one that starts last, none reaches the others.
    while waiting.peek() is some(refused) {
      invariant all_wait(waiting.items(), items, capacities, counted, item.latest, item.latest)
      invariant is_accounted_for(
        stretches,
        waiting.items(),
        items,
        capacities,
        chosen,
        order,
        at + 1,
      )

      full_from = room.spent_from(refused.earliest, item.latest)
      proof spent_is_full(
        room, items, capacities, counted, refused.earliest, item.latest, full_from,
      )
      proof still_waiting(waiting.items(), items, capacities, counted, item.latest)
      first = full_from else break
      proof first_full_is_shortest(
        items, capacities, counted, chosen, refused.index, first, item.latest,
      )
      stretches[refused.index] = Stretch { first, last: item.latest }
      waiting.pop(starts_later)
    }
  }

  prove counted == chosen
  proof none_is_left_waiting(items, capacities, chosen)
  stretches
}

fn starts_later(a: Waiting, b: Waiting) -> Bool { a.earliest > b.earliest }

// Decides which items get a place.

import ../slotfit { Item, is_in_bounds, is_within, outranks }
import ./balances { Balances }
import ./pool { Bid, Pool, is_weaker }
import ./order { has_arrived, is_by_deadline, next_arrival }
import ./proofs/fit {
  all_end_by, capacity, confined, confined_after_change, crowded_out_by, crowds_out, fits,
  full_overlap, has_room, is_confined, is_crowded_out, is_full,
}
import ./proofs/room { balance_fits, spent_is_full, tracks, tracks_change }

part proofs/choose

// `room` and `rivals` file a chosen item under its earliest slot. None ends after the newcomer, so
// the ones that start in a stretch up to its deadline are the ones that are confined to it.
type Choice { chosen: List<Bool>, room: Balances, rivals: Pool }

// Returns whether each item is chosen. `order` is what `by_deadline` returned.
//
// Items fit together exactly when no stretch of slots has more items confined to it than it has
// capacity. They arrive in order of deadline, so a newcomer can only overfill a stretch that ends
// at its own deadline. If it would, the weakest item in the shortest such stretch has to go, and
// that may be the newcomer.
pub fn choose(items: [Item], capacities: [Int], order: [Int]) -> List<Bool> {
  proved require is_in_bounds(items, capacities) and is_by_deadline(items, order)
  claim fits(items, capacities, result)
  claim every index in 0..items.size {
    result[index] or is_crowded_out(items, capacities, result, index)
  }

  var choice = Choice {
    chosen: List.filled(items.size, false),
    room: Balances(capacities),
    rivals: Pool(capacities.size),
  }

  for at, index in order {
    // The choice so far fits, and each item that it leaves out is crowded out by better ones.
    invariant choice.is_in_step(items, capacities) and fits(items, capacities, choice.chosen)
    invariant every other in 0..items.size {
      if has_arrived(order, at, other) {
        choice.chosen[other] or is_crowded_out(items, capacities, choice.chosen, other)
      } else {
        not choice.chosen[other]
      }
    }

    proof next_arrival(items, order, at)
    item = items[index]
    bid = Bid { value: item.value, index }
    full_from = choice.room.spent_from(item.earliest, item.latest)
    proof spent_is_full(
      choice.room, items, capacities, choice.chosen, item.earliest, item.latest, full_from,
    )
    if full_from is some(start) {
      weakest = choice.rivals.weakest(start, item.latest)
      proof weakest_is_confined(choice.rivals, items, choice.chosen, start, item.latest, weakest)
      proof crowded_out_by(items, capacities, choice.chosen, index, start, item.latest)

      // A full stretch has no items if it has no capacity.
      rival = weakest else continue
      if is_weaker(bid, rival) { continue }
      proof room_after_removal(items, capacities, choice.chosen, rival.index, index)
      proof refusals_survive_exchange(
        items, capacities, choice.chosen, rival.index, index, start, item.latest,
      )
      choice.release(items, proof_only(capacities), rival)
    } else {
      proof fits_after_adding(items, capacities, choice.chosen, index)
      proof refusals_survive_adding(items, capacities, choice.chosen, index)
    }

    choice.admit(items, proof_only(capacities), bid)
  }

  choice.chosen
}

fn Choice.admit(edit self, items: [Item], capacities: ProofOnly<[Int]>, bid: Bid) {
  proved require is_in_bounds(items, capacities) and @is_in_step(items, capacities)
  proved require 0 <= bid.index < items.size
    and items[bid.index].value == bid.value
    and not @chosen[bid.index]
  claim @is_in_step(items, capacities) and @chosen == (old @chosen).with_item_at(bid.index, true)

  spec before = self
  slot = items[bid.index].earliest
  @chosen[bid.index] = true
  @room.add(slot, -1)
  @rivals.add(slot, bid)
  proof tracks_change(before.room, @room, items, capacities, before.chosen, bid.index)
}

fn Choice.release(edit self, items: [Item], capacities: ProofOnly<[Int]>, bid: Bid) {
  proved require is_in_bounds(items, capacities) and @is_in_step(items, capacities)
  proved require 0 <= bid.index < items.size
    and items[bid.index].value == bid.value
    and @chosen[bid.index]
  proved require @rivals.bids(items[bid.index].earliest).first() == bid
  claim @is_in_step(items, capacities) and @chosen == (old @chosen).with_item_at(bid.index, false)

  spec before = self
  proof balance_fits(@room, items, capacities, @chosen, bid.index)
  slot = items[bid.index].earliest
  @chosen[bid.index] = false
  @room.add(slot, 1)
  @rivals.remove_weakest(slot)
  proof tracks_change(before.room, @room, items, capacities, before.chosen, bid.index)
}

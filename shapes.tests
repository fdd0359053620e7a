// Requests of any size, each shaped to make some step of a careless solver quadratic.
// test/growth.stet measures the work that they take.

import random
import ./model { Request, item, plain_outcomes }
import ./slotfit { Item, Preference, Roster, Stretch, next_standings, place, replan }

pub type Shape =
  | few_slots
  | few_items
  | narrow_ranges
  | wide_ranges
  | one_range
  | nested_ranges
  | chain
  | backlog
  | closed_slots
  | long_wait
  | contested_slots
  | no_capacity

// The request has up to `2 * size` items and slots. `size` has to be at least 8.
fn Shape.request(self, size: Size) -> Request {
  ones = List.filled(size, 1)
  match self {
    :few_slots => Request { items: scattered(size, 8, 4), capacities: List.filled(8, size / 16) }
    :few_items => Request { items: scattered(8, size, size), capacities: ones }
    :narrow_ranges => Request { items: scattered(2 * size, size, 8), capacities: ones }
    :wide_ranges => Request { items: scattered(2 * size, size, size), capacities: ones }

    // Each item of the second half displaces one of the first, from among all that were chosen.
    :one_range => Request {
      items: List.filled_by(2 * size, at => item(0, size - 1, at)),
      capacities: ones,
    }

    // The items are listed from the latest deadline to the earliest, and the inner ones lose.
    :nested_ranges => Request {
      items: List.filled_by(2 * size, at => item(at / 4, size - 1 - at / 4, 2 * size - at)),
      capacities: ones,
    }

    // Each refusal's stretch reaches back to the first slot.
    :chain => Request {
      items: List.filled_by(size, at => item(max(at - 1, 0), at, 2))
        + List.filled_by(size, at => item(at, at, 1)),
      capacities: ones,
    }

    // Urgent items fill the middle, and the others each start at a different place in it.
    :backlog => {
      side = size / 2
      Request {
        items: List.filled_by(size, at => item(side + at, side + at, 1))
          + List.filled_by(side, at => item(side + at, 2 * size - 1, 1))
          + List.filled_by(side, at => item(0, side + size - 1 - at, 1)),
        capacities: List.filled(2 * size, 1),
      }
    }

    // Only the middle slot is open.
    :closed_slots => Request {
      items: scattered(size, size, size),
      capacities: List.filled_by(size, slot => if slot == size / 2 { size } else { 0 }),
    }

    // Every refusal's stretch runs to the last slot, so all of them wait for it together.
    :long_wait => Request {
      items: List.filled_by(size, at => item(at, min(at + 1, size - 1), 2))
        + List.filled_by(size, at => item(at, at, 1)),
      capacities: ones,
    }

    // Two items want each slot, so there are many refusals, and each has just one rival.
    :contested_slots => Request {
      items: List.filled_by(2 * size, at => item(at / 2, at / 2, at)),
      capacities: ones,
    }

    // Every item is refused, for a long stretch with nothing in it.
    :no_capacity => Request { items: scattered(size, size, size), capacities: List.filled(size, 0) }
  }
}

fn scattered(count: Size, slot_count: Size, width_limit: Size) -> List<Item> {
  var rng = random.new(1), items = List<Item>()
  for _ in 0..count {
    width = rng.below(width_limit)
    earliest = rng.below(slot_count - width)
    items.push(item(earliest, earliest + width, rng.below(count)))
  }

  items
}

// Places a request, and returns its number of items and slots, which is README.md's n + m.
pub fn place_shape(shape: Shape, size: Size, prefer: Preference) -> Int {
  request = shape.request(size)
  place(request.items, request.capacities, prefer).size + request.capacities.size
}

// Places a request and lists who is in its stretches, as README.md's example does. Returns n + m.
// Together the lists hold at most about 4n items, so their length is no excuse for more work.
pub fn list_occupants(shape: Shape, size: Size, prefer: Preference) -> Int {
  request = shape.request(size)
  outcomes = place(request.items, request.capacities, prefer)

  // A daily list asks about each slot, and a report of refusals about each one's stretch.
  var stretches = List.filled_by(request.capacities.size, at => Stretch { first: at, last: at })
  for outcome in outcomes {
    if outcome is :refused(stretch) { stretches.push(stretch) }
  }

  roster = Roster(outcomes)
  var listed = 0
  for stretch in stretches {
    listed += roster.occupants(stretch).size
    if listed > 3 * outcomes.size { break }
  }

  expect listed >= outcomes.count(outcome => outcome is :placed(_))
  outcomes.size + request.capacities.size
}

// Replans a request twice, around bookings of which none has to move. Returns n + m.
pub fn replan_shape(shape: Shape, size: Size, prefer: Preference) -> Int {
  request = shape.request(size)
  outcomes = place(request.items, request.capacities, if prefer == :early { :late } else { :early })

  // Every other item has to find room between bookings that were made from the other end.
  var standings = next_standings(outcomes)
  for index in 0..standings.size by 2 { standings[index] = :open }
  expect replan(request.items, standings, request.capacities, prefer).moves.is_empty()

  // The refused items are booked too, so their promises are broken, and still nothing has to move.
  for index, outcome in outcomes {
    standings[index] = :booked(outcome.slot() else request.items[index].earliest)
  }

  expect replan(request.items, standings, request.capacities, prefer).outcomes == outcomes
  outcomes.size + request.capacities.size
}

test "each shape gets the plain version's answer" {
  request = each(Shape.all).request(32)
  prefer = each(Preference.all)
  expect place(request.items, request.capacities, prefer) == plain_outcomes(request, prefer)
}

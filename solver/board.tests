import ../model { Request, checked_counts, item, plain_choice, plain_outcomes, random_request }

fn only(slot: Int) -> Stretch { Stretch { first: slot, last: slot } }

test "a chain of items makes room, though it has to turn back" {
  var board = Board([item(2, 3, 1), item(0, 3, 1)], [1, 0, 1, 1], [2, 3])
  expect board.make_room(only(2)) == :found(2)
  expect board.slots == [3, 0]
}

test "a chain of two long shifts is found before one of many short ones" {
  // Slots 0 and 21 have room, and slots 9 to 19 are closed.
  items = List.filled_by(8, at => item(at, at + 1, 1)) + [item(8, 20, 1), item(20, 21, 1)]
  capacities = List.filled(8, 1) + [2] + List.filled(11, 0) + [1, 1]
  var board = Board(items, capacities, [1, 2, 3, 4, 5, 6, 7, 8, 8, 20])
  expect board.make_room(only(8)) == :found(8)
  expect board.slots == [1, 2, 3, 4, 5, 6, 7, 8, 20, 21]
}

test "a pinned item doesn't shift" {
  var board = Board([item(0, 1, 1), item(0, 2, 1)], [1, 1, 1], [0, 2])
  expect board.lift(1) == 2
  board.pin(1, 1)
  expect board.make_room(only(0)) == :filled(Stretch { first: 0, last: 1 })
  expect board.slots == [0, 1]
}

test "a long chain that was filled has room again, once an item is lifted from its far end" {
  items = List.filled_by(100, at => item(max(at - 1, 0), at, 1))
  var board = Board(items, [1; 100], List<Int?>.filled_by(100, at => at))
  for last in reverse 90..100 {
    expect board.make_room(only(last)) == :filled(Stretch { first: 0, last })
  }

  expect board.lift(3) == 3
  expect board.make_room(only(95)) == :found(95)
}

test "it makes room just where one more item would fit" (seed: u32, picks: List<(u8, u8)>) {
  request = random_request(seed, 30, 12)
  slots = plain_outcomes(request, :early).map(outcome => outcome.slot())
  var kept = Request { ..request, items: [] }
  for index, slot in slots {
    if slot is not none { kept.items.push(request.items[index]) }
  }

  var board = Board(request.items, request.capacities, slots)
  for (start, width) in picks.first_items(20) {
    first = Int(start) % request.capacities.size
    last = min(first + Int(width) % 3, request.capacities.size - 1)
    with_one_more = Request { ..kept, items: kept.items + [item(first, last, 0)] }
    opening = board.make_room(Stretch { first, last })
    expect (opening is :found(_)) == not plain_choice(with_one_more).has(false)
    expect board.slots.map(slot => slot is none) == slots.map(slot => slot is none)

    counts = checked_counts(request, board.slots)
    match opening {
      :found(slot) => {
        expect first <= slot <= last and counts[slot] < request.capacities[slot]
      }
      :filled(stretch) => {
        expect stretch.first <= first and last <= stretch.last
        expect request.capacities[stretch.first..stretch.last + 1].sum() == kept.items.count(
          other => stretch.first <= other.earliest and other.latest <= stretch.last
        )
      }
    }
  }
}

import ../model { item, plain_choice, plain_stretch, random_request }
import ./order { by_deadline }

test "a stretch reaches as far as its items could move, and no further" {
  items = [item(2, 2, 1), item(1, 3, 5), item(1, 3, 5), item(1, 3, 5), item(0, 0, 5), item(4, 4, 5)]
  chosen = [false, true, true, true, true, true]
  stretches = explain(items, [1, 1, 1, 1, 1], chosen, by_deadline(items))
  expect stretches[0] == Stretch { first: 1, last: 3 }
}

test "each refusal gets the shortest full stretch around it" (seed: u32) {
  request = random_request(seed, 40, 16)
  chosen = plain_choice(request)
  stretches = explain(request.items, request.capacities, chosen, by_deadline(request.items))
  for index, each_item in request.items {
    if chosen[index] {
      expect stretches[index] is none
    } else {
      expect stretches[index] is not none
      expect stretches[index] == plain_stretch(request, chosen, each_item)
    }
  }
}

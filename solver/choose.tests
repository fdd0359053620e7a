import ../model { greatest_total, item, plain_choice, random_request }
import ./order { by_deadline }

fn choice(items: [Item], capacities: [Int]) -> List<Bool> {
  choose(items, capacities, by_deadline(items))
}

test "a newcomer only displaces an item whose leaving makes room for it" {
  expect choice([item(0, 0, 1), item(1, 1, 5), item(1, 1, 9)], [1, 1]) == [true, false, true]
}

test "a newcomer displaces an item outside its own range, if the others can move up" {
  expect choice([item(0, 0, 1), item(0, 1, 5), item(1, 1, 9)], [1, 1]) == [false, true, true]
}

test "the first of equal items wins, even if its deadline is later" {
  expect choice([item(0, 1, 5), item(0, 0, 5)], [1, 0]) == [true, false]
}

test "no placement is worth more than the choice" (seed: u32) {
  request = random_request(seed, 7, 4)
  var total = 0
  for index, is_chosen in choice(request.items, request.capacities) {
    if is_chosen { total += request.items[index].value }
  }

  expect total == greatest_total(request.items, request.capacities)
}

test "it chooses what the plain version does" (seed: u32) {
  request = random_request(seed, 60, 25)
  expect choice(request.items, request.capacities) == plain_choice(request)
}

fn item(earliest: Int, latest: Int, value: Int) -> Item { Item { earliest, latest, value } }

test "a bad request names the slot or the item at fault" {
  good = item(0, 1, 0)
  expect check_request([good], [0, -1]) fails :negative_capacity(1)
  expect check_request([good, item(1, 0, 5)], [1, 1]) fails :empty_range(1)
  expect check_request([good, item(-1, 0, 5)], [1, 1]) fails :outside_slots(1)
  expect check_request([good, item(0, 2, 5)], [1, 1]) fails :outside_slots(1)
  expect check_request([good, item(0, 1, -1)], [1, 1]) fails :negative_value(1)
  expect check_request([item(0, 0, 1)], []) fails :outside_slots(0)
}

test "a bad capacity is reported first, and then the first bad item" {
  items = [item(0, 0, -1), item(1, 0, 1)]
  expect check_request(items, [-1, -1]) fails :negative_capacity(0)
  expect check_request(items, [1, 1]) fails :negative_value(0)
}

expect "{Problem.negative_capacity(2)}" == "slot 2 has a negative capacity"
expect "{Problem.empty_range(2)}" == "item 2 has its earliest slot after its latest"
expect "{Problem.outside_slots(2)}" == "item 2 names a slot that doesn't exist"
expect "{Problem.negative_value(2)}" == "item 2 has a negative value"

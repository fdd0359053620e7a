fn slots(first: Int, last: Int) -> Stretch { Stretch { first, last } }

test "a guess only widens the sides that have yet to be seen" {
  var guesses = Guesses(10)
  expect guesses.likely_end(slots(4, 4), slots(3, 5)) == slots(3, 5)

  guesses.record(slots(3, 5), slots(1, 8))
  expect guesses.likely_end(slots(4, 4), slots(3, 5)) == slots(1, 8)
  expect guesses.likely_end(slots(3, 4), slots(3, 5)) == slots(3, 8)
  expect guesses.likely_end(slots(4, 5), slots(3, 5)) == slots(1, 5)
}

// Times requests of a million items, in shapes that would make a simpler solver quadratic.
import random
import slotfit { Item, Preference }

const count = 1_000_000

fn time(name: Str, items: [Item], capacities: [Int]) {
  for prefer in Preference.all {
    start = Clock.monotonic()
    outcomes = slotfit.place(items, capacities, prefer)
    elapsed = Clock.monotonic() - start
    placed = outcomes.count(outcome => outcome is :placed(_))
    Console.print("{name}, {prefer.name}: placed {placed} in {elapsed.ms()} ms")
  }
}

fn random_items(slot_count: Int, width_limit: Int) -> List<Item> {
  var rng = random.new(1), items = List<Item>()
  for _ in 0..count {
    width = rng.below(width_limit)
    earliest = rng.below(slot_count - width)
    items.push(Item { earliest, latest: earliest + width, value: rng.below(count) })
  }

  items
}

fn main() {
  half = count / 2
  ones = List.filled(half, 1)
  time("a year of days", random_items(365, 14), List.filled(365, 2_000))
  time("narrow ranges", random_items(half, 10), ones)
  time("wide ranges", random_items(half, half), ones)

  // Each item displaces an earlier one.
  time(
    "one range",
    List.filled_by(count, at => Item { earliest: 0, latest: half - 1, value: at }),
    ones,
  )

  // Each refusal is explained by a chain of items that reaches back to the first slot.
  chain = List.filled_by(half, at => Item { earliest: max(at - 1, 0), latest: at, value: 2 })
  refused = List.filled_by(half, at => Item { earliest: at, latest: at, value: 1 })
  time("a chain", chain + refused, ones)
}

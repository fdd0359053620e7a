# slotfit

Places items into ordered slots when each item accepts only a consecutive range of them, as when
deliveries have an earliest and a latest day, and each day can take only so many. It keeps the most
valuable items, and points to the overcrowded stretch of slots behind each refusal. Once customers
have been told, it can plan again around what they were promised.

Add it to your project with `stet add PATH/TO/slotfit local/slotfit`, and then:

```stet
import local/slotfit { Item, Roster }

fn main() {
  items = [
    Item { earliest: 0, latest: 1, value: 90 },
    Item { earliest: 0, latest: 0, value: 70 },
    Item { earliest: 1, latest: 1, value: 20 },
    Item { earliest: 1, latest: 3, value: 10 },
  ]

  outcomes = slotfit.place(items, [1, 1, 2, 2], prefer: :late)
  roster = Roster(outcomes)
  for index, outcome in outcomes {
    match outcome {
      :placed(slot) => Console.print("item {index}: slot {slot}")
      :refused(stretch) => {
        rivals = roster.occupants(stretch)
        Console.print("item {index}: items {rivals} fill slots {stretch.first} to {stretch.last}")
      }
    }
  }
}
```
```text
item 0: slot 1
item 1: slot 0
item 2: items [0, 1] fill slots 0 to 1
item 3: slot 3
```

demo/main.stet books a week of deliveries. Build it with `stet build demo/main.stet -o tmp/demo`.

## A second round

To plan again, give each item a `Standing`. It's `:open` if nothing has been promised, `:promised`
if it has been accepted for some slot in its range, and `:booked(slot)` if it has been told one.

```stet
import local/slotfit { Item }

fn main() {
  var items: List<Item> = [
    Item { earliest: 0, latest: 3, value: 90 },
    Item { earliest: 0, latest: 1, value: 70 },
    Item { earliest: 1, latest: 1, value: 20 },
  ]
  var standings = slotfit.next_standings(slotfit.place(items, [2, 1, 1, 1]))

  // An order comes in that only slot 0 suits, and then slot 1 closes.
  items.push(Item { earliest: 0, latest: 0, value: 10 })
  standings.push(:open)

  plan = slotfit.replan(items, standings, [2, 0, 1, 1])
  for move in plan.moves { Console.print("item {move.item}: from slot {move.from} to {move.to}") }
  for index in plan.broken_promises { Console.print("item {index}: promise broken") }
}
```
```text
item 0: from slot 0 to 2
item 2: promise broken
```

- Promised and booked items rank alike, and ahead of every open one. Then value decides, and then
  list order. Promises that no longer all fit aren't an error: those that lose are refused.
- As few bookings move as can. If several sets of that size would do, any of them may move, but the
  same request always gets the same answer.
- **A booking that moves goes to the nearest other slot in its range that has room for it,**
  whatever made it move. Nearness is the difference between the slots' numbers, so closed ones
  count. Of two that are equally near, it takes the earlier going early, and the later going late.
- With the unmoved bookings in place, the moved ones pick first, one at a time in list order. Their
  values and urgency play no part. The open and promised items then pick from the room that's left,
  as they do in `place`.
- A slot has no room for a moved booking if taking it would leave a kept item with nowhere to go.
  The booking then goes further, so nearness never costs an item its place, or adds a move.
- **A booking that must never move needs a range of that one slot.** A booking alone confines
  nothing. With that range the item keeps its slot, or else is refused.
- A booking whose slot has closed, or is no longer in its range, moves or is refused.

## Calls

| Call | What it returns |
|-|-|
| `place(items, capacities, prefer)` | An `Outcome` for each item, in order: `:placed(slot)` or `:refused(stretch)`. `prefer` is `:early`, the default, or `:late`. |
| `replan(items, standings, capacities, prefer)` | A `Plan`. Its `outcomes` are like those of `place`, each of its `moves` has an `item`, a `from` and a `to`, and `broken_promises` has the positions of the promised and booked items that were refused. All are in list order. |
| `next_standings(outcomes)` | The standings for the round after either call. Placed items are booked where they are, and refused ones are open. |
| `outcome.slot()` | The slot, or none for a refusal. |
| `Roster(outcomes)` | The placed items, sorted by slot. Make one for each answer. |
| `roster.occupants(stretch)` | The positions of the items placed in a stretch, in list order. It's empty for a refusal whose slots are all closed. |
| `stretch.occupants(outcomes)` | The same without a roster. It reads every outcome, so it's for one stretch, and not for a loop. |

- Slots are numbered from 0, and ranges and stretches include both of their ends. Each item takes
  one unit of capacity. Give a closed slot a capacity of 0, and an unlimited one `Int.max_value()`.
- Between items of equal value, the one that's listed first is kept. An item worth 0 is placed if
  there's room.
- Among the items that are kept, urgency decides who picks a slot first, and value doesn't. Going
  early, that's the lowest `latest`, and going late the highest `earliest`. Ties go in list order.
- `place` fails with a `Problem` that names the slot or the item if a capacity or a value is
  negative, or a range is empty or runs outside the slots.
- `replan` fails with a `ReplanProblem`: `:request(problem)` for any of those faults,
  `:booked_outside_slots(item)` for a booked slot that doesn't exist, or `:wrong_standing_count` if
  there isn't one standing for each item.

For n items and m slots, time grows as (n + m) log (n + m) and memory as n + m. A million items took
1 to 4 seconds in bench/main.stet, and the whole benchmark needed under 150 MB. Making a roster
takes n log n, and listing a stretch of k items takes log n + k log k. Many refusals can cite one
crowded stretch, so in a large report, list each different stretch once.

A replan grows in the same way if no booking has to move. If some do, **it takes a few seconds at
most within either of these limits,** early or late, and in any list order:

| Slots | Bookings | New orders | Ranges | Slowest that was found |
|-|-|-|-|-|
| 365, any of which may have closed | 100,000 | 2,000 | Any | 0.6 seconds |
| Up to 35,040, of capacity 1 | At most one in each slot, and all may have to shift, either way | Up to 12 | Up to three slots | 0.5 seconds |

**Beyond them, a replan can still be slow.** Its time can grow as fast as (n + m)² log² (n + m),
though its memory still grows as n + m. It takes many slots, and one of these:

- **Many bookings to displace.** Deciding which move takes rounds, each of which may look at every
  item and slot. With 100,000 nearly full slots of capacity 1, ranges of thousands, a closed week
  and 2,000 new orders, a replan took 3 to 12 seconds. Random ones of 35,040 slots took under one.
- **Long ranges among chains of short ones.** Each moved booking may then have to look along a whole
  chain to find its nearest slot, in up to m log m log (n + m). With 17,520 slots, as many moved
  bookings, and a chain of new orders across them all, that took 4 seconds. It grows as the square
  of the size.

## What's proved

These hold for every input, and no answer is rechecked at run time. The proofs assume that Stet's
standard library and its `sorted` library do what they claim, and that memory and the stack don't
run out. They show that a call ends, but not how soon. The claims are in slotfit.stet, replan.stet,
roster.stet and proved.stet.

Of `place`:

- Every placed item is within its range, and no slot is over its capacity.
- No other placement, of any of the items, has a greater total value.
- Each refusal cites a stretch that covers the item's range. Every slot in it is full, and every
  item in it has its whole range inside it. It's the shortest such stretch.
- Every item in that stretch is worth more than the refused one, or the same and is listed earlier.
  Both forms of `occupants` return exactly those items.
- Going early, as many of the kept items as possible are in the first slot, in the first two, and
  so on. Going late, the same holds from the other end.
- An item only passes over slots that are full. They hold only items that are more urgent, or as
  urgent and listed earlier.
- If you change the values and the same items are kept, each gets the same slot as before.
- The preference changes neither which items are refused nor their stretches.
- `outcome.slot()` returns the slot that these rules speak of, and none for a refusal.
- `place` fails exactly for the faults that are listed above. Otherwise it ends with an outcome for
  each item, and with no overflow or other panic.
- The slot or item that a `Problem` names is at fault in the way that it says. It's the first bad
  capacity, or if there's none, the first bad item.
- It needs little stack: for m slots, its one recursion is at most about log2(m) calls deep
  (solver/balances.stet).

Of `replan`:

- Every placed item is within its range, and no slot is over its capacity.
- No other placement keeps more promises, and none that keeps as many has a greater total value.
  A promise is kept if its item is placed, so **a booking that moves still counts as kept.**
- No promise is broken for the sake of an open item. Even with every open item left out, keeping a
  broken promise would break one that was kept. But an open item, even one worth 0, can move any
  number of bookings.
- Each refusal cites the shortest stretch that covers its range, and is full of items whose ranges
  are inside it. All of those outrank it: promises first, then value, and then list order.
- Neither the booked slots nor the preference change which items are refused, or their stretches.
- No placement of the kept items moves fewer bookings.
- The moved bookings pick in list order, around those that stay. Each gets the nearest slot that
  leaves room for all the kept items, and of two that are as near, the one on the preferred side.
  Moving other bookings instead might have meant shorter moves.
- No moved booking passes over a nearer slot in its range that ends up with room to spare.
- An open or promised item only passes over slots that are full. They hold only bookings, and items
  that are more urgent, or as urgent and listed earlier.
- `moves` and `broken_promises` list all that they should and nothing else, in list order.
- `next_standings` books each placed item where it is, and leaves the rest open, after `place` or
  `replan`. Replanning the same items and capacities with those standings, early or late, succeeds
  and changes no outcome.
- With every item open, the outcomes are those of `place`.
- It fails exactly for the faults that are listed above, and names the first. Otherwise it ends with
  an outcome for each item, and with no overflow or other panic.
- For m slots, it decides which bookings move in at most (m + 1)² rounds, however many items there
  are, and in whatever order (solver/moves.stet). That's too loose to give the times above, which
  are only tested.

A module that says `must not panic` can't call `place` or `replan`, since that line doesn't accept
this package's proof. Write `must only panic explicitly` there, and on your own function
`claim never panics except ["deep recursion"]`.

## What's only tested

- **Time and memory of a whole call.** test/growth.stet counts the work and the memory of placing
  twelve shapes of request (shapes.tests), of listing their stretches with a roster, and of
  replanning them when no booking has to move, early and late, at two sizes that are 64 times apart.
  It fails if either count outgrows its promise by more than a tenth. It wouldn't notice a step
  that's only slow on another shape, or code that's slower by the same factor at every size. The
  seconds and megabytes above were measured by hand.
- **The time of a replan that moves bookings.** test/year.stet makes 30 replans of about 100,000
  bookings in 365 slots, and test/diary.stet makes 192 of 35,040 slots. They fail if one takes over
  10 seconds. Other requests could be slower than those that were tried. The limits on the growth of
  its time and memory come from reading the code.
- **The text of a `Problem` or a `ReplanProblem`,** and that `prefer` is `:early` by default.

The tests also compare every slot, stretch and `Problem` with a plain version (model.tests), on
generated requests both good and bad, and compare the total value with a search of every placement.
They compare a replan's number of moves with such a search too, and with a textbook assignment
solver, and each moved booking's slot with a walk outward from its booked one. Run them with
`stet test --thorough --scripts`, and the proofs with `stet prove --thorough`.

## How it works

Each step is in solver/, and its lemmas are in solver/proofs/.

1. choose.stet takes the items in order of deadline. When one would overfill a stretch, the least
   valuable item in that stretch is dropped.
2. explain.stet replays the final choice, and notes the first stretch to fill up around each refusal.
3. schedule.stet gives each kept item the first slot with room, most urgent first.

A replan ranks the promises first, and takes the same steps. Before the third, moves.stet decides
which bookings stay. It starts with each in its own slot, and shifts chains of items out of the
overfull slots, cheapest in moves first. In each round, routes.stet ranks the slots by their
shortest chains, and search.stet shifts items along them. The bookings that stay are then pinned to
their slots. nearest.stet pins each of the others to its new one. It keeps a placement of all the
kept items on a board (board.stet), and a slot has room if a chain of items there can shift to make
some.

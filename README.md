# slotfit

This package places items into ordered slots, when each item accepts only a consecutive range of
them. For example, each delivery has an earliest and a latest day, and each day can take only so
many. It keeps the most valuable items that fit, and explains each refusal by pointing to a stretch
of slots that's already full. Once customers have been told, it can plan again around what they were
promised.

Add it to your project with `stet add PATH/TO/slotfit local/slotfit`.

## Placing items

Give `place` your items and the capacity of each slot. Slots are numbered from 0, a range includes
both of its ends, and each item takes one unit of capacity. Give a closed slot a capacity of 0, and
an unlimited one `Int.max_value()`.

```stet
import local/slotfit { Item, Roster }

fn main() {
  items = [
    Item { earliest: 0, latest: 1, value: 90 },
    Item { earliest: 0, latest: 0, value: 70 },
    Item { earliest: 1, latest: 1, value: 20 },
    Item { earliest: 1, latest: 3, value: 10 },
  ]

  outcomes = slotfit.place(items, [1, 1, 2, 2], prefer: :late)
  roster = Roster(outcomes)
  for index, outcome in outcomes {
    match outcome {
      :placed(slot) => Console.print("item {index}: slot {slot}")
      :refused(stretch) => {
        rivals = roster.occupants(stretch)
        Console.print("item {index}: items {rivals} fill slots {stretch.first} to {stretch.last}")
      }
    }
  }
}
```
```text
item 0: slot 1
item 1: slot 0
item 2: items [0, 1] fill slots 0 to 1
item 3: slot 3
```

There's one outcome for each item, in the order of your list. Items 0, 1 and 2 all need the first
two slots, so the least valuable of them is refused. Between items of equal value, the one that's
listed first is kept, and an item that's worth 0 is still placed if there's room.

The kept items go as early as they can, or as late if you pass `prefer: :late`, as the example does.
The most urgent item picks its slot first, and ties go in list order. Going early, that's the item
with the lowest `latest`, and going late it's the one with the highest `earliest`. `outcome.slot()`
returns an item's slot, or none if it was refused.

A refusal comes with a stretch of slots that covers the item's range, and is full of items that
can't leave it. A `Roster` lists the positions of those items, of which there are none if the slots
are all closed. Make one roster for each answer. For a single stretch, you can call
`stretch.occupants(outcomes)` instead, which reads every outcome.

`place` fails with a `Problem` that names the slot or the item at fault, if a capacity or a value is
negative, or a range is empty or runs outside the slots.

demo/main.stet is a longer example. Build it with `stet build demo/main.stet -o tmp/demo`.

## Planning again

When orders come in or slots close, call `replan`, with a `Standing` for each item. That's `:open`
if nothing has been promised, `:promised` if the item has been accepted for some slot in its range,
and `:booked(slot)` if it has been told which. `next_standings` makes them from the outcomes of
either call. It books each placed item where it is, and leaves each refused one open.

```stet
import local/slotfit { Item }

fn main() {
  var items: List<Item> = [
    Item { earliest: 0, latest: 3, value: 90 },
    Item { earliest: 0, latest: 1, value: 70 },
    Item { earliest: 1, latest: 1, value: 20 },
  ]
  var standings = slotfit.next_standings(slotfit.place(items, [2, 1, 1, 1]))

  // An order comes in that only slot 0 suits, and then slot 1 closes.
  items.push(Item { earliest: 0, latest: 0, value: 10 })
  standings.push(:open)

  plan = slotfit.replan(items, standings, [2, 0, 1, 1])
  for move in plan.moves { Console.print("item {move.item}: from slot {move.from} to {move.to}") }
  for index in plan.broken_promises { Console.print("item {index}: promise broken") }
}
```
```text
item 0: from slot 0 to 2
item 2: promise broken
```

The plan has `outcomes`, as from `place`, and tells you whom to contact. Its `moves` are the
bookings that got another slot, and its `broken_promises` are the positions of the promised and
booked items that were refused. Here item 0 makes way for the new order, and item 2 has nowhere to
go.

`replan` takes `prefer` too, and decides in this order:

1. It chooses which items to keep. Promised and booked items rank alike, and ahead of every open
   one. Then value decides, and then list order. It isn't an error if the promises don't all fit.
2. It moves as few bookings as it can. If several sets of that size would do, any of them may move,
   but the same request always gets the same answer.
3. The bookings that move pick in list order. Each takes the nearest slot in its range that leaves
   room for all the kept items. Closed slots count towards the distance, and `prefer` decides
   between two slots that are equally near.
4. The open and promised items pick from the room that's left, as they do in `place`.

**The package knows nothing of today's date.** If you close a day that has gone by, it moves or
breaks the bookings that were delivered in it, as it would for any other closed slot. So when you
close such a day, leave those bookings out of the request.

**A booking alone doesn't hold an item in its slot.** It moves, or is refused, if its slot has
closed or is no longer in its range. And a new order can move any number of bookings, even if it's
worth 0, so look at `moves` before you accept one. If a booking must never move, give it a range of
that one slot. It then keeps the slot, or else is refused.

`replan` fails with a `ReplanProblem`. That's `:request(problem)` for any fault that `place` would
report, `:booked_outside_slots(item)` for a booked slot that doesn't exist, or
`:wrong_standing_count` if there isn't one standing for each item.

## How long it takes

For n items and m slots, the time of `place` grows as (n + m) log (n + m), and its memory as n + m.
A million items took 1 to 4 seconds in bench/main.stet, and under 150 MB. Making a roster takes
n log n, and listing a stretch of k items takes log n + k log k. Many refusals can cite the same
stretch, so in a large report, list each different stretch once.

A replan grows in the same way if no booking has to move. If some do, **it takes a few seconds at
most within either of these limits,** early or late, and in any list order:

- There are 365 slots, any of which may have closed, with 100,000 bookings and 2,000 new orders,
  whatever their ranges. The slowest such replan that was found took 0.6 seconds.
- There are up to 35,040 slots of capacity 1, with at most one booking in each, ranges of up to
  three slots and up to 12 new orders. All the bookings may have to shift, either way. The slowest
  that was found took 0.5 seconds.

Beyond those limits, a replan with many slots can be slow. Its time can grow as fast as
(n + m)² log² (n + m), though its memory still grows as n + m. One cause is many bookings to
displace: 100,000 nearly full slots, with ranges of thousands, a closed week and 2,000 new orders,
took up to 12 seconds. The other is long ranges among chains of short ones: 17,520 slots and as many
moved bookings took 4 seconds, and that grows as the square of the size.

## What's proved

The following holds for every input, and no answer is rechecked at run time. The proofs assume that
Stet's standard library and its `sorted` library do what they claim, and that memory and the stack
don't run out. The claims are in slotfit.stet, replan.stet, roster.stet and proved.stet.

**Both calls give a valid answer.** Each fails exactly for the faults that are given above, and
names the first, in the order that NOTES.md gives. Otherwise it ends with an outcome for each item,
and with no overflow or other panic. Every placed item is within its range, no slot is over its
capacity, and `outcome.slot()` returns the slot that these rules speak of.

**They keep the best items.** No placement is worth more than that of `place`. No placement keeps
more promises than that of `replan`, and none that keeps as many is worth more. A booking that moves
still counts as a kept promise. No promise is broken for the sake of an open item: even with every
open item left out, keeping a broken promise would break one that was kept.

**They explain every refusal.** Its stretch is the shortest that covers the item's range, and is
full of items whose ranges are inside it. All of those rank ahead of the refused item, and both
forms of `occupants` return exactly them. Neither the preference nor the booked slots change which
items are refused, or their stretches.

**Items pick their slots in turn.** An item that isn't booked only passes over slots that are full,
and that hold only bookings and items whose turn came first. Going early, `place` puts as many of
the kept items as possible in the first slot, in the first two, and so on. Going late, it does the
same from the other end. If you change the values and it keeps the same items, it gives each the
same slot.

**Few bookings move, and not far.** No placement of the kept items moves fewer bookings. Each one
that moves gets the slot that step 3 above describes, so it never passes over a nearer one that ends
up with room to spare. Moving other bookings instead might have meant shorter moves. `moves` and
`broken_promises` list all that they should and nothing else, in list order.

**An answer stays as it is.** `next_standings` does what's described above, and replanning the same
items and capacities with those standings, early or late, succeeds and changes no outcome. A replan
with every item open has the outcomes of `place`.

**Two parts of the work are bounded.** For m slots, the one recursion is at most about log2(m) calls
deep (solver/balances.stet), and a replan decides which bookings move in at most (m + 1)² rounds
(solver/moves.stet). That's too loose to give the times above.

Because of that recursion, a module that says `must not panic` can't call `place` or `replan`. Write
`must only panic explicitly` there instead, and on your own function write
`claim never panics except ["deep recursion"]`.

## What's only tested

**The growth of time and memory is only tested.** test/growth.stet counts both for twelve shapes of
request, at two sizes that are 64 times apart. It covers placing, listing stretches with a roster,
and replanning when no booking has to move. It fails if a count outgrows its promise by more than a
tenth, but wouldn't notice a step that's only slow on another shape, or slower at every size.

**So are both limits on a replan's time.** test/year.stet makes 48 replans of 365 slots, and
test/diary.stet makes 194 of 35,040 slots. They fail if one takes over 10 seconds, and other
requests could be slower than those. The seconds and megabytes above were measured by hand, and the
growth beyond the limits comes from reading the code.

The text of each failure is only tested too, as is the default for `prefer`. The tests also compare
whole answers with slow, plain versions of the rules (model.tests), on generated requests both good
and bad. Run them with `stet test --thorough --scripts`, and the proofs with
`stet prove --thorough`.

## How it works

The steps are in solver/, and their lemmas are in solver/proofs/. `place` takes three steps:

1. choose.stet takes the items in order of deadline. When one would overfill a stretch, the least
   valuable item in that stretch is dropped.
2. explain.stet replays the final choice, and notes the first stretch to fill up around each
   refusal.
3. schedule.stet gives each kept item the first slot with room, most urgent first.

A replan ranks the promises first, and takes the same steps. Before the third, bookings.stet pins
each booking to one slot, which takes two more:

1. moves.stet decides which bookings stay. It starts with each in its own slot, and shifts chains of
   items out of the overfull slots, cheapest in moves first. In each round, routes.stet raises the
   slots' prices if it has to and ranks the slots, and search.stet shifts the items.
2. nearest.stet finds the new slot of each booking that moves. It asks a placement of all the kept
   items (board.stet) whether a chain of them can shift to make room there.

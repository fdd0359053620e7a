# slotfit

Places items into ordered slots when each item accepts only a consecutive range of them, as when
deliveries have an earliest and a latest day, and each day can take only so many. It keeps the most
valuable items, and points to the overcrowded stretch of slots behind each refusal.

Add it to your project with `stet add PATH/TO/slotfit local/slotfit`, and then:

```stet
import local/slotfit { Item, Roster }

fn main() {
  items = [
    Item { earliest: 0, latest: 1, value: 90 },
    Item { earliest: 0, latest: 0, value: 70 },
    Item { earliest: 1, latest: 1, value: 20 },
    Item { earliest: 1, latest: 3, value: 10 },
  ]

  outcomes = slotfit.place(items, [1, 1, 2, 2], prefer: :late)
  roster = Roster(outcomes)
  for index, outcome in outcomes {
    match outcome {
      :placed(slot) => Console.print("item {index}: slot {slot}")
      :refused(stretch) => {
        rivals = roster.occupants(stretch)
        Console.print("item {index}: items {rivals} fill slots {stretch.first} to {stretch.last}")
      }
    }
  }
}
```
```text
item 0: slot 1
item 1: slot 0
item 2: items [0, 1] fill slots 0 to 1
item 3: slot 3
```

demo/main.stet books a week of deliveries. Build it with `stet build demo/main.stet -o tmp/demo`.

## Calls

| Call | What it returns |
|-|-|
| `place(items, capacities, prefer)` | An `Outcome` for each item, in order: `:placed(slot)` or `:refused(stretch)`. `prefer` is `:early`, the default, or `:late`. |
| `outcome.slot()` | The slot, or none for a refusal. |
| `Roster(outcomes)` | The placed items, sorted by slot. Make one for each answer. |
| `roster.occupants(stretch)` | The positions of the items placed in a stretch, in list order. It's empty for a refusal whose slots are all closed. |
| `stretch.occupants(outcomes)` | The same without a roster. It reads every outcome, so it's for one stretch, and not for a loop. |

- Slots are numbered from 0, and ranges and stretches include both of their ends. Each item takes
  one unit of capacity. Give a closed slot a capacity of 0, and an unlimited one `Int.max_value()`.
- Between items of equal value, the one that's listed first is kept. An item worth 0 is placed if
  there's room.
- Among the items that are kept, urgency decides who picks a slot first, and value doesn't. Going
  early, that's the lowest `latest`, and going late the highest `earliest`. Ties go in list order.
- `place` fails with a `Problem` that names the slot or the item if a capacity or a value is
  negative, or a range is empty or runs outside the slots.

For n items and m slots, time grows as (n + m) log (n + m) and memory as n + m. A million items took
1 to 4 seconds in bench/main.stet, and the whole benchmark needed under 150 MB. Making a roster
takes n log n, and listing a stretch of k items takes log n + k log k. Many refusals can cite one
crowded stretch, so in a large report, list each different stretch once.

## What's proved

These hold for every input, given that the standard library does what it claims, and no answer is
rechecked at run time. The claims are in slotfit.stet, roster.stet and proved.stet, apart from the
last, which is in solver/.

- Every placed item is within its range, and no slot is over its capacity.
- No other placement, of any of the items, has a greater total value.
- Each refusal cites a stretch that covers the item's range. Every slot in it is full, and every
  item in it has its whole range inside it. It's the shortest such stretch.
- Every item in that stretch is worth more than the refused one, or the same and is listed earlier.
  Both forms of `occupants` return exactly those items.
- Going early, every slot that an item passed over is full, and no rearrangement of the kept items
  has more of them placed by any slot. The same holds from the other end when going late.
- A slot that an item passed over holds only items that are more urgent, or as urgent and listed
  earlier. That leaves each kept item just one possible slot, so if other values keep the same
  items, none of them moves.
- The preference changes neither which items are refused nor their stretches.
- `outcome.slot()` returns the slot that these rules speak of, and none for a refusal.
- `place` fails exactly for the faults that are listed above. Otherwise it ends with an outcome for
  each item, and with no overflow or other panic, unless memory or the stack runs out.
- The slot or item that a `Problem` names is at fault in the way that it says. It's the first bad
  capacity, or if there's none, the first bad item.
- Each loop that walks up one of the solver's two segment trees makes at most about log2(m) passes,
  and the one recursion is at most about that many calls deep. This says nothing of the work in each
  pass, or of the time of a whole call. The search for a slot with room is only proved to end within
  m passes. That it's quick over a whole call is only tested.

A module that says `must not panic` can't call `place`, since that line doesn't accept this
package's proof. Write `must only panic explicitly` there, and on your own function
`claim never panics except ["deep recursion"]`.

## What's only tested

- **Time and memory of a whole call.** test/growth.stet counts the work and the memory of placing
  twelve shapes of request (shapes.tests), and of listing their stretches with a roster, early and
  late, at two sizes that are 64 times apart. It fails if either count outgrows its promise by more
  than a tenth. It wouldn't notice a step that's only slow on another shape, or code that's slower
  by the same factor at every size. The seconds and megabytes above were measured by hand.
- **The text of a `Problem`,** and that `prefer` is `:early` by default.

The tests also compare every slot, stretch and `Problem` with a plain version (model.tests), on
generated requests both good and bad, and compare the total value with a search of every placement.
Run them with `stet test --thorough --scripts`, and the proofs with `stet prove --thorough`.

## How it works

Each step is in solver/, and its lemmas are in solver/proofs/.

1. choose.stet takes the items in order of deadline. When one would overfill a stretch, the least
   valuable item in that stretch is dropped.
2. explain.stet replays the final choice, and notes the first stretch to fill up around each refusal.
3. schedule.stet gives each kept item the first slot with room, most urgent first.

# Notes

## Open questions about the spec
None.

## Rules that must always hold
These hold of `place` and of `replan`, unless they name one. An item *outranks* another if it's
promised or booked and the other is open. Otherwise the greater value does, and then the one that's
listed first. To `place`, every item is open.

1. An item that's placed is in a slot of its own range.
2. No slot gets more items than its capacity.
3. No other way of placing the items keeps more promises, and none that keeps as many is worth more.
4. An item is only refused with a stretch that covers its whole range, and whose capacity is exactly
   used up by items that can't leave it because of their ranges. It's the shortest such stretch.
5. An item only loses its place to those that outrank it. So no promise is broken for the sake of an
   open item.
6. In the room that the bookings leave, the other items are placed as early as they can be, or as
   late, whichever was asked for.
7. Every well-formed request gets an answer for each of its items, even if its promises don't all
   fit, or a booked slot has closed or is outside its item's range.
8. Kept items that aren't booked pick their slots after the bookings, most urgent first, and then in
   list order. Value plays no part.
9. A failure names a slot or an item that really has that fault.
10. For n items and m slots, time grows no faster than (n + m) log (n + m), and memory than n + m.
    A replan in which a booking has to move may take longer. But 365 slots with 100,000 bookings and
    2,000 new orders take a few seconds at most, whatever their ranges and list order, and whichever
    slots have closed. So do 35,040 slots of capacity 1, with at most one booking in each, ranges of
    up to three slots and up to a dozen new orders, however many bookings shift, and whichever way.
11. A roster lists a stretch of k items in time that grows no faster than log n + k log k.
12. No placement of the items that `replan` keeps moves fewer bookings.
13. Neither the booked slots nor the preference affect which items are kept.
14. `replan` lists every move and every broken promise, in list order, and nothing else.
15. Replanning an answer's own standings, with nothing else changed, changes no outcome.
16. Replanning with every item open gives the outcomes that `place` does.
17. The same request always gets the same answer.
18. With the unmoved bookings in place, the moved ones pick one at a time, in list order. Each takes
    the slot in its range that's nearest to its booked one, of those that leave room for all the
    kept items, open ones too. Of two that are as near, it takes the earlier going early, and the
    later going late.
19. No moved booking passes over a nearer slot in its range that ends up with room to spare.

## Other rules
- A replan with more or fewer standings than items fails, before any other fault is looked for.
- When a request has several faults, the first bad capacity is reported, or else the first bad item.
- When that item has several, an empty range is reported first, then a range outside the slots, then
  a negative value, and then a booked slot that doesn't exist.

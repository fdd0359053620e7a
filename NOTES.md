# Notes

## Open questions about the spec
- **Negative values.** The greatest total would leave such an item out even where there's room, and
  then no full stretch could explain its refusal. The two rules can't both hold, so a negative value
  is rejected as bad input, which fails the whole request. Should that item be left out instead,
  with an outcome of its own that cites no stretch?
- **"As early or as late as the caller prefers"** is read as one preference for the whole call. It
  decides where the chosen items go, and never which items are chosen. Should each item have its own
  preference instead? That would need a rule for which item gives way.
- **A range that runs past the slots** is rejected, and isn't trimmed. A trimmed item could be
  refused for a stretch that it's in fact free to leave. So one delivery that's due after the last
  day fails the whole request. Should its range be trimmed instead?

## Rules that must always hold
1. An item that's placed is in a slot of its own range.
2. No slot gets more items than its capacity.
3. No other way of placing the items is worth more.
4. An item is only refused with a stretch that covers its whole range, and whose capacity is exactly
   used up by items that can't leave it.
5. An item never loses its place to one that's worth less, or to an equal one that's listed later.
6. The items are placed as early as they can be, or as late, whichever was asked for.
7. Every well-formed request gets an answer for each of its items.
8. Kept items pick their slots most urgent first, and then in list order. Value plays no part.
9. A `Problem` names a slot or an item that really has that fault.
10. For n items and m slots, time grows no faster than (n + m) log (n + m), and memory than n + m.
11. A roster lists a stretch of k items in time that grows no faster than log n + k log k.

## Other rules
- When a request has several faults, the first bad capacity is reported, or else the first bad item.
- When that item has several, an empty range is reported first, then a range outside the slots, and
  then a negative value.

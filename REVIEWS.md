# Reviews

## 2027-01-08, of 5dec87b

**One bug was found,** in a replan's time. The review below checked the answers and timed generated
years, so this one tried years that were built to be slow. All went through an outside caller.

### Bug: 365 slots with 100,000 bookings and 2,000 new orders can take 40 seconds

**Input.** Let h be 5,016. Slots 0 to 8 have the capacities 2h + 1,999, 2h + 2, h, h + 1, h, 0, h, h
and h, so slot 5 has closed. Slots 9 to 364 have 140 each. Every item is worth 1, and they're listed
in this order:

| How many | Range | Standing |
|-|-|-|
| 2h | 0–1 | booked in 1 |
| h | 1–2 | booked in 2 |
| h | 2–3 | booked in 3 |
| h | 3–4 | booked in 4 |
| h | 6–7 | booked in 6 |
| h | 7–8 | booked in 7 |
| h | 1–364 | booked in 8 |
| h pairs | 4–5 and then 5–6, alternating | booked in 5 |
| One for each d from 9 to 364, and within it each j from 140 down to 1 | max(d − j, 9) to min(d + j, 364) | booked in d |
| 1 | 3–7 | open |
| 1,999 | 0–0 | open |

**What's right.** An answer in a few seconds at most. Rule 10 of NOTES.md, like the ticket on
replanning, promises that for a request of just this size, "whatever their ranges". test/year.stet
allows 10 seconds.

**What it did.** In a program from `stet build`, `replan` took **39.7 s going early, and 38.7 s going
late.** It placed all 102,000 items, with 50,158 moves. With each pair in slot 5 listed the other way
round (5–6 and then 4–5), it placed as many with as many moves in **0.07 s.** With h at 1,254, it
took 9 s, and at 2,508 it took 19 s.

The request was built for the purpose, and none of the ordinary years below came near it.

### Also tried, with no fault

- A depot that replans 365 times from `next_standings`, early and late in turn, with new orders,
  cancellations, and weeks that close and reopen. It grew to 113,150 items. The slowest round took
  0.2 s, and replanning each answer changed no outcome.
- 12 years of about 100,000 items in repeating patterns, the worst from a search for slow ones, and
  12 in which each of 100,000 moved bookings has to look past a long chain of new orders. Each took
  under a second.
- No items, no slots, and the least and greatest Int as a range's ends or a booked slot, with the
  text of each failure. Both forms of `occupants` agree on backward and extreme stretches.

The four cases for the owner, below, still stand.

## 2027-01-08, of 6ee3b8d

**No bug was found.** These were tried, through a caller that added the package as README.md says:

- 40,000 random requests of up to 20 slots and 45 items, early and late, with ties, closed and
  unlimited slots, the largest values, and bookings outside their ranges. About 13,000 moved a
  booking. Every slot, stretch, list of occupants, move and broken promise matched a model that was
  written for this review, and the number of moves matched a min-cost flow's.
- 1,356 years of 365 slots, 100,000 bookings and 2,000 new orders, in a search for slow ones. The
  slowest took 2.9 s, so rule 10 of NOTES.md held.
- 18 random years of hourly to quarter-hourly slots, with 35,000 to 100,000 bookings, 2,000 new
  orders and a closed week. The slowest took 5 s. A million open items of one value took 3 s.
- README.md's two examples, the demo, and its advice for a caller that mustn't panic.

### For the owner to decide

README.md or NOTES.md allows each of these, but they could hurt a user.

1. **One new order can take minutes in a full diary of many slots.** Take m slots of capacity 1.
   For each i from 0 to m − 2, an item with the range i to i + 1 is booked in i. One open item has
   the range 0–0. The only answer moves each booking one slot on. Going early, that took 19 s for
   8,760 slots, about 80 s for 17,520 (a year of half-hours), and 325 s for 35,040. With the items
   promised and not booked, 35,040 took 0.03 s. It's within README.md's bound, and the ticket on
   replanning only limits the time for 365 slots. But README.md's one slow example has 100,000
   slots. Should there be a limit for hourly slots too?
2. **A customer can be sent 13 days away when moving another by one day would do** (the second open
   question in NOTES.md). Of 15 slots, 0, 13 and 14 have capacity 1, and the rest are closed. Two
   items of equal value are booked in 13, with the ranges 13–14 and 0–13. Early or late, the second
   moves to 0. If they're listed the other way round, the one move is from 13 to 14.
3. **An open item that's worth nothing can send a booking 13 days away** (the first open question).
   Of 15 slots, 0 and 14 have capacity 1, and the rest are closed. An item worth 99, with the range
   0–14, is booked in 13. Alone, it moves to 14. With an open item worth 0 that needs 14, it moves
   to 0.
4. **Such an item can also move every booking.** With 365 slots in the request of 1, an open item
   worth 0 moves all 364 bookings. The rules ask for this, since who is kept is decided before who
   moves, so a caller has to look at `moves` before accepting an order.

# Reviews

## 2027-01-08, of 6ee3b8d

**No bug was found.** These were tried, through a caller that added the package as README.md says:

- 40,000 random requests of up to 20 slots and 45 items, early and late, with ties, closed and
  unlimited slots, the largest values, and bookings outside their ranges. About 13,000 moved a
  booking. Every slot, stretch, list of occupants, move and broken promise matched a model that was
  written for this review, and the number of moves matched a min-cost flow's.
- 1,356 years of 365 slots, 100,000 bookings and 2,000 new orders, in a search for slow ones. The
  slowest took 2.9 s, so rule 10 of NOTES.md held.
- 18 random years of hourly to quarter-hourly slots, with 35,000 to 100,000 bookings, 2,000 new
  orders and a closed week. The slowest took 5 s. A million open items of one value took 3 s.
- README.md's two examples, the demo, and its advice for a caller that mustn't panic.

### For the owner to decide

README.md or NOTES.md allows each of these, but they could hurt a user.

1. **One new order can take minutes in a full diary of many slots.** Take m slots of capacity 1.
   For each i from 0 to m − 2, an item with the range i to i + 1 is booked in i. One open item has
   the range 0–0. The only answer moves each booking one slot on. Going early, that took 19 s for
   8,760 slots, about 80 s for 17,520 (a year of half-hours), and 325 s for 35,040. With the items
   promised and not booked, 35,040 took 0.03 s. It's within README.md's bound, and the ticket on
   replanning only limits the time for 365 slots. But README.md's one slow example has 100,000
   slots. Should there be a limit for hourly slots too?
2. **A customer can be sent 13 days away when moving another by one day would do** (the second open
   question in NOTES.md). Of 15 slots, 0, 13 and 14 have capacity 1, and the rest are closed. Two
   items of equal value are booked in 13, with the ranges 13–14 and 0–13. Early or late, the second
   moves to 0. If they're listed the other way round, the one move is from 13 to 14.
3. **An open item that's worth nothing can send a booking 13 days away** (the first open question).
   Of 15 slots, 0 and 14 have capacity 1, and the rest are closed. An item worth 99, with the range
   0–14, is booked in 13. Alone, it moves to 14. With an open item worth 0 that needs 14, it moves
   to 0.
4. **Such an item can also move every booking.** With 365 slots in the request of 1, an open item
   worth 0 moves all 364 bookings. The rules ask for this, since who is kept is decided before who
   moves, so a caller has to look at `moves` before accepting an order.

// Remembers where searches for room have ended in vain, so that a later one can skip to the end.
// Otherwise each booking along a filled chain would cost that chain's whole length.

import ../slotfit { Stretch }
import ./stretches { covers, hull }

// `last_filled` has a stretch around each slot that was once found to be filled. It's only a guess
// at what is now, since an item may have been lifted from it.
pub type Guesses { pub readonly slot_count: Size, last_filled: List<Stretch> }
  claim @last_filled.size == @slot_count
  claim every stretch in @last_filled { 0 <= stretch.first and stretch.last < @slot_count }

pub fn Guesses.new(slot_count: Size) -> Guesses {
  claim result.slot_count == slot_count

  last_filled = List.filled_by(slot_count, slot => Stretch { first: slot, last: slot })
  Guesses { slot_count, last_filled }
}

// Records that a search which had got as far as `passed` ended with `filled`.
pub fn Guesses.record(edit self, passed: Stretch, filled: Stretch) {
  proved require 0 <= passed.first <= passed.last < @slot_count
  proved require 0 <= filled.first and filled.last < @slot_count
  claim @slot_count == old @slot_count

  @last_filled[passed.first] = filled
  @last_filled[passed.last] = filled
}

// Widens a stretch, on each side that has yet to be seen, as far as the last search through there.
pub fn Guesses.likely_end(self, seen: Stretch, stretch: Stretch) -> Stretch {
  proved require 0 <= stretch.first <= stretch.last < @slot_count
  claim covers(result, stretch) and 0 <= result.first and result.last < @slot_count

  first = if stretch.first < seen.first { @last_filled[stretch.first].first } else { stretch.first }
  last = if seen.last < stretch.last { @last_filled[stretch.last].last } else { stretch.last }
  hull(stretch, first, last)
}

// Widens stretches, and narrows ranges.

import ../slotfit { Item, Stretch }

// Returns the shortest stretch that covers another, and the slots from `first` to `last`.
pub fn hull(stretch: Stretch, first: Int, last: Int) -> Stretch {
  Stretch { first: min(stretch.first, first), last: max(stretch.last, last) }
}

// Returns the item with a range of just one slot, so that no later step can put it anywhere else.
pub fn pinned_to(item: Item, slot: Int) -> Item { Item { ..item, earliest: slot, latest: slot } }

pub spec fn is_in(slot: Int, stretch: Stretch) -> Bool { stretch.first <= slot <= stretch.last }

pub spec fn covers(outer: Stretch, inner: Stretch) -> Bool {
  outer.first <= inner.first and inner.last <= outer.last
}

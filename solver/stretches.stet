import ../slotfit { Stretch }

// Returns the shortest stretch that covers another, and the slots from `first` to `last`.
pub fn hull(stretch: Stretch, first: Int, last: Int) -> Stretch {
  Stretch { first: min(stretch.first, first), last: max(stretch.last, last) }
}

pub spec fn is_in(slot: Int, stretch: Stretch) -> Bool { stretch.first <= slot <= stretch.last }

pub spec fn covers(outer: Stretch, inner: Stretch) -> Bool {
  outer.first <= inner.first and inner.last <= outer.last
}

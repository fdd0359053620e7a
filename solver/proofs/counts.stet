// Compares two counts over the same positions. Nothing here is built.

// A test that passes wherever another does, and at one more position, has the greater count.
pub proof fn count_grows(size: Int, extra: Int, few: fn(Int) -> Bool, more: fn(Int) -> Bool) {
  require 0 <= extra < size,
    more(extra) and not few(extra),
    every at in 0..size {
      if few(at) { more(at) }
    }

  claim range_list(0, size).count(few) < range_list(0, size).count(more)

  count_differs_at(range_list(0, size), extra, few, at => few(at) or at == extra)
}

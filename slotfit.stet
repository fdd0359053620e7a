// Places items into ordered slots when each item accepts only a consecutive range of them.

pub module

// An item takes one unit of a slot's capacity. Slots are numbered from 0, and the item accepts any
// from `earliest` to `latest`, including both.
pub data Item { earliest: Int, latest: Int, value: Int }

// The slots from `first` to `last`, including both.
pub data Stretch { first: Int, last: Int }

// What's wrong with a request. Each case holds the position of the slot or the item at fault.
pub type Problem =
  | negative_capacity(Int)
  | empty_range(Int)
  | outside_slots(Int)
  | negative_value(Int)

Problem is Shown {
  fn text(self) -> Text {
    match self {
      :negative_capacity(slot) => "slot {slot} has a negative capacity"
      :empty_range(item) => "item {item} has its earliest slot after its latest"
      :outside_slots(item) => "item {item} names a slot that doesn't exist"
      :negative_value(item) => "item {item} has a negative value"
    }
  }
}

fn check_request(items: [Item], capacities: [Int]) fails Problem {
  for slot, capacity in capacities {
    if capacity < 0 { fail :negative_capacity(slot) }
  }

  for index, item in items {
    if item.earliest > item.latest { fail :empty_range(index) }
    if item.earliest < 0 or item.latest >= capacities.size { fail :outside_slots(index) }

    // The best plan would leave such an item out even where there's room, and no full stretch
    // could explain that.
    if item.value < 0 { fail :negative_value(index) }
  }
}

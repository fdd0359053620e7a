// Spoils a small request one number at a time, for the tests of which fault is reported.

import ./model { Request, item, random_request }

pub type Field = capacity | earliest | latest | value

// These lie on both sides of each limit, in a request of up to 6 slots.
pub type NearLimit = Int where -2 <= it <= 7

// `pick` chooses the slot or the item.
pub data Damage { field: Field, pick: u8, number: NearLimit }

// Returns a well-formed request of up to 6 slots, which always has an item to damage.
pub fn request_to_damage(seed: u32) -> Request {
  var request = random_request(seed, 12, 6)
  request.items.push(item(0, 0, 0))
  request
}

pub fn Damage.apply(self, edit request: Request) {
  slot = Int(@pick) % request.capacities.size
  index = Int(@pick) % request.items.size
  match @field {
    :capacity => request.capacities[slot] = @number
    :earliest => request.items[index].earliest = @number
    :latest => request.items[index].latest = @number
    :value => request.items[index].value = @number
  }
}

import ./arrangement { Guest, Room, Stay }
import ./beds { Bed }
import ./changes { Change }
import ./example
import ./inn { Inn }

pub const adult = Guest {}
pub const lone_adult = Guest { sleeps_alone: true }
pub const child = Guest { age: 8, need: :any_bed, needs_adult: true }
pub const toddler = Guest { age: 3, need: :low_bed, needs_adult: true }
pub const baby = Guest { age: 0, need: :crib, needs_adult: true }

pub fn one_room(beds: [Bed], limit: Size = 9) -> Stay {
  Stay { rooms: [Room { name: "Front", beds, limit }], cribs: 9 }
}

pub fn two_rooms(front: [Bed], back: [Bed], limit: Size = 9) -> Stay {
  Stay {
    rooms: [Room { name: "Front", beds: front, limit }, Room { name: "Back", beds: back, limit }],
    cribs: 9,
  }
}

pub fn after(house: Inn, steps: [Change]) -> Inn {
  var changed = house
  for step in steps { step.apply(edit changed) }
  changed
}

// The example, with its four mistakes put right.
pub fn mended_heron() -> Inn {
  after(example.heron, [
    :room(5, :advertise(3)),
    :room(6, :describe("Twin beds that join into a king.")),
    :band(3, :ages(6, 12)),
    :own_cribs(4),
  ])
}

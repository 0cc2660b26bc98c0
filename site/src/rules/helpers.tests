import random { Rng }
import ./arrangement { Guest, Room, Stay }
import ./beds { Bed }
import ./challenges
import ./changes { Change }
import ./example
import ./inn { Door, Guests, Inn, RoomType }
import ./listing { Listing, publish }
import ./statement

pub const adult = Guest {}
pub const lone_adult = Guest { sleeps_alone: true }
pub const child = Guest { age: 8, need: :any_bed, needs_adult: true }
pub const toddler = Guest { age: 3, need: :low_bed, needs_adult: true }
pub const baby = Guest { age: 0, need: :crib, needs_adult: true }

pub fn one_of<T: Copy>(edit rng: Rng, items: [T]) -> T { items[rng.below(items.size)] }

pub fn one_room(beds: [Bed], limit: Size = 9) -> Stay {
  Stay { rooms: [Room { name: "Front", beds, limit }], cribs: 9, rollaways: 9 }
}

pub fn two_rooms(front: [Bed], back: [Bed], limit: Size = 9) -> Stay {
  Stay {
    rooms: [Room { name: "Front", beds: front, limit }, Room { name: "Back", beds: back, limit }],
    cribs: 9,
    rollaways: 9,
  }
}

// An inn with the usual bands and one crib, whose only room type has the id 5.
pub fn small_inn(beds: [Bed], limit: Guests = 2, advertised: Guests = 2) -> Inn {
  room = RoomType { id: 5, name: "Attic", beds, limit, advertised }
  Inn { ..example.blank, name: "The Swan", cribs: 1, rooms: [room] }
}

pub fn after(house: Inn, steps: [Change]) -> Inn {
  var changed = house
  for step in steps { step.apply(edit changed) }
  changed
}

// Six rooms that have a queen and space for a rollaway, in a house that owns two.
pub fn doubles(steps: [Change] = []) -> Inn {
  room = RoomType { id: 5, name: "Double", count: 6, beds: [:queen], rollaways: 1, limit: 3 }
  after(Inn { ..small_inn([]), rollaways: 2, rooms: [room] }, steps)
}

// Like `doubles`, with space for two rollaways and a limit of 4.
pub fn roomy(owned: Int = 2) -> Inn {
  doubles(steps: [:room(5, :limit(4)), :room(5, :rollaways(2)), :own_rollaways(owned)])
}

// Garden has the id 5 and Harbor 6. Each is like a room of `doubles`, and their door has the id 7.
pub fn garden_and_harbor(steps: [Change] = []) -> Inn {
  garden = RoomType { ..doubles().rooms[0], name: "Garden", count: 1 }
  rooms: List<RoomType> = [garden, RoomType { ..garden, id: 6, name: "Harbor" }]
  after(
    Inn { ..doubles(), rooms, doors: [Door { id: 7, first: 5, second: 6, advertised: 4 }] },
    steps,
  )
}

// Garden and Harbor each have a queen and a crib, and no rollaway. Garden's crib is guaranteed,
// Harbor's is on request, and two are owned.
pub fn mixed_cribs(steps: [Change] = []) -> Inn {
  nursery = [5, 6].flat_map(id => [Change.room(id, :rollaways(0)), :room(id, :add_bed(:crib))])
    + [:room(5, :guarantee_cribs(true)), :own_cribs(2), :own_rollaways(0)]
  garden_and_harbor(steps: nursery + steps)
}

// These give the room whose id is 5 a crib, and a limit of 4.
pub const with_crib: List<Change> = [:room(5, :add_bed(:crib)), :room(5, :limit(4))]
pub const not_both: List<Change> = [:room(5, :crib_or_rollaway(true))]

// The example, with its four mistakes put right.
pub fn mended_heron() -> Inn {
  after(example.heron, [
    :room(5, :advertise(3)),
    :room(6, :describe("Twin beds that join into a king.")),
    :band(3, :ages(6, 12)),
    :own_cribs(4),
  ])
}

pub fn published(house: Inn) -> Listing { publish(house) else panic("it was held back") }

pub fn listing_text(house: Inn) -> Text { statement.plain_text(published(house)) }

// Each challenge's title, detail and fixes.
pub fn said(house: Inn) -> List<Text> {
  challenges.of(house).flat_map(it => [it.title, it.detail] + it.fixes.map(fix => fix.label))
}

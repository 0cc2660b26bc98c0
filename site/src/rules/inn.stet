// All that the innkeeper has entered. It may contradict itself, since she has to be able to pass
// through a mistake on her way to a true answer.
import json { Json }
import unicode
import ./ages { Band, adult_age }
import ./arrangement { Room, Stay }
import ./beds { Bed }

// These limits keep a room small enough to draw, and quick to search.
pub const max_beds = 8
pub const max_guests = 12
pub const max_count = 999

pub const min_next_door_age = 6

pub type Guests = Int where 1 <= it <= max_guests
pub type SuiteGuests = Int where 1 <= it <= 2 * max_guests
pub type RoomCount = Int where 1 <= it <= max_count
pub type CribCount = Int where 0 <= it <= max_count
pub type NextDoorAge = Int where min_next_door_age <= it <= adult_age

// The house has `count` rooms like this. Its cribs are among its `beds`.
pub data RoomType {
  key id: Int,
  name: Text = "",
  count: RoomCount = 1,
  beds: List<Bed> = [],
  guarantees_cribs: Bool = false,
  limit: Guests = 2,
  advertised: Guests = 2,
  description: Text = "",
} where beds.size <= max_beds

// A door between a room of the type `first` and one of the type `second`, which may be the same.
pub data Door { key id: Int, first: Int, second: Int, advertised: SuiteGuests }

// From `next_door_age`, a child may sleep beyond a connecting door with no adult in the room.
pub data Inn {
  name: Text = "",
  rooms: List<RoomType> = [],
  doors: List<Door> = [],
  bands: List<Band> = [],
  cribs: CribCount = 0,
  next_door_age: NextDoorAge = 10,
  next_id: Int = 10,
}

pub Inn is Json

pub fn RoomType.title(self) -> Text {
  if unicode.trim(@name).is_empty() { "Unnamed room" } else { unicode.trim(@name) }
}

pub fn RoomType.cribs(self) -> Size { @beds.count(bed => bed == :crib) }

pub fn Door.opens_on(self, room_id: Int) -> Bool { @first == room_id or @second == room_id }

pub fn Inn.room(self, id: Int) -> RoomType? { @rooms.first_where(room => room.id == id) }

// How many cribs are spoken for on a night when every room is taken.
pub spec fn cribs_spoken_for(rooms: [RoomType]) -> Int {
  rooms.sum(room => if room.guarantees_cribs {
    room.count * room.beds.count(bed => bed == :crib)
  } else {
    0
  })
}

pub fn Inn.guaranteed_cribs(self) -> Int {
  claim result == cribs_spoken_for(@rooms)

  var total = 0
  for room in @rooms {
    if room.guarantees_cribs { total += room.count * room.cribs() }
  }

  total
}

// How many are left for the rooms that offer a crib on request.
pub fn Inn.spare_cribs(self) -> Int { max(@cribs - @guaranteed_cribs(), 0) }

// The guaranteed cribs, and enough over for any one room that offers them on request.
pub fn Inn.cribs_needed(self) -> Int {
  claim result >= cribs_spoken_for(@rooms)
  claim every room in @rooms {
    room.guarantees_cribs
      or result >= cribs_spoken_for(@rooms) + room.beds.count(bed => bed == :crib)
  }

  var on_request = 0
  for room in @rooms {
    if not room.guarantees_cribs { on_request = max(on_request, room.cribs()) }
  }

  @guaranteed_cribs() + on_request
}

// Something that can be booked. `id` is that of its room type, or of its door.
pub data Offer {
  key id: Int,
  name: Text,
  stay: Stay,
  advertised: SuiteGuests,
  rooms: List<RoomType>,
}

// Whether none of its cribs is only on request.
pub fn Offer.guarantees_cribs(self) -> Bool {
  @rooms.all(room => room.guarantees_cribs or room.cribs() == 0)
}

pub fn Inn.room_offer(self, room: RoomType) -> Offer { @offer(room.id, [room], room.advertised) }

pub fn Inn.door_offer(self, door: Door) -> Offer? {
  @offer(door.id, [try @room(door.first), try @room(door.second)], door.advertised)
}

pub fn Inn.offers(self) -> List<Offer> {
  @rooms.map(room => @room_offer(room)) + @doors.filter_map(door => @door_offer(door))
}

fn Inn.offer(self, id: Int, rooms: [RoomType], advertised: SuiteGuests) -> Offer {
  guaranteed = rooms.sum(room => if room.guarantees_cribs { Int(room.cribs()) } else { 0 })
  stay = Stay {
    rooms: rooms.map(room => Room { name: room.title(), beds: room.beds, limit: room.limit }),
    cribs: min(guaranteed + @spare_cribs(), @cribs),
  }

  Offer { id, name: rooms.map(room => room.title()).join(" + "), stay, advertised, rooms }
}

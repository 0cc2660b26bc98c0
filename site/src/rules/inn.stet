// All that the innkeeper has entered. It may contradict itself, since she has to be able to pass
// through a mistake on her way to a true answer.
import json { Json }
import unicode
import ./ages { Age, Band, adult_age }
import ./arrangement { Room, Stay }
import ./beds { Bed }

// These limits keep a room small enough to draw, and quick to search.
pub const max_beds = 8
pub const max_guests = 12
pub const max_count = 999
pub const max_rollaways = 2

pub const min_next_door_age = 6

pub type Guests = Int where 1 <= it <= max_guests
pub type PairGuests = Int where 1 <= it <= 2 * max_guests
pub type RoomCount = Int where 1 <= it <= max_count
pub type CribCount = Int where 0 <= it <= max_count
pub type RollawayCount = Int where 0 <= it <= max_count
pub type RollawaySpace = Int where 0 <= it <= max_rollaways
pub type NextDoorAge = Int where min_next_door_age <= it <= adult_age

// The parts of a room type that the innkeeper writes in her own words.
pub type Source = name | description

// The innkeeper's word that a number, in a sentence that's worded like this, isn't about guests.
pub data Answer { source: Source, wording: Text, number: Int }

// The house has `count` rooms like this. Its cribs are among its `beds`, and it has space for
// `rollaways` besides. If it's marked `crib_or_rollaway`, a party can't use both kinds in it.
pub data RoomType {
  key id: Int,
  name: Text = "",
  count: RoomCount = 1,
  beds: List<Bed> = [],
  guarantees_cribs: Bool = false,
  rollaways: RollawaySpace = 0,
  crib_or_rollaway: Bool = false,
  limit: Guests = 2,
  advertised: Guests = 2,
  description: Text = "",
  answers: List<Answer> = [],
} where beds.size <= max_beds and not beds.has(:rollaway)

// A door between a room of the type `first` and one of the type `second`, which may be the same.
pub data Door { key id: Int, first: Int, second: Int, advertised: PairGuests }

// From `next_door_age`, a child may sleep beyond a connecting door with no adult in the room.
// Rollaways are kept for children up to `rollaway_age`, or are for anyone if that's none.
pub data Inn {
  name: Text = "",
  rooms: List<RoomType> = [],
  doors: List<Door> = [],
  bands: List<Band> = [],
  cribs: CribCount = 0,
  rollaways: RollawayCount = 0,
  rollaway_age: Age? = none,
  next_door_age: NextDoorAge = 10,
  next_id: Int = 10,
}

pub Inn is Json

pub fn RoomType.title(self) -> Text {
  if unicode.trim(@name).is_empty() { "Unnamed room" } else { unicode.trim(@name) }
}

pub fn RoomType.cribs(self) -> Size { @beds.count(bed => bed == :crib) }

pub fn Door.opens_on(self, room_id: Int) -> Bool { @first == room_id or @second == room_id }

pub fn Inn.room(self, id: Int) -> RoomType? { @rooms.first_where(room => room.id == id) }

// Whether each door leads to two of the house's room types, and each id names just one thing.
pub spec fn Inn.is_wired(self) -> Bool {
  (every door in @doors { @has_rooms_for(door) and door.id < @next_id })
    and (every room in @rooms {
      room.id < @next_id and not @doors.any(door => door.id == room.id)
    })
    and @rooms.all_distinct(room => room.id)
    and @doors.all_distinct(door => door.id)
}

// How many cribs are spoken for on a night when every room is taken.
pub spec fn cribs_spoken_for(rooms: [RoomType]) -> Int {
  rooms.sum(room => if room.guarantees_cribs {
    room.count * room.beds.count(bed => bed == :crib)
  } else {
    0
  })
}

// How many of the house's cribs are kept for all the rooms that guarantee them.
pub fn Inn.cribs_set_aside(self) -> Int {
  claim result == cribs_spoken_for(@rooms)

  var total = 0
  for room in @rooms {
    if room.guarantees_cribs { total += room.count * room.cribs() }
  }

  total
}

// How many are left for the rooms that offer a crib on request.
pub fn Inn.spare_cribs(self) -> Int { max(@cribs - @cribs_set_aside(), 0) }

// The guaranteed cribs, and enough over for any one room that offers them on request.
pub fn Inn.cribs_needed(self) -> Int {
  claim result >= cribs_spoken_for(@rooms)
  claim every room in @rooms {
    room.guarantees_cribs
      or result >= cribs_spoken_for(@rooms) + room.beds.count(bed => bed == :crib)
  }

  // It asks for no more than that.
  claim result == cribs_spoken_for(@rooms) or any room in @rooms {
    not room.guarantees_cribs
      and result == cribs_spoken_for(@rooms) + room.beds.count(bed => bed == :crib)
  }

  var on_request = 0
  for room in @rooms {
    if not room.guarantees_cribs { on_request = max(on_request, room.cribs()) }
  }

  @cribs_set_aside() + on_request
}

// Something that can be booked. `id` is that of its room type, or of its door. `most_in_beds` is
// the largest party that may book it, leaving aside those in cribs. The offers that are made here
// take just what's `advertised`, and have no rollaways in their `stay`, so that nothing counts on
// one without asking `rollaways.extend` for it.
pub data Offer {
  key id: Int,
  name: Text,
  stay: Stay,
  advertised: PairGuests,
  most_in_beds: PairGuests,
  rooms: List<RoomType>,
} where advertised <= most_in_beds

// How many cribs its rooms have space for, which may be more than the house can bring.
pub fn Offer.cribs(self) -> Int { @rooms.sum(room => Int(room.cribs())) }

// Likewise for rollaways.
pub fn Offer.rollaways(self) -> Int { @rooms.sum(room => Int(room.rollaways)) }

// Whether none of its cribs is only on request.
pub fn Offer.guarantees_cribs(self) -> Bool {
  @rooms.all(room => room.guarantees_cribs or room.cribs() == 0)
}

// The cribs that are kept for one room of each of these types.
pub spec fn cribs_kept_for(rooms: [RoomType]) -> Int {
  rooms.sum(room => if room.guarantees_cribs { room.beds.count(bed => bed == :crib) } else { 0 })
}

// Whether the stay has just its rooms' beds and limits. It gets the cribs that are kept for them
// and those that aren't kept for anyone, as far as the house owns them.
pub spec fn Offer.has_true_stay(self, house: Inn) -> Bool {
  spare = max(house.cribs - cribs_spoken_for(house.rooms), 0)
  @stay.cribs == min(cribs_kept_for(@rooms) + spare, house.cribs)
    and @stay.rollaways == 0
    and @stay.rooms.size == @rooms.size
    and every i, room in @rooms {
      @stay.rooms[i].beds == room.beds and @stay.rooms[i].limit == room.limit
    }
}

pub spec fn Offer.is_for_room(self, room: RoomType, house: Inn) -> Bool {
  @id == room.id
    and @advertised == room.advertised
    and @most_in_beds == room.advertised
    and @rooms == [room]
    and @has_true_stay(house)
}

pub spec fn Offer.is_for_door(self, door: Door, house: Inn) -> Bool {
  @id == door.id
    and @advertised == door.advertised
    and @most_in_beds == door.advertised
    and @rooms is [first, second]
    and first.id == door.first
    and second.id == door.second
    and house.rooms.has(first)
    and house.rooms.has(second)
    and @has_true_stay(house)
}

pub spec fn Inn.has_rooms_for(self, door: Door) -> Bool {
  @rooms.any(room => room.id == door.first) and @rooms.any(room => room.id == door.second)
}

// The doors that lead somewhere. Only a saved form that was edited by hand can have others.
pub spec fn Inn.real_doors(self) -> [Door] { @doors.filter(door => @has_rooms_for(door)) }

pub fn Inn.room_offer(self, room: RoomType) -> Offer {
  claim result.is_for_room(room, self)

  @offer(room.id, [room], room.advertised)
}

pub fn Inn.door_offer(self, door: Door) -> Offer? {
  claim (result is not none) == @has_rooms_for(door)
  claim if result is some(offer) { offer.is_for_door(door, self) }

  @offer(door.id, [try @room(door.first), try @room(door.second)], door.advertised)
}

pub fn Inn.offers(self) -> List<Offer> {
  claim result.size == @rooms.size + @real_doors().size
  claim every i, room in @rooms { result[i].is_for_room(room, self) }
  claim every i, door in @real_doors() { result[@rooms.size + i].is_for_door(door, self) }

  @rooms.map(room => @room_offer(room)) + @doors.filter_map(door => @door_offer(door))
}

// The offer without the cribs that are only on request.
pub fn Inn.without_requested_cribs(self, offer: Offer) -> Offer {
  claim result.cribs() == cribs_kept_for(offer.rooms)

  rooms = offer.rooms.map(room => RoomType {
    ..room,
    beds: room.beds.filter(bed => room.guarantees_cribs or bed != :crib),
  })

  @offer(offer.id, rooms, offer.advertised)
}

// Whether a stay is the offer's, with just the rollaways that the innkeeper allows in it.
pub spec fn Offer.lends_truly(self, stay: Stay, house: Inn) -> Bool {
  if @rollaways() == 0 { return stay == @stay }
  stay.cribs == @stay.cribs
    and stay.rollaways == house.rollaways
    and stay.rollaway_age == house.rollaway_age
    and stay.rooms.size == @rooms.size
    and every i, room in @rooms {
      stay.rooms[i].beds == room.beds + List.filled(room.rollaways, Bed.rollaway)
        and stay.rooms[i].limit == room.limit
        and stay.rooms[i].crib_or_rollaway == room.crib_or_rollaway
    }
}

pub fn Inn.stay_with_rollaways(self, offer: Offer) -> Stay {
  claim offer.lends_truly(result, self)

  if offer.rollaways() == 0 { return offer.stay }
  rooms = offer.rooms.map(room => Room {
    name: room.title(),
    beds: room.beds + List.filled(room.rollaways, Bed.rollaway),
    limit: room.limit,
    crib_or_rollaway: room.crib_or_rollaway,
  })

  Stay { rooms, cribs: offer.stay.cribs, rollaways: @rollaways, rollaway_age: @rollaway_age }
}

fn Inn.offer(self, id: Int, rooms: [RoomType], advertised: PairGuests) -> Offer {
  guaranteed = rooms.sum(room => if room.guarantees_cribs { Int(room.cribs()) } else { 0 })
  stay = Stay {
    rooms: rooms.map(room => Room { name: room.title(), beds: room.beds, limit: room.limit }),
    cribs: min(guaranteed + @spare_cribs(), @cribs),
  }

  name = rooms.map(room => room.title()).join(" + ")
  Offer { id, name, stay, advertised, most_in_beds: advertised, rooms }
}

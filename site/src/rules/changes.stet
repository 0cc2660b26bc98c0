// Every change that can be made to the form. A change is a value, so a challenge can offer one as
// its cure. Each names its subject by id, and does nothing if another tab has removed that.
import ./ages { Age, Band, Need, adult_age, faults }
import ./beds { Bed }
import ./inn {
  Answer, CribCount, Door, Guests, Inn, NextDoorAge, RollawayCount, RollawaySpace, RoomCount,
  RoomType, PairGuests, max_beds,
}
import ./descriptions/sentences

pub type RoomChange =
  | name(Text)
  | count(RoomCount)
  | add_bed(Bed)
  | remove_bed(Bed)
  | guarantee_cribs(Bool)
  | rollaways(RollawaySpace)
  | crib_or_rollaway(Bool)
  | limit(Guests)
  | advertise(Guests)
  | describe(Text)
  | cut(sentence: Text)
  | answer(List<Answer>)

pub type BandChange = name(Text) | ages(Age, Age) | need(Need)

pub type Change =
  | replace(Inn)
  | name(Text)
  | own_cribs(CribCount)
  | own_rollaways(RollawayCount)
  | rollaway_age(Age?)
  | next_door_age(NextDoorAge)
  | add_room
  | room(id: Int, change: RoomChange)
  | order_rooms(ids: List<Int>)
  | remove_room(id: Int)
  | add_band
  | band(id: Int, change: BandChange)
  | remove_band(id: Int)
  | add_door(first: Int, second: Int)
  | advertise_door(id: Int, guests: PairGuests)
  | remove_door(id: Int)

pub fn Change.apply(self, edit house: Inn) {
  // No edit leaves a door that the listing would pass over, or that could mean either of two rooms.
  claim if self is :replace(other) {
    house == other
  } else if (old house).is_wired() {
    house.is_wired()
  }

  // A change to one room, such as an answer, does nothing to another.
  claim if self is :room(id, _) {
    house.rooms.size == (old house).rooms.size
      and every i, was in (old house).rooms { was.id == id or house.rooms[i] == was }
  }

  match self {
    :replace(other) => house = other
    :name(name) => house.name = name
    :own_cribs(count) => house.cribs = count
    :own_rollaways(count) => house.rollaways = count
    :rollaway_age(age) => house.rollaway_age = age
    :next_door_age(age) => house.next_door_age = age
    :add_room => house.rooms.push(RoomType { id: new_id(edit house.next_id) })
    :room(id, change) => if edit house.rooms.first_where(it => it.id == id) is some(room) {
      change.apply(edit room)
    }
    :order_rooms(ids) => house.rooms.sort_by(room => ids.find(room.id) else ids.size)
    :remove_room(id) => {
      house.rooms.retain(room => room.id != id)
      house.doors.retain(door => not door.opens_on(id))
    }
    :add_band => add_band(edit house)
    :band(id, change) => if edit house.bands.first_where(it => it.id == id) is some(band) {
      change.apply(edit band)
    }
    :remove_band(id) => house.bands.retain(band => band.id != id)
    :add_door(first, second) => add_door(edit house, first, second)
    :advertise_door(id, guests) => if edit house.doors.first_where(it => it.id == id)
        is some(door) {
      door.advertised = guests
    }
    :remove_door(id) => house.doors.retain(door => door.id != id)
  }
}

// Names the field, for a change that comes in a stream as someone types or slides.
pub fn Change.field(self) -> Text? {
  match self {
    :name(_) => "inn"
    :room(id, :name(_)) | :band(id, :name(_)) => "name {id}"
    :room(id, :describe(_)) => "description {id}"
    :band(id, :ages(_, _)) => "ages {id}"
    else => none
  }
}

fn RoomChange.apply(self, edit room: RoomType) {
  // An answer is added, and changes nothing else. No other edit gives one or takes one back.
  claim if self is :answer(given) {
    room == RoomType { ..old room, answers: (old room).answers + given }
  } else {
    room.answers == (old room).answers
  }

  match self {
    :name(name) => room.name = name
    :count(count) => room.count = count
    :add_bed(bed) => if room.beds.size < max_beds and bed != :rollaway {
      room.beds = (room.beds + [bed]).sorted_by(it => Int(it))
    }
    :remove_bed(bed) => if room.beds.find(bed) is some(at) { _ = room.beds.remove(at) }
    :guarantee_cribs(is_sure) => room.guarantees_cribs = is_sure
    :rollaways(space) => room.rollaways = space
    :crib_or_rollaway(is_marked) => room.crib_or_rollaway = is_marked
    :limit(guests) => room.limit = guests
    :advertise(guests) => room.advertised = guests
    :describe(text) => room.description = text
    :cut(sentence) => room.description = sentences.without(room.description, sentence)
    :answer(given) => room.answers += given
  }
}

fn BandChange.apply(self, edit band: Band) {
  match self {
    :name(name) => band.name = name
    :ages(a, b) => band = Band { ..band, from: min(a, b), to: max(a, b) }
    :need(need) => band.need = need
  }
}

fn new_id(edit next_id: Int) -> Int {
  next_id += 1
  next_id - 1
}

// A new band fills the first gap, if there is one.
fn add_band(edit house: Inn) {
  gaps = faults(house.bands).filter(fault => fault.bands.is_empty())
  (from, to) = (gaps.first()?.from else (adult_age - 1), gaps.first()?.to else (adult_age - 1))
  house.bands.push(Band { id: new_id(edit house.next_id), name: "", from, to, need: :any_bed })
}

pub fn are_connected(house: Inn, a: Int, b: Int) -> Bool {
  house.doors.any(
    door => (door.first, door.second) == (a, b) or (door.first, door.second) == (b, a)
  )
}

fn add_door(edit house: Inn, first: Int, second: Int) {
  if are_connected(house, first, second) { return }
  (some(a), some(b)) = (house.room(first), house.room(second)) else return
  house.doors.push(Door {
    id: new_id(edit house.next_id),
    first,
    second,
    advertised: a.advertised + b.advertised,
  })
}

// Challenges a description that promises more than its room has.
import ./ages { Need, ages_needing }
import ./beds { Bed }
import ./capacity
import ./challenges { Challenge, Fix }
import ./inn { Inn, Offer, RoomType }
import ./party { Party }
import ./promises { Promise, Subject }
import ./words

pub fn challenge(house: Inn, room: RoomType) -> List<Challenge> {
  alone = house.room_offer(room)
  suites =
    house.doors.filter(door => door.opens_on(room.id)).filter_map(door => house.door_offer(door))
  made = promises.read(room.description)

  var found = List<Challenge>()
  for promise in made {
    if keeps(house, alone, promise.subject) { continue }
    if promise.for_suite and suites.any(suite => keeps(house, suite, promise.subject)) { continue }
    broken = Challenge {
      topic: :room(room.id),
      title: "The description of {room.title()} promises “{promise.quote}”",
      detail: the_truth(house, alone, promise.subject),
      fixes: fixes(house, room, promise),
    }

    if not found.has(broken) { found.push(broken) }
  }

  if counts_twins_twice(room, made) {
    found.push(Challenge {
      topic: :room(room.id),
      title: "The description of {room.title()} counts its twins twice",
      detail: "Joinable twins are a king or two singles, and never both at once. Say “or”.",
    })
  }

  found
}

fn keeps(house: Inn, offer: Offer, subject: Subject) -> Bool {
  match subject {
    :guests(count) =>
      count <= offer.advertised and count <= capacity.by_size(house, offer.stay).size
    :party(adults, children) =>
      adults + children <= offer.advertised and fits(house, offer, adults, children)
    :furniture(bed, count) => count <= offer.rooms.sum(room => supply(room, bed))
    :connecting_door => offer.rooms.size > 1
  }
}

// A description doesn't give the children's ages, so any that need a bed will do.
fn fits(house: Inn, offer: Offer, adults: Int, children: Int) -> Bool {
  if children == 0 {
    return Party { adults }.try_in(house, offer.stay) is :fits(_)
  }

  [Need.any_bed, :low_bed, :full_bed].any(need => {
    age = ages_needing(house.bands, need).last() else return false
    Party { adults, children: List.filled(children, age) }.try_in(house, offer.stay) is :fits(_)
  })
}

fn supply(room: RoomType, promised: Bed) -> Int { room.beds.sum(bed => passes_for(bed, promised)) }

// How many of the promised kind a real bed may fairly be called.
fn passes_for(real: Bed, promised: Bed) -> Int {
  match (real, promised) {
    (:zip_twins, :single) | (:bunk, :bunk) => 2
    (:zip_twins, :king) | (:king | :queen | :zip_twins, :double) => 1
    else => if real == promised { 1 } else { 0 }
  }
}

// Whether the room has the big beds that are promised, and the singles, but not at the same time.
fn counts_twins_twice(room: RoomType, made: [Promise]) -> Bool {
  pairs = room.beds.count(bed => bed == :zip_twins)
  joined = max(from_twins(room, made, :king), from_twins(room, made, :double))
  parted = from_twins(room, made, :single).ceil_div(2)
  max(joined, parted) <= pairs < joined + parted and not promises.offers_a_choice(room.description)
}

// How many promised beds of one kind would have to be made from joinable twins.
fn from_twins(room: RoomType, made: [Promise], kind: Bed) -> Int {
  fixed = room.beds.sum(bed => if bed == :zip_twins { 0 } else { passes_for(bed, kind) })
  var most = 0
  for promise in made {
    if promise.subject is :furniture(bed, count) and bed == kind and not promise.for_suite {
      most = max(most, count - fixed)
    }
  }

  most
}

fn the_truth(house: Inn, offer: Offer, subject: Subject) -> Text {
  sleeps = capacity.by_size(house, offer.stay).size
  count = match subject {
    :guests(count) => count
    :party(adults, children)
      if adults + children > sleeps or fits(house, offer, adults, children) => adults + children
    :party(_, _) => return "Some of the room's beds suit only children."
    :furniture(_, _) => return "The room has {words.furniture(offer.rooms[0].beds)}."
    :connecting_door => return "No connecting door opens on this room."
  }

  if count > sleeps {
    "The room sleeps {sleeps}."
  } else {
    "You advertise it for only {offer.advertised}."
  }
}

fn fixes(house: Inn, room: RoomType, promise: Promise) -> List<Fix> {
  cut = Fix { label: "Cut that sentence", change: :room(room.id, :cut(promise.sentence)) }
  for guests in room.advertised + 1..=room.limit {
    if keeps(house, Offer { ..house.room_offer(room), advertised: guests }, promise.subject) {
      return [
        Fix { label: "Advertise for {guests}", change: :room(room.id, :advertise(guests)) },
        cut,
      ]
    }
  }

  [cut]
}

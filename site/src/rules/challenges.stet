// Everything that has to be settled before the listing can be written.
import unicode
import ./ages { Band, Fault, adult_age, faults }
import ./beds { beds_for }
import ./capacity
import ./changes { Change }
import ./descriptions/descriptions
import ./inn { Door, Guests, Inn, Offer, RoomType, PairGuests, CribCount }
import ./party { has_one_band }
import ./descriptions/questions
import ./words

// The part of the form that a challenge is about.
pub type Topic = name | rooms | room(id: Int) | ages | cribs | door(id: Int)

pub data Fix { label: Text, change: Change }

pub data Challenge { topic: Topic, title: Text, detail: Text, fixes: List<Fix> = [] }

pub fn of(house: Inn) -> List<Challenge> {
  // There's a challenge if, and only if, one of these is wrong.
  claim result.is_empty()
    == (is_filled_in(house)
      and (every room in house.rooms { is_true_room(house, room) })
      and (every age in 0..adult_age { has_one_band(house, age) })
      and house.cribs_needed() <= house.cribs
      and every door in house.doors { is_true_door(house, door) })

  var found = blanks(house)
  for at, room in house.rooms {
    invariant found.is_empty()
      == (is_filled_in(house) and every done in house.rooms[..at] { is_true_room(house, done) })

    if oversold(house, house.room_offer(room), :room(room.id)) is some(it) { found.push(it) }
    if about_rollaways(house, room) is some(it) { found.push(it) }
    found += descriptions.challenge_name(house, room)
    found += descriptions.challenge(house, room) + questions.of(room)
  }

  found += faults(house.bands).map(fault => about_ages(house.bands, fault))
  prove faults(house.bands).is_empty() == every age in 0..adult_age { has_one_band(house, age) }
  if about_cribs(house) is some(it) { found.push(it) }
  doors = house.doors.filter_map(door => about_door(house, door))
  prove doors.is_empty() == every door in house.doors { is_true_door(house, door) }
  found + doors
}

pub spec fn is_filled_in(house: Inn) -> Bool {
  not unicode.trim(house.name).is_empty() and house.rooms.size > 0
}

pub spec fn sleeps_enough(house: Inn, offer: Offer) -> Bool {
  capacity.by_size(house, offer.stay).size >= offer.advertised
}

pub spec fn is_true_room(house: Inn, room: RoomType) -> Bool {
  sleeps_enough(house, house.room_offer(room))
    and room.rollaways <= house.rollaways
    and descriptions.challenge_name(house, room).is_empty()
    and descriptions.challenge(house, room).is_empty()
    and questions.is_settled(room)
}

pub spec fn is_true_door(house: Inn, door: Door) -> Bool {
  offer = house.door_offer(door) else return false
  sleeps_enough(house, offer) and (door.first != door.second or offer.rooms[0].count > 1)
}

fn blanks(house: Inn) -> List<Challenge> {
  claim result.is_empty() == is_filled_in(house)

  var found = List<Challenge>()
  if unicode.trim(house.name).is_empty() {
    found.push(Challenge {
      topic: :name,
      title: "Your inn has no name",
      detail: "It heads the listing.",
    })
  }

  if house.rooms.is_empty() {
    found.push(Challenge {
      topic: :rooms,
      title: "There are no rooms yet",
      detail: "Add a room type for each set of rooms that have the same beds.",
    })
  }

  found
}

fn oversold(house: Inn, offer: Offer, topic: Topic) -> Challenge? {
  claim (result is none) == sleeps_enough(house, offer)

  sleeps = capacity.really_sleeps(house, offer)
  if sleeps >= offer.advertised { return none }

  var fixes = List<Fix>()
  if advertise(topic, sleeps) is some(change) {
    fixes.push(Fix { label: "Advertise for {sleeps}", change })
  }

  title = "{offer.name} is advertised for {offer.advertised}, but sleeps {sleeps}"
  Challenge { topic, title, detail: what_limits(offer, sleeps), fixes }
}

fn advertise(topic: Topic, guests: Int) -> Change? {
  match topic {
    :room(id) => Change.room(id, :advertise(try Guests.of(guests)))
    :door(id) => Change.advertise_door(id, try PairGuests.of(guests))
    else => none
  }
}

// Why an offer sleeps no more than it does.
fn what_limits(offer: Offer, sleeps: Int) -> Text {
  furniture = offer.stay.rooms.flat_map(room => room.beds)
  is_pair = offer.rooms.size > 1
  if beds_for(furniture) == 0 { return "There are no beds yet." }
  if beds_for(furniture) == sleeps {
    var detail =
      "There are beds for {sleeps}: {words.furniture(furniture.filter(bed => bed != :crib))}."
    if furniture.has(:zip_twins) {
      detail.add(" Joinable twins sleep two, whether joined or apart.")
    }

    if furniture.has(:crib) { detail.add(" A crib doesn't count as a bed.") }
    return detail
  }

  if sleeps == offer.stay.rooms.sum(room => min(beds_for(room.beds), room.limit)) {
    return if is_pair { "Each room keeps its own limit." } else { "The room's limit is {sleeps}." }
  }

  "Some of the beds suit only children, and no party that your age rules allow can fill them."
}

fn about_rollaways(house: Inn, room: RoomType) -> Challenge? {
  claim (result is none) == (room.rollaways <= house.rollaways)

  (space, owned) = (room.rollaways, house.rollaways)
  if space <= owned { return none }
  Challenge {
    topic: :room(room.id),
    title: "{room.title()} has space for {words.rollaways(space)}, but you own {owned}",
    detail: "A party could ask for a bed that you can't bring.",
    fixes: [
      Fix { label: "We own {space}", change: :own_rollaways(space) },
      Fix { label: "Have space for {owned}", change: :room(room.id, :rollaways(owned)) },
    ],
  }
}

fn about_door(house: Inn, door: Door) -> Challenge? {
  claim (result is none) == is_true_door(house, door)

  remove = Fix { label: "Remove the door", change: :remove_door(door.id) }
  offer = house.door_offer(door) else return Challenge {
    topic: :door(door.id),
    title: "A door leads to a room that's gone",
    detail: "It can't be listed without both of its rooms.",
    fixes: [remove],
  }

  room = offer.rooms[0]
  if door.first != door.second or room.count > 1 { return oversold(house, offer, :door(door.id)) }
  Challenge {
    topic: :door(door.id),
    title: "{room.title()} can't connect to itself",
    detail: "This door needs two rooms of that type, and the house has one.",
    fixes: [remove],
  }
}

fn about_ages(bands: [Band], fault: Fault) -> Challenge {
  years = words.span(fault.from, fault.to)
  subject = if fault.from == fault.to { "Age {years} is" } else { "Ages {years} are" }
  if fault.bands.is_empty() {
    return Challenge {
      topic: :ages,
      title: "{subject} in no band",
      detail: "A parent couldn't tell what bed a child of that age would get.",
      fixes: bands.filter_map(band => stretch(band, fault)),
    }
  }

  Challenge {
    topic: :ages,
    title: "{subject} in {fault.bands.size} bands",
    detail: "{words.series(fault.bands.map(words.band_title))} overlap.",
    fixes: fault.bands.filter_map(band => shrink(band, fault)),
  }
}

fn stretch(band: Band, gap: Fault) -> Fix? {
  if band.to + 1 != gap.from and gap.to + 1 != band.from { return none }
  resize(band, min(band.from, gap.from), max(band.to, gap.to))
}

// A band that reaches past an overlap at both ends can't give it up without being cut in two.
fn shrink(band: Band, overlap: Fault) -> Fix? {
  match (band.from < overlap.from, overlap.to < band.to) {
    (false, false) => Fix { label: "Drop {words.band_title(band)}", change: :remove_band(band.id) }
    (true, false) => resize(band, band.from, overlap.from - 1)
    (false, true) => resize(band, overlap.to + 1, band.to)
    (true, true) => none
  }
}

fn resize(band: Band, from: ages.Age, to: ages.Age) -> Fix {
  Fix {
    label: "Make {words.band_title(band)} {words.span(from, to)}",
    change: :band(band.id, :ages(from, to)),
  }
}

fn about_cribs(house: Inn) -> Challenge? {
  claim (result is none) == (house.cribs_needed() <= house.cribs)

  (needed, guaranteed) = (house.cribs_needed(), house.cribs_set_aside())
  if needed <= house.cribs { return none }

  var uses = List<Text>()
  if guaranteed > 0 { uses.push("{guaranteed} for the rooms that guarantee them") }
  if needed > guaranteed { uses.push("{needed - guaranteed} to offer on request") }

  var fixes = house.rooms.filter(room => room.guarantees_cribs and room.cribs() > 0).map(room => {
    Fix {
      label: "Offer on request in {room.title()}",
      change: :room(room.id, :guarantee_cribs(false)),
    }
  })

  if CribCount.of(needed) is some(count) {
    fixes.push(Fix { label: "We own {count}", change: :own_cribs(count) })
  }

  Challenge {
    topic: :cribs,
    title: "You promise {needed.with_noun("crib", "cribs")}, but own {house.cribs}",
    detail: "On a full night you'd need {words.series(uses)}.",
    fixes,
  }
}

// Looks for somewhere for everyone to sleep. This only proposes, and `arrangement.check` decides.
import ./ages { Need }
import ./arrangement { Arrangement, Guest, Room, Spot, Stay }
import ./beds { Bed, Part, beds_for, places, places_suiting, suits }

// The places that someone might be given, from the first choice to the last. Beds that few guests
// can use come first, which leaves the others free for those who need them.
type Choice =
  | top_bunk
  | small_bed
  | beside_partner
  | main_bed
  | single_bed
  | spare_double
  | sofa_bed
  | beside_child
  | beside_adult

// The places that have been `given` so far. `cost` is lower when more guests have an early choice.
data Proposal { given: List<Spot?>, rollaways: Int = 0, cost: Int = 0 }

// Returns the most comfortable arrangement that it finds among those with the fewest rollaways, or
// none if the guests don't fit.
pub fn arrange(stay: Stay, guests: [Guest]) -> Arrangement? {
  claim if result is some(found) { found.stay == stay and found.guests == guests }
  claim if result is not none { rollaways_suffice(stay, guests) }

  if guests.size > stay.limit() or not rollaways_suffice(stay, guests) { return none }
  proposals = divisions(stay, guests).filter_map(rooms => propose(stay, guests, rooms))
  for proposal in proposals.sorted_by(it => (it.rollaways, it.cost)) {
    spots = proposal.given.filter_map(spot => spot)
    if arrangement.check(stay, guests, spots) is some(found) { return found }
  }

  none
}

// Whether plain counts leave any hope, with some share of the rollaways in each room. That's far
// quicker than trying each guest in them. It's true of a stay that has no space for one.
pub fn rollaways_suffice(stay: Stay, guests: [Guest]) -> Bool {
  spaces = stay.rooms.map(room => room.rollaways())
  if spaces.all(space => space == 0) { return true }

  takers = guests.count(guest => guest.need != :crib and stay.lends_to(guest.age))
  for first in 0..=spaces[0] {
    for second in 0..=(spaces.get(1) else 0) {
      if first + second <= min(stay.rollaways, takers)
          and has_places(stay, guests, [first, second]) {
        return true
      }
    }
  }

  false
}

// Whether there are places of each kind within the limits, if each room has this `share` of
// rollaways. `party.shortage` and `groups.adds_up` count places too, but only this knows which room
// has each rollaway, who is too old for one, and "not both". It leaves the stock of cribs to
// `arrangement.check`, and a stay has no advertised size.
fn has_places(stay: Stay, guests: [Guest], share: [Int]) -> Bool {
  var cribs = 0, in_all = 0
  for at, room in stay.rooms {
    usable = if room.crib_or_rollaway and share[at] > 0 {
      0
    } else {
      room.beds.count(bed => bed == :crib)
    }

    cribs += usable
    in_all += min(beds_for(room.beds) - room.rollaways() + share[at] + usable, room.limit)
  }

  if guests.size > in_all or guests.count(guest => guest.need == :crib) > cribs { return false }

  // Each of these needs suits every place that the one before does.
  var in_line = 0, too_old = 0
  for need in [Need.full_bed, :low_bed, :any_bed] {
    in_line += guests.count(guest => guest.need == need)
    too_old += guests.count(guest => guest.need == need and not stay.lends_to(guest.age))

    var own = 0, with_share = 0
    for at, room in stay.rooms {
      suited = places_suiting(room.beds, need) - room.rollaways()
      own += min(suited, room.limit)
      with_share += min(suited + share[at], room.limit)
    }

    if too_old > own or in_line > with_share { return false }
  }

  true
}

// Each way to give every guest a room. Guests who are alike can swap places, so of those it only
// tries the ways in which the earlier ones have the first room.
fn divisions(stay: Stay, guests: [Guest]) -> List<List<Size>> {
  var ways: List<List<Size>> = [[]]
  for at, guest in guests {
    alike = guests[..at].find_last_where(other => are_alike(stay, guest, other))
    var longer = List<List<Size>>()
    for way in ways {
      first = if alike is some(earlier) { way[earlier] } else { 0 }
      for room in first..stay.rooms.size {
        if way.count(taken => taken == room) < stay.rooms[room].limit { longer.push(way + [room]) }
      }
    }

    ways = longer
  }

  ways
}

fn are_alike(stay: Stay, a: Guest, b: Guest) -> Bool {
  a.is_adult() == b.is_adult()
    and a == Guest { ..b, age: a.age }
    and stay.lends_to(a.age) == stay.lends_to(b.age)
}

// Gives each guest a place in the room that `rooms` names.
fn propose(stay: Stay, guests: [Guest], rooms: [Size]) -> Proposal? {
  var so_far = Proposal { given: List.filled(guests.size, none) }
  for room in 0..stay.rooms.size { so_far = try fill_room(stay, room, guests, rooms, so_far) }
  so_far
}

// Places one room's guests, with as few rollaways as it can.
fn fill_room(
  stay: Stay,
  room: Size,
  guests: [Guest],
  rooms: [Size],
  so_far: Proposal,
) -> Proposal? {
  var here = List<Guest>()
  for at, guest in guests {
    if rooms[at] == room { here.push(guest) }
  }

  if here.any(guest => guest.needs_adult) and not here.any(guest => guest.is_adult()) {
    return none
  }

  var alone = Stay { rooms: [stay.rooms[room]], cribs: stay.cribs, rollaway_age: stay.rollaway_age }
  if rollaways_suffice(alone, here)
      and give_beds(stay, room, guests, rooms, so_far) is some(found) {
    return found
  }

  var tried: List<Proposal> = [copy so_far]
  for position, bed in stay.rooms[room].beds {
    if bed != :rollaway { continue }
    spot = Spot { room, bed: position, part: :whole }
    tried = tried.flat_map(start => give_rollaway(stay, spot, guests, rooms, start))
    alone.rollaways += 1
    if not rollaways_suffice(alone, here) { continue }

    filled = tried.filter_map(start => give_beds(stay, room, guests, rooms, start))
    if filled.min_by(it => it.cost) is some(found) { return found }
  }

  none
}

// Each way to give out one more rollaway. Of guests who are alike, only the last is tried in it.
fn give_rollaway(
  stay: Stay,
  spot: Spot,
  guests: [Guest],
  rooms: [Size],
  so_far: Proposal,
) -> List<Proposal> {
  var ways = List<Proposal>(), takers = List<Guest>()
  if so_far.rollaways == stay.rollaways { return ways }
  for at, guest in reverse guests {
    if rooms[at] != spot.room or so_far.given[at] is not none { continue }
    if guest.need == :crib or not stay.lends_to(guest.age) { continue }
    if takers.any(other => are_alike(stay, guest, other)) { continue }
    takers.push(guest)

    var way = Proposal { ..so_far, rollaways: so_far.rollaways + 1 }
    way.given[at] = spot
    ways.push(way)
  }

  ways
}

// Gives each guest who is left in a room their best free place in its own beds. Those who won't
// share choose first, so that they get the single beds and waste as few doubles as possible.
fn give_beds(
  stay: Stay,
  room: Size,
  guests: [Guest],
  rooms: [Size],
  so_far: Proposal,
) -> Proposal? {
  var given = copy so_far.given, cost = so_far.cost
  for is_alone in [true, false] {
    for at, guest in guests {
      if rooms[at] != room or guest.sleeps_alone != is_alone or given[at] is not none { continue }
      options = free_spots(stay.rooms[room], at, guests, rooms, given)
      (spot, choice) = try options.min_by(option => Int(option.1))
      given[at] = spot
      cost += Int(choice)
    }
  }

  Proposal { given, rollaways: so_far.rollaways, cost }
}

// Where the guest at position `at` could still sleep, after the places that have been `given`.
fn free_spots(
  room: Room,
  at: Size,
  guests: [Guest],
  rooms: [Size],
  given: [Spot?],
) -> List<(Spot, Choice)> {
  guest = guests[at]
  var found = List<(Spot, Choice)>()
  for position, bed in room.beds {
    if bed == :rollaway { continue }
    for part in Part.all {
      if places(bed, part) == 0 or not suits(bed, part, guest.need) { continue }
      spot = Spot { room: rooms[at], bed: position, part }
      if given.count(taken => taken == spot) == places(bed, part) { continue }
      if given.any(taken => taken is some(other) and is_other_way(spot, other)) { continue }
      match given.find(spot) {
        none => found.push(
          (spot, empty_bed_choice(guest, bed, part, has_partner(at, guests, rooms, given)))
        )
        some(other) if guests[other].sleeps_alone => {}
        some(other) => found.push((spot, shared_bed_choice(guest, guests[other])))
      }
    }
  }

  found
}

fn is_other_way(a: Spot, b: Spot) -> Bool {
  a.is_in_bed(b.room, b.bed) and (a.part == :whole) != (b.part == :whole)
}

// Whether an adult who has yet to choose could share a bed with the guest at this position.
fn has_partner(at: Size, guests: [Guest], rooms: [Size], given: [Spot?]) -> Bool {
  for later in at + 1..guests.size {
    if rooms[later] == rooms[at] and given[later] is none and is_sharing_adult(guests[later]) {
      return true
    }
  }

  false
}

fn is_sharing_adult(guest: Guest) -> Bool { guest.is_adult() and not guest.sleeps_alone }

fn empty_bed_choice(guest: Guest, bed: Bed, part: Part, is_couple: Bool) -> Choice {
  match bed {
    :bunk if part == :upper => :top_bunk
    :child_bed | :crib => :small_bed
    :sofa_bed => :sofa_bed
    _ if places(bed, part) == 1 => :single_bed
    :zip_twins if not is_couple => :spare_double
    else => if is_sharing_adult(guest) { :main_bed } else { :spare_double }
  }
}

fn shared_bed_choice(guest: Guest, other: Guest) -> Choice {
  if not other.is_adult() { return :beside_child }
  if guest.is_adult() { :beside_partner } else { :beside_adult }
}

// The finished listing. Its claims are the page's promises, and `publish` is the only way to make
// one.
import ./ages { adult_age, band_for }
import ./arrangement { Arrangement }
import ./capacity { backs, backs_a_baby }
import ./challenges
import ./families
import ./inn { Inn, Offer }
import ./party { Party, Reason, Verdict, keeps_age_rules }
import ./descriptions/questions
import ./rollaways

// `with_baby` is the largest advertised party that can bring a baby as well. `extended` is the
// offer with its rollaways, and `extra_sizes` has the larger parties that those let in.
pub type Entry {
  pub readonly offer: Offer,
  pub readonly arrangements: List<Arrangement>,
  pub readonly with_baby: Arrangement?,
  pub readonly extended: Offer,
  pub readonly extra_sizes: List<Arrangement>,
}
  // There's an arrangement for every party size from one up to what's advertised.
  claim @arrangements.size == @offer.advertised
  claim every i, found in @arrangements { backs(found, @offer.stay, i + 1) }
  claim if @with_baby is some(found) {
    backs_a_baby(found, @offer.stay) and found.guests.size - 1 <= @offer.advertised
  }
  // There's one for every extra size too, and each is a size that may book.
  claim every i, found in @extra_sizes { backs(found, @extended.stay, @offer.advertised + i + 1) }
  claim @offer.advertised + @extra_sizes.size <= @extended.most_in_beds

spec fn Entry.keeps_age_rules(self, house: Inn) -> Bool {
  (every found in @arrangements { keeps_age_rules(found, house) })
    and (every found in @extra_sizes { keeps_age_rules(found, house) })
    and if @with_baby is some(found) { keeps_age_rules(found, house) }
}

pub type Listing { pub readonly house: Inn, pub readonly entries: List<Entry> }
  // Each room type has its entry, with the beds, the limit and the size that the innkeeper gave.
  claim @entries.size >= @house.rooms.size
  claim every i, room in @house.rooms { @entries[i].offer.is_for_room(room, @house) }
  // Each door has its entry too, with both rooms' beds and limits, and there are no other entries.
  claim @entries.size == @house.rooms.size + @house.doors.size
  claim every i, door in @house.doors {
    @entries[@house.rooms.size + i].offer.is_for_door(door, @house)
  }
  // A door between two rooms of one type has two such rooms.
  claim every entry in @entries {
    if entry.offer.rooms is [first, second] and first.id == second.id { first.count > 1 }
  }
  // Each entry has just the rollaways that the innkeeper allows it.
  claim every entry in @entries { rollaways.extends(entry.extended, entry.offer, @house) }
  // No room has space for more rollaways than the house owns.
  claim every room in @house.rooms { room.rollaways <= @house.rollaways }
  // The innkeeper has answered for every number that was questioned.
  claim every room in @house.rooms { questions.is_settled(room) }
  // Each child's age is in exactly one band.
  claim every age in 0..adult_age { @house.bands.count(band => band.from <= age <= band.to) == 1 }
  // Each child who is drawn has their band's need, and has an adult if they're too young to be
  // left.
  claim every entry in @entries { entry.keeps_age_rules(@house) }
  // With every room taken, each guaranteed crib exists, and any one request can still be met.
  claim every room in @house.rooms {
    inn.cribs_spoken_for(@house.rooms)
        + (if room.guarantees_cribs { 0 } else { room.beds.count(bed => bed == :crib) })
      <= @house.cribs
  }

// Returns none while there's a challenge to settle.
pub fn publish(house: Inn) -> Listing? {
  claim if result is some(listing) { listing.house == house }
  claim (result is not none) == challenges.of(house).is_empty()

  if not challenges.of(house).is_empty() { return none }

  // The challenges cover these too. They're tested again here so that the claims about ages and
  // cribs don't rest on them.
  prove every age in 0..adult_age { band_for(house.bands, age) is not none }
  if any age in 0..adult_age { band_for(house.bands, age) is none } { return none }
  if house.cribs_needed() > house.cribs { return none }

  offers = house.offers()
  prove every i, room in house.rooms { offers[i] == house.room_offer(room) }
  prove every door in house.doors { house.has_rooms_for(door) }
  prove house.real_doors() == house.doors
  prove every i, door in house.doors { house.door_offer(door) == offers[house.rooms.size + i] }

  prove every offer in offers { challenges.sleeps_enough(house, offer) }
  var entries = List<Entry>()
  for at, offer in offers {
    invariant entries.size == at
      and every i, entry in entries { entry.offer == offers[i] and entry.keeps_age_rules(house) }

    invariant every entry in entries { rollaways.extends(entry.extended, entry.offer, house) }

    entries.push(try entry_for(house, offer))
  }

  Listing { house, entries }
}

fn entry_for(house: Inn, offer: Offer) -> Entry? {
  claim (result is not none) == challenges.sleeps_enough(house, offer)
  claim if result is some(entry) { entry.offer == offer and entry.keeps_age_rules(house) }
  claim if result is some(entry) { rollaways.extends(entry.extended, offer, house) }

  var arrangements = capacity.by_size(house, offer.stay)
  if arrangements.size < offer.advertised { return none }
  arrangements.truncate(offer.advertised)
  with_baby = capacity.with_baby(house, offer.stay, arrangements)
  extended = rollaways.extend(house, offer)
  extra_sizes = rollaways.extra_sizes(house, extended, arrangements[offer.advertised - 1])

  // Families come last, since the sizes above are found by starting from the most adults.
  Entry {
    offer,
    arrangements: arrangements.map(plan => families.favor(house, extended, plan)),
    with_baby: with_baby.map(plan => families.favor(house, extended, plan)),
    extended,
    extra_sizes: extra_sizes.map(plan => families.favor(house, extended, plan)),
  }
}

pub fn Listing.verdict(self, entry: Entry, party: Party) -> Verdict {
  claim if result is :fits(found) { party.is_booked_by(found, @house, entry.extended) }

  party.book(@house, entry.extended)
}

// The name of each offer that a party fits in, and how they'd sleep there.
pub fn Listing.places_for(self, party: Party) -> List<(Text, Arrangement)> {
  claim every place in result {
    any entry in @entries {
      place.0 == entry.offer.name and party.is_booked_by(place.1, @house, entry.extended)
    }
  }

  claim every entry in @entries {
    if party.book(@house, entry.extended) is :fits(found) { result.has((entry.offer.name, found)) }
  }

  var places = List<(Text, Arrangement)>()
  for entry in @entries {
    if @verdict(entry, party) is :fits(found) { places.push((entry.offer.name, found)) }
  }

  places
}

// The name of each offer that only one of the rules for rollaways keeps a party out of, and which.
pub fn Listing.near_misses(self, party: Party) -> List<(Text, Reason)> {
  in_beds = party.guests(@house).count(guest => guest.need != :crib)
  var found = List<(Text, Reason)>()
  for entry in @entries {
    if entry.offer.rollaways() == 0 or in_beds > entry.extended.most_in_beds { continue }
    if @verdict(entry, party) is :refused(reason) and reason.is_rollaway_rule() {
      found.push((entry.offer.name, reason))
    }
  }

  found
}

// The harm to rule out is a party that books what was advertised, and is turned away at the door.
pub proof fn no_room_is_advertised_over_its_limit(finished: Listing, at: Size) {
  require at < finished.house.rooms.size
  claim finished.house.rooms[at].advertised <= finished.house.rooms[at].limit

  entry = finished.entries[at]
  fullest = entry.arrangements[entry.offer.advertised - 1]
  prove fullest.stay == entry.offer.stay and fullest.spots.size == entry.offer.advertised
}

// Likewise, a pair is never advertised for more than its two rooms may hold.
pub proof fn no_pair_is_advertised_over_its_limits(finished: Listing, at: Size) {
  require at < finished.house.doors.size

  spec entry = finished.entries[finished.house.rooms.size + at]
  claim entry.offer.rooms is [first, second]
    and finished.house.doors[at].advertised <= first.limit + second.limit

  fullest = entry.arrangements[entry.offer.advertised - 1]
  arrangement.no_stay_is_over_its_limits(fullest)
}

// The harm in sharing out cribs is that one is promised twice. So a stay gets those that are kept
// for its rooms, and none that's kept for another room. Any one of its rooms can have all that it
// offers.
pub proof fn no_crib_is_promised_twice(finished: Listing, at: Size) {
  require at < finished.entries.size

  spec house = finished.house
  spec offer = finished.entries[at].offer
  spec kept_for_others = inn.cribs_spoken_for(house.rooms) - inn.cribs_kept_for(offer.rooms)
  claim kept_for_others >= 0 and offer.stay.cribs + kept_for_others == house.cribs
  claim offer.stay.cribs >= inn.cribs_kept_for(offer.rooms)
  claim every room in offer.rooms { offer.stay.cribs >= room.beds.count(bed => bed == :crib) }
}

// The harm in a rollaway is that it's sold as one of the room's beds, or where it can't be had.
pub proof fn no_advertised_size_needs_a_rollaway(finished: Listing, at: Size) {
  require at < finished.entries.size

  spec entry = finished.entries[at]
  claim every found in entry.arrangements { found.rollaways() == 0 }
  claim if entry.with_baby is some(found) { found.rollaways() == 0 }
}

// This holds an entry's arrangements to what the innkeeper entered, and not just to their stay. It
// covers the plans for extra sizes, and each party that's told it fits.
pub proof fn no_rollaway_is_misused(finished: Listing, at: Size, found: Arrangement, guest: Size) {
  require at < finished.entries.size, found.stay == finished.entries[at].extended.stay
  require guest < found.guests.size, found.stay.bed_at(found.spots[guest]) == :rollaway

  spec house = finished.house
  spec spot = found.spots[guest]
  spec room = finished.entries[at].offer.rooms[spot.room]
  claim found.rollaways() <= house.rollaways
  claim found.spots.count(it => it.room == spot.room and found.stay.bed_at(it) == :rollaway)
    <= room.rollaways

  // It has one sleeper, who needs no crib and isn't too old for it.
  claim found.spots.count(it => it.is_in_bed(spot.room, spot.bed)) == 1
  claim found.guests[guest].need != :crib
  claim if house.rollaway_age is some(oldest) {
    found.guests[guest].age is some(age) and age <= oldest
  }

  claim if room.crib_or_rollaway {
    every it in found.spots { it.room != spot.room or found.stay.bed_at(it) != :crib }
  }

  prove finished.entries[at].offer.rollaways() > 0
  arrangement.no_bed_is_oversold(found, spot)
  arrangement.rollaways_are_within_the_space(found, spot.room, room.beds, room.rollaways)
}

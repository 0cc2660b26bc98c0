// What the house's rollaways add to a room or a pair.
import ./ages { Age, Need, ages_needing }
import ./arrangement { Arrangement, Guest, Room, Stay }
import ./beds { Bed, places_suiting }
import ./capacity { backs }
import ./inn { Inn, Offer, max_guests }
import ./party { Party, child_guest, is_true_to, keeps_age_rules }
import ./search { arrange }

// The offer as a party that asks for rollaways may book it. Its stay has them, and they let a
// larger party in, unless it's advertised for fewer than it really sleeps.
pub fn extend(house: Inn, offer: Offer) -> Offer {
  claim extends(result, offer, house)

  if offer.rollaways() == 0 { return offer }
  most_in_beds = if offer.advertised < capacity.really_sleeps(house, offer) {
    offer.most_in_beds
  } else {
    min(offer.advertised + offer.rollaways(), 2 * max_guests)
  }

  Offer { ..offer, stay: house.stay_with_rollaways(offer), most_in_beds }
}

pub spec fn extends(extended: Offer, offer: Offer, house: Inn) -> Bool {
  extended == Offer { ..offer, stay: extended.stay, most_in_beds: extended.most_in_beds }
    and offer.lends_truly(extended.stay, house)
    and if offer.rollaways() == 0 or offer.advertised < capacity.by_size(house, offer.stay).size {
      extended.most_in_beds == offer.most_in_beds
    } else {
      extended.most_in_beds == min(offer.advertised + offer.rollaways(), 24)
    }
}

// An extended offer as it is for a party that asks for at `most` this many.
pub fn at_most(take offer: Offer, most: Size) -> Offer {
  // Nothing changes but the stock, which is never raised.
  claim result
    == Offer { ..old offer, stay: Stay { ..old offer.stay, rollaways: result.stay.rollaways } }
  claim result.stay.rollaways == min(old offer.stay.rollaways, most)

  // The harm is that guests ask for the rollaways that they were promised, and need more.
  claim every found: Arrangement {
    if found.stay == result.stay { found.rollaways() <= most }
  }

  offer.stay.rollaways = min(offer.stay.rollaways, most)
  offer
}

// The ages of the children who may have a rollaway, from the youngest.
pub fn child_ages(house: Inn) -> List<Age> {
  [Need.low_bed, :any_bed, :full_bed]
    .flat_map(need => ages_needing(house.bands, need))
    .filter(age => age <= (house.rollaway_age else age))
    .sorted()
}

// An arrangement for each larger party that can book an extended offer, as one guest after another
// joins those of `fullest`. They're adults, unless rollaways are kept for children.
pub fn extra_sizes(house: Inn, offer: Offer, fullest: Arrangement) -> List<Arrangement> {
  proved require backs(fullest, fullest.stay, fullest.guests.size), keeps_age_rules(fullest, house)
  claim result.is_empty() or fullest.guests.size + result.size <= offer.most_in_beds
  claim every i, found in result { backs(found, offer.stay, fullest.guests.size + i + 1) }
  claim every found in result { keeps_age_rules(found, house) }

  newcomer = sleeper(house) else return []
  var found = List<Arrangement>(), guests = copy fullest.guests
  while guests.size < offer.most_in_beds {
    invariant every guest in guests { guest.need != :crib and is_true_to(guest, house) }
    invariant any guest in guests { guest.age is none }

    guests.insert(if newcomer.is_adult() { 0 } else { guests.size }, newcomer)
    found.push(arrange(offer.stay, guests) else break)
  }

  found
}

// Of those who may have a rollaway, the one who least needs an adult beside them.
fn sleeper(house: Inn) -> Guest? {
  claim if result is some(guest) { guest.need != :crib and is_true_to(guest, house) }

  if house.rollaway_age is none { return Guest {} }
  child_guest(house, try child_ages(house).last())
}

// The most rollaways that one party can fill in an extended offer.
pub fn usable(house: Inn, offer: Offer) -> Int {
  for count in reverse 1..=offer.rollaways() {
    if can_fill(house, offer, count) { return count }
  }

  0
}

// Whether a party with an adult can book an extended offer, and fill all these at once. The search
// uses as few rollaways as it can, so it's left no other bed but one for each adult who's needed to
// mind the children.
pub fn can_fill(house: Inn, offer: Offer, rollaways: Size, cribs: Size = 0) -> Bool {
  if rollaways > offer.rollaways() or cribs > offer.cribs() { return false }

  var party = Party { adults: 0 }
  guest = sleeper(house) else return rollaways == 0
  if guest.age is some(age) {
    party.children = List.filled(rollaways, age)
  } else {
    party.adults = rollaways
  }

  for _ in 0..cribs {
    party.children.push(ages_needing(house.bands, :crib).last() else return false)
  }

  choices: List<List<Int>> = [[], [0], [1], [0, 1]]
  choices.any(minded => {
    whole = Party { adults: party.adults + minded.size, children: copy party.children }
    whole.adults > 0 and whole.book(house, stripped(copy offer, minded)) is :fits(_)
  })
}

// Leaves only cribs and rollaways, and one place for an adult in each `minded` room that has one.
fn stripped(take offer: Offer, minded: [Int]) -> Offer {
  for at, edit room in offer.stay.rooms {
    has_place = minded.has(at) and places_suiting(offer.rooms[at].beds, :full_bed) > 0
    room.beds.retain(bed => bed is :crib | :rollaway)
    if has_place { room.beds.push(:single) }
  }

  offer
}

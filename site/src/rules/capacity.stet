// How many people a stay really sleeps.
import ./ages { Need, ages_needing }
import ./arrangement { Arrangement, Guest, Stay }
import ./beds { places_suiting }
import ./inn { Inn, Offer }
import ./party { Party, child_guest, is_true_to, keeps_age_rules }
import ./search { arrange }

// What the page calls "Really sleeps", which counts no crib and no rollaway. Spec functions use
// `by_size` itself, so that they don't share a slip here.
pub fn really_sleeps(house: Inn, offer: Offer) -> Size { by_size(house, offer.stay).size }

// An arrangement for one guest, for two, and so on for as long as they fit. Each has as many adults
// as it can, and no babies, since a crib isn't a bed.
pub fn by_size(house: Inn, stay: Stay) -> List<Arrangement> {
  claim every i, found in result { backs(found, stay, i + 1) }
  claim every found in result { keeps_age_rules(found, house) }

  children = easiest_children(house, stay)
  var found = List<Arrangement>(), adults = 0
  while party_of(found.size + 1, adults + 1, children, stay) is some(next) {
    adults = next.guests.count(guest => guest.is_adult())
    found.push(next)
  }

  found
}

// Whether an arrangement shows that this stay sleeps this many people in beds, one of them an
// adult.
pub spec fn backs(found: Arrangement, stay: Stay, size: Int) -> Bool {
  found.stay == stay
    and found.guests.size == size
    and (every guest in found.guests { guest.need != :crib })
    and any guest in found.guests { guest.age is none }
}

// The largest party that can bring a baby, of the sizes that `without` has from `by_size`. It may
// have fewer adults, since the baby can use up the limit of the room that has their beds.
pub fn with_baby(house: Inn, stay: Stay, without: [Arrangement]) -> Arrangement? {
  claim if result is some(found) {
    backs_a_baby(found, stay)
      and found.guests.size - 1 <= without.size
      and keeps_age_rules(found, house)
  }

  baby = try child_guest(house, try ages_needing(house.bands, :crib).last())
  if arrange(stay, [Guest {}, baby]) is none { return none }

  children = easiest_children(house, stay)
  for size in reverse 1..=without.size {
    adults = without[size - 1].guests.count(guest => guest.is_adult())
    if party_of(size, adults, children, stay, babies: [baby]) is some(found) { return found }
  }

  none
}

// Whether the last guest, and nobody else, is in a crib, and there's an adult among the others.
pub spec fn backs_a_baby(found: Arrangement, stay: Stay) -> Bool {
  found.stay == stay
    and (every i, guest in found.guests { (guest.need == :crib) == (i == found.guests.size - 1) })
    and any guest in found.guests { guest.age is none }
}

// The most cribs that one party can fill, which the limit or the stock may hold below the number
// that there's space for. It may take an adult in each room.
pub fn usable_cribs(house: Inn, offer: Offer) -> Int {
  claim 0 <= result <= offer.cribs()

  age = ages_needing(house.bands, :crib).last() else return 0
  for count in reverse 1..=offer.cribs() {
    for adults in 1..=offer.rooms.size {
      family = Party { adults, children: List.filled(count, age) }
      if family.book(house, offer) is :fits(_) { return count }
    }
  }

  0
}

// The most cribs that one party can fill in the rooms that guarantee them.
pub fn usable_guaranteed_cribs(house: Inn, offer: Offer) -> Int {
  // The harm is a guarantee of a crib that isn't kept for these rooms.
  claim result <= inn.cribs_kept_for(offer.rooms)

  usable_cribs(house, house.without_requested_cribs(offer))
}

// Arranges `size` guests, with as many adults as fit up to `most_adults`, and then the babies.
fn party_of(
  size: Size,
  most_adults: Int,
  children: [Guest],
  stay: Stay,
  babies: [Guest] = [],
) -> Arrangement? {
  require size > 0
  claim if result is some(found) {
    found.stay == stay
      and found.guests.size == size + babies.size
      and found.guests[0].age is none
      and every i, guest in found.guests {
        if i < size { guest.age is none or children.has(guest) } else { guest == babies[i - size] }
      }
  }

  for adults in reverse 1..=min(most_adults, size) {
    for mix in mixes(children, size - adults) {
      if arrange(stay, List.filled(adults, Guest {}) + mix + babies) is some(found) { return found }
    }
  }

  none
}

// Each way to make up this many from one kind of child, or from two.
fn mixes(children: [Guest], count: Size) -> List<List<Guest>> {
  claim every mix in result {
    mix.size == count and every child in mix { children.has(child) }
  }

  if count == 0 { return [[]] }
  match children {
    [only] => [List.filled(count, only)]
    [first, second] => List.filled_by(
      count + 1,
      seconds => List.filled(count - seconds, first) + List.filled(seconds, second),
    )
    else => []
  }
}

// The oldest children who can use the beds that adults can't. One who may have any bed can take the
// other's place, unless that's in a room with no bed for an adult, which only the other is old
// enough for.
fn easiest_children(house: Inn, stay: Stay) -> List<Guest> {
  claim every child in result { child.need != :crib and is_true_to(child, house) }

  var found = [Need.any_bed, :low_bed].filter_map(
    need => child_guest(house, try ages_needing(house.bands, need).last())
  )

  needs_both = found is [climber, other]
    and climber.needs_adult
    and not other.needs_adult
    and stay.rooms.any(room => places_suiting(room.beds, :full_bed) == 0)
  if not needs_both { found.truncate(1) }
  found
}

// How many people a stay really sleeps.
import ./ages { Need, ages_needing }
import ./arrangement { Arrangement, Guest, Stay }
import ./inn { Inn }
import ./party { child_guest, keeps_age_rules }
import ./search { arrange }

// An arrangement for one guest, for two, and so on for as long as they fit, so its size is how
// many the stay sleeps. Each has as many adults as it can, and no babies, since a crib isn't a bed.
pub fn by_size(house: Inn, stay: Stay) -> List<Arrangement> {
  claim every i, found in result { backs(found, stay, i + 1) }
  claim every found in result { keeps_age_rules(found, house) }

  children = easiest_children(house)
  var found = List<Arrangement>(), adults = 0
  while party_of(found.size + 1, adults + 1, children, stay) is some(next) {
    adults = next.guests.count(guest => guest.is_adult())
    found.push(next)
  }

  found
}

// Whether an arrangement shows that this stay sleeps this many people in beds, one of them an
// adult.
pub spec fn backs(found: Arrangement, stay: Stay, size: Int) -> Bool {
  found.stay == stay
    and found.guests.size == size
    and (every guest in found.guests { guest.need != :crib })
    and any guest in found.guests { guest.age is none }
}

fn party_of(size: Int, most_adults: Int, children: [Guest], stay: Stay) -> Arrangement? {
  require size > 0, children.all(child => child.need != :crib)
  claim if result is some(found) { backs(found, stay, size) }
  claim if result is some(found) {
    every guest in found.guests { guest.age is none or children.has(guest) }
  }

  if most_adults >= size and arrange(stay, List.filled(size, Guest {})) is some(found) {
    return found
  }

  for adults in reverse 1..=min(most_adults, size - 1) {
    for child in children {
      guests = List.filled(adults, Guest {}) + List.filled(size - adults, child)
      if arrange(stay, guests) is some(found) { return found }
    }
  }

  none
}

// The oldest children who can use the beds that adults can't.
fn easiest_children(house: Inn) -> List<Guest> {
  [Need.any_bed, :low_bed].filter_map(
    need => child_guest(house, try ages_needing(house.bands, need).last())
  )
}

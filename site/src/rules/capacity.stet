// How many people a stay really sleeps.
import ./ages { Need, ages_needing }
import ./arrangement { Arrangement, Guest, Stay }
import ./inn { Inn }
import ./party { child_guest, keeps_age_rules }
import ./search { arrange }

// An arrangement for one guest, for two, and so on for as long as they fit, so its size is how
// many the stay sleeps. Each has as many adults as it can, and no babies, since a crib isn't a bed.
pub fn by_size(house: Inn, stay: Stay) -> List<Arrangement> {
  claim every i, found in result { backs(found, stay, i + 1) }
  claim every found in result { keeps_age_rules(found, house) }

  children = easiest_children(house)
  var found = List<Arrangement>(), adults = 0
  while party_of(found.size + 1, adults + 1, children, stay) is some(next) {
    adults = next.guests.count(guest => guest.is_adult())
    found.push(next)
  }

  found
}

// Whether an arrangement shows that this stay sleeps this many people in beds, one of them an
// adult.
pub spec fn backs(found: Arrangement, stay: Stay, size: Int) -> Bool {
  found.stay == stay
    and found.guests.size == size
    and (every guest in found.guests { guest.need != :crib })
    and any guest in found.guests { guest.age is none }
}

fn party_of(size: Int, most_adults: Int, children: [Guest], stay: Stay) -> Arrangement? {
  require size > 0, children.all(child => child.need != :crib)
  claim if result is some(found) { backs(found, stay, size) }
  claim if result is some(found) {
    every guest in found.guests { guest.age is none or children.has(guest) }
  }

  if most_adults >= size and arrange(stay, List.filled(size, Guest {})) is some(found) {
    return found
  }

  for adults in reverse 1..=min(most_adults, size - 1) {
    for mix in mixes(children, size - adults) {
      if arrange(stay, List.filled(adults, Guest {}) + mix) is some(found) { return found }
    }
  }

  none
}

// Each way to make up this many from one kind of child, or from two.
fn mixes(children: [Guest], count: Size) -> List<List<Guest>> {
  claim every mix in result {
    mix.size == count and every child in mix { children.has(child) }
  }

  match children {
    [only] => [List.filled(count, only)]
    [first, second] => List.filled_by(
      count + 1,
      seconds => List.filled(count - seconds, first) + List.filled(seconds, second),
    )
    else => []
  }
}

// The oldest children who can use the beds that adults can't. One who may have any bed can take the
// other's place, unless only the other is old enough to sleep next door.
fn easiest_children(house: Inn) -> List<Guest> {
  var found = [Need.any_bed, :low_bed].filter_map(
    need => child_guest(house, try ages_needing(house.bands, need).last())
  )

  if found is [climber, other] and (other.needs_adult or not climber.needs_adult) {
    found.truncate(1)
  }

  found
}

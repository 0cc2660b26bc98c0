// The family that the listing's plans show in place of a party of adults.
import ./ages { Age }
import ./arrangement { Arrangement }
import ./inn { Inn, Offer }
import ./party { Party }

const parents = 2
const child_ages: List<Age> = [8, 10, 6, 12]

// The plan with a family in it, who sleep where they would if they booked the `extended` offer.
// It's left as it is unless they can use just as many rollaways and cribs, so that it shows no
// less.
pub fn favor(house: Inn, extended: Offer, plan: Arrangement) -> Arrangement {
  family = family_for(plan) else return plan
  :fits(found) = family.book(house, extended) else return plan
  if found.rollaways() != plan.rollaways() or in_cribs(found) != in_cribs(plan) { return plan }

  // The stay of a plan for an advertised size has no rollaways.
  arrangement.check(plan.stay, found.guests, found.spots) else plan
}

// As many as the plan has in beds, and then its babies.
fn family_for(plan: Arrangement) -> Party? {
  babies = plan.guests.filter(guest => guest.need == :crib).filter_map(guest => guest.age)
  children = plan.guests.size - babies.size - parents
  if not 1 <= children <= child_ages.size { return none }
  Party { adults: parents, children: child_ages[..children] + babies }
}

fn in_cribs(plan: Arrangement) -> List<Bool> { plan.guests.map(guest => guest.need == :crib) }

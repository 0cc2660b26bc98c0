// The family that the listing's plans show in place of a party of adults.
import ./ages { Age }
import ./arrangement { Arrangement }
import ./inn { Inn, Offer }
import ./party { Party, keeps_age_rules }

const parents = 2
const child_ages: List<Age> = [8, 10, 6, 12]

// The plan with a family in it, who sleep where they would if they booked the `extended` offer. It
// stays as it is if they don't fit, or if they'd need another number of rollaways or cribs.
pub fn favor(house: Inn, extended: Offer, plan: Arrangement) -> Arrangement {
  // Whoever is drawn, it's a plan for as many people, in the same rooms.
  claim result.stay == plan.stay and result.guests.size == plan.guests.size
  claim result.rollaways() == plan.rollaways()
  claim every i, guest in plan.guests { (result.guests[i].need == :crib) == (guest.need == :crib) }

  // Nobody new is drawn but a party with an adult, in the places that it's told when it books.
  claim result == plan
    or result.guests[0].age is none
      and keeps_age_rules(result, house)
      and family_for(plan) is some(party)
      and party.book(house, extended) is :fits(told)
      and result.guests == told.guests
      and result.spots == told.spots

  family = family_for(plan) else return plan
  :fits(found) = family.book(house, extended) else return plan

  // A plan for an advertised size has a stay with no rollaways, and keeps it.
  drawn = arrangement.check(plan.stay, found.guests, found.spots) else return plan
  if drawn.rollaways() == plan.rollaways() and in_cribs(drawn) == in_cribs(plan) {
    drawn
  } else {
    plan
  }
}

// As many as the plan has in beds, and then its babies.
fn family_for(plan: Arrangement) -> Party? {
  babies = plan.guests.filter(guest => guest.need == :crib).filter_map(guest => guest.age)
  children = plan.guests.size - babies.size - parents
  if not 1 <= children <= child_ages.size { return none }
  Party { adults: parents, children: child_ages[..children] + babies }
}

fn in_cribs(plan: Arrangement) -> List<Bool> { plan.guests.map(guest => guest.need == :crib) }

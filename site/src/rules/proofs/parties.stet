// Shows that `parties` leaves out no way to keep a promise. It takes an arrangement for any party
// that the groups could mean, and turns it into one for a party that's tried.
part of groups

// The numbers of adults that `unnamed_adults` has to allow for.
spec fn is_tried(adults: Int, groups: [Group], offer: Offer) -> Bool {
  (named, anyone) = (number_of(groups, :adult), number_of(groups, :anyone))
  if named + anyone == 0 { return 0 <= adults <= 1 }
  max(named, 1) <= adults <= named + anyone
    and (adults == named or adults == named + anyone or adults <= offer.stay.rooms.size)
}

spec fn has_every_party(
  tried: [Party],
  groups: [Group],
  adults: Int,
  house: Inn,
  stay: Stay,
) -> Bool {
  opaque
  every years: List<Age> {
    if are_easiest(kinds_of(groups, plain_children(groups, adults)), years, house, stay) {
      any party in tried {
        party.adults == adults and is_permutation(party.children, years)
      }
    }
  }
}

spec fn has_all_that_are_tried(tried: [Party], groups: [Group], house: Inn, offer: Offer) -> Bool {
  (every party in tried { party.sharing == :anyone }) and every adults: Size {
    if is_tried(adults, groups, offer) { has_every_party(tried, groups, adults, house, offer.stay) }
  }
}

proof fn nothing_is_left_out(tried: [Party], groups: [Group], house: Inn, offer: Offer) {
  require has_all_that_are_tried(tried, groups, house, offer)
  claim every wanted: Party {
    every found: Arrangement {
      if could_mean(groups, wanted, house) and wanted.is_booked_by(found, house, offer) {
        any party in tried { party.could_book(house, offer) }
      }
    }
  } by {
    some_number_of_adults_is_tried(tried, groups, wanted, house, offer, found)
  }
}

// A party that has more adults than are tried has two in one room, so one of them can be a child.
proof fn some_number_of_adults_is_tried(
  tried: [Party],
  groups: [Group],
  wanted: Party,
  house: Inn,
  offer: Offer,
  found: Arrangement,
) {
  decreases wanted.adults
  require could_mean(groups, wanted, house), wanted.is_booked_by(found, house, offer)
  require has_all_that_are_tried(tried, groups, house, offer)
  claim any party in tried { party.could_book(house, offer) }

  if is_tried(wanted.adults, groups, offer) {
    some_ages_are_tried(tried, groups, wanted, house, offer, found)
    return
  }

  children = plain_children(groups, wanted.adults)
  prove wanted.adults > offer.stay.rooms.size and children > 0
  fewer = Party { adults: wanted.adults - 1, children: [wanted.children[0]] + wanted.children }
  some_number_of_adults_is_tried(
    tried,
    groups,
    fewer,
    house,
    offer,
    with_one_adult_fewer(found, wanted, house, offer),
  )
}

spec fn guest_aged(age: Age, house: Inn) -> Guest {
  Guest { age, need: need_at(age, house), needs_adult: age < house.next_door_age }
}

spec fn with_one_adult_fewer(
  found: Arrangement,
  party: Party,
  house: Inn,
  offer: Offer,
) -> Arrangement {
  opaque

  require party.is_booked_by(found, house, offer),
    party.sharing == :anyone,
    party.adults > offer.stay.rooms.size
  require party.children.size > 0, is_age_of(:child, party.children[0], house)
  claim Party {
    adults: party.adults - 1,
    children: [party.children[0]] + party.children,
  }.is_booked_by(result, house, offer)

  (spots, last) = (found.spots, party.adults - 1)
  prove every spot in spots { spot.room < offer.stay.rooms.size }
  (stays, goes) = if spots[0].room == spots[1].room {
    (0, 1)
  } else if spots[0].room == spots[2].room {
    (0, 2)
  } else {
    (1, 2)
  }

  prove spots[stays].room == spots[goes].room and stays < goes <= last
  moved = found.swapped(goes, last)
  prove found.guests[goes] == found.guests[last]
  prove moved.guests == found.guests and moved.spots[stays].room == moved.spots[last].room
  moved.with_child_for(last, stays, guest_aged(party.children[0], house))
}

// Each child takes an age that's no harder to place, and then they're put in the order that's
// tried.
proof fn some_ages_are_tried(
  tried: [Party],
  groups: [Group],
  wanted: Party,
  house: Inn,
  offer: Offer,
  found: Arrangement,
) {
  require could_mean(groups, wanted, house),
    wanted.is_booked_by(found, house, offer),
    is_tried(wanted.adults, groups, offer)
  require has_all_that_are_tried(tried, groups, house, offer)
  claim any party in tried { party.could_book(house, offer) }

  kinds = kinds_of(groups, plain_children(groups, wanted.adults))
  easier = Party {
    adults: wanted.adults,
    children: eased(wanted.children, kinds, house, offer.stay),
  }

  other = with_easier_ages(found, wanted, easier, house, offer)

  if tried.first_where(
    party => party.adults == wanted.adults and is_permutation(party.children, easier.children)
  ) is some(party) {
    prove party.is_booked_by(
      with_children_reordered(other, easier, party, house, offer),
      house,
      offer,
    )
  }
}

spec fn eased(years: [Age], kinds: [Kind], house: Inn, stay: Stay) -> [Age] {
  opaque

  require are_ages_of(kinds, years, house)
  claim are_easiest(kinds, result, house, stay)
  claim every i, age in result {
    can_replace(age, years[i], house, stay) and has_one_band(house, age)
  }

  range_list(0, years.size).map(
    i => easiest_ages(house, stay, kinds[i])
        .first_where(age => can_replace(age, years[i], house, stay))
      else years[i]
  )
}

spec fn guests_of(party: Party, house: Inn) -> [Guest] {
  require party.sharing == :anyone, every age in party.children { has_one_band(house, age) }
  claim party.is_made_of(result, house)

  range_list(0, party.adults).map(_ => Guest {}) + party.children.map(age => guest_aged(age, house))
}

spec fn with_easier_ages(
  found: Arrangement,
  party: Party,
  easier: Party,
  house: Inn,
  offer: Offer,
) -> Arrangement {
  opaque

  require party.is_booked_by(found, house, offer), easier.sharing == :anyone
  require easier.adults == party.adults, easier.children.size == party.children.size
  require every i, age in easier.children {
    can_replace(age, party.children[i], house, offer.stay) and has_one_band(house, age)
  }

  claim easier.is_booked_by(result, house, offer)

  guests = guests_of(easier, house)
  prove every i, guest in guests {
    can_stand_in(guest.need, found.guests[i].need) and not guest.sleeps_alone
  }

  prove every i, guest in guests {
    (guest.age is none) == (found.guests[i].age is none)
      and (found.guests[i].needs_adult or not guest.needs_adult)
  }

  found.given_to(guests)
}

spec fn with_children_reordered(
  found: Arrangement,
  party: Party,
  other: Party,
  house: Inn,
  offer: Offer,
) -> Arrangement {
  opaque

  require party.is_booked_by(found, house, offer),
    party.sharing == :anyone,
    other.sharing == :anyone
  require other.adults == party.adults, is_permutation(other.children, party.children)
  claim other.is_booked_by(result, house, offer)

  prove every i, age in party.children {
    is_true_to(found.guests[party.adults + i], house) and has_one_band(house, age)
  }

  prove every age in other.children { party.children.has(age) }
  prove found.guests == guests_of(party, house)
  proof permutation_map(other.children, party.children, age => guest_aged(age, house))
  prove is_permutation(guests_of(other, house), found.guests)

  found.reordered(guests_of(other, house), 0)
}

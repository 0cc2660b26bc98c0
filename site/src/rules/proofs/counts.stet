// Shows that an arrangement passes each of the counts in `might_fit`.
part of groups

// How many of these guests can use only places that suit a need.
spec fn bound_to(guests: [Guest], need: Need) -> Int {
  guests.count(guest => can_stand_in(need, guest.need))
}

spec fn has_places_for(room: Room, guests: [Guest]) -> Bool {
  guests.size <= room.limit
    and bound_to(guests, :crib) <= places_suiting(room.beds, :crib)
    and bound_to(guests, :full_bed) <= places_suiting(room.beds, :full_bed)
    and bound_to(guests, :low_bed) <= places_suiting(room.beds, :low_bed)
    and bound_to(guests, :any_bed) <= beds_for(room.beds)
}

proof fn each_room_has_places(found: Arrangement, room: Size) {
  require room < found.stay.rooms.size
  claim has_places_for(found.stay.rooms[room], guests_in(found.guests, found.spots, room))

  arrangement.room_is_within_its_limit(found, room)

  // Each need is counted against the places that suit it.
  arrangement.room_is_within_its_places(found, room, :crib)
  arrangement.room_is_within_its_places(found, room, :full_bed)
  arrangement.room_is_within_its_places(found, room, :low_bed)
  arrangement.room_is_within_its_places(found, room, :any_bed)
  prove places_suiting(found.stay.rooms[room].beds, :any_bed)
    == beds_for(found.stay.rooms[room].beds)
}

spec fn are_needs_of(needs: [Need], guests: [Guest]) -> Bool {
  needs.size == guests.size
    and needs.size == bound_to(guests, :crib) + bound_to(guests, :any_bed)
    and needs.count(need => need == :crib) == bound_to(guests, :crib)
    and needs.count(need => need == :full_bed) == bound_to(guests, :full_bed)
    and needs.count(need => need is :full_bed | :low_bed) == bound_to(guests, :low_bed)
}

proof fn needs_are_the_guests(party: Party, house: Inn, guests: [Guest]) {
  require party.is_made_of(guests, house)
  claim are_needs_of(needs_of(party, house), guests)

  prove needs_of(party, house) == guests.map(guest => guest.need)
}

spec fn is_within_offer(guests: [Guest], offer: Offer) -> Bool {
  bound_to(guests, :crib) <= offer.stay.cribs and bound_to(guests, :any_bed) <= offer.most_in_beds
}

proof fn one_room_adds_up(needs: [Need], guests: [Guest], offer: Offer, room: Room) {
  require are_needs_of(needs, guests), is_within_offer(guests, offer), has_places_for(room, guests)
  claim adds_up(needs, offer, [room])
}

proof fn whole_stay_adds_up(party: Party, house: Inn, offer: Offer, found: Arrangement) {
  require party.is_booked_by(found, house, offer)
  claim adds_up(needs_of(party, house), offer, offer.stay.rooms)

  (guests, spots, rooms) = (found.guests, found.spots, found.stay.rooms)
  needs_are_the_guests(party, house, guests)
  prove is_within_offer(guests, offer)
  prove every spot in spots { spot.room < rooms.size }
  each_room_has_places(found, 0)
  if rooms.size == 1 {
    arrangement.picked_are_in_room(guests, spots, 0, _ => true)
    prove guests_in(guests, spots, 0) == guests
    one_room_adds_up(needs_of(party, house), guests, offer, rooms[0])
    prove rooms == [rooms[0]]
    return
  }

  each_room_has_places(found, 1)
  (first, second) = (guests_in(guests, spots, 0), guests_in(guests, spots, 1))
  prove every need: Need {
    bound_to(guests, need) == bound_to(first, need) + bound_to(second, need)
  } by {
    arrangement.everyone_is_in_a_room(guests, spots, guest => can_stand_in(need, guest.need))
  }

  prove rooms == [rooms[0], rooms[1]]
  two_rooms_add_up(needs_of(party, house), guests, offer, rooms[0], first, rooms[1], second)
}

proof fn two_rooms_add_up(
  needs: [Need],
  guests: [Guest],
  offer: Offer,
  front: Room,
  first: [Guest],
  back: Room,
  second: [Guest],
) {
  require are_needs_of(needs, guests), is_within_offer(guests, offer)
  require has_places_for(front, first), has_places_for(back, second)
  require every need: Need {
    bound_to(guests, need) == bound_to(first, need) + bound_to(second, need)
  }

  require needs.size <= Size.max_items()
  claim adds_up(needs, offer, [front, back])

  prove first.size == bound_to(first, :crib) + bound_to(first, :any_bed)
  prove second.size == bound_to(second, :crib) + bound_to(second, :any_bed)
}

spec fn stays_with_the_adult(guest: Guest) -> Bool { guest.age is none or guest.needs_adult }

proof fn lone_adult_adds_up(party: Party, house: Inn, offer: Offer, found: Arrangement) {
  require party.is_booked_by(found, house, offer), party.adults <= 1

  spec together = Party {
    ..party,
    children: party.children.filter(age => age < house.next_door_age),
  }

  spec room = if party.adults == 1 { found.spots[0].room } else { 0 }
  claim adds_up(needs_of(together, house), offer, [offer.stay.rooms[room]])

  (guests, spots) = (found.guests, found.spots)
  prove every i, guest in guests {
    if guest.age is none { i == 0 and party.adults == 1 }
  }

  prove every i, guest in guests {
    if stays_with_the_adult(guest) { spots[i].room == room }
  }

  arrangement.picked_are_in_room(guests, spots, room, stays_with_the_adult)
  each_room_has_places(found, room)

  young = guests.filter(stays_with_the_adult)
  young_children_are_a_party(party, house, guests)
  needs_are_the_guests(together, house, young)
  prove is_within_offer(guests, offer)
  prove every need: Need { bound_to(young, need) <= bound_to(guests, need) }
  prove every need: Need {
    bound_to(young, need) <= bound_to(guests_in(guests, spots, room), need)
  }

  one_room_adds_up(needs_of(together, house), young, offer, offer.stay.rooms[room])
}

proof fn young_children_are_a_party(party: Party, house: Inn, guests: [Guest]) {
  require party.is_made_of(guests, house)
  claim Party {
    ..party,
    children: party.children.filter(age => age < house.next_door_age),
  }.is_made_of(guests.filter(stays_with_the_adult), house)

  last = party.children.size - 1
  if last >= 0 {
    young_children_are_a_party(
      Party { ..party, children: party.children[..last] },
      house,
      guests[..guests.size - 1],
    )
  }
}

proof fn a_crowd_is_not_honest(groups: [Group], house: Inn, offer: Offer) {
  require size(groups) > offer.stay.limit()
  claim not is_honest(groups, house, offer)

  prove size(groups)
    == number_of(groups, :anyone)
      + number_of(groups, :adult)
      + number_of(groups, :teen)
      + number_of(groups, :child)
      + number_of(groups, :toddler)
      + number_of(groups, :baby)

  prove every found: Arrangement {
    if found.stay == offer.stay { found.guests.size <= offer.stay.limit() }
  } by {
    arrangement.no_stay_is_over_its_limits(found)
  }
}

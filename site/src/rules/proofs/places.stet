// Shows that a room holds no more guests of a kind than it has places that suit them.
part of arrangement

// Those who sleep in one room, in their order.
pub spec fn guests_in(guests: [Guest], spots: [Spot], room: Int) -> [Guest] {
  if guests.size == 0 or spots.size == 0 { return [] }
  earlier = guests_in(guests[..guests.size - 1], spots[..spots.size - 1], room)
  if spots[spots.size - 1].room == room { earlier + [guests[guests.size - 1]] } else { earlier }
}

pub proof fn room_is_within_its_limit(found: Arrangement, room: Size) {
  require room < found.stay.rooms.size
  claim guests_in(found.guests, found.spots, room).size <= found.stay.rooms[room].limit

  one_guest_for_each_spot(found.guests, found.spots, room)
}

proof fn one_guest_for_each_spot(guests: [Guest], spots: [Spot], room: Int) {
  require guests.size == spots.size
  claim guests_in(guests, spots, room).size == spots.count(spot => spot.room == room)

  if guests.size > 0 {
    one_guest_for_each_spot(guests[..guests.size - 1], spots[..spots.size - 1], room)
  }
}

pub proof fn room_is_within_its_places(found: Arrangement, room: Size, need: Need) {
  require room < found.stay.rooms.size
  claim guests_in(found.guests, found.spots, room).count(guest => can_stand_in(need, guest.need))
    <= places_suiting(found.stay.rooms[room].beds, need)

  furniture = found.stay.rooms[room].beds

  guests_are_in_suited_spots(found.guests, found.spots, room, furniture, need)
  suited_spots_are_few(found, room, furniture.size, need)
}

spec fn is_suited(spot: Spot, room: Int, furniture: [Bed], need: Need) -> Bool {
  spot.room == room and spot.bed < furniture.size and suits(furniture[spot.bed], spot.part, need)
}

proof fn guests_are_in_suited_spots(
  guests: [Guest],
  spots: [Spot],
  room: Int,
  furniture: [Bed],
  need: Need,
) {
  require guests.size == spots.size
  require every i, spot in spots {
    if spot.room == room and can_stand_in(need, guests[i].need) {
      is_suited(spot, room, furniture, need)
    }
  }

  claim guests_in(guests, spots, room).count(guest => can_stand_in(need, guest.need))
    <= spots.count(spot => is_suited(spot, room, furniture, need))

  last = guests.size - 1
  if last >= 0 {
    guests_are_in_suited_spots(guests[..last], spots[..last], room, furniture, need)
  }
}

// This goes through the room's first `count` beds, one at a time.
proof fn suited_spots_are_few(found: Arrangement, room: Size, count: Size, need: Need) {
  require room < found.stay.rooms.size, count <= found.stay.rooms[room].beds.size

  spec furniture = found.stay.rooms[room].beds[..count]
  claim found.spots.count(spot => is_suited(spot, room, furniture, need))
    <= places_suiting(furniture, need)

  if count == 0 { return }
  suited_spots_are_few(found, room, count - 1, need)
  bed_is_within_its_places(
    found,
    Spot { room, bed: count - 1, part: :whole },
    furniture[count - 1],
    need,
  )
}

// How many are in the parts of one bed that suit a need.
spec fn suited_in(spots: [Spot], spot: Spot, bed: Bed, need: Need) -> Int {
  (if suits(bed, :whole, need) { sleepers(spots, spot, :whole) } else { 0 })
    + (if suits(bed, :left, need) { sleepers(spots, spot, :left) } else { 0 })
    + (if suits(bed, :right, need) { sleepers(spots, spot, :right) } else { 0 })
    + (if suits(bed, :lower, need) { sleepers(spots, spot, :lower) } else { 0 })
    + (if suits(bed, :upper, need) { sleepers(spots, spot, :upper) } else { 0 })
}

proof fn bed_is_within_its_places(found: Arrangement, spot: Spot, bed: Bed, need: Need) {
  require found.stay.bed_at(spot) == bed
  claim suited_in(found.spots, spot, bed, need) <= places_suiting([bed], need)

  spots = found.spots
  prove every part: Part { sleepers(spots, spot, part) <= places(bed, part) }

  // Twins are counted once, since they aren't both joined and apart.
  prove sleepers(spots, spot, :whole) == 0
    or sleepers(spots, spot, :left) == 0 and sleepers(spots, spot, :right) == 0
}

pub proof fn everyone_is_in_a_room(guests: [Guest], spots: [Spot], test: fn(Guest) -> Bool) {
  require guests.size == spots.size, every spot in spots { spot.room <= 1 }
  claim guests.count(test)
    == guests_in(guests, spots, 0).count(test) + guests_in(guests, spots, 1).count(test)

  last = guests.size - 1
  if last >= 0 { everyone_is_in_a_room(guests[..last], spots[..last], test) }
}

// If all who are `picked` are in one room, leaving out those in the other loses none of them.
pub proof fn picked_are_in_room(
  guests: [Guest],
  spots: [Spot],
  room: Int,
  picked: fn(Guest) -> Bool,
) {
  require guests.size == spots.size,
    every i, guest in guests {
      if picked(guest) { spots[i].room == room }
    }

  claim guests.filter(picked) == guests_in(guests, spots, room).filter(picked)

  last = guests.size - 1
  if last >= 0 {
    picked_are_in_room(guests[..last], spots[..last], room, picked)
  }
}

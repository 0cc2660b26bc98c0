// Which of a room's beds a plan draws.
import ../rules/arrangement { Arrangement, Room, Spot }

// Their positions in the room, which is at `at` in a stay whose guests have these `spots`. A
// rollaway that nobody sleeps in isn't brought, and nor is a crib that a rollaway rules out.
pub fn beds(room: Room, at: Size, spots: [Spot]) -> List<Size> {
  spec has_rollaway = any spot in spots { spot.room == at and room.beds.get(spot.bed) == :rollaway }
  claim every position in result { position < room.beds.size }
  claim every position, bed in room.beds {
    result.has(position) == match bed {
      :rollaway => any spot in spots { spot.room == at and spot.bed == position }
      :crib => not (room.crib_or_rollaway and has_rollaway)
      else => true
    }
  }

  used = spots.filter(spot => spot.room == at).map(spot => spot.bed)
  rules_out_cribs =
    room.crib_or_rollaway and used.any(position => room.beds.get(position) == :rollaway)

  var found = List<Size>()
  for position, bed in room.beds {
    if bed == :rollaway and not used.has(position) or bed == :crib and rules_out_cribs { continue }
    found.push(position)
  }

  found
}

// The harm in leaving out a bed is that its sleeper goes missing from the plan.
pub proof fn every_sleeper_has_a_bed_drawn(found: Arrangement, spot: Spot) {
  require found.spots.has(spot)
  claim beds(found.stay.rooms[spot.room], spot.room, found.spots).has(spot.bed)
}

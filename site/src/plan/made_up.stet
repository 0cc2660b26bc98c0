// Which of a room's beds a plan draws.
import ../rules/arrangement { Room, Spot }

// Their positions in the room, which is at `at` in a stay whose guests have these `spots`. A
// rollaway that nobody sleeps in isn't brought, and nor is a crib that a rollaway rules out.
pub fn beds(room: Room, at: Size, spots: [Spot]) -> List<Size> {
  used = spots.filter(spot => spot.room == at).map(spot => spot.bed)
  rules_out_cribs =
    room.crib_or_rollaway and used.any(position => room.beds.get(position) == :rollaway)

  var found = List<Size>()
  for position, bed in room.beds {
    if bed == :rollaway and not used.has(position) or bed == :crib and rules_out_cribs { continue }
    found.push(position)
  }

  found
}

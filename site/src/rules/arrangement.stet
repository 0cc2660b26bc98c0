// What makes a sleeping arrangement a real one. The page draws nothing but an Arrangement, and the
// only way to get one is through `check`.
import ./ages { Age, Need }
import ./beds { Bed, Part, can_stand_in, places, places_suiting, suits }

part proofs/moves
part proofs/places

// An adult has no `age`, and always needs a full-size bed. `needs_adult` is for a child who is too
// young to sleep in the next room.
pub data Guest {
  age: Age? = none,
  need: Need = :full_bed,
  sleeps_alone: Bool = false,
  needs_adult: Bool = false,
} where age is not none or need == :full_bed and not needs_adult

pub fn Guest.is_adult(self) -> Bool { @age is none }

// `limit` is the most people that the room may hold, babies included. A rollaway among its `beds`
// is the space for one. If it's marked `crib_or_rollaway`, only one of those kinds may be used.
pub data Room { name: Text, beds: List<Bed>, limit: Size, crib_or_rollaway: Bool = false }

// How many it has space for.
pub fn Room.rollaways(self) -> Size { @beds.count(bed => bed == :rollaway) }

// What one party books, which is a room, or two that connect. `cribs` and `rollaways` are how many
// the house can bring, which may be fewer than the rooms have space for. Rollaways are kept for
// children up to `rollaway_age`, or are for anyone if that's none.
pub data Stay { rooms: List<Room>, cribs: Size, rollaways: Size = 0, rollaway_age: Age? = none }
  where 1 <= rooms.size <= 2

// Whether the age for rollaways lets someone of this age have one. An adult has no age.
pub fn Stay.lends_to(self, age: Age?) -> Bool {
  oldest = @rollaway_age else return true
  age is some(years) and years <= oldest
}

pub fn Stay.limit(self) -> Int { @rooms.sum(room => Int(room.limit)) }

// Where someone sleeps. `room` and `bed` are positions in the stay.
pub data Spot { room: Size, bed: Size, part: Part }

pub fn Spot.is_in_bed(self, room: Int, bed: Int) -> Bool { @room == room and @bed == bed }

pub fn Stay.bed_at(self, spot: Spot) -> Bed? {
  room = try @rooms.get(spot.room)
  room.beds.get(spot.bed)
}

// `spots` has a place for each of `guests`, in the same order.
pub type Arrangement {
  pub readonly stay: Stay,
  pub readonly guests: List<Guest>,
  pub readonly spots: List<Spot>,
}
  claim @spots.size == @guests.size
  // Everyone is in a bed that exists, that suits their age and that isn't overfull.
  claim every i, spot in @spots {
    @stay.bed_at(spot) is some(bed)
      and suits(bed, spot.part, @guests[i].need)
      and @spots.count(other => other == spot) <= places(bed, spot.part)
  }
  // No room is over its limit.
  claim every at, room in @stay.rooms { @spots.count(spot => spot.room == at) <= room.limit }
  // No bed is used both joined and apart.
  claim every a in @spots {
    every b in @spots {
      if a.room == b.room and a.bed == b.bed { (a.part == :whole) == (b.part == :whole) }
    }
  }
  // Whoever asked for a bed of their own has one.
  claim every i, spot in @spots {
    if @guests[i].sleeps_alone { @spots.count(other => other == spot) == 1 }
  }
  // A young child is in the same room as an adult.
  claim every i, spot in @spots {
    if @guests[i].needs_adult {
      any j in 0..@spots.size { @spots[j].room == spot.room and @guests[j].age is none }
    }
  }
  // There are no more babies than the house can bring cribs for.
  claim @guests.count(guest => guest.need == :crib) <= @stay.cribs
  // No more rollaways are used than the house can bring.
  claim @spots.count(spot => @stay.bed_at(spot) == :rollaway) <= @stay.rollaways
  // Where rollaways are kept for children, nobody older is in one.
  claim every i, spot in @spots {
    if @stay.bed_at(spot) == :rollaway and @stay.rollaway_age is some(oldest) {
      @guests[i].age is some(age) and age <= oldest
    }
  }
  // A room that's marked "not both" doesn't have a crib and a rollaway in use.
  claim every a in @spots {
    every b in @spots {
      if a.room == b.room and @stay.bed_at(a) == :rollaway and @stay.bed_at(b) == :crib {
        not @stay.rooms[a.room].crib_or_rollaway
      }
    }
  }

// How many rollaways are in use.
pub fn Arrangement.rollaways(self) -> Size { @spots.count(spot => @stay.bed_at(spot) == :rollaway) }

// Decides whether a proposal keeps every rule, so the search that made it needs no proof.
pub fn check(stay: Stay, guests: [Guest], spots: [Spot]) -> Arrangement? {
  claim if result is some(found) {
    found.stay == stay and found.guests == guests and found.spots == spots
  }

  if spots.size != guests.size { return none }
  if guests.count(guest => guest.need == :crib) > stay.cribs { return none }
  if spots.count(spot => stay.bed_at(spot) == :rollaway) > stay.rollaways { return none }
  for at, room in stay.rooms {
    if spots.count(spot => spot.room == at) > room.limit { return none }
  }

  for i, spot in spots {
    if not can_sleep(stay, guests[i], spot, spots) { return none }
    if is_used_both_ways(spot, spots) { return none }
    if guests[i].needs_adult and not has_adult(spot.room, guests, spots) { return none }
    if stay.bed_at(spot) == :rollaway and not may_have_rollaway(stay, guests[i], spot.room, spots) {
      return none
    }
  }

  Arrangement { stay, guests, spots }
}

fn can_sleep(stay: Stay, guest: Guest, spot: Spot, spots: [Spot]) -> Bool {
  bed = stay.bed_at(spot) else return false
  sharers = spots.count(other => other == spot)
  suits(bed, spot.part, guest.need)
    and sharers <= places(bed, spot.part)
    and (sharers == 1 or not guest.sleeps_alone)
}

fn may_have_rollaway(stay: Stay, guest: Guest, room: Size, spots: [Spot]) -> Bool {
  has_crib = spots.any(other => other.room == room and stay.bed_at(other) == :crib)
  stay.lends_to(guest.age) and not (has_crib and stay.rooms[room].crib_or_rollaway)
}

fn is_used_both_ways(spot: Spot, spots: [Spot]) -> Bool {
  spot.part == :whole
    and spots.any(other => other.is_in_bed(spot.room, spot.bed) and other.part != :whole)
}

fn has_adult(room: Size, guests: [Guest], spots: [Spot]) -> Bool {
  require guests.size == spots.size
  claim result == any j in 0..spots.size { spots[j].room == room and guests[j].age is none }

  for i, spot in spots {
    if spot.room == room and guests[i].is_adult() { return true }
  }

  false
}

// The harm in counting a bed twice is that it's sold to more people than it holds. So however
// joinable twins are made up, no more than two are in them, and likewise for every other bed.
pub proof fn no_bed_is_oversold(arrangement: Arrangement, spot: Spot) {
  require arrangement.spots.has(spot)
  claim arrangement.stay.bed_at(spot) is some(bed)
    and arrangement.spots.count(other => other.room == spot.room and other.bed == spot.bed)
      <= bed.sleeps
  claim arrangement.spots.count(other => other.room == spot.room and other.bed == spot.bed) <= 2

  (spots, some(kind)) = (arrangement.spots, arrangement.stay.bed_at(spot)) else return
  parts_add_up(spots, spot)
  prove every part: Part { sleepers(spots, spot, part) <= places(kind, part) }

  // Nobody is in the bed the other way.
  prove every part: Part {
    if (part == :whole) != (spot.part == :whole) { sleepers(spots, spot, part) == 0 }
  }
}

// Who may be found in which bed. This names the beds itself, so that it doesn't share a slip in the
// tables `suits` and `places`.
pub proof fn everyone_is_in_a_fitting_bed(found: Arrangement, at: Size, bed: Bed) {
  require at < found.guests.size, found.stay.bed_at(found.spots[at]) == bed

  spec guest = found.guests[at]
  spec is_top_bunk = bed == :bunk and found.spots[at].part != :lower

  claim if guest.age is none { not is_top_bunk and bed != :child_bed and bed != :crib }
  claim match guest.need {
    :crib => bed == :crib
    :low_bed => bed != :crib and not is_top_bunk
    :any_bed => bed != :crib
    :full_bed => bed != :crib and not is_top_bunk and bed != :child_bed
  }
}

pub proof fn no_stay_is_over_its_limits(found: Arrangement) {
  claim found.guests.size <= found.stay.rooms[0].limit + (found.stay.rooms.get(1)?.limit else 0)
}

// A room that has its `own` beds and then this much `space` has no more rollaways in use than that.
pub proof fn rollaways_are_within_the_space(
  found: Arrangement,
  room: Size,
  own: [Bed],
  space: Size,
) {
  require room < found.stay.rooms.size, space <= 2, not own.has(:rollaway)
  require found.stay.rooms[room].beds == own + List.filled(space, Bed.rollaway)
  claim found.spots.count(it => it.room == room and found.stay.bed_at(it) == :rollaway) <= space

  first = Spot { room, bed: own.size, part: :whole }
  second = Spot { ..first, bed: own.size + 1 }
  prove every it in found.spots {
    if it.room == room and found.stay.bed_at(it) == :rollaway { it == first or it == second }
  }

  prove found.spots.count(it => it == first or it == second)
    <= found.spots.count(it => it == first) + found.spots.count(it => it == second)
}

// A check that refused everything would keep every rule, so this says that it refuses nothing that
// keeps them.
pub proof fn check_accepts_every_arrangement(found: Arrangement) {
  claim check(found.stay, found.guests, found.spots) is not none
}

// How many are in one part of the bed that `spot` is in.
spec fn sleepers(spots: [Spot], spot: Spot, part: Part) -> Int {
  spots.count(other => other == Spot { ..spot, part })
}

proof fn parts_add_up(spots: [Spot], spot: Spot) {
  claim spots.count(other => other.room == spot.room and other.bed == spot.bed)
    == sleepers(spots, spot, :whole)
      + sleepers(spots, spot, :left)
      + sleepers(spots, spot, :right)
      + sleepers(spots, spot, :lower)
      + sleepers(spots, spot, :upper)

  if spots.size > 0 { parts_add_up(spots[..spots.size - 1], spot) }
}

// Who sleeps in one part of a bed.
pub fn Arrangement.guests_at(self, spot: Spot) -> List<Guest> {
  var found = List<Guest>()
  for i, guest in @guests {
    if @spots[i] == spot { found.push(guest) }
  }

  found
}

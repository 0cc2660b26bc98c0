// Makes up a night by putting people into beds, in rooms of any size that the form allows. They're
// known to fit without asking any of the rules, so whatever says that they don't is at fault.
import random { Rng }
import ./ages { Age, Band, Need }
import ./beds { Bed, room_kinds }
import ./helpers { one_of }
import ./inn { Door, Inn, Offer, RoomType }
import ./party { Party, Sharing }

// `offer` is the house's one room, or its pair, and is advertised for those who are in beds.
pub data Night { house: Inn, offer: Offer, party: Party }

// An adult has no `age`.
pub data Person { age: Age?, need: Need }

// Half of these give the needs to the ages in an unusual order.
fn draw_bands(edit rng: Rng) -> List<Band> {
  starts = [0, 1 + rng.below(3), 4 + rng.below(4), 11 + rng.below(6), 18]
  var needs: List<Need> = [:crib, :low_bed, :any_bed, :full_bed]
  if rng.chance(0.5) { rng.shuffle(edit needs) }
  List.filled_by(4, at => {
    Band { id: at, name: "", from: starts[at], to: starts[at + 1] - 1, need: needs[at] }
  })
}

pub fn may_use(person: Person, bed: Bed, is_top_bunk: Bool) -> Bool {
  if bed == :crib or person.need == :crib { return bed == :crib and person.need == :crib }
  if is_top_bunk { return person.need == :any_bed }
  bed != :child_bed or person.need != :full_bed
}

// Puts someone in nearly every place that suits one of these people.
fn fill(edit rng: Rng, furniture: [Bed], people: [Person], sharing: Sharing) -> List<Person> {
  var sleepers = List<Person>()
  for bed in furniture {
    for place in 0..if bed is :single | :child_bed | :crib { 1 } else { 2 } {
      suited = people.filter(person => may_use(person, bed, bed == :bunk and place == 1))
      if suited.is_empty() or sleepers.size == 12 or rng.chance(0.05) { break }
      person = one_of(edit rng, suited)
      if place == 1 and bed is not :bunk | :zip_twins {
        is_couple = person.age is none and sleepers.last()?.age is none
        if sharing == :nobody or sharing == :adults and not is_couple { break }
      }

      sleepers.push(person)
    }
  }

  sleepers
}

pub fn draw_night(edit rng: Rng, sharing: Sharing = :anyone) -> Night {
  var house = Inn {
    name: "The Swan",
    bands: draw_bands(edit rng),
    next_door_age: 6 + rng.below(13),
  }

  var sleepers = List<Person>()
  while not sleepers.any(person => person.age is none) {
    people = [Person { age: none, need: :full_bed }]
      + house.bands.filter(_ => rng.chance(0.7)).map(band => {
        Person { age: band.from + rng.below(band.to - band.from + 1), need: band.need }
      })

    house.rooms.clear()
    sleepers.clear()
    for id in 5..=5 + rng.below(2) {
      kinds = one_of(edit rng, [room_kinds[..], [Bed.single, :bunk, :child_bed, :crib][..]])
      furniture =
        List.filled_by(1 + rng.below(one_of(edit rng, [2, 4, 8])), _ => one_of(edit rng, kinds))
      var here = fill(edit rng, furniture, people, sharing)
      if not here.any(person => person.age is none) {
        here.retain(person => (person.age else 0) >= house.next_door_age)
      }

      limit = (here.size + one_of(edit rng, [0, 0, 1])).clamp(1, 12)
      house.rooms.push(RoomType { id, beds: furniture, limit, advertised: 1 })
      sleepers += here
    }
  }

  babies = sleepers.count(person => person.need == :crib)
  house.cribs = max(babies, house.cribs_needed())
  if house.rooms.size == 1 {
    house.rooms[0].advertised = sleepers.size - babies
  } else {
    house.doors.push(Door { id: 7, first: 5, second: 6, advertised: sleepers.size - babies })
  }

  var children = sleepers.filter_map(person => person.age)
  rng.shuffle(edit children)
  party = Party { adults: sleepers.size - children.size, children, sharing }
  Night { house, offer: house.offers().last() else panic("no offer"), party }
}

// Gives a night's house rollaways under any rules, and lifts its limits to let some be used.
pub fn with_rollaways(edit rng: Rng, take house: Inn) -> Inn {
  house.rollaways = 2 + rng.below(3)
  house.rollaway_age = if rng.chance(0.3) { none } else { rng.below(18) }
  for edit room in house.rooms {
    room.rollaways = one_of(edit rng, [0, 1, 2, 2])
    room.crib_or_rollaway = rng.chance(0.4)
    room.limit = min(room.limit + rng.below(3), 12)
  }

  house
}

pub fn everyone(house: Inn) -> List<Person> {
  var people: List<Person> = [Person { age: none, need: :full_bed }]
  for band in house.bands {
    for age in band.from..=band.to { people.push(Person { age, need: band.need }) }
  }

  people
}

pub fn may_borrow(person: Person, house: Inn) -> Bool {
  person.need != :crib and (person.age else 18) <= (house.rollaway_age else 18)
}

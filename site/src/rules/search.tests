import random
import ./ages { Age }
import ./beds { room_kinds }
import ./helpers { adult, baby, child, lone_adult, one_of, one_room, toddler, two_rooms }
import ./nights { draw_night, everyone, may_borrow, with_rollaways }
import ./party { Sharing }

fn beds_of(stay: Stay, guests: [Guest]) -> Text? {
  found = try arrange(stay, guests)
  found.spots.map(spot => "{stay.rooms[spot.room].beds[spot.bed].name} {spot.part.name}").join(", ")
}

test "twins are joined for a couple, and parted for friends or a parent and child" {
  stay = one_room([:zip_twins])
  expect beds_of(stay, [adult, adult]) == "zip_twins whole, zip_twins whole"
  expect beds_of(stay, [lone_adult, lone_adult]) == "zip_twins left, zip_twins right"
  expect beds_of(stay, [adult, child]) == "zip_twins left, zip_twins right"
  expect beds_of(stay, [adult, adult, child]) is none
}

test "a couple gets the main bed, and the sofa bed is opened last" {
  stay = one_room([:sofa_bed, :single, :queen, :crib])
  expect beds_of(stay, [adult, adult, child, baby])
    == "queen whole, queen whole, single whole, crib whole"
}

test "the older child takes the top bunk, which leaves a low bed for the toddler" {
  expect beds_of(one_room([:bunk, :single]), [adult, toddler, child])
    == "bunk lower, single whole, bunk upper"
}

test "a child who can climb leaves the child's bed to one who can't" {
  expect beds_of(one_room([:bunk, :child_bed]), [adult, child, toddler])
    == "bunk lower, bunk upper, child_bed whole"
}

test "parents part only if the children are too young to sleep next door" {
  stay = two_rooms([:king], [:single, :single])
  older = Guest { ..child, needs_adult: false }
  expect beds_of(stay, [adult, adult, older, older])
    == "king whole, king whole, single whole, single whole"
  expect beds_of(stay, [adult, adult, child, child])
    == "king whole, single whole, king whole, single whole"
}

// The slow model, which tries every place for every guest.
fn fits_somehow(stay: Stay, guests: [Guest], spots: [Spot]) -> Bool {
  if spots.size == guests.size { return arrangement.check(stay, guests, spots) is not none }
  for room, layout in stay.rooms {
    for bed, kind in layout.beds {
      for part in Part.all {
        spot = Spot { room, bed, part }
        has_space = spots.count(other => other == spot) < places(kind, part)
        if has_space and fits_somehow(stay, guests, spots + [spot]) { return true }
      }
    }
  }

  false
}

test "a party is refused only if trying every place for every guest fails too" {
  set_time_limit(120s)
  var rng = random.new(1), fitted = 0
  kinds = [adult, adult, adult, child, child, toddler, baby, Guest { age: 15 }]
  for _ in 0..30_000 {
    room_count = 1 + rng.below(2)
    rooms = List.filled_by(room_count, _ => Room {
      name: "",
      beds: List.filled_by(
        1 + rng.below(4 / room_count),
        _ => room_kinds[rng.below(room_kinds.size)],
      ),
      limit: 2 + rng.below(4),
    })

    guests = List.filled_by(2 + rng.below(4), _ => {
      Guest { ..kinds[rng.below(kinds.size)], sleeps_alone: rng.below(3) == 0 }
    })

    stay = Stay { rooms, cribs: rng.below(3) }
    fits = arrange(stay, guests) is not none
    expect fits == fits_somehow(stay, guests, [])
    if fits { fitted += 1 }
  }

  // Both answers have to be common, or the comparison shows little.
  expect 6000 < fitted < 24_000
}

test "a rollaway is brought only when it's needed, and goes to the child and not to a parent" {
  stay = one_room([:queen, :rollaway, :rollaway])
  expect beds_of(stay, [adult, child]) == "queen whole, queen whole"
  expect beds_of(stay, [adult, adult, child]) == "queen whole, queen whole, rollaway whole"
  expect beds_of(stay, [lone_adult, lone_adult]) == "queen whole, rollaway whole"
}

test "a party gets the fewest rollaways with which trying every place for every guest succeeds" {
  set_time_limit(120s)
  var rng = random.new(2), outcomes = List.filled(6, 0)
  older = Guest { age: 11, need: :any_bed }
  kinds = [adult, adult, adult, child, older, toddler, baby, Guest { age: 15 }]
  for _ in 0..10_000 {
    room_count = 1 + rng.below(2)
    rooms = List.filled_by(room_count, _ => Room {
      name: "",
      beds: List.filled_by(
        1 + rng.below(4 - room_count),
        _ => one_of(edit rng, room_kinds + [Bed.crib]),
      ) + List.filled(one_of(edit rng, [0, 1, 2, 2, 2, 2]), Bed.rollaway),
      limit: 3 + rng.below(6),
      crib_or_rollaway: rng.chance(0.5),
    })

    guests = List.filled_by(3 + rng.below(3), _ => {
      Guest { ..one_of(edit rng, kinds), sleeps_alone: rng.below(3) == 0 }
    })

    rollaway_age = one_of<Age?>(edit rng, [none, none, none, 3, 8, 11, 17])
    stay = Stay { rooms, cribs: 2, rollaways: 1 + rng.below(6), rollaway_age }
    match arrange(stay, guests)?.rollaways() {
      none => {
        expect not fits_somehow(stay, guests, [])
        outcomes[5] += 1
      }
      some(used) => {
        expect used == 0 or not fits_somehow(Stay { ..stay, rollaways: used - 1 }, guests, [])
        outcomes[used] += 1
      }
    }
  }

  // Refusals, and needing none, one or two, all have to be common, or the comparison shows little.
  expect [0, 1, 2, 5].all(at => outcomes[at] > 300) and outcomes[3] > 0
}

test "a party that was put into beds can book them" {
  set_time_limit(120s)
  var rng = random.new(7), large = 0
  for _ in 0..3000 {
    night = draw_night(edit rng, sharing: one_of(edit rng, Sharing.all))
    expect night.party.book(night.house, night.offer) is :fits(_)
    if night.offer.advertised > 12 { large += 1 }
  }

  // The slow model above stops at five guests, so large parties have to be common here.
  expect large > 50
}

test "a party that was put into beds and rollaways fits, with no more rollaways than that" {
  set_time_limit(120s)
  var rng = random.new(13), borrowed = 0
  for _ in 0..1500 {
    night = draw_night(edit rng, sharing: one_of(edit rng, Sharing.all))
    :fits(before) = night.party.book(night.house, night.offer) else panic("they don't fit")
    house = with_rollaways(edit rng, night.house)
    people = everyone(house).filter(person => may_borrow(person, house))
    var party = copy night.party, given = 0
    for at, room in house.rooms {
      here = before.spots.filter(spot => spot.room == at)
      has_adult = before.spots[..night.party.adults].any(spot => spot.room == at)
      has_crib = here.any(spot => room.beds[spot.bed] == :crib)
      if people.is_empty() or not has_adult or has_crib and room.crib_or_rollaway { continue }
      for _ in 0..min(min(room.rollaways, room.limit - here.size), house.rollaways - given) {
        person = if house.rollaway_age is none and rng.chance(0.5) {
          people[0]
        } else {
          one_of(edit rng, people)
        }

        if person.age is some(age) {
          party.children.insert(rng.below(party.children.size + 1), age)
        } else {
          party.adults += 1
        }

        given += 1
      }
    }

    offer = house.offers().last() else panic("no offer")
    :fits(found) = party.try_in(house, house.stay_with_rollaways(offer)) else panic("refused")
    expect found.rollaways() <= given
    if found.rollaways() > 0 { borrowed += 1 }
  }

  expect borrowed > 200
}

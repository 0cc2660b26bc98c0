import random
import ./helpers { adult, baby, child, lone_adult, one_room, toddler, two_rooms }

fn beds_of(stay: Stay, guests: [Guest]) -> Text? {
  found = try arrange(stay, guests)
  found.spots.map(spot => "{stay.rooms[spot.room].beds[spot.bed].name} {spot.part.name}").join(", ")
}

test "twins are joined for a couple, and parted for friends or a parent and child" {
  stay = one_room([:zip_twins])
  expect beds_of(stay, [adult, adult]) == "zip_twins whole, zip_twins whole"
  expect beds_of(stay, [lone_adult, lone_adult]) == "zip_twins left, zip_twins right"
  expect beds_of(stay, [adult, child]) == "zip_twins left, zip_twins right"
  expect beds_of(stay, [adult, adult, child]) is none
}

test "a couple gets the main bed, and the sofa bed is opened last" {
  stay = one_room([:sofa_bed, :single, :queen, :crib])
  expect beds_of(stay, [adult, adult, child, baby])
    == "queen whole, queen whole, single whole, crib whole"
}

test "the older child takes the top bunk, which leaves a low bed for the toddler" {
  expect beds_of(one_room([:bunk, :single]), [adult, toddler, child])
    == "bunk lower, single whole, bunk upper"
}

test "a child who can climb leaves the child's bed to one who can't" {
  expect beds_of(one_room([:bunk, :child_bed]), [adult, child, toddler])
    == "bunk lower, bunk upper, child_bed whole"
}

test "parents part only if the children are too young to sleep next door" {
  stay = two_rooms([:king], [:single, :single])
  older = Guest { ..child, needs_adult: false }
  expect beds_of(stay, [adult, adult, older, older])
    == "king whole, king whole, single whole, single whole"
  expect beds_of(stay, [adult, adult, child, child])
    == "king whole, single whole, king whole, single whole"
}

// The slow model, which tries every place for every guest.
fn fits_somehow(stay: Stay, guests: [Guest], spots: [Spot]) -> Bool {
  if spots.size == guests.size { return arrangement.check(stay, guests, spots) is not none }
  for room, layout in stay.rooms {
    for bed, kind in layout.beds {
      for part in Part.all {
        spot = Spot { room, bed, part }
        has_space = spots.count(other => other == spot) < places(kind, part)
        if has_space and fits_somehow(stay, guests, spots + [spot]) { return true }
      }
    }
  }

  false
}

test "a party is refused only if trying every place for every guest fails too" {
  set_time_limit(120s)
  var rng = random.new(1), fitted = 0
  kinds = [adult, adult, adult, child, child, toddler, baby, Guest { age: 15 }]
  for _ in 0..30_000 {
    room_count = 1 + rng.below(2)
    rooms = List.filled_by(room_count, _ => Room {
      name: "",
      beds: List.filled_by(1 + rng.below(4 / room_count), _ => Bed.all[rng.below(Bed.all.size)]),
      limit: 2 + rng.below(4),
    })

    guests = List.filled_by(2 + rng.below(4), _ => {
      Guest { ..kinds[rng.below(kinds.size)], sleeps_alone: rng.below(3) == 0 }
    })

    stay = Stay { rooms, cribs: rng.below(3) }
    fits = arrange(stay, guests) is not none
    expect fits == fits_somehow(stay, guests, [])
    if fits { fitted += 1 }
  }

  // Both answers have to be common, or the comparison shows little.
  expect 6000 < fitted < 24_000
}

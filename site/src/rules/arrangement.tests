import ./helpers { adult, baby, child, lone_adult, one_room, toddler, two_rooms }

fn at(bed: Size, part: Part, room: Size = 0) -> Spot { Spot { room, bed, part } }

test "joinable twins are a king or two singles, and never both" {
  stay = one_room([:zip_twins])
  expect check(stay, [adult, adult], [at(0, :whole), at(0, :whole)]) is not none
  expect check(stay, [adult, adult], [at(0, :left), at(0, :right)]) is not none
  expect check(stay, [adult, adult], [at(0, :left), at(0, :whole)]) is none
  expect check(stay, [adult, adult], [at(0, :left), at(0, :left)]) is none
}

test "one pair of twins may be joined while another is apart" {
  spots = [at(0, :whole), at(1, :left)]
  expect check(one_room([:zip_twins, :zip_twins]), [adult, adult], spots) is not none
}

test "a baby counts toward the limit, and needs a crib that the house can bring" {
  (guests, spots) = ([adult, adult, baby], [at(0, :whole), at(0, :whole), at(1, :whole)])
  expect check(one_room([:king, :crib], limit: 3), guests, spots) is not none
  expect check(one_room([:king, :crib], limit: 2), guests, spots) is none
  expect check(Stay { ..one_room([:king, :crib]), cribs: 0 }, guests, spots) is none
  expect check(one_room([:king, :single]), guests, spots) is none
}

test "a top bunk takes a child, but no adult or toddler" {
  (stay, spots) = (one_room([:bunk]), [at(0, :lower), at(0, :upper)])
  expect check(stay, [adult, child], spots) is not none
  expect check(stay, [adult, adult], spots) is none
  expect check(stay, [adult, toddler], spots) is none
}

test "nobody sleeps in a bed that isn't there, or is left without one" {
  expect check(one_room([:king]), [adult], [at(1, :whole)]) is none
  expect check(one_room([:king]), [adult], [at(0, :left)]) is none
  expect check(one_room([:king]), [adult, adult], [at(0, :whole)]) is none
}

test "someone who wants their own bed doesn't share" {
  expect check(one_room([:king]), [adult, lone_adult], [at(0, :whole), at(0, :whole)]) is none
}

test "only an older child sleeps beyond the connecting door without an adult" {
  (stay, spots) = (two_rooms([:single], [:single]), [at(0, :whole), at(0, :whole, room: 1)])
  expect check(stay, [adult, child], spots) is none
  expect check(stay, [adult, Guest { ..child, needs_adult: false }], spots) is not none
}

test "a rollaway takes one person who needs no crib, if the house can bring it" {
  (stay, both) = (one_room([:rollaway, :rollaway]), [at(0, :whole), at(1, :whole)])
  expect check(stay, [adult, toddler], both)?.rollaways() == 2
  expect check(stay, [adult, baby], both) is none
  expect check(stay, [adult, toddler], [at(0, :whole), at(0, :whole)]) is none
  expect check(Stay { ..stay, rollaways: 1 }, [adult, toddler], both) is none
}

test "a rollaway that's kept for children takes nobody older" {
  (stay, spots) = (one_room([:single, :rollaway]), [at(0, :whole), at(1, :whole)])
  expect check(Stay { ..stay, rollaway_age: 8 }, [adult, child], spots) is not none
  expect check(Stay { ..stay, rollaway_age: 7 }, [adult, child], spots) is none
  expect check(Stay { ..stay, rollaway_age: 17 }, [adult, adult], spots) is none
}

test "a room that's marked has a crib or a rollaway, whatever is used next door" {
  var stay = two_rooms([:single, :crib, :rollaway], [:rollaway])
  together = [at(0, :whole), at(1, :whole), at(2, :whole)]
  apart = [at(0, :whole), at(1, :whole), at(0, :whole, room: 1)]
  expect check(stay, [adult, baby, adult], together) is not none
  for edit room in stay.rooms { room.crib_or_rollaway = true }
  expect check(stay, [adult, baby, adult], together) is none
  expect check(stay, [adult, baby, adult], apart) is not none
}

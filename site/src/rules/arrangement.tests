import ./helpers { adult, baby, child, lone_adult, one_room, toddler, two_rooms }

fn at(bed: Size, part: Part, room: Size = 0) -> Spot { Spot { room, bed, part } }

test "joinable twins are a king or two singles, and never both" {
  stay = one_room([:zip_twins])
  expect check(stay, [adult, adult], [at(0, :whole), at(0, :whole)]) is not none
  expect check(stay, [adult, adult], [at(0, :left), at(0, :right)]) is not none
  expect check(stay, [adult, adult], [at(0, :left), at(0, :whole)]) is none
  expect check(stay, [adult, adult], [at(0, :left), at(0, :left)]) is none
}

test "one pair of twins may be joined while another is apart" {
  spots = [at(0, :whole), at(1, :left)]
  expect check(one_room([:zip_twins, :zip_twins]), [adult, adult], spots) is not none
}

test "a baby counts toward the limit, and needs a crib that the house can bring" {
  (guests, spots) = ([adult, adult, baby], [at(0, :whole), at(0, :whole), at(1, :whole)])
  expect check(one_room([:king, :crib], limit: 3), guests, spots) is not none
  expect check(one_room([:king, :crib], limit: 2), guests, spots) is none
  expect check(Stay { ..one_room([:king, :crib]), cribs: 0 }, guests, spots) is none
  expect check(one_room([:king, :single]), guests, spots) is none
}

test "a top bunk takes a child, but no adult or toddler" {
  (stay, spots) = (one_room([:bunk]), [at(0, :lower), at(0, :upper)])
  expect check(stay, [adult, child], spots) is not none
  expect check(stay, [adult, adult], spots) is none
  expect check(stay, [adult, toddler], spots) is none
}

test "nobody sleeps in a bed that isn't there, or is left without one" {
  expect check(one_room([:king]), [adult], [at(1, :whole)]) is none
  expect check(one_room([:king]), [adult], [at(0, :left)]) is none
  expect check(one_room([:king]), [adult, adult], [at(0, :whole)]) is none
}

test "someone who wants their own bed doesn't share" {
  expect check(one_room([:king]), [adult, lone_adult], [at(0, :whole), at(0, :whole)]) is none
}

test "only an older child sleeps beyond the connecting door without an adult" {
  (stay, spots) = (two_rooms([:single], [:single]), [at(0, :whole), at(0, :whole, room: 1)])
  expect check(stay, [adult, child], spots) is none
  expect check(stay, [adult, Guest { ..child, needs_adult: false }], spots) is not none
}

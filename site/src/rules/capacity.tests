import random
import ./ages { Band }
import ./example { blank }
import ./helpers { one_room, two_rooms }
import ./nights { draw_night }

fn adults_by_size(house: Inn, stay: Stay) -> List<Int> {
  by_size(house, stay).map(found => Int(found.guests.count(guest => guest.is_adult())))
}

test "a room sleeps what its beds and its limit both allow, and a crib adds nobody" {
  expect by_size(blank, one_room([:queen, :single, :crib])).size == 3
  expect by_size(blank, one_room([:queen, :queen], limit: 3)).size == 3
  expect by_size(blank, one_room([:zip_twins])).size == 2
  expect by_size(blank, one_room([])).size == 0
}

test "children fill only the places that adults can't" {
  expect adults_by_size(blank, one_room([:king, :bunk, :child_bed])) == [1, 2, 3, 3, 3]
}

test "a room with no bed for an adult sleeps nobody, unless it connects to one that has" {
  expect by_size(blank, one_room([:child_bed])).size == 0
  pair = two_rooms([:king], [:child_bed])
  expect by_size(blank, pair).size == 3
  expect by_size(Inn { ..blank, next_door_age: 18 }, pair).size == 2
}

test "a top bunk that no age band may use sleeps nobody" {
  careful = Inn { bands: [Band { id: 1, name: "", from: 0, to: 17, need: :low_bed }] }
  expect by_size(careful, one_room([:bunk, :child_bed])).size == 2
}

test "it may take children of two bands to fill a pair, if the younger ones have the top bunks" {
  house = Inn {
    bands: [
      Band { id: 1, name: "", from: 0, to: 9, need: :any_bed },
      Band { id: 2, name: "", from: 10, to: 17, need: :low_bed },
    ],
  }

  expect adults_by_size(house, two_rooms([:bunk], [:child_bed])) == [1, 1, 1]
}

test "a stay is found to sleep as many people, and adults, as were put into its beds" {
  set_time_limit(120s)
  var rng = random.new(8)
  for _ in 0..3000 {
    night = draw_night(edit rng)
    found = by_size(night.house, night.offer.stay)
    expect found.size >= night.offer.advertised
    expect found[night.offer.advertised - 1].guests.count(guest => guest.age is none)
      >= night.party.adults
  }
}

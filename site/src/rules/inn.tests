import ./example { heron }

test "guaranteed cribs count once for each room, and those on request once for the house" {
  expect heron.cribs_set_aside() == 3
  expect heron.cribs_needed() == 4
  asking = [RoomType { id: 1, count: 5, beds: [:crib] }, RoomType { id: 2, beds: [:crib, :crib] }]
  expect Inn { rooms: asking }.cribs_needed() == 2
}

test "there's an offer for each room type and each door" {
  expect heron.offers().map(offer => "{offer.name}: {offer.advertised}")
    == ["Garden Room: 4", "Harbor Twin: 2", "The Hayloft: 6", "Garden Room + Harbor Twin: 5"]
}

test "two connecting rooms can't both have the one spare crib" {
  house = Inn {
    cribs: 2,
    rooms: [
      RoomType { id: 1, count: 2, beds: [:king, :crib] },
      RoomType { id: 2, beds: [:king, :crib], guarantees_cribs: true },
    ],
    doors: [
      Door { id: 3, first: 1, second: 1, advertised: 4 },
      Door { id: 4, first: 1, second: 2, advertised: 4 },
    ],
  }

  expect house.offers().map(offer => Int(offer.stay.cribs))[2..] == [1, 2]
}

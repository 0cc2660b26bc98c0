import ./description_helpers {
  attic, garden, harbor, hayloft, is_listed, own_challenges, own_reasons, own_titles,
}
import ../changes { Change }
import ../example { heron }
import ../helpers { after, small_inn }

test "a sentence about the connecting door may count the room next door" {
  expect own_reasons(heron, "Sleeps five with the connecting room.", room: harbor).is_empty()
  expect own_reasons(heron, "Sleeps six with the connecting room.", room: harbor).size == 1
  expect own_reasons(heron, "Sleeps five. Has a connecting door.", room: harbor)
    == ["The room sleeps 2."]
  expect own_reasons(heron, "Has a connecting door.", room: hayloft)
    == ["No connecting door opens on this room."]
}

test "a sentence about the Wi-Fi, or about the room by itself, can't count the room next door" {
  text = each(
    "Sleeps five, and you can connect to the Wi-Fi.",
    "Sleeps five without the connecting room.",
  )
  expect own_reasons(heron, text, room: harbor) == ["The room sleeps 2."]
}

test "a door changes what a sentence may promise only if the sentence offers that door" {
  promise =
    each("sleeps five", "two adults and a baby", "a queen bed", "three single beds", "a crib")
  doorless = after(heron, [:remove_door(8)])
  for other in [
    "you can connect to the Wi-Fi",
    "the room connects to fiber",
    "a well connected room",
    "handy for connecting flights",
    "stay connected",
    "without the connecting room",
    "no interconnecting door",
    "it doesn't connect to the Garden Room",
    "the connecting room is not available",
  ] {
    for text in ["{promise}; {other}.", "{other}; {promise}."] {
      expect own_challenges(heron, text, room: harbor).size == 1
      expect own_challenges(heron, text, room: harbor)
        == own_challenges(doorless, text, room: harbor)
    }
  }

  for door in [
    "with the connecting room",
    "with an interconnecting double",
    "it connects to the room next to it",
    "a door connects it to another",
    "as two connected rooms",
    "it connects to the Garden Room",
    "no stairs, and a connecting door",
  ] {
    for text in ["{promise}; {door}.", "{door}; {promise}."] {
      expect own_challenges(heron, text, room: harbor) == []
      expect own_challenges(doorless, text, room: harbor) != []
    }
  }

  lofty = after(heron, [:room(garden, :name("The Loft"))])
  expect own_challenges(lofty, "Connects to the loft; {promise}.", room: harbor) == []
}

test "a pair of rooms can't be promised more cribs than the house can bring to it" {
  house =
    after(small_inn([:queen, :crib], limit: 3), [:room(attic, :count(2)), :add_door(attic, attic)])
  text = "Two cribs with the connecting room."
  expect own_titles(house, text) == ["promises “Two cribs”"]
  expect is_listed(house, "A crib with the connecting room.")
  expect is_listed(after(house, [:own_cribs(2)]), text)
  expect not is_listed(after(house, [:own_cribs(3)]), "Three cribs with the connecting room.")
}

test "a promise that counts on the room next door is answered with what the pair has" {
  expect own_reasons(heron, "Sleeps six with the connecting room.", room: harbor)
    == ["Garden Room + Harbor Twin: The pair sleeps 5."]
}

test "each way for a pair to fall short is told of that pair, from either of its rooms" {
  (promise, steps, reason) = each<(Text, List<Change>, Text)>(
    ("Sleeps six", [], "The pair sleeps 5."),
    ("Sleeps five", [:advertise_door(8, 4)], "You advertise it for only 4."),
    ("Four adults and two teens", [], "The pair sleeps 5."),
    ("Five adults and a baby", [:room(garden, :limit(3))], "That's 6 people, over the limit of 5."),
    ("Two adults and two babies", [], "Only 1 crib."),
    ("Three adults and a baby", [:room(garden, :remove_bed(:crib))], "The pair has no crib."),
    ("Four adults and a baby", [:own_cribs(0)], "You have 0 cribs to spare for this pair."),
    ("An adult and three toddlers", [:room(garden, :limit(3))], "Needs an adult in each room."),
    (
      "Two queen beds",
      [],
      "The pair has 1 queen bed, 1 single bed, 1 pair of joinable twins and 1 crib.",
    ),
    ("Two cribs", [:room(harbor, :add_bed(:crib))], "You have 1 crib to spare for this pair."),
    ("A crib", [:band(1, :need(:low_bed))], "No age is in a band that needs a crib."),
    (
      "A guaranteed crib",
      [:room(garden, :guarantee_cribs(false))],
      "Its cribs are set to On request, in the Children step.",
    ),
  )

  found = own_challenges(
    after(heron, steps),
    "{promise} with the connecting room.",
    room: each(garden, harbor),
  )
  expect found.map(it => it.detail) == ["Garden Room + Harbor Twin: {reason}"]
}

test "a room that has two doors is told what each of its pairs has" {
  house = after(heron, [:add_door(harbor, hayloft)])
  expect own_reasons(house, "Sleeps nine with the connecting room.", room: harbor) == [
    "Garden Room + Harbor Twin: The pair sleeps 5. Harbor Twin + The Hayloft: The pair sleeps 8.",
  ]
}

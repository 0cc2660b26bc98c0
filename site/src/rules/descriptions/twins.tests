import ./description_helpers { harbor, own_challenges, own_reasons, own_titles }
import ../example { heron }
import ../helpers { after, small_inn }

test "joinable twins are a king or two singles" {
  expect own_reasons(heron, "A king or two single beds", room: harbor).is_empty()
  expect own_challenges(heron, "A king and two single beds", room: harbor).map(it => it.title)
    == ["The description of Harbor Twin counts its twins twice"]
}

test "words of choice count only in a sentence about the twins" {
  house = small_inn([:zip_twins])
  for text in [
    "A king bed and two single beds. Tea or coffee on arrival.",
    "A king bed and two single beds, for 2 max. Tea or coffee on arrival.",
    "A king bed as well as two single beds.",
    "A king as well as two singles.",
  ] {
    expect own_titles(house, text) == ["counts its twins twice"]
  }

  for text in [
    "King bed (twin beds on request).",
    "Two single beds. They can be joined into a king bed.",
    "A king bed and two single beds. The twin beds join up to form it.",
    "A desk as well as twin beds, set up as a king bed if you like.",
  ] {
    expect own_titles(house, text) == []
  }
}

test "a sentence that doesn't name a challenge's beds changes nothing about it" {
  house = small_inn([:zip_twins, :sofa_bed, :crib])
  beds =
    each("A king bed and two single beds", "Twin beds, a double", "A king or two singles", "Bunks")
  stop = each(". ", "! ", "\n", ", for 2 max. ")
  alone = own_titles(house, beds)
  expect alone.is_empty() == beds.contains(" or ")

  choices =
    "or,either,into,as,apart,together,join,joined,zip,split,converts,makes,on request,are not"
  for topic in [
    "Tea", "King Street", "Single guests", "Bring the twins", "We connect", "A sofa bed", "A crib",
  ] {
    for choice in choices.split(',') {
      other = "{topic} {choice} coffee"
      expect own_titles(house, "{beds}{stop}{other}") == alone
      expect own_titles(house, "{other}{stop}{beds}") == alone
    }
  }
}

test "tea or coffee in the same sentence isn't a choice of beds" {
  expect own_titles(small_inn([:zip_twins]), "A king bed and two single beds, with tea or coffee.")
    == ["counts its twins twice"]
}

test "a clause about something else changes nothing about the twins" {
  house = small_inn([:zip_twins, :sofa_bed, :crib])
  link = each(", with ", " with ", "; ", ", and ", " and ", " but ", ", ")
  for other in [
    "tea or coffee",
    "a crib on request",
    "a sofa bed upon request",
    "either view",
    "a door into the garden",
    "a desk as standard",
    "a sofa that becomes a bed",
    "a view that makes the trip",
  ] {
    expect own_titles(house, "A king bed and two single beds{link}{other}.")
      == ["counts its twins twice"]
    for honest in [
      "A king bed or two single beds",
      "A king bed, or if you prefer, twin beds",
      "A king bed (twin beds, on request)",
      "A king bed; twin beds, available on request",
      "A king bed with twin beds on request",
      "Twin beds, which can be joined, and so a king bed",
      "Two single beds, pushed together, give a king bed",
      "Twin beds, which we can set up for you as a king bed",
    ] {
      expect own_titles(house, "{honest}{link}{other}.") == []
    }
  }
}

test "a king doesn't pass for a double as well, while the twins that would make one are apart" {
  expect own_titles(small_inn([:king, :zip_twins]), "A king bed, a double bed and two single beds.")
    == ["counts its twins twice"]
}

test "speaking of the connecting door doesn't let twins be counted both ways" {
  // The room next door has a queen bed and a single.
  for text in [
    "With the connecting room, a king bed and three single beds.",
    "A king bed and two single beds, with a connecting door.",
    "A king bed. With the connecting room, three single beds.",
  ] {
    expect own_challenges(heron, text, room: harbor).map(it => it.title)
      == ["The description of Harbor Twin counts its twins twice"]
  }

  for text in [
    "With the connecting room, a king bed and a single bed.",
    "With the connecting room, a double bed and three single beds.",
    "With the connecting room, a king bed or three single beds.",
  ] {
    expect own_reasons(heron, text, room: harbor) == []
  }

  twins_next_door = after(heron, [:add_door(harbor, harbor)])
  expect own_challenges(
    twins_next_door,
    "With the connecting room, a king bed and two single beds.",
    room: harbor,
  ) == []
}

// Tries beds after words such as "accommodates", which may also lead to a number of people.
import ./challenges
import ./helpers { after, doubles, small_inn }
import ./inn { Inn }

fn reasons(house: Inn, text: Str) -> List<Text> {
  challenges.of(after(house, [:room(5, :describe(text))])).map(it => it.detail)
}

test "a room can't accommodate more cribs than it has" {
  house = small_inn([:queen, :crib], limit: 3)
  for text in [
    "The room can accommodate two cribs.",
    "Accommodates two cribs.",
    "Can accommodate up to 2 cots.",
  ] {
    expect (text, reasons(house, text)) == (text, ["The room has 1 queen bed and 1 crib."])
  }

  expect reasons(house, "Can accommodate one crib.") == []
  expect reasons(house, "We cannot accommodate two cribs.") == []
  expect reasons(house, "Can accommodate four.") == ["The room sleeps 2."]
}

test "a number of cribs isn't a number of people" {
  house = after(small_inn([:queen, :crib, :crib, :crib], limit: 5), [:own_cribs(3)])
  expect reasons(house, "Can accommodate three cribs.") == []
}

test "a room can't accommodate more beds or rollaways than it has" {
  expect reasons(doubles(), "The room can accommodate two extra beds.")
    == ["The room has space for only 1 rollaway."]
  expect reasons(doubles(), "The room can accommodate one extra bed.") == []
  expect reasons(doubles(), "Accommodates 4 - queen bed.") == ["The room sleeps 2."]
  expect reasons(small_inn([:queen, :queen], limit: 4, advertised: 4), "Sleeping: 3 queen beds.")
    == ["The room has 2 queen beds."]
}

// Tries refusals that are parted from a promise by a dash or a colon.
import ./challenges
import ./helpers { after, doubles, small_inn }
import ./inn { Inn }

fn reasons(house: Inn, text: Str) -> List<Text> {
  challenges.of(after(house, [:room(5, :describe(text))])).map(it => it.detail)
}

test "a not about something else, across a dash or a colon, hides no people" {
  text = each(
    "Can sleep six – not suitable for wheelchairs.",
    "Max 4 adults - not suitable for children.",
    "Breakfast not included – room for six.",
    "No pets -- can sleep six.",
  )
  expect reasons(small_inn([:queen]), text) == ["The room sleeps 2."]
}

test "nor does it hide any beds" {
  text = each("Two queen beds: not suitable for pets.", "Parking not available - two queen beds.")
  expect reasons(small_inn([:queen]), text) == ["The room has 1 queen bed."]
  expect reasons(doubles(), "Sleeps 3 with a rollaway – not suitable for toddlers.") == []
}

test "a real refusal still promises nothing" {
  text = each(
    "Not available: cribs or extra beds.",
    "Cribs - not available in this room.",
    "Extra beds: not possible.",
    "Cribs: unavailable.",
    "Not suitable for a family of four.",
  )
  expect reasons(small_inn([:queen]), text) == []
}

// Tries descriptions that speak of rollaways, through the challenges that the innkeeper sees.
import ./challenges
import ./changes { Change }
import ./helpers { after, doubles, garden_and_harbor, not_both, with_crib }
import ./inn { Inn }
import ./listing { publish }
import ./statement

fn described(house: Inn, text: Str) -> Inn { after(house, [:room(5, :describe(text))]) }

fn reasons(house: Inn, text: Str) -> List<Text> {
  challenges.of(described(house, text)).map(it => it.detail)
}

test "a description may offer the rollaways that the room has space for" {
  expect reasons(doubles(), "An extra bed can be added.") == []
  expect reasons(doubles(), each("Two roll-away beds.", "A rollaway and an extra bed."))
    == ["The room has space for only 1 rollaway."]
}

test "a room with no space for a rollaway may only refuse one" {
  house = doubles(steps: [:room(5, :rollaways(0))])
  expect reasons(house, "An extra bed can be added.") == ["The room has no space for a rollaway."]
  expect reasons(house, each("No rollaways.", "Cribs and extra beds are not available.")) == []
}

test "a description can't offer rollaways that no party could fill" {
  expect reasons(doubles(steps: [:rollaway_age(1)]), "A rollaway.")
    == ["A party that can book it could fill none."]
  snug = doubles(steps: [:rollaway_age(8), :room(5, :rollaways(2)), :room(5, :limit(2))])
  expect reasons(snug, "Two rollaways.") == ["A party that can book it could fill only 1."]
}

test "a rollaway is never guaranteed" {
  text =
    each("A rollaway is guaranteed.", "A folding bed in every room.", "We guarantee an extra bed.")
  expect reasons(doubles(), text) == ["Rollaways are always on request."]
}

test "whatever is said of a crib on request gets the same answer when it's said of a rollaway" {
  house = doubles(steps: each(with_crib, [Change.room(5, :rollaways(0))]))
  name = each("rollaway", "roll-away", "rollaway bed", "extra bed", "folding bed")
  for text in [
    "Ask for one #.",
    "#s are free.",
    "Two large #s.",
    "No charge for #s.",
    "Sorry, no #.",
    "#s aren't available.",
    "Bunks or #s are not available.",
    "One # in each room, on request.",
    "One # in all rooms.",
    "Ask for one # (not guaranteed).",
    "Guaranteed: one #.",
    "One #, and a TV in every room.",
  ] {
    expect (text, reasons(house, text.replace("#", name)).size)
      == (text, reasons(house, text.replace("#", "crib")).size)
  }
}

test "a crib and a rollaway have to be there at once" {
  text = each(
    "A crib and a rollaway.",
    "An extra bed, a queen bed and a cot.",
    "A cot plus an extra bed.",
  )
  expect reasons(doubles(steps: with_crib), text) == []
  marked = doubles(steps: with_crib + not_both)
  expect reasons(marked, text) == ["“Crib or rollaway, not both” rules that out. Say “or”."]
  expect reasons(marked, "A crib or a rollaway.") == []
  expect reasons(doubles(steps: with_crib + [:rollaway_age(8), :room(5, :limit(2))]), text)
    == ["No party could fill them all at once."]
}

test "rollaways that only a pair has are listed as needing two rooms" {
  promise = each("Two rollaways", "A crib and a rollaway")
  house =
    described(garden_and_harbor(steps: with_crib + not_both), "{promise} with the connecting room.")
  finished = publish(house) else panic("it was held back")
  expect statement.caveats(finished, finished.entries[0])
    == ["“{promise}” needs two rooms: Garden + Harbor."]
  expect reasons(
    garden_and_harbor(steps: [:own_rollaways(1)]),
    "Two rollaways with the connecting room.",
  ) == ["Garden + Harbor: You own 1 rollaway."]
}

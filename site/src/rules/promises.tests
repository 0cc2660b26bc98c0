fn subjects(text: Str) -> List<Subject> { read(text).map(promise => promise.subject) }

test "the usual ways to promise four guests are all read" {
  text = each(
    "Sleeps 4",
    "Sleeps max. 4",
    "Holds four",
    "SLEEPS: FOUR!",
    "sleeps up to four",
    "Sleeps 2-4.",
    "Sleeps 2–4",
    "sleeps 2+2",
    "Can accommodate three or four",
    "Perfect for a family of four.",
    "A 4-person room",
    "Room for four, at a pinch",
    "Up to 4 guests",
    "No smoking room sleeps four",
    "Maximum occupancy of 4",
    "Sleeps four plus one baby",
    "Café view 🌊 sleeps four…",
  )
  expect subjects(text) == [:guests(4)]
}

expect subjects("Sleeps 100") == [:guests(100)]

test "adults and children are counted apart" {
  expect subjects("Sleeps 2 adults and up to 3 small children") == [:party(2, 3)]
  expect subjects("Two adults & a child") == [:party(2, 1)]
  expect subjects("Ideal for two couples") == [:party(4, 0)]
  expect subjects("Sleeps 3 children and 2 adults") == [:party(2, 3)]
  expect subjects("A couple and their two kids") == [:party(2, 2)]
}

test "beds are read with their numbers" {
  expect subjects("Two queen-size beds, a sofa bed and a crib")
    == [:furniture(:queen, 2), :furniture(:sofa_bed, 1), :furniture(:crib, 1)]
  expect subjects("A king or twin beds") == [:furniture(:king, 1), :furniture(:single, 2)]
  expect subjects("Sleeps 2: 3 single beds") == [:guests(2), :furniture(:single, 3)]
}

test "what isn't a promise is left alone" {
  text = each(
    "",
    "On King Street, a single step from the sea.",
    "Room for two suitcases",
    "Ideal for 3 nights",
    "A couple of miles from town",
    "A hot tub for 8 people",
    "Sorry, no room for a crib.",
    "Cribs aren’t available",
    "Not suitable for a family of five",
    "It can't sleep 6",
    "Welcoming 1850 guests a year",
  )
  expect subjects(text).is_empty()
}

test "a number that counts something else isn't the top of a range" {
  expect subjects("Sleeps 2 | 25 m²") == [:guests(2)]
  expect subjects("Sleeps 2 - 4 people") == [:guests(4)]
  expect subjects("Sleep 20 yards from the sea").is_empty()
}

test "a denial ends with its clause" {
  expect subjects("No crib, but a sofa bed") == [:furniture(:sofa_bed, 1)]
}

test "a promise is quoted as it was written" {
  [alone, door, joined] =
    read("Cozy. It Sleeps Two! With the connecting door, it sleeps 5.") else panic("not three")
  expect (alone.quote, alone.sentence, alone.for_suite) == ("Sleeps Two", " It Sleeps Two!", false)
  expect door.subject == :connecting_door
  expect joined.subject == :guests(5) and joined.for_suite
}

test "any text can be read, and its sentences add up to it" (before: Text, after: Text) {
  text = "{before}. Sleeps four. {after}"
  expect sentences.split(text).map(sentence => sentence.text).join("") == text
  expect subjects(text).has(:guests(4))
}

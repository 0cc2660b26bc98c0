import ./description_helpers { marks, own_titles, reasons, subjects }
import ./promises
import ../helpers { doubles, small_inn }

test "a refusal of cribs and extra beds promises neither" {
  house = small_inn([:queen])
  expect own_titles(house, "Cribs and extra beds are not available.") == []
  expect own_titles(house, "A crib is available and pets are not allowed.") == ["promises “A crib”"]
}

test "a no that's about something else doesn't hide a promise" {
  text = each(
    "No more than 6 guests.",
    "Room for 6 guests not including infants.",
    "No charge for a crib.",
    "No pets - two queen beds.",
  )
  expect own_titles(small_inn([:queen]), text).size == 1
}

test "a refusal ends with its clause" {
  expect subjects("No crib, but a sofa bed") == [:furniture(:sofa_bed, 1)]
}

test "a refusal covers two beds that open its clause, and no bed that's offered before it" {
  first = each("extra beds", "cribs", "sofa beds", "bunks", "twin beds")
  link = each("and", "or", "&")
  denial = each("are not available", "aren't provided", "not available")
  for second in ["extra beds", "rollaway beds", "cots", "cribs", "king-size beds"] {
    for opening in ["", "Sorry, ", "Please note that ", "It's roomy but "] {
      expect subjects("{opening}{first} {link} {second} {denial}.") == []
    }

    for offer in ["It has {first}", "Two {first}", "{first} are available"] {
      expect subjects(offer).size == 1
      expect subjects("{offer} {link} {second} {denial}.") == subjects(offer)
    }
  }

  expect subjects("{first} {link} pets {denial}.") == subjects(first)
}

test "every kind of promise is cancelled by its own refusal, and by no other" {
  promise = each(
    "6 guests",
    "a family of five",
    "2 adults and a baby",
    "two queen beds",
    "a crib",
    "a connecting door",
  )
  expect subjects(promise).size == 1
  for before in [
    "No more than",
    "Not more than",
    "No charge for",
    "No extra charge for",
    "No additional cost for",
    "No fee for",
    "Not only",
    "Not just",
    "Don't miss",
    "No smoking",
    "No pets -",
    "No pets:",
    "No stairs —",
    "No TV |",
    "No lift •",
  ] {
    expect subjects("{before} {promise}.") == subjects(promise)
  }

  for rest in [
    "not including pets",
    "not counting us",
    "not far from the sea",
    "not to be missed",
  ] {
    expect subjects("{promise} {rest}.") == subjects(promise)
  }

  for before in [
    "No space for", "Not for", "We can't offer", "Without", "Not available:", "No pets or",
  ] {
    expect subjects("{before} {promise}.") == []
  }

  for rest in [" is not possible", ": not available", " - not provided", " unavailable"] {
    expect subjects("{promise}{rest}.") == []
  }
}

test "a not about something else, across a dash or a colon, hides no people" {
  text = each(
    "Can sleep six – not suitable for wheelchairs.",
    "Max 4 adults - not suitable for children.",
    "Breakfast not included – room for six.",
    "No pets -- can sleep six.",
  )
  expect reasons(small_inn([:queen]), text) == ["The room sleeps 2."]
}

test "nor does it hide any beds" {
  text = each("Two queen beds: not suitable for pets.", "Parking not available - two queen beds.")
  expect reasons(small_inn([:queen]), text) == ["The room has 1 queen bed."]
  expect reasons(doubles(), "Sleeps 3 with a rollaway – not suitable for toddlers.") == []
}

test "a real refusal still promises nothing" {
  text = each(
    "Not available: cribs or extra beds.",
    "Cribs - not available in this room.",
    "Extra beds: not possible.",
    "Cribs: unavailable.",
    "Not suitable for a family of four.",
  )
  expect reasons(small_inn([:queen]), text) == []
}

const offers = [
  "can sleep six",
  "6 guests",
  "4 adults",
  "2 adults and a baby",
  "a family of five",
  "two queen beds",
  "bunks and cribs",
  "an extra bed",
  "a connecting door",
  "crib guaranteed",
  "guaranteed crib",
  "a crib in every room",
  "in every room, a crib",
]

const wordings = [
  "not available", "not provided", "not included", "not allowed", "not possible", "unavailable",
]

// The harm is a promise that's listed unchecked, because something else was refused beside it.
test "a promise is read just as it is alone, whatever is refused on the other side of a mark" {
  (offer, mark) = (each(offers), each(marks))
  alone = subjects(offer)
  expect not alone.is_empty()
  others: List<Text> = [
    "no pets",
    "not for pets",
    "pets aren't allowed",
    "aren't pets a bore",
    "is not far",
    "are not for pets",
    "without stairs",
    "we cannot park",
    "never noisy",
    "not for a child",
    "a child is not allowed",
    "no children under 5",
    "parking not guaranteed",
    "can't guarantee parking",
  ]

  for other in others + wordings.map(it => "parking {it}") {
    for text in ["{offer}{mark}{other}.", "{other}{mark}{offer}."] {
      // This is the range of guests "5–6".
      if text.contains("5–") and offer[0].is_digit() { continue }
      expect (text, subjects(text)) == (text, alone)
    }
  }
}

test "the six wordings cross one mark, if they come first after it or are the whole clause before" {
  (wording, mark) = (each(wordings), each(marks))
  for offer in [
    "6 guests", "groups of 5–6", "two queen beds", "cribs or cots", "a connecting door",
  ] {
    for text in [
      "{offer}{mark}{wording}.",
      "{offer}{mark}{wording} in this room.",
      "{wording}{mark}{offer}.",
      "Sorry, {wording}{mark}{offer}.",
      "Quiet – {wording}: {offer}.",
    ] {
      expect (text, subjects(text)) == (text, [])
    }

    for text in [
      "{offer}{mark}are {wording}.",
      "{offer}{mark}parking{mark}{wording}.",
      "{wording} today{mark}{offer}.",
      "{wording}{mark}parking{mark}{offer}.",
      "Parking{mark}{wording} – {offer}.",
      "Parking is near but {wording} – {offer}.",
    ] {
      expect (text, subjects(text)) == (text, subjects(offer))
    }
  }
}

test "a not across a mark hides no promise in a name either" {
  name = "Suite for 6 Guests{each(marks)}Not for Pets"
  expect promises.read_name(name).map(it => it.subject) == [:guests(6)]
}

test "a number that isn't read before a mark is questioned, though a not follows" {
  expect reasons(small_inn([:queen]), "Room for six{each(marks)}not for pets.")
    == ["Is 6 about guests? The room is advertised for 2."]
}

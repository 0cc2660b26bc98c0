import ./description_helpers { described, reasons, subjects }
import ../challenges
import ../changes { Change }
import ../helpers { after, doubles, garden_and_harbor, not_both, published, roomy, with_crib }
import ../statement

test "an extra bed is a rollaway, but an extra-large bed or an extra single isn't" {
  expect subjects(each("An extra bed", "An extra roll-away bed", "Room 2: extra bed"))
    == [:furniture(:rollaway, 1)]
  expect subjects(
    each("Room for 2 extra beds", "Two single rollaways", "Two folding rollaway beds")
  ) == [:furniture(:rollaway, 2)]
  expect subjects("An extra-large bed, and extra bedding") == []
  expect subjects("Let your cares roll away") == []
  expect subjects("An extra single bed") == [:furniture(:single, 1)]
}

// How many rollaways the first people in the text may count on.
fn counted_on(text: Str) -> Allowance {
  for subject in subjects(text) {
    if subject is :with_rollaways(_, allowed) { return allowed }
  }

  panic("nobody counts on a rollaway")
}

// The harm is guests who ask for the rollaways that they read of, and need more.
test "people count on the rollaways that are named, whatever they cost and whatever else is counted" {
  (named, allowed) = each<(Text, Allowance)>(
    ("#", :up_to(1)),
    ("the #", :up_to(1)),
    ("our free #", :up_to(1)),
    ("an adult-size #", :up_to(1)),
    ("a two-person #", :up_to(1)),
    ("a $20 #", :up_to(1)),
    ("the € 3 #", :up_to(1)),
    ("#(s)", :up_to(1)),
    ("one of our #s", :up_to(1)),
    ("#s (max 1)", :up_to(1)),
    ("#s (x 1)", :up_to(1)),
    ("2 of them using the #", :up_to(1)),
    ("2 x #", :up_to(2)),
    ("two #s", :up_to(2)),
    ("two $20 #s", :up_to(2)),
    ("two 6 ft #s", :up_to(2)),
    ("two of our #s", :up_to(2)),
    ("a couple of #s", :up_to(2)),
    ("both #s", :up_to(2)),
    ("two adult-size #s", :up_to(2)),
    ("two one-person #s", :up_to(2)),
    ("#s", :all),
    ("our free #s", :all),
    ("$3 #s", :all),
  )

  for name in ["rollaway", "roll-away bed", "extra bed", "folding bed"] {
    for opening in ["Sleeps 7", "Room 9 sleeps 3 adults and 4 teens", "For $90 it sleeps 7"] {
      start = "{opening} with {named.replace("#", name)}"
      for rest in [
        ".",
        " for 3 nights.",
        " ($20 for extra beds).",
        " (20 for extra beds).",
        "; £15 rollaways.",
        "; 15€ rollaways.",
        "; $15-20 rollaways.",
        "; 15–20 EUR rollaways.",
        " (we charge 20 euros nightly, rollaways included).",
        " (rollaways: $20).",
      ] {
        expect (start + rest, counted_on(start + rest)) == (start + rest, allowed)
      }

      with_singular = if allowed == :all { Allowance.up_to(1) } else { allowed }
      expect (start, counted_on("{start} ($20 per rollaway).")) == (start, with_singular)
    }
  }
}

test "a number after the noun is read only in place of all, since it may count something else" {
  expect counted_on("Sleeps 7 with rollaways: 2.") == :up_to(2)
  expect counted_on("Sleeps 7 with a rollaway (extra beds: 20).") == :up_to(1)
}

test "a rollaway that's named again for its price isn't a second one" {
  again = each("a rollaway costs $20", "an extra bed is $20", "a $20 rollaway fee")
  expect counted_on("Sleeps 4 with a rollaway, and {again}.") == :up_to(1)
  expect subjects("Sleeps 2 plus a rollaway, and {again}.")[0]
    == subjects("Sleeps 3 with a rollaway.")[0]
  expect counted_on("Sleeps 4 when a rollaway and an extra bed is added.") == :up_to(2)
}

test "a price isn't a number of rollaways to find space for, or of people to put in them" {
  expect subjects("A $20 rollaway") == [:furniture(:rollaway, 1)]
  expect subjects("Two £20 rollaways") == [:furniture(:rollaway, 2)]
  expect subjects("Sleeps 2 + $20 extra bed") == subjects("Sleeps 2 + 1 extra bed")
  expect subjects("Sleeps 2 plus a $20 extra bed") == subjects("Sleeps 2 + 1 extra bed")
}

test "a description may offer the rollaways that the room has space for" {
  expect reasons(doubles(), "An extra bed can be added.") == []
  expect reasons(doubles(), each("Two roll-away beds.", "A rollaway and an extra bed."))
    == ["The room has space for only 1 rollaway."]
}

test "a room with no space for a rollaway may only refuse one" {
  house = doubles(steps: [:room(5, :rollaways(0))])
  expect reasons(house, "An extra bed can be added.") == ["The room has no space for a rollaway."]
  expect reasons(house, each("No rollaways.", "Cribs and extra beds are not available.")) == []
}

test "a description can't offer rollaways that no party could fill" {
  expect reasons(doubles(steps: [:rollaway_age(1)]), "A rollaway.")
    == ["A party that can book it could fill none."]
  snug = doubles(steps: [:rollaway_age(8), :room(5, :rollaways(2)), :room(5, :limit(2))])
  expect reasons(snug, "Two rollaways.") == ["A party that can book it could fill only 1."]
}

test "a rollaway is never guaranteed" {
  text =
    each("A rollaway is guaranteed.", "A folding bed in every room.", "We guarantee an extra bed.")
  expect reasons(doubles(), text) == ["Rollaways are always on request."]
}

test "whatever is said of a crib on request gets the same answer when it's said of a rollaway" {
  house = doubles(steps: each(with_crib, [Change.room(5, :rollaways(0))]))
  name = each("rollaway", "roll-away", "rollaway bed", "extra bed", "folding bed")
  for text in [
    "Ask for one #.",
    "#s are free.",
    "Two large #s.",
    "No charge for #s.",
    "Sorry, no #.",
    "#s aren't available.",
    "Bunks or #s are not available.",
    "One # in each room, on request.",
    "One # in all rooms.",
    "Ask for one # (not guaranteed).",
    "Guaranteed: one #.",
    "One #, and a TV in every room.",
  ] {
    expect (text, reasons(house, text.replace("#", name)).size)
      == (text, reasons(house, text.replace("#", "crib")).size)
  }
}

test "a crib and a rollaway have to be there at once" {
  text = each(
    "A crib and a rollaway.",
    "An extra bed, a queen bed and a cot.",
    "A cot plus an extra bed.",
  )
  expect reasons(doubles(steps: with_crib), text) == []
  marked = doubles(steps: with_crib + not_both)
  expect reasons(marked, text) == ["“Crib or rollaway, not both” rules that out. Say “or”."]
  expect reasons(marked, "A crib or a rollaway.") == []
  expect reasons(doubles(steps: with_crib + [:rollaway_age(8), :room(5, :limit(2))]), text)
    == ["No party could fill them all at once."]
}

test "rollaways that only a pair has are listed as needing two rooms" {
  promise = each("Two rollaways", "A crib and a rollaway")
  house =
    described(garden_and_harbor(steps: with_crib + not_both), "{promise} with the connecting room.")
  finished = published(house)
  expect statement.caveats(finished, finished.entries[0])
    == ["“{promise}” needs two rooms: Garden + Harbor."]
  expect reasons(
    garden_and_harbor(steps: [:own_rollaways(1)]),
    "Two rollaways with the connecting room.",
  ) == ["Garden + Harbor: You own 1 rollaway."]
}

test "people may count on a rollaway only if their own sentence promises one" {
  expect reasons(
    doubles(),
    each("Sleeps 3 with a rollaway.", "An extra bed makes room for 3 adults."),
  ) == []
  for text in [
    "Sleeps 3.",
    "Sleeps 3. A rollaway is on request.",
    "Sleeps 3 without a rollaway.",
    "Sleeps 3, with 0 rollaways.",
    "Sleeps two adults and a child.",
  ] {
    expect reasons(doubles(), text)
      == ["The room sleeps 2. Rollaways count only if the same sentence promises one."]
  }

  expect reasons(doubles(), "Sleeps 4 with a rollaway.") == ["Beds for only 3, counting rollaways."]
  expect reasons(doubles(steps: [:room(5, :limit(2))]), "Sleeps 3 with a rollaway.")
    == ["That's 3 people, over the limit of 2."]
}

const takes_two = "It takes 2 rollaways, but the sentence promises only 1."

test "people may count on only as many rollaways as their sentence promises" {
  for text in [
    "Sleeps 4 with a rollaway.",
    "Sleeps 4 with one extra bed.",
    "Sleeps two adults and two children with an extra bed.",
    "Sleeps 3 + 1 rollaway.",
    "Sleeps 3 plus 1 free rollaway.",
    "Sleeps 4 with a rollaway. Two rollaways are on request.",
    "Sleeps 4 with a rollaway (an extra bed).",
    "Sleeps 4 with a rollaway, and rollaways are free.",
    "Rollaways are free, so it sleeps 4 with a rollaway.",
    "Rollaways are free, and a rollaway makes room for 4.",
    "Sleeps 4 with a rollaway, but not two rollaways.",
    "Sleeps 4 with an optional rollaway.",
    "Sleeps 4 with 1 free, portable extra bed.",
    "Sleeps 4 with a child's folding bed.",
  ] {
    expect (text, reasons(roomy(), text)) == (text, [takes_two])
  }

  for text in [
    "Sleeps 3 with a rollaway.",
    "Sleeps 3 with two rollaways.",
    "Sleeps 4 with two rollaways.",
    "Sleeps 4 with extra beds.",
    "Sleeps 2 + 2 rollaways.",
    "Sleeps 4 with one or two rollaways.",
    "Sleeps 4 with a rollaway and an extra bed.",
    "Sleeps 4 with a free rollaway and an extra bed.",
    "Sleeps 4 with a couple of rollaways.",
    "Sleeps 4 in one room using rollaways.",
  ] {
    expect (text, reasons(roomy(), text)) == (text, [])
  }
}

test "a rollaway in the singular is one, unless a number counts more" {
  for text in [
    "Sleeps 4 with the rollaway.",
    "Sleeps 4 with rollaway.",
    "Sleeps 4 with an adult-size rollaway.",
    "Sleeps 4 with a one-person rollaway.",
    "Sleeps 4 with a rollaway ($20 for extra beds).",
    "It can accommodate one extra bed, and then sleeps 4.",
  ] {
    expect (text, reasons(roomy(), text)) == (text, [takes_two])
  }

  for text in [
    "Sleeps 3 with the rollaway.",
    "Sleeps 4 with extra beds.",
    "Sleeps 4 with 2 x rollaway.",
    "Sleeps 4 with two extra beds ($20 per rollaway).",
  ] {
    expect (text, reasons(roomy(), text)) == (text, [])
  }
}

test "the number of rollaways is blamed only if more would keep the promise" {
  expect reasons(roomy(), "Sleeps 5 with a rollaway.") == ["Beds for only 4, counting rollaways."]
  expect reasons(after(roomy(), [:rollaway_age(8)]), "Sleeps 4 adults with a rollaway.")
    == ["Rollaways are only for children up to age 8."]
}

test "a pair is told the fewest rollaways that its promise takes" {
  house = garden_and_harbor(
    steps: [Change.own_rollaways(4)]
      + [5, 6].flat_map(id => { [Change.room(id, :limit(4)), :room(id, :rollaways(2))] })
  )

  expect reasons(house, "Sleeps 7 with a rollaway and the connecting room.")
    == ["Garden + Harbor: It takes 3 rollaways, but the sentence promises only 1."]
  expect reasons(house, "Sleeps 8 with the connecting room and two free rollaways.")
    == ["Garden + Harbor: It takes 4 rollaways, but the sentence promises only 2."]
  expect reasons(house, "Sleeps 7 with the connecting room and three rollaways.") == []
  expect reasons(house, "With the connecting room, it sleeps 7 in two rooms, using rollaways.")
    == []
  expect reasons(house, "With the connecting room, it sleeps 2 adults and 5 kids using rollaways.")
    == []

  // The room alone would need two.
  finished = published(described(house, "Sleeps 4 with a rollaway and the connecting room."))
  expect statement.caveats(finished, finished.entries[0])
    == ["“Sleeps 4” needs two rooms: Garden + Harbor."]
}

test "a room's name never counts on a rollaway" {
  house = doubles(steps: [:room(5, :name("Suite for 3 with a rollaway"))])
  expect reasons(house, each("", "Sleeps 3 with a rollaway.")) == ["The room sleeps 2."]
}

test "a promised child may be of any age that gets a rollaway, and a teen is too old" {
  house = doubles(steps: [:rollaway_age(8)])
  expect reasons(house, "Sleeps two adults and a child with a rollaway.") == []
  expect reasons(house, "Sleeps two adults and a teen with a rollaway.")
    == ["Rollaways are only for children up to age 8."]
}

test "a promised party is told of the one rule that's in its way, at the ages that come nearest" {
  house = doubles(steps: with_crib + [:rollaway_age(8)])
  text = "Sleeps 2 adults, a child and a baby with a rollaway."
  expect reasons(house, text) == []
  expect reasons(after(house, not_both), text) == ["Crib or rollaway, not both."]
  expect reasons(after(house, [:own_rollaways(0)]), text).has("No rollaway in stock.")
}

test "a room that's advertised for fewer than it sleeps can't promise more with a rollaway" {
  house = doubles(steps: [:room(5, :add_bed(:single)), :room(5, :limit(4))])
  [found] = challenges.of(described(house, "Sleeps 4 with a rollaway.")) else panic("not one")
  expect found.detail == "You advertise it for only 2."
  expect found.fixes.map(fix => fix.label) == ["Advertise for 3", "Cut that sentence"]
  expect reasons(after(house, [found.fixes[0].change]), "Sleeps 4 with a rollaway.") == []
}

test "a pair's rollaways count only in a sentence that offers both them and the door" {
  house = garden_and_harbor()
  text = "Sleeps 6 with rollaways and the connecting room."
  finished = published(described(house, text))
  expect statement.caveats(finished, finished.entries[0])
    == ["“Sleeps 6” needs two rooms: Garden + Harbor."]
  expect reasons(house, each("Sleeps 6 with rollaways.", "Sleeps 6 with the connecting room.")).size
    == 1
  expect reasons(after(house, [:own_rollaways(1)]), text)
    == ["Garden + Harbor: Only 1 rollaway in stock."]
}

test "a number that's added to a total counts both the people and the rollaways" {
  house =
    doubles(steps: [:room(5, :add_bed(:single)), :room(5, :limit(4)), :room(5, :advertise(3))])
  expect reasons(house, "Sleeps 3 + 1 rollaway.") == []
  expect reasons(house, "Sleeps 2 plus 2 extra beds.")
    == ["The room has space for only 1 rollaway."]
  expect reasons(house, "Sleeps 4 + 1 rollaway.") == ["Beds for only 4, counting rollaways."]
}

test "a rollaway that plus joins on is for one more person" {
  for text in [
    "Sleeps 3 plus an extra bed.",
    "Sleeps 3 plus extra bed.",
    "Sleeps 3 adults + 1 extra bed.",
    "Sleeps 3 guests plus one extra bed.",
  ] {
    expect (text, reasons(doubles(), text)) == (text, ["Beds for only 3, counting rollaways."])
  }

  for text in [
    "Sleeps 2 plus an extra bed.",
    "Sleeps 2 adults + 1 extra bed.",
    "Sleeps 3 with an extra bed.",
  ] {
    expect reasons(doubles(), text) == []
    expect reasons(doubles(steps: [:rollaway_age(8)]), text) == []
  }

  expect reasons(roomy(), "Sleeps 2 adults plus two extra beds.") == []
  expect reasons(roomy(), "Sleeps 3 adults plus two extra beds.")
    == ["Beds for only 4, counting rollaways."]
}

// The harm is a guest who comes for the extra bed, and finds that it was already counted.
test "however people and rollaways are added, the sentence passes just if they all have a bed" {
  people =
    each("Sleeps #", "Room for #", "Sleeps # max", "Sleeps # adults", "# guests", "A family of #")
  (added, count) = each(
    ("an extra bed", 1),
    ("rollaway", 1),
    ("extra beds", 1),
    ("1 roll-away", 1),
    ("an optional folding bed", 1),
    ("a one-person rollaway", 1),
    ("two extra beds", 2),
    ("2 x rollaway", 2),
    ("up to 2 rollaways", 2),
    ("1 or 2 extra beds", 2),
    ("two free rollaways", 2),
    ("a rollaway and an extra bed", 2),
    ("1 rollaway + 1 extra bed", 2),
  )

  // It's advertised for 3, so that no question stands in for a challenge.
  house = doubles(steps: [
    :room(5, :add_bed(:single)),
    :room(5, :advertise(3)),
    :room(5, :rollaways(count)),
  ])
  for size in 2..=4 {
    for limit in 3..=6 {
      for link in [" plus ", " + ", ", plus "] {
        text = "{people.replace("#", "{size}")}{link}{added}."
        found = challenges.of(described(after(house, [:room(5, :limit(limit))]), text))
        is_true = size <= 3 and size + count <= limit
        expect (text, found.map(it => it.title.contains(" promises ")))
          == (text, List.filled(Int(not is_true), true))
      }
    }
  }
}

test "a rollaway adds nobody unless plus joins it straight on to the people" {
  for text in [
    "Sleeps 3 with an extra bed.",
    "Sleeps 3 in a queen plus an extra bed.",
    "Sleeps 3: a queen bed + 1 rollaway.",
    "Sleeps 3 plus a dog, with an extra bed.",
    "Sleeps 2 plus a child on a rollaway.",
    "Sleeps 2 + 1 on a rollaway.",
  ] {
    expect (text, reasons(doubles(), text)) == (text, [])
  }

  for text in [
    "Sleeps 2 + 1 extra bed not available.",
    "Sleeps 2 plus no extra beds.",
    "It can't sleep 4 + 1 extra bed.",
  ] {
    expect (text, reasons(doubles(steps: [:room(5, :rollaways(0))]), text)) == (text, [])
  }
}

test "a sum of people is kept whole, whatever is said of rollaways next" {
  expect reasons(doubles(), "Sleeps 2+2 without extra beds.") == ["The room sleeps 2."]
  expect reasons(doubles(), "Sleeps 2+1 plus rollaway.") == ["Beds for only 3, counting rollaways."]
}

test "a rollaway that's joined on in a name adds a person too" {
  name = each("Suite for 2 + 1 Extra Bed", "Sleeps 2 Plus Rollaway")
  expect reasons(doubles(steps: [:room(5, :name(name))]), "") == ["The room sleeps 2."]
}

import ./description_helpers {
  attic, garden, harbor, is_listed, own_reasons, own_titles, reasons, subjects,
}
import ./phrases { Subject }
import ./promises
import ../ages { Need }
import ../beds { Bed }
import ../example { heron }
import ../helpers { after, doubles, published, small_inn }
import ../statement
import ../words

test "beds are read with their numbers" {
  expect subjects("Two queen-size beds, a sofa bed and a crib")
    == [:furniture(:queen, 2), :furniture(:sofa_bed, 1), :furniture(:crib, 1)]
  expect subjects("A king or twin beds") == [:furniture(:king, 1), :furniture(:single, 2)]
  expect subjects("Sleeps 2: 3 single beds") == [:guests(2), :furniture(:single, 3)]
}

test "every name for a bed is read with its number, in the plural and after a describing word" {
  bed = each(Bed.king, :queen, :double, :single, :sofa_bed, :bunk, :crib, :rollaway)
  for name in names(bed).split(',').map(it => it.trim()).filter(it => not it.ends_with("s")) {
    noun = if bed is :sofa_bed | :bunk | :crib | :rollaway { name } else { "{name} bed" }
    plural = if noun.ends_with("ch") { "{noun}es" } else { "{noun}s" }
    places = if name == "bunk bed" { 2 } else { 1 }
    for word in ["", "large ", "comfy new ", "extra-large ", "full-size "] {
      expect subjects("A {word}{noun}") == [:furniture(bed, places)]
      for number in ["Three", "3", "3 x", "3x"] {
        expect subjects("{number} {word}{plural}") == [:furniture(bed, 3 * places)]
      }
    }
  }

  expect subjects("Two baby cribs") == [:furniture(:crib, 2)]
  expect subjects("It has connecting doors") == [:connecting_door]
  expect subjects("Room 7 has twin beds") == [:furniture(:single, 2)]
}

test "a number before a colon or a dash doesn't count the bed that's described next" {
  expect subjects(each("Room 2: large double bed", "Floor 2 - new double bed"))
    == [:furniture(:double, 1)]
}

test "a bed that's promised has to be there" {
  expect own_reasons(heron, "A double bed and a crib", room: garden).is_empty()
  expect own_reasons(heron, "A sofa bed", room: harbor)
    == ["The room has 1 pair of joinable twins."]
  expect own_reasons(heron, "Two queens", room: garden).size == 1
}

test "beds keep their number, whatever they're called" {
  text =
    each("Two travel cots", "Two sleeper sofas", "Three comfortable single beds", "3 x single beds")
  expect own_titles(small_inn([:single, :single, :sofa_bed, :crib], limit: 4), text)
    == ["promises “{text}”"]
}

test "two bunk beds are two frames, and two bunks are two places" {
  one_frame = small_inn([:queen, :bunk], limit: 4, advertised: 4)
  expect own_titles(one_frame, "A queen bed and two bunk beds.") == ["promises “two bunk beds”"]
  expect is_listed(
    after(one_frame, [:room(attic, :add_bed(:bunk))]),
    "A queen bed and two bunk beds.",
  )
  for house in [one_frame, after(one_frame, [:room(attic, :add_bed(:bunk))])] {
    expect is_listed(house, "A queen bed and two bunks.")
    expect is_listed(house, "A queen bed and bunk beds.")
  }
}

test "each frame has two bunks, and bunk beds with no number need one frame" {
  (frames, said) = (each(0..=2), each(1..=5))
  house = small_inn([Bed.queen] + List.filled(frames, Bed.bunk))
  expect is_listed(house, "{said} bunks") == (said <= 2 * frames)
  expect is_listed(house, "A bunk bed and {said} bunks") == (2 + said <= 2 * frames)
  expect is_listed(house, "Bunk beds") == (frames > 0)
}

test "a description may count any bed as the listing's own facts do, and no higher" {
  bed = each(Bed.king, :queen, :double, :single, :sofa_bed, :bunk)
  (has, said, more) = (each(1..=3), each(1..=4), each(0..=2))
  house = small_inn(List.filled(has, bed), advertised: 1)
  first = words.furniture(List.filled(said, bed))
  text = if more == 0 { first } else { "{first} and {words.furniture(List.filled(more, bed))}" }
  expect (text, is_listed(house, text)) == (text, said + more <= has)
}

test "a description can't offer cribs that no party could use" {
  no_crib_band = after(small_inn([:queen, :crib], limit: 3), [:band(1, :need(:low_bed))])
  expect own_reasons(no_crib_band, "A crib is available.")
    == ["No age is in a band that needs a crib."]
  expect own_reasons(small_inn([:single, :crib], limit: 1, advertised: 1), "A crib is available.")
    == ["With an adult, there's a place for no baby."]
  expect own_reasons(after(small_inn([:queen, :crib, :crib]), [:own_cribs(2)]), "Two cribs.")
    == ["With an adult, there's a place for only 1 baby."]
}

test "a description may offer just as many cribs as the listing's own facts do" {
  (has, limit, owned) = (each(1..=3), each(1..=4), each(3, 6))
  (need, is_sure, has_door) = (each(Need.crib, :low_bed), each(false, true), each(false, true))
  var house = after(
    small_inn([Bed.single] + List.filled(has, Bed.crib), limit: limit, advertised: 1),
    [
      :room(attic, :count(2)),
      :room(attic, :guarantee_cribs(is_sure)),
      :own_cribs(if is_sure { 6 } else { owned }),
      :band(1, :need(need)),
    ],
  )

  if has_door { house = after(house, [:add_door(attic, attic)]) }
  finished = published(house)
  facts = statement.facts(finished, finished.entries[Int(has_door)]).join(" ")
  for count in 1..=6 {
    is_offered = count == 1 and facts.contains("A crib is")
      or any most in count..=6 { facts.contains("Up to {most} cribs") }
    door = if has_door { " with the connecting room" } else { "" }
    expect is_listed(house, "{count} cribs{door}.") == is_offered
    expect is_listed(house, "{count} cribs guaranteed{door}.") == (is_offered and is_sure)
  }
}

test "a cot is a crib" {
  house = small_inn([:queen])
  expect own_titles(house, "A cot is available.") == ["promises “A cot”"]
  expect is_listed(house, "No cots.")
  expect is_listed(small_inn([:queen, :crib], limit: 3), each("A cot is available.", "No cots."))
}

test "whatever is said of a crib gets the same answer when it's said of a cot" {
  (has, is_sure) = (each(0..=2), each(false, true))
  house = after(small_inn([Bed.queen] + List.filled(has, Bed.crib), limit: 4), [
    :room(attic, :guarantee_cribs(is_sure)),
    :own_cribs(2),
  ])

  for text in [
    "Cribs are free.",
    "Two large cribs.",
    "A crib and a travel crib.",
    "We guarantee a crib.",
    "Sleeps 2 + 1 crib.",
    "Sleeps 2 plus a baby crib.",
    "No charge for a crib.",
    "Sorry, no crib.",
    "Cribs and extra beds are not available.",
    "Bunks or cribs are not available.",
  ] {
    expect (text, own_reasons(house, text.replace("rib", "ot"))) == (text, own_reasons(house, text))
  }
}

// The rest try beds after words such as "accommodates", which may also lead to a number of people.

test "a room can't accommodate more cribs than it has" {
  house = small_inn([:queen, :crib], limit: 3)
  for text in [
    "The room can accommodate two cribs.",
    "Accommodates two cribs.",
    "Can accommodate up to 2 cots.",
  ] {
    expect (text, reasons(house, text)) == (text, ["The room has 1 queen bed and 1 crib."])
  }

  expect reasons(house, "Can accommodate one crib.") == []
  expect reasons(house, "We cannot accommodate two cribs.") == []
  expect reasons(house, "Can accommodate four.") == ["The room sleeps 2."]
}

test "a number of cribs isn't a number of people" {
  house = after(small_inn([:queen, :crib, :crib, :crib], limit: 5), [:own_cribs(3)])
  expect reasons(house, "Can accommodate three cribs.") == []
}

test "a room can't accommodate more beds or rollaways than it has" {
  expect reasons(doubles(), "The room can accommodate two extra beds.")
    == ["The room has space for only 1 rollaway."]
  expect reasons(doubles(), "The room can accommodate one extra bed.") == []
  expect reasons(doubles(), "Accommodates 4 - queen bed.") == ["The room sleeps 2."]
  expect reasons(small_inn([:queen, :queen], limit: 4, advertised: 4), "Sleeping: 3 queen beds.")
    == ["The room has 2 queen beds."]
}

const leads = ["accommodate", "Accommodates", "sleeping", "Sleeping:"]

// The harm is a number of beds that nobody checks, because it was taken for people.
test "any number of any bed promises the same, whether or not a word for people leads to it" {
  lead = each(leads)
  bed = each(
    "queen beds",
    "singles",
    "sofa beds",
    "bunks",
    "baby cots",
    "large cribs",
    "extra beds",
  )
  for before in ["", "It can ", "A crib and ", "Sleeps 4, ", "No pets – ", "We guarantee to "] {
    for number in [
      "", "a ", "one ", "3 ", "3 x ", "up to two ", "1 or 2 ", "1–2 ", "a maximum of 4 ",
    ] {
      for rest in [".", " and a rollaway.", ", and then sleeps 4."] {
        text = "{before}{lead} {number}{bed}{rest}"
        expect (text, subjects(text)) == (text, subjects("{before}{number}{bed}{rest}"))
      }
    }
  }
}

test "a number that's parted from the bed still counts people" {
  lead = each(leads)
  for mark in [" - ", " – ", "—", ": ", ", ", " (", " / ", " in a ", " guests, "] {
    for bed in ["queen bed", "large double bed", "2 queen beds", "crib"] {
      text = "{lead} 4{mark}{bed}."
      expect (text, subjects(text)) == (text, [Subject.guests(4)] + subjects(bed))
    }
  }
}

test "a room's number doesn't count the beds that it accommodates" {
  expect subjects("Room 7 accommodates cribs.") == [:furniture(:crib, 1)]
}

test "a refusal to accommodate beds passes, and a name is still read for people" {
  expect subjects(each("We can't accommodate four cribs.", "We cannot accommodate 2 extra beds."))
    == []
  expect reasons(small_inn([:queen, :crib], limit: 3), "We are unable to accommodate two cribs.")
    == []
  expect promises.read_name("Sleeping 3 Queen Beds").map(it => it.subject) == [:guests(3)]
}

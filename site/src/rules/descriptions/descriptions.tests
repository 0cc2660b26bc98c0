import ./description_helpers {
  attic, garden, harbor, hayloft, is_listed, own_challenges, own_reasons, own_titles,
}
import ../ages { Need }
import ../changes { Change }
import ../example { heron }
import ../helpers { after, mixed_cribs, published, small_inn }
import ../statement

test "a bed that's promised has to be there" {
  expect own_reasons(heron, "A double bed and a crib", room: garden).is_empty()
  expect own_reasons(heron, "A sofa bed", room: harbor)
    == ["The room has 1 pair of joinable twins."]
  expect own_reasons(heron, "Two queens", room: garden).size == 1
}

test "one bed doesn't pass for two of those in a list" {
  text = each("A queen bed and a double bed", "A queen bed downstairs and a queen bed")
  expect own_titles(small_inn([:queen]), text) == ["promises “{text}”"]
  expect own_titles(small_inn([:queen, :queen]), text) == []
}

test "a bed that's named again, or offered in place of another, isn't added to it" {
  text = each(
    "A king bed. The double bed faces the sea.",
    "A double bed (a king).",
    "A king bed or a double bed.",
    "We have a crib, and cribs are free.",
  )
  expect own_titles(small_inn([:king, :crib]), text) == []
}

test "a description can't offer cribs that no party could use" {
  no_crib_band = after(small_inn([:queen, :crib], limit: 3), [:band(1, :need(:low_bed))])
  expect own_reasons(no_crib_band, "A crib is available.")
    == ["No age is in a band that needs a crib."]
  expect own_reasons(small_inn([:single, :crib], limit: 1, advertised: 1), "A crib is available.")
    == ["With an adult, there's a place for no baby."]
  expect own_reasons(after(small_inn([:queen, :crib, :crib]), [:own_cribs(2)]), "Two cribs.")
    == ["With an adult, there's a place for only 1 baby."]
}

test "a description may offer just as many cribs as the listing's own facts do" {
  (has, limit, owned) = (each(1..=3), each(1..=4), each(3, 6))
  (need, is_sure, has_door) = (each(Need.crib, :low_bed), each(false, true), each(false, true))
  var house = after(
    small_inn([Bed.single] + List.filled(has, Bed.crib), limit: limit, advertised: 1),
    [
      :room(attic, :count(2)),
      :room(attic, :guarantee_cribs(is_sure)),
      :own_cribs(if is_sure { 6 } else { owned }),
      :band(1, :need(need)),
    ],
  )

  if has_door { house = after(house, [:add_door(attic, attic)]) }
  finished = published(house)
  facts = statement.facts(finished, finished.entries[Int(has_door)]).join(" ")
  for count in 1..=6 {
    is_offered = count == 1 and facts.contains("A crib is")
      or any most in count..=6 { facts.contains("Up to {most} cribs") }
    door = if has_door { " with the connecting room" } else { "" }
    expect is_listed(house, "{count} cribs{door}.") == is_offered
    expect is_listed(house, "{count} cribs guaranteed{door}.") == (is_offered and is_sure)
  }
}

test "beds keep their number, whatever they're called" {
  text =
    each("Two travel cots", "Two sleeper sofas", "Three comfortable single beds", "3 x single beds")
  expect own_titles(small_inn([:single, :single, :sofa_bed, :crib], limit: 4), text)
    == ["promises “{text}”"]
}

test "a cot is a crib" {
  house = small_inn([:queen])
  expect own_titles(house, "A cot is available.") == ["promises “A cot”"]
  expect is_listed(house, "No cots.")
  expect is_listed(small_inn([:queen, :crib], limit: 3), each("A cot is available.", "No cots."))
}

test "whatever is said of a crib gets the same answer when it's said of a cot" {
  (has, is_sure) = (each(0..=2), each(false, true))
  house = after(small_inn([Bed.queen] + List.filled(has, Bed.crib), limit: 4), [
    :room(attic, :guarantee_cribs(is_sure)),
    :own_cribs(2),
  ])

  for text in [
    "Cribs are free.",
    "Two large cribs.",
    "A crib and a travel crib.",
    "We guarantee a crib.",
    "Sleeps 2 + 1 crib.",
    "Sleeps 2 plus a baby crib.",
    "No charge for a crib.",
    "Sorry, no crib.",
    "Cribs and extra beds are not available.",
    "Bunks or cribs are not available.",
  ] {
    expect (text, own_reasons(house, text.replace("rib", "ot"))) == (text, own_reasons(house, text))
  }
}

test "two bunk beds are two frames, and two bunks are two places" {
  one_frame = small_inn([:queen, :bunk], limit: 4, advertised: 4)
  expect own_titles(one_frame, "A queen bed and two bunk beds.") == ["promises “two bunk beds”"]
  expect is_listed(
    after(one_frame, [:room(attic, :add_bed(:bunk))]),
    "A queen bed and two bunk beds.",
  )
  for house in [one_frame, after(one_frame, [:room(attic, :add_bed(:bunk))])] {
    expect is_listed(house, "A queen bed and two bunks.")
    expect is_listed(house, "A queen bed and bunk beds.")
  }
}

test "a description may count any bed as the listing's own facts do, and no higher" {
  bed = each(Bed.king, :queen, :double, :single, :sofa_bed, :bunk)
  (has, said, more) = (each(1..=3), each(1..=4), each(0..=2))
  house = small_inn(List.filled(has, bed), advertised: 1)
  first = words.furniture(List.filled(said, bed))
  text = if more == 0 { first } else { "{first} and {words.furniture(List.filled(more, bed))}" }
  expect (text, is_listed(house, text)) == (text, said + more <= has)
}

test "each frame has two bunks, and bunk beds with no number need one frame" {
  (frames, said) = (each(0..=2), each(1..=5))
  house = small_inn([Bed.queen] + List.filled(frames, Bed.bunk))
  expect is_listed(house, "{said} bunks") == (said <= 2 * frames)
  expect is_listed(house, "A bunk bed and {said} bunks") == (2 + said <= 2 * frames)
  expect is_listed(house, "Bunk beds") == (frames > 0)
}

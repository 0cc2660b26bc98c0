import ./description_helpers {
  attic, garden, harbor, hayloft, is_listed, own_challenges, own_reasons, own_titles,
}
import ../ages { Need }
import ../changes { Change }
import ../example { heron }
import ../helpers { after, mixed_cribs, published, small_inn }
import ../statement

test "a description may promise what the room sleeps, and no more" {
  expect own_reasons(heron, "Sleeps six", room: hayloft).is_empty()
  expect own_reasons(heron, "Sleeps seven", room: hayloft) == ["The room sleeps 6."]
  expect own_reasons(heron, "Sleeps four", room: garden) == ["The room sleeps 3."]
}

test "adults can't be promised a top bunk" {
  expect own_reasons(heron, "Five adults and one child", room: hayloft).is_empty()
  expect own_reasons(heron, "Three couples", room: hayloft)
    == ["Some of the room's beds suit only children."]
}

test "a bed that's promised has to be there" {
  expect own_reasons(heron, "A double bed and a crib", room: garden).is_empty()
  expect own_reasons(heron, "A sofa bed", room: harbor)
    == ["The room has 1 pair of joinable twins."]
  expect own_reasons(heron, "Two queens", room: garden).size == 1
}

test "a true promise that's more than is advertised can be settled either way" {
  modest = after(heron, [:room(hayloft, :advertise(4))])
  [found] = own_challenges(modest, "Airy. Sleeps five! Quiet.", room: hayloft) else panic("not one")
  expect found.detail == "You advertise it for only 4."
  expect found.fixes.map(fix => fix.change)
    == [:room(hayloft, :advertise(5)), :room(hayloft, :cut(" Sleeps five!"))]
  cut = after(modest, [
    :room(hayloft, :describe("Airy. Sleeps five! Quiet.")),
    found.fixes[1].change,
  ])
  expect cut.room(hayloft)?.description == "Airy. Quiet."
}

test "a promised baby needs a crib and counts toward the limit, but isn't advertised" {
  text = each("Sleeps two adults and a baby.", "Sleeps 2 plus a baby.")
  expect own_reasons(small_inn([:queen, :crib]), text) == ["That's 3 people, over the limit of 2."]
  expect own_reasons(small_inn([:queen, :crib], limit: 3), text).is_empty()
  expect own_reasons(small_inn([:queen], limit: 3), text) == ["The room has no crib."]
}

test "every group in a party is counted, and quoted" {
  house = small_inn([:queen, :single], limit: 3, advertised: 3)
  text = each("Sleeps two adults and two toddlers", "Sleeps 2 adults, 1 child and 2 teens")
  expect own_titles(house, "{text}.") == ["promises “{text}”"]
  expect own_reasons(house, "{text}.") == ["The room sleeps 3."]
}

test "a party isn't added to its total, or to another choice" {
  text = each(
    "Sleeps 2 adults and a toddler.",
    "Sleeps 3 (2 adults + 1 child).",
    "Sleeps 3 adults, or 2 adults and a teenager.",
  )
  expect own_reasons(small_inn([:queen, :single], limit: 3, advertised: 3), text).is_empty()
}

test "one toddler may have the crib, and another a bed" {
  text = each("Sleeps 2 adults, 1 child and 1 infant.", "Sleeps two adults and two toddlers.")
  house = small_inn([:queen, :single, :crib], limit: 3, advertised: 3)
  expect own_reasons(house, text) == ["That's 4 people, over the limit of 3."]
  expect own_reasons(after(house, [:room(attic, :limit(4))]), text).is_empty()
}

test "a teen is promised a top bunk only if the bands allow it" {
  strict = small_inn([:queen, :bunk], limit: 4, advertised: 4)
  easy = after(strict, [:band(4, :need(:any_bed))])
  expect own_reasons(strict, "Sleeps two adults and two teenagers.") == [
    "The room has full-size beds for only 3, and your age bands rule out a top bunk or a child's bed.",
  ]
  expect own_reasons(easy, "Sleeps two adults and two teenagers.").is_empty()
  expect own_reasons(each(strict, easy), "Sleeps two adults and two children.").is_empty()
}

test "a party is refused for what's really in its way" {
  nursery = small_inn([:queen, :crib], limit: 4)
  expect own_reasons(nursery, "Sleeps 2 plus 2 babies") == ["Only 1 crib."]
  expect own_reasons(after(nursery, [:own_cribs(0)]), "Sleeps 2 plus a baby")
    == ["You have 0 cribs to spare for this room."]
  expect own_reasons(after(nursery, [:remove_band(1)]), "Sleeps 2 plus a baby")
    == ["Your age bands give some of them nowhere to sleep."]
  expect own_reasons(nursery, "Sleeps 999 plus 999 toddlers")
    == ["That's 1998 people, over the limit of 4."]
  expect own_reasons(small_inn([:bunk]), "An adult and a toddler") == ["Too young for a top bunk."]
}

test "only those in beds have to be advertised" {
  house = small_inn([:queen, :single, :crib], limit: 4)
  [found] = own_challenges(house, "Sleeps 3 plus a baby") else panic("not one")
  expect found.detail == "You advertise it for only 2."
  expect found.fixes.map(fix => fix.label) == ["Advertise for 3", "Cut that sentence"]
}

test "children who are named alone need a place for an adult, if they're too young to be left" {
  house = small_inn([:queen, :crib])
  expect own_reasons(house, "The crib sleeps one baby.").is_empty()
  expect own_reasons(house, "Sleeps two teens.").is_empty()
  expect own_reasons(house, "Sleeps two teens and a baby.")
    == ["That's 3 people, over the limit of 2."]
  expect own_reasons(house, "Sleeps two toddlers.")
    == ["They need an adult with them, and there's no place for one."]
}

test "one bed doesn't pass for two of those in a list" {
  text = each("A queen bed and a double bed", "A queen bed downstairs and a queen bed")
  expect own_titles(small_inn([:queen]), text) == ["promises “{text}”"]
  expect own_titles(small_inn([:queen, :queen]), text) == []
}

test "a bed that's named again, or offered in place of another, isn't added to it" {
  text = each(
    "A king bed. The double bed faces the sea.",
    "A double bed (a king).",
    "A king bed or a double bed.",
    "We have a crib, and cribs are free.",
  )
  expect own_titles(small_inn([:king, :crib]), text) == []
}

test "a description can't offer cribs that no party could use" {
  no_crib_band = after(small_inn([:queen, :crib], limit: 3), [:band(1, :need(:low_bed))])
  expect own_reasons(no_crib_band, "A crib is available.")
    == ["No age is in a band that needs a crib."]
  expect own_reasons(small_inn([:single, :crib], limit: 1, advertised: 1), "A crib is available.")
    == ["With an adult, there's a place for no baby."]
  expect own_reasons(after(small_inn([:queen, :crib, :crib]), [:own_cribs(2)]), "Two cribs.")
    == ["With an adult, there's a place for only 1 baby."]
}

test "a description may offer just as many cribs as the listing's own facts do" {
  (has, limit, owned) = (each(1..=3), each(1..=4), each(3, 6))
  (need, is_sure, has_door) = (each(Need.crib, :low_bed), each(false, true), each(false, true))
  var house = after(
    small_inn([Bed.single] + List.filled(has, Bed.crib), limit: limit, advertised: 1),
    [
      :room(attic, :count(2)),
      :room(attic, :guarantee_cribs(is_sure)),
      :own_cribs(if is_sure { 6 } else { owned }),
      :band(1, :need(need)),
    ],
  )

  if has_door { house = after(house, [:add_door(attic, attic)]) }
  finished = published(house)
  facts = statement.facts(finished, finished.entries[Int(has_door)]).join(" ")
  for count in 1..=6 {
    is_offered = count == 1 and facts.contains("A crib is")
      or any most in count..=6 { facts.contains("Up to {most} cribs") }
    door = if has_door { " with the connecting room" } else { "" }
    expect is_listed(house, "{count} cribs{door}.") == is_offered
    expect is_listed(house, "{count} cribs guaranteed{door}.") == (is_offered and is_sure)
  }
}

test "beds keep their number, whatever they're called" {
  text =
    each("Two travel cots", "Two sleeper sofas", "Three comfortable single beds", "3 x single beds")
  expect own_titles(small_inn([:single, :single, :sofa_bed, :crib], limit: 4), text)
    == ["promises “{text}”"]
}

test "a cot is a crib" {
  house = small_inn([:queen])
  expect own_titles(house, "A cot is available.") == ["promises “A cot”"]
  expect is_listed(house, "No cots.")
  expect is_listed(small_inn([:queen, :crib], limit: 3), each("A cot is available.", "No cots."))
}

test "whatever is said of a crib gets the same answer when it's said of a cot" {
  (has, is_sure) = (each(0..=2), each(false, true))
  house = after(small_inn([Bed.queen] + List.filled(has, Bed.crib), limit: 4), [
    :room(attic, :guarantee_cribs(is_sure)),
    :own_cribs(2),
  ])

  for text in [
    "Cribs are free.",
    "Two large cribs.",
    "A crib and a travel crib.",
    "We guarantee a crib.",
    "Sleeps 2 + 1 crib.",
    "Sleeps 2 plus a baby crib.",
    "No charge for a crib.",
    "Sorry, no crib.",
    "Cribs and extra beds are not available.",
    "Bunks or cribs are not available.",
  ] {
    expect (text, own_reasons(house, text.replace("rib", "ot"))) == (text, own_reasons(house, text))
  }
}

test "two bunk beds are two frames, and two bunks are two places" {
  one_frame = small_inn([:queen, :bunk], limit: 4, advertised: 4)
  expect own_titles(one_frame, "A queen bed and two bunk beds.") == ["promises “two bunk beds”"]
  expect is_listed(
    after(one_frame, [:room(attic, :add_bed(:bunk))]),
    "A queen bed and two bunk beds.",
  )
  for house in [one_frame, after(one_frame, [:room(attic, :add_bed(:bunk))])] {
    expect is_listed(house, "A queen bed and two bunks.")
    expect is_listed(house, "A queen bed and bunk beds.")
  }
}

test "a description may count any bed as the listing's own facts do, and no higher" {
  bed = each(Bed.king, :queen, :double, :single, :sofa_bed, :bunk)
  (has, said, more) = (each(1..=3), each(1..=4), each(0..=2))
  house = small_inn(List.filled(has, bed), advertised: 1)
  first = words.furniture(List.filled(said, bed))
  text = if more == 0 { first } else { "{first} and {words.furniture(List.filled(more, bed))}" }
  expect (text, is_listed(house, text)) == (text, said + more <= has)
}

test "each frame has two bunks, and bunk beds with no number need one frame" {
  (frames, said) = (each(0..=2), each(1..=5))
  house = small_inn([Bed.queen] + List.filled(frames, Bed.bunk))
  expect is_listed(house, "{said} bunks") == (said <= 2 * frames)
  expect is_listed(house, "A bunk bed and {said} bunks") == (2 + said <= 2 * frames)
  expect is_listed(house, "Bunk beds") == (frames > 0)
}

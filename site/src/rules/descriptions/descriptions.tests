import ./description_helpers {
  attic, garden, harbor, hayloft, is_listed, own_challenges, own_reasons, own_titles,
}
import ../helpers { after, mixed_cribs, published, small_inn }

test "one bed doesn't pass for two of those in a list" {
  text = each("A queen bed and a double bed", "A queen bed downstairs and a queen bed")
  expect own_titles(small_inn([:queen]), text) == ["promises “{text}”"]
  expect own_titles(small_inn([:queen, :queen]), text) == []
}

test "a bed that's named again, or offered in place of another, isn't added to it" {
  text = each(
    "A king bed. The double bed faces the sea.",
    "A double bed (a king).",
    "A king bed or a double bed.",
    "We have a crib, and cribs are free.",
  )
  expect own_titles(small_inn([:king, :crib]), text) == []
}

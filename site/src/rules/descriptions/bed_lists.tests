import random
import ./description_helpers { own_challenges, own_titles }
import ../beds { Bed }
import ../helpers { one_of, small_inn }

test "one bed doesn't pass for two of those in a list" {
  text = each("A queen bed and a double bed", "A queen bed downstairs and a queen bed")
  expect own_titles(small_inn([:queen]), text) == ["promises “{text}”"]
  expect own_titles(small_inn([:queen, :queen]), text) == []
}

test "a bed that's named again, or offered in place of another, isn't added to it" {
  text = each(
    "A king bed. The double bed faces the sea.",
    "A double bed (a king).",
    "A king bed or a double bed.",
    "We have a crib, and cribs are free.",
  )
  expect own_titles(small_inn([:king, :crib]), text) == []
}

fn is_challenged(furniture: [Bed], text: Str) -> Bool {
  not own_challenges(small_inn(furniture, limit: 12), text).is_empty()
}

// The slow model. Twins are first made up one way or the other, and then each bed that's wanted
// takes a piece of its own.
pub fn can_supply(furniture: [Bed], wanted: [Bed]) -> Bool {
  if furniture.find(:zip_twins) is some(at) {
    others = furniture[..at] + furniture[at + 1..]
    return can_supply(others + [Bed.king], wanted)
      or can_supply(others + [Bed.single, :single], wanted)
  }

  next = wanted.first() else return true
  for at, piece in furniture {
    if (piece == next or next == :double and piece is :king | :queen)
        and can_supply(furniture[..at] + furniture[at + 1..], wanted[1..]) {
      return true
    }
  }

  false
}

test "a list of beds is challenged unless the room has them all at the same time" {
  set_time_limit(120s)
  var rng = random.new(11), supplied = 0
  kinds = [Bed.king, :queen, :double, :single, :sofa_bed, :zip_twins]
  for _ in 0..3000 {
    furniture = List.filled_by(2 + rng.below(6), _ => one_of(edit rng, kinds))
    var wanted = List<Bed>(), text = ""
    for at in 0..2 + rng.below(2) {
      (bed, count) = (one_of(edit rng, kinds[..5]), one_of(edit rng, [1, 1, 2]))
      if at > 0 {
        text.add(one_of(edit rng, [", ", " and ", " plus ", " & ", " as well as "]))
      }

      text.add(if count == 1 { "a {bed.noun}" } else { "two {bed.plural}" })
      text.add(one_of(edit rng, ["", "", " by the window"]))
      wanted += List.filled(count, bed)
    }

    is_true = can_supply(furniture, wanted)
    expect (text, is_challenged(furniture, text)) == (text, not is_true)
    if is_true { supplied += 1 }
  }

  // Both answers have to be common, or the comparison shows little.
  expect 600 < supplied < 2400
}

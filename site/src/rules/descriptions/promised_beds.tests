// Draws rooms and lists of beds, and compares a description's challenge with handing out the real
// furniture, a piece at a time.
import random { Rng }
import ./description_helpers { own_challenges }
import ../beds { Bed }
import ../helpers { one_of, small_inn }
import ../inn { Door, Inn, RoomType }
import ../listing { publish }
import ../statement

fn is_challenged(furniture: [Bed], text: Str) -> Bool {
  not own_challenges(small_inn(furniture, limit: 12), text).is_empty()
}

// The slow model. Twins are first made up one way or the other, and then each bed that's wanted
// takes a piece of its own.
fn can_supply(furniture: [Bed], wanted: [Bed]) -> Bool {
  if furniture.find(:zip_twins) is some(at) {
    others = furniture[..at] + furniture[at + 1..]
    return can_supply(others + [Bed.king], wanted)
      or can_supply(others + [Bed.single, :single], wanted)
  }

  next = wanted.first() else return true
  for at, piece in furniture {
    if (piece == next or next == :double and piece is :king | :queen)
        and can_supply(furniture[..at] + furniture[at + 1..], wanted[1..]) {
      return true
    }
  }

  false
}

test "a list of beds is challenged unless the room has them all at the same time" {
  set_time_limit(120s)
  var rng = random.new(11), supplied = 0
  kinds = [Bed.king, :queen, :double, :single, :sofa_bed, :zip_twins]
  for _ in 0..3000 {
    furniture = List.filled_by(2 + rng.below(6), _ => one_of(edit rng, kinds))
    var wanted = List<Bed>(), text = ""
    for at in 0..2 + rng.below(2) {
      (bed, count) = (one_of(edit rng, kinds[..5]), one_of(edit rng, [1, 1, 2]))
      if at > 0 {
        text.add(one_of(edit rng, [", ", " and ", " plus ", " & ", " as well as "]))
      }

      text.add(if count == 1 { "a {bed.noun}" } else { "two {bed.plural}" })
      text.add(one_of(edit rng, ["", "", " by the window"]))
      wanted += List.filled(count, bed)
    }

    is_true = can_supply(furniture, wanted)
    expect (text, is_challenged(furniture, text)) == (text, not is_true)
    if is_true { supplied += 1 }
  }

  // Both answers have to be common, or the comparison shows little.
  expect 600 < supplied < 2400
}

fn beds_named(quote: Str) -> List<Bed> {
  Bed.all.flat_map(
    bed => List.filled(quote.count("a {bed.noun}") + 2 * quote.count("two {bed.plural}"), bed)
  )
}

test "beds that a room lacks are listed with just the pairs that have them all at the same time" {
  set_time_limit(120s)
  var rng = random.new(12), told = 0
  kinds = [Bed.king, :queen, :double, :single, :sofa_bed, :zip_twins, :zip_twins]
  for _ in 0..3000 {
    text = List
      .filled_by(2 + rng.below(3), _ => {
        bed = one_of(edit rng, kinds[..5])
        if rng.chance(0.7) { "a {bed.noun}" } else { "two {bed.plural}" }
      })
      .join(", ")

    var rooms = List.filled_by(3, id => RoomType {
      id,
      name: ["A", "B", "C"][id],
      beds: List.filled_by(1 + rng.below(3), _ => one_of(edit rng, kinds)),
      advertised: 1,
    })

    rooms[0].description = "With the connecting room, {text}."
    doors = [1, 2].map(second => Door { id: 2 + second, first: 0, second, advertised: 1 })
    pairs_with = [1, 2].map(other => ("A + {rooms[other].name}", rooms[0].beds + rooms[other].beds))
    finished = publish(Inn { ..small_inn([]), rooms, doors }) else {
      expect (text, pairs_with.any(pair => can_supply(pair.1, beds_named(text)))) == (text, false)
      continue
    }

    lines = statement.plain_text(finished).lines().filter(line => line.starts_with("“"))
    expect (text, lines.is_empty()) == (text, can_supply(rooms[0].beds, beds_named(text)))
    for line in lines {
      quote = line.cut_text(" needs").0
      wanted = beds_named(quote)
      pairs = pairs_with.filter(pair => can_supply(pair.1, wanted)).map(pair => pair.0)
      expect not can_supply(rooms[0].beds, wanted) and not pairs.is_empty()
      expect line == "{quote} needs two rooms: {pairs.join(" or ")}."
      told += 1
    }
  }

  expect told > 1000
}

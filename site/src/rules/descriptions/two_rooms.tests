// Reads back what the listing says of promises that only a pair of rooms keeps.
import random
import ./bed_lists { can_supply }
import ../beds { Bed }
import ../changes { Change }
import ../helpers { after, one_of, small_inn }
import ../inn { Door, Inn, RoomType }
import ../listing { publish }
import ../statement
import ../example

const garden = RoomType { id: 1, name: "Garden", beds: [:queen] }
const harbor = RoomType { id: 2, name: "Harbor", beds: [:queen, :single], limit: 3, advertised: 3 }

const two_doors = Inn {
  ..example.blank,
  name: "The Swan",
  cribs: 1,
  rooms: [garden, harbor, RoomType { ..harbor, id: 3, name: "Loft" }],
  doors: [
    Door { id: 4, first: 1, second: 2, advertised: 5 },
    Door { id: 5, first: 1, second: 3, advertised: 5 },
  ],
}

// The lines between Garden's description and its facts, or none if there's no listing.
fn lines(text: Str, steps: [Change] = []) -> List<Text>? {
  finished = try publish(after(two_doors, steps + [:room(1, :describe(text))]))
  whole = statement.plain_text(finished)
  rest = whole.cut_text("\n{text}\n").1 else panic("the description isn't listed")
  rest.cut_text("- It has").0.lines().map(line => "{line}")
}

test "a size that needs two rooms says so, and names each pair that keeps it" {
  text = "Sleeps five, and has a connecting door."
  expect lines(text, steps: [:remove_door(5)])
    == ["“Sleeps five” needs two rooms: Garden + Harbor."]
  expect lines(text) == ["“Sleeps five” needs two rooms: Garden + Harbor or Garden + Loft."]
  expect lines(text, steps: [:advertise_door(4, 4)])
    == ["“Sleeps five” needs two rooms: Garden + Loft."]
}

test "what the room keeps alone gets no line, and nor does its door" {
  expect lines("Sleeps two, and has a connecting door.") == []
}

// The harm is a guest who books one room, or the wrong two, for what the description promises.
test "any promise is kept by the room alone, or names just the pairs that would keep it" {
  promise = each("Sleeps 4", "2 adults and a baby", "A king bed", "Two cribs", "Guaranteed crib")
  extras: List<List<Bed>> = [[], [:king], [:crib], [:crib, :crib]]
  var steps: List<Change> = [:own_cribs(9), :room(2, :guarantee_cribs(each(false, true)))]
  for id in 1..=3 {
    steps += each(extras).map(bed => Change.room(id, :add_bed(bed))) + [:room(id, :limit(4))]
  }

  text = "{promise} with the connecting room."
  var pairs = List<Text>()
  for (name, other_door) in [("Garden + Harbor", 5), ("Garden + Loft", 4)] {
    if lines(text, steps: steps + [:remove_door(other_door)]) is not none { pairs.push(name) }
  }

  if lines("{promise}.", steps: steps) is not none {
    expect lines(text, steps: steps) == []
  } else if pairs.is_empty() {
    expect lines(text, steps: steps) is none
  } else {
    expect lines(text, steps: steps) == ["“{promise}” needs two rooms: {pairs.join(" or ")}."]
  }
}

test "each promise has a line of its own, and one that's repeated has just one" {
  text =
    "Sleeps five with the connecting room, and a single bed. Sleeps five with the connecting room."
  expect lines(text, steps: [:advertise_door(5, 4)]) == [
    "“Sleeps five” needs two rooms: Garden + Harbor.",
    "“a single bed” needs two rooms: Garden + Harbor or Garden + Loft.",
  ]
}

test "a room that has a king or two singles needs a pair to have both" {
  twins: List<Change> = [:room(1, :add_bed(:zip_twins)), :room(3, :add_bed(:single))]
  expect lines("A king bed and two single beds, with a connecting door.", steps: twins)
    == ["“A king bed and two single beds” needs two rooms: Garden + Loft."]
  expect lines("A king bed.\nTwo single beds, with a connecting door.", steps: twins)
    == ["“A king bed. Two single beds” needs two rooms: Garden + Loft."]
  expect lines("A king bed or two single beds, with a connecting door.", steps: twins) == []
}

test "beds that are promised together can't be made up from two different pairs" {
  text = "A king bed and a double bed, with a connecting door."
  steps: List<Change> = [
    :room(1, :remove_bed(:queen)),
    :room(1, :add_bed(:sofa_bed)),
    :room(2, :remove_bed(:queen)),
    :room(2, :add_bed(:king)),
    :room(3, :add_bed(:queen)),
  ]

  expect lines(text, steps: steps) is none
  expect lines(text, steps: steps + [:room(2, :add_bed(:double))]) == [
    "“A king bed” needs two rooms: Garden + Harbor.",
    "“a double bed” needs two rooms: Garden + Harbor or Garden + Loft.",
    "“A king bed and a double bed” needs two rooms: Garden + Harbor.",
  ]
}

fn beds_named(quote: Str) -> List<Bed> {
  Bed.all.flat_map(
    bed => List.filled(quote.count("a {bed.noun}") + 2 * quote.count("two {bed.plural}"), bed)
  )
}

test "beds that a room lacks are listed with just the pairs that have them all at the same time" {
  set_time_limit(120s)
  var rng = random.new(12), told = 0
  kinds = [Bed.king, :queen, :double, :single, :sofa_bed, :zip_twins, :zip_twins]
  for _ in 0..3000 {
    text = List
      .filled_by(2 + rng.below(3), _ => {
        bed = one_of(edit rng, kinds[..5])
        if rng.chance(0.7) { "a {bed.noun}" } else { "two {bed.plural}" }
      })
      .join(", ")

    var rooms = List.filled_by(3, id => RoomType {
      id,
      name: ["A", "B", "C"][id],
      beds: List.filled_by(1 + rng.below(3), _ => one_of(edit rng, kinds)),
      advertised: 1,
    })

    rooms[0].description = "With the connecting room, {text}."
    doors = [1, 2].map(second => Door { id: 2 + second, first: 0, second, advertised: 1 })
    pairs_with = [1, 2].map(other => ("A + {rooms[other].name}", rooms[0].beds + rooms[other].beds))
    finished = publish(Inn { ..small_inn([]), rooms, doors }) else {
      expect (text, pairs_with.any(pair => can_supply(pair.1, beds_named(text)))) == (text, false)
      continue
    }

    lines = statement.plain_text(finished).lines().filter(line => line.starts_with("“"))
    expect (text, lines.is_empty()) == (text, can_supply(rooms[0].beds, beds_named(text)))
    for line in lines {
      quote = line.cut_text(" needs").0
      wanted = beds_named(quote)
      pairs = pairs_with.filter(pair => can_supply(pair.1, wanted)).map(pair => pair.0)
      expect not can_supply(rooms[0].beds, wanted) and not pairs.is_empty()
      expect line == "{quote} needs two rooms: {pairs.join(" or ")}."
      told += 1
    }
  }

  expect told > 1000
}

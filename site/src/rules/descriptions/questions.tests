// Tries which numbers are questioned, and then what an answer covers.
import ./description_helpers { described, is_listed, triple }
import ../challenges
import ../changes { Change }
import ../helpers { after, small_inn }
import ../inn { Inn }
import ../listing { publish }

fn titles(house: Inn) -> List<Text> { challenges.of(house).map(it => it.title) }

test "a size in unread words gets one question, and holds back the listing" {
  text = each("Six can sleep here.", "Maximum 6.")
  expect titles(described(triple, text)) == ["The description of Attic says “{text}”"]
  expect publish(described(triple, text)) is none
}

test "a number that the room has beds for, a measure and a year aren't questioned" {
  text = each(
    "Three can sleep here.",
    "The beach is 5 minutes away.",
    "Built in 1890, with a 42 inch TV.",
  )
  expect titles(described(triple, text)) == []
}

test "a size that was read is challenged as a promise, and can't be answered away" {
  [broken] = challenges.of(described(triple, "Sleeps 6.")) else panic("not one")
  expect broken.title == "The description of Attic promises “Sleeps 6”"
  expect broken.fixes.map(fix => fix.label) == ["Cut that sentence"]
}

const spelled = [
  "zero", "one", "two", "three", "four", "five", "six", "seven", "eight", "nine", "ten", "eleven",
  "twelve", "thirteen",
]

// The harm is a listing that shows a guest more than is advertised, in any words.
test "wherever a number stands unread, it holds back the listing just if it could be too many" {
  (number, advertised) = (each(0..=13), each(1, 3, 11))
  house = small_inn(List.filled(6, :queen) + [:crib], limit: 12, advertised: advertised)
  for wording in [
    "# can sleep here.",
    "Quiet. Maximum #",
    "Max. #, minutes from the sea.",
    "Maximum # - miles from anywhere.",
    "Maximum #. Minutes from the sea.",
    "Maximum #\nMinutes from the sea.",
    "Up to # in here.",
    "Takes # more.",
    "Cottage (#).",
    "# children can sleep here.",
    "A hot tub for # people.",
    "No more than #.",
    "No crib, but takes #.",
    "Sleeps 1, or # at a pinch.",
    "A queen bed for # and a queen bed.",
    "It's 5 minutes away, and takes #.",
    "Café 🌊 #…",
  ] {
    for written in ["{number}", spelled[number], spelled[number].upper_ascii()] {
      text = wording.replace("#", written)
      found = titles(described(house, text))
      expect (text, found.size) == (text, Int(advertised < number <= 12))
    }
  }
}

test "a number is seen though it touches a word or a mark, or is called a dozen" {
  text = each("6pax", "Max6", "6x", "Takes 2/6", "Takes 4,5,6", "Max.6", "$6", "A dozen fit")
  expect not is_listed(triple, text)
}

test "a number that's part of a promise or a refusal isn't questioned" {
  house = small_inn(List.filled(5, :single), limit: 5, advertised: 2)
  text = each(
    "Five single beds.",
    "It can't sleep 6.",
    "Not suitable for a family of five.",
    "We can't take four children.",
    "Six guests are not allowed.",
  )
  expect titles(described(house, text)) == []
}

test "a measure isn't questioned" {
  unit = each("minutes", "min.", "hour", "nights", "years", "km", "m²", "sq. ft.", "pm", "euros")
  for text in ["Just 5 {unit}", "A five-{unit} thing", "5{unit}", "FIVE {unit.upper_ascii()}"] {
    expect titles(described(triple, text)) == []
  }
}

test "a time isn't questioned, unless a capital makes its full stop end the sentence" {
  expect titles(described(triple, "Come at 5 p.m.")) == []
  expect titles(described(triple, "Come at 5 P.M."))
    == ["The description of Attic says “Come at 5 P.”"]
}

test "a piece of a longer number isn't questioned" {
  text = each(
    "Rated 4.5 by guests.",
    "Leave by 10:05.",
    "It has 5,000 books, or 1,005.",
    "Twenty-five steps down.",
    "Six hundred books.",
    "On the 4th floor, 10% off.",
    "Call 99999999999999999999995.",
    "Often a tent, and sixteen ducks.",
  )
  expect titles(described(triple, text)) == []
}

fn details(house: Inn) -> List<Text> { challenges.of(house).map(it => it.detail) }

// Takes the first fix that has this label.
fn fixed(house: Inn, label: Str) -> Inn {
  fix = challenges.of(house).flat_map(it => it.fixes).first_where(it => it.label == label)
  after(house, [fix?.change else panic("it isn't offered")])
}

fn answered(house: Inn) -> Inn { fixed(house, "It isn't about guests") }

test "a sentence gets one question for all its numbers, and may be cut or answered" {
  house = described(triple, "Quiet. Cottages 7 and nine, or 7 and 2. Airy.")
  expect details(house) == ["Are 7 and 9 about guests? The room is advertised for 3."]
  expect details(answered(house)) == []
  expect fixed(house, "Cut that sentence") == described(triple, "Quiet. Airy.")
}

test "an answer settles neither a broken promise nor another sentence's question" {
  house = described(triple, "Sleeps 4, in cottage 7. Maximum 7.")
  question = "Is 7 about guests? The room is advertised for 3."
  expect details(house) == ["The room sleeps 3.", question, question]
  expect details(answered(house)) == ["The room sleeps 3.", question]
  expect details(answered(answered(house))) == ["The room sleeps 3."]
}

test "an answer outlasts any edit around its sentence, and no rewording of it" {
  sentence = "Children under 12 stay free"
  house =
    answered(described(triple, each("{sentence}", "{sentence}.", "Airy. {sentence}.\nQuiet.")))
  for (before, rest) in [("", ""), ("", ". Peaceful."), ("Wow! ", "."), ("Airy\n", "\nQuiet")] {
    for (wording, questions) in [
      (sentence, 0),
      ("Children under 10 stay free", 1),
      ("Guests under 12 stay free", 1),
      ("Children under 12 stay free here", 1),
    ] {
      expect details(described(house, "{before}{wording}{rest}")).size == questions
    }
  }
}

test "an answer holds in its own room only" {
  text = "Children under 12 stay free."
  twin: List<Change> = [:add_room, :room(10, :add_bed(:queen)), :room(10, :describe(text))]
  for house in [
    answered(after(described(triple, text), twin)),
    after(answered(described(triple, text)), twin),
  ] {
    expect challenges.of(house).map(it => it.topic) == [:room(10)]
  }
}

test "advertising for fewer asks about just the numbers that weren't questioned before" {
  house = answered(described(triple, "Three can sleep in cottage 7."))
  expect details(after(house, [:room(5, :advertise(2))]))
    == ["Is 3 about guests? The room is advertised for 2."]
  expect details(after(answered(described(triple, "Cottage 7.")), [:room(5, :advertise(2))])) == []
}

test "a sentence that's written twice is asked about once" {
  house = described(triple, each("Cottage 7. Quiet. Cottage 7.", "Maximum 6\nMaximum 6."))
  expect details(house).size == 1 and details(answered(house)) == []
}

test "in any text, a number is questioned, and answering ends the questions" (
  name: Text,
  before: Text,
  rest: Text,
) {
  var house = after(described(triple, "{before}\nMaximum 6.\n{rest}"), [:room(5, :name(name))])
  asked = of(house.rooms[0])

  // An earlier sentence may be the same one, without its full stop.
  opening = "The description of {house.rooms[0].title()} says “Maximum 6"
  expect asked.count(it => it.title == "{opening}.”" or it.title == "{opening}”") == 1
  for at in 0..asked.size {
    house = answered(house)
    expect of(house.rooms[0]) == asked[at + 1..]
  }
}

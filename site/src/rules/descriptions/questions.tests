import ./description_helpers { described, triple }
import ../changes { Change }
import ../helpers { after }
import ../inn { Inn }

fn details(house: Inn) -> List<Text> { challenges.of(house).map(it => it.detail) }

// Takes the first fix that has this label.
fn fixed(house: Inn, label: Str) -> Inn {
  fix = challenges.of(house).flat_map(it => it.fixes).first_where(it => it.label == label)
  after(house, [fix?.change else panic("it isn't offered")])
}

fn answered(house: Inn) -> Inn { fixed(house, "It isn't about guests") }

test "a sentence gets one question for all its numbers, and may be cut or answered" {
  house = described(triple, "Quiet. Cottages 7 and nine, or 7 and 2. Airy.")
  expect details(house) == ["Are 7 and 9 about guests? The room is advertised for 3."]
  expect details(answered(house)) == []
  expect fixed(house, "Cut that sentence") == described(triple, "Quiet. Airy.")
}

test "an answer settles neither a broken promise nor another sentence's question" {
  house = described(triple, "Sleeps 4, in cottage 7. Maximum 7.")
  question = "Is 7 about guests? The room is advertised for 3."
  expect details(house) == ["The room sleeps 3.", question, question]
  expect details(answered(house)) == ["The room sleeps 3.", question]
  expect details(answered(answered(house))) == ["The room sleeps 3."]
}

test "an answer outlasts any edit around its sentence, and no rewording of it" {
  sentence = "Children under 12 stay free"
  house =
    answered(described(triple, each("{sentence}", "{sentence}.", "Airy. {sentence}.\nQuiet.")))
  for (before, rest) in [("", ""), ("", ". Peaceful."), ("Wow! ", "."), ("Airy\n", "\nQuiet")] {
    for (wording, questions) in [
      (sentence, 0),
      ("Children under 10 stay free", 1),
      ("Guests under 12 stay free", 1),
      ("Children under 12 stay free here", 1),
    ] {
      expect details(described(house, "{before}{wording}{rest}")).size == questions
    }
  }
}

test "an answer holds in its own room only" {
  text = "Children under 12 stay free."
  twin: List<Change> = [:add_room, :room(10, :add_bed(:queen)), :room(10, :describe(text))]
  for house in [
    answered(after(described(triple, text), twin)),
    after(answered(described(triple, text)), twin),
  ] {
    expect challenges.of(house).map(it => it.topic) == [:room(10)]
  }
}

test "advertising for fewer asks about just the numbers that weren't questioned before" {
  house = answered(described(triple, "Three can sleep in cottage 7."))
  expect details(after(house, [:room(5, :advertise(2))]))
    == ["Is 3 about guests? The room is advertised for 2."]
  expect details(after(answered(described(triple, "Cottage 7.")), [:room(5, :advertise(2))])) == []
}

test "a sentence that's written twice is asked about once" {
  house = described(triple, each("Cottage 7. Quiet. Cottage 7.", "Maximum 6\nMaximum 6."))
  expect details(house).size == 1 and details(answered(house)) == []
}

test "in any text, a number is questioned, and answering ends the questions" (
  name: Text,
  before: Text,
  rest: Text,
) {
  var house = after(described(triple, "{before}\nMaximum 6.\n{rest}"), [:room(5, :name(name))])
  asked = of(house.rooms[0])

  // An earlier sentence may be the same one, without its full stop.
  opening = "The description of {house.rooms[0].title()} says “Maximum 6"
  expect asked.count(it => it.title == "{opening}.”" or it.title == "{opening}”") == 1
  for at in 0..asked.size {
    house = answered(house)
    expect of(house.rooms[0]) == asked[at + 1..]
  }
}

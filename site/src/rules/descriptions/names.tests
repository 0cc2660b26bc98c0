// Tries rooms' names, through the challenges that the innkeeper sees.
import ./description_helpers { described, triple }
import ../challenges
import ../helpers { after, said, small_inn }
import ../inn { Inn }
import ../listing { publish }

fn named(name: Str) -> Inn { after(triple, [:room(5, :name(name))]) }

test "a name that promises too many is challenged, and can't be cut or answered away" {
  (name, quote) =
    each(("Suite for 6", "Suite for 6"), ("Family Room for 4 guests", "Room for 4 guests"))
  expect said(named(name)) == ["The name of {name} promises “{quote}”", "The room sleeps 3."]
  expect publish(named(name)) is none
}

test "an honest name is free, and so is one that sounds like a bed or a door" {
  name = each("Suite for 3", "Queen Anne Room", "Two Kings", "The Crib", "Connecting Room")
  expect said(named(name)) == []
}

test "a name's unread number is questioned, with no offer to cut it" {
  house = named("Room 12")
  expect said(house) == [
    "A room is named “Room 12”",
    "Is 12 about guests? The room is advertised for 3.",
    "It isn't about guests",
  ]

  answered = after(house, [challenges.of(house)[0].fixes[0].change])
  expect publish(answered) is not none
  expect publish(after(answered, [:room(5, :name("Room 11"))])) is none
}

// The harm is a heading that offers more people a bed than the room is advertised for.
test "a name is held to the room alone, just as a description without a door would be" {
  (number, advertised) = (each(1..=13), each(2, 3))
  lone = small_inn([:queen, :single, :crib], limit: 3, advertised: advertised)
  paired = after(lone, [:room(5, :count(2)), :add_door(5, 5)])
  for wording in [
    "Suite for #",
    "Sleeps #",
    "#-Person Loft",
    "# Adults and a Baby",
    "Cottage #",
    "The Nest (Max #)",
    "The # Mile House",
  ] {
    text = wording.replace("#", "{number}")
    as_description = challenges.of(described(lone, text))
    for name in [text, "St. Ives {text}", "No. 1 {text}", "Connecting Room, {text}"] {
      found = challenges.of(after(paired, [:room(5, :name(name))]))
      expect (name, found.map(it => it.detail)) == (name, as_description.map(it => it.detail))
      expect found.all(it => not it.fixes.any(fix => fix.change is :room(_, :cut(_))))
    }
  }
}

test "a name is one sentence, in which only people are read" {
  expect said(named("Connecting Room for 6"))[1] == "The room sleeps 3."
  expect said(named("Four Kings"))[1] == "Is 4 about guests? The room is advertised for 3."
  expect said(named("Apt. 7. Floor 9"))[1..]
    == ["Are 7 and 9 about guests? The room is advertised for 3.", "It isn't about guests"]
}

test "a name and a description each need their own answer, though they're worded alike" {
  house = described(named("Room 12"), "Room 12")
  [first, second] = challenges.of(house) else panic("not two")
  for (taken, left) in [(first, second), (second, first)] {
    expect challenges.of(after(house, [taken.fixes[taken.fixes.size - 1].change])) == [left]
  }
}

// Tries rooms' names, through the challenges that the innkeeper sees.
import ./challenges
import ./helpers { after, small_inn }
import ./inn { Inn }
import ./listing { publish }

// A queen and a single, advertised for 3.
fn named(name: Str) -> Inn {
  after(small_inn([:queen, :single], limit: 3, advertised: 3), [:room(5, :name(name))])
}

// Each challenge's title, detail and fixes.
fn said(house: Inn) -> List<Text> {
  challenges.of(house).flat_map(it => [it.title, it.detail] + it.fixes.map(fix => fix.label))
}

test "a name that promises too many is challenged, and can't be cut or answered away" {
  (name, quote) =
    each(("Suite for 6", "Suite for 6"), ("Family Room for 4 guests", "Room for 4 guests"))
  expect said(named(name)) == ["The name of {name} promises “{quote}”", "The room sleeps 3."]
  expect publish(named(name)) is none
}

test "an honest name is free, and so is one that sounds like a bed or a door" {
  name = each("Suite for 3", "Queen Anne Room", "Two Kings", "The Crib", "Connecting Room")
  expect said(named(name)) == []
}

test "a name's unread number is questioned, with no offer to cut it" {
  house = named("Room 12")
  expect said(house) == [
    "A room is named “Room 12”",
    "Is 12 about guests? The room is advertised for 3.",
    "It isn't about guests",
  ]

  answered = after(house, [challenges.of(house)[0].fixes[0].change])
  expect publish(answered) is not none
  expect publish(after(answered, [:room(5, :name("Room 11"))])) is none
}

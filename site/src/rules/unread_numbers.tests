// Tries numbers in words that aren't read, through the challenges that the innkeeper sees.
import ./challenges
import ./helpers { after, small_inn }
import ./inn { Inn }
import ./listing { publish }

// A queen and a single, advertised for 3.
fn described(text: Str) -> Inn {
  after(small_inn([:queen, :single], limit: 3, advertised: 3), [:room(5, :describe(text))])
}

fn titles(house: Inn) -> List<Text> { challenges.of(house).map(it => it.title) }

test "a size in unread words gets one question, and holds back the listing" {
  text = each("Six can sleep here.", "Maximum 6.")
  expect titles(described(text)) == ["The description of Attic says “{text}”"]
  expect publish(described(text)) is none
}

test "a number that the room has beds for, a measure and a year aren't questioned" {
  text = each(
    "Three can sleep here.",
    "The beach is 5 minutes away.",
    "Built in 1890, with a 42 inch TV.",
  )
  expect titles(described(text)) == []
}

test "a size that was read is challenged as a promise, and can't be answered away" {
  [broken] = challenges.of(described("Sleeps 6.")) else panic("not one")
  expect broken.title == "The description of Attic promises “Sleeps 6”"
  expect broken.fixes.map(fix => fix.label) == ["Cut that sentence"]
}

import random
import ./description_helpers { subjects }
import ../helpers { one_of }

test "what isn't a promise is left alone" {
  text = each(
    "",
    "On King Street, a single step from the sea.",
    "Room for two suitcases",
    "Ideal for 3 nights",
    "Two children and a baby stay free",
    "Parking is $5 a person",
    "A couple of miles from town",
    "A hot tub for 8 people",
    "Sorry, no room for a crib.",
    "Cribs aren’t available",
    "Not suitable for a family of five",
    "It can't sleep 6",
    "Welcoming 1850 guests a year",
  )
  expect subjects(text).is_empty()
}

test "a promise is quoted as it was written" {
  [alone, door, joined] =
    read("Cozy. It Sleeps Two! With the connecting door, it sleeps 5.") else panic("not three")
  expect (alone.quote, alone.sentence, alone.for_pair) == ("Sleeps Two", " It Sleeps Two!", false)
  expect door.subject == :connecting_door
  expect joined.subject == :guests(5) and joined.for_pair
}

test "any text can be read, and its sentences add up to it" (before: Text, after: Text) {
  text = "{before}. Sleeps four. {after}"
  expect sentences.split(text).map(sentence => sentence.text).join("") == text
  expect subjects(text).has(:guests(4))
}

test "an extra bed is a rollaway, but an extra-large bed or an extra single isn't" {
  expect subjects(each("An extra bed", "An extra roll-away bed", "Room 2: extra bed"))
    == [:furniture(:rollaway, 1)]
  expect subjects(
    each("Room for 2 extra beds", "Two single rollaways", "Two folding rollaway beds")
  ) == [:furniture(:rollaway, 2)]
  expect subjects("An extra-large bed, and extra bedding") == []
  expect subjects("Let your cares roll away") == []
  expect subjects("An extra single bed") == [:furniture(:single, 1)]
}

// How many rollaways the first people in the text may count on, or none if it's all of them.
fn counted_on(text: Str) -> Size? {
  for subject in subjects(text) {
    if subject is :with_rollaways(_, most) { return most }
  }

  panic("nobody counts on a rollaway")
}

// The harm is guests who ask for the rollaways that they read of, and need more.
test "people count on the rollaways that are named, whatever they cost and whatever else is counted" {
  (named, count) = each<(Text, Size?)>(
    ("#", 1),
    ("the #", 1),
    ("our free #", 1),
    ("an adult-size #", 1),
    ("a two-person #", 1),
    ("a $20 #", 1),
    ("the € 3 #", 1),
    ("#(s)", 1),
    ("one of our #s", 1),
    ("#s (max 1)", 1),
    ("#s (x 1)", 1),
    ("2 of them using the #", 1),
    ("2 x #", 2),
    ("two #s", 2),
    ("two $20 #s", 2),
    ("two 6 ft #s", 2),
    ("two of our #s", 2),
    ("a couple of #s", 2),
    ("both #s", 2),
    ("two adult-size #s", 2),
    ("two one-person #s", 2),
    ("#s", none),
    ("our free #s", none),
    ("$3 #s", none),
  )

  for name in ["rollaway", "roll-away bed", "extra bed", "folding bed"] {
    for opening in ["Sleeps 7", "Room 9 sleeps 3 adults and 4 teens", "For $90 it sleeps 7"] {
      start = "{opening} with {named.replace("#", name)}"
      for rest in [
        ".",
        " for 3 nights.",
        " ($20 for extra beds).",
        " (20 for extra beds).",
        "; £15 rollaways.",
        "; 15€ rollaways.",
        "; $15-20 rollaways.",
        "; 15–20 EUR rollaways.",
        " (we charge 20 euros nightly, rollaways included).",
        " (rollaways: $20).",
      ] {
        expect (start + rest, counted_on(start + rest)) == (start + rest, count)
      }

      expect (start, counted_on("{start} ($20 per rollaway).")) == (start, count else 1)
    }
  }
}

test "a number after the noun is read only in place of all, since it may count something else" {
  expect counted_on("Sleeps 7 with rollaways: 2.") == 2
  expect counted_on("Sleeps 7 with a rollaway (extra beds: 20).") == 1
}

test "a rollaway that's named again for its price isn't a second one" {
  again = each("a rollaway costs $20", "an extra bed is $20", "a $20 rollaway fee")
  expect counted_on("Sleeps 4 with a rollaway, and {again}.") == 1
  expect subjects("Sleeps 2 plus a rollaway, and {again}.")[0]
    == subjects("Sleeps 3 with a rollaway.")[0]
  expect counted_on("Sleeps 4 when a rollaway and an extra bed is added.") == 2
}

test "a price isn't a number of rollaways to find space for, or of people to put in them" {
  expect subjects("A $20 rollaway") == [:furniture(:rollaway, 1)]
  expect subjects("Two £20 rollaways") == [:furniture(:rollaway, 2)]
  expect subjects("Sleeps 2 + $20 extra bed") == subjects("Sleeps 2 + 1 extra bed")
  expect subjects("Sleeps 2 plus a $20 extra bed") == subjects("Sleeps 2 + 1 extra bed")
}

test "the words that the reader knows can be read in any order, and each quote is part of the text" {
  set_time_limit(120s)
  pieces = (
    "sleeps, accommodate, sleeping, room for, 2, 20, one, a, an, adults, child, plus, +, "
      + "and, or, of, up to, with, x, rollaway, extra beds, cribs, queen bed, no, not, but, available, "
      + "unavailable, guaranteed, in every room, connecting, USD, (, ), ;"
  ).split(',').map(it => it.trim())
  var rng = random.new(17)
  for _ in 0..5000 {
    var text = ""
    for _ in 0..=rng.below(8) {
      text.add(one_of(edit rng, [" ", " ", " ", " ", ", ", ": ", " - ", "–", "--", " $", "€ "]))
      text.add(one_of(edit rng, pieces))
    }

    expect (read(text) + read_name(text)).all(promise => text.contains(promise.quote))
    expect unread(RoomType { id: 1, description: text }).size == 2
  }
}

import random
import ./description_helpers { subjects }
import ./questions
import ./sentences
import ../helpers { one_of }
import ../inn { RoomType }

test "what isn't a promise is left alone" {
  text = each(
    "",
    "On King Street, a single step from the sea.",
    "Room for two suitcases",
    "Ideal for 3 nights",
    "Two children and a baby stay free",
    "Parking is $5 a person",
    "A couple of miles from town",
    "A hot tub for 8 people",
    "Sorry, no room for a crib.",
    "Cribs aren’t available",
    "Not suitable for a family of five",
    "It can't sleep 6",
    "Welcoming 1850 guests a year",
  )
  expect subjects(text).is_empty()
}

test "a promise is quoted as it was written" {
  [alone, door, joined] =
    read("Cozy. It Sleeps Two! With the connecting door, it sleeps 5.") else panic("not three")
  expect (alone.quote, alone.sentence, alone.for_pair) == ("Sleeps Two", " It Sleeps Two!", false)
  expect door.subject == :connecting_door
  expect joined.subject == :guests(5) and joined.for_pair
}

test "any text can be read, and its sentences add up to it" (before: Text, after: Text) {
  text = "{before}. Sleeps four. {after}"
  expect sentences.split(text).map(sentence => sentence.text).join("") == text
  expect subjects(text).has(:guests(4))
}

test "the words that the reader knows can be read in any order, and each quote is part of the text" {
  set_time_limit(120s)
  pieces = (
    "sleeps, accommodate, sleeping, room for, 2, 20, one, a, an, adults, child, plus, +, "
      + "and, or, of, up to, with, x, rollaway, extra beds, cribs, queen bed, no, not, but, available, "
      + "unavailable, guaranteed, in every room, connecting, USD, (, ), ;"
  ).split(',').map(it => it.trim())
  var rng = random.new(17)
  for _ in 0..5000 {
    var text = ""
    for _ in 0..=rng.below(8) {
      text.add(one_of(edit rng, [" ", " ", " ", " ", ", ", ": ", " - ", "–", "--", " $", "€ "]))
      text.add(one_of(edit rng, pieces))
    }

    expect (read(text) + read_name(text)).all(promise => text.contains(promise.quote))
    expect questions.unread_in(RoomType { id: 1, description: text }).size == 2
  }
}

// Tries beds after words such as "accommodates", which may also lead to a number of people.
import ./description_helpers { reasons, subjects }
import ./phrases { Subject }
import ./promises
import ../helpers { after, doubles, small_inn }

test "a room can't accommodate more cribs than it has" {
  house = small_inn([:queen, :crib], limit: 3)
  for text in [
    "The room can accommodate two cribs.",
    "Accommodates two cribs.",
    "Can accommodate up to 2 cots.",
  ] {
    expect (text, reasons(house, text)) == (text, ["The room has 1 queen bed and 1 crib."])
  }

  expect reasons(house, "Can accommodate one crib.") == []
  expect reasons(house, "We cannot accommodate two cribs.") == []
  expect reasons(house, "Can accommodate four.") == ["The room sleeps 2."]
}

test "a number of cribs isn't a number of people" {
  house = after(small_inn([:queen, :crib, :crib, :crib], limit: 5), [:own_cribs(3)])
  expect reasons(house, "Can accommodate three cribs.") == []
}

test "a room can't accommodate more beds or rollaways than it has" {
  expect reasons(doubles(), "The room can accommodate two extra beds.")
    == ["The room has space for only 1 rollaway."]
  expect reasons(doubles(), "The room can accommodate one extra bed.") == []
  expect reasons(doubles(), "Accommodates 4 - queen bed.") == ["The room sleeps 2."]
  expect reasons(small_inn([:queen, :queen], limit: 4, advertised: 4), "Sleeping: 3 queen beds.")
    == ["The room has 2 queen beds."]
}

const leads = ["accommodate", "Accommodates", "sleeping", "Sleeping:"]

// The harm is a number of beds that nobody checks, because it was taken for people.
test "any number of any bed promises the same, whether or not a word for people leads to it" {
  lead = each(leads)
  bed = each(
    "queen beds",
    "singles",
    "sofa beds",
    "bunks",
    "baby cots",
    "large cribs",
    "extra beds",
  )
  for before in ["", "It can ", "A crib and ", "Sleeps 4, ", "No pets – ", "We guarantee to "] {
    for number in [
      "", "a ", "one ", "3 ", "3 x ", "up to two ", "1 or 2 ", "1–2 ", "a maximum of 4 ",
    ] {
      for rest in [".", " and a rollaway.", ", and then sleeps 4."] {
        text = "{before}{lead} {number}{bed}{rest}"
        expect (text, subjects(text)) == (text, subjects("{before}{number}{bed}{rest}"))
      }
    }
  }
}

test "a number that's parted from the bed still counts people" {
  lead = each(leads)
  for mark in [" - ", " – ", "—", ": ", ", ", " (", " / ", " in a ", " guests, "] {
    for bed in ["queen bed", "large double bed", "2 queen beds", "crib"] {
      text = "{lead} 4{mark}{bed}."
      expect (text, subjects(text)) == (text, [Subject.guests(4)] + subjects(bed))
    }
  }
}

test "a room's number doesn't count the beds that it accommodates" {
  expect subjects("Room 7 accommodates cribs.") == [:furniture(:crib, 1)]
}

test "a refusal to accommodate beds passes, and a name is still read for people" {
  expect subjects(each("We can't accommodate four cribs.", "We cannot accommodate 2 extra beds."))
    == []
  expect reasons(small_inn([:queen, :crib], limit: 3), "We are unable to accommodate two cribs.")
    == []
  expect promises.read_name("Sleeping 3 Queen Beds").map(it => it.subject) == [:guests(3)]
}

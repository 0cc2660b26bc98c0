import test_tabs { css, open_tab }
import ../page_helpers { enter, go_to, settle_example }

with test_tabs

test "the example's four mistakes are caught, and each step counts its own" {
  tab = open_tab("/")
  expect tab.is_visible("4 things don't add up")
  expect tab.texts(css(".note .title")) == [
    "Garden Room is advertised for 4, but sleeps 3",
    "The description of Harbor Twin promises “family of three”",
    "Age 12 is in no band",
    "You promise 4 cribs, but own 2",
  ]
  expect tab.texts(css("[role=tab] .badge")) == ["2", "2"]
  tab.click("Add a child's bed")
  expect tab.texts(css("[role=tab] .badge")) == ["1", "2"]
}

test "each fix changes the field that it names" {
  tab = open_tab("/")
  go_to(tab, "Children")
  settle_example(tab)
  expect tab.is_visible("It all adds up")
  expect tab.value("Oldest of Children") == "12" and tab.value("Cribs you own") == "4"
  go_to(tab, "Rooms")
  expect tab.value("Advertised for") == "3"
  tab.click("Harbor Twin")
  expect tab.value("Description") == "Twin beds that join into a king, with a view of the boats."
}

test "a challenge leads to what it's about" {
  tab = open_tab("/")
  tab.click("Age 12 is in no band")
  expect tab.is_visible("Age bands")
  tab.click("The description of Harbor Twin promises “family of three”")
  expect tab.value("Room name") == "Harbor Twin"
  enter(tab, "Room limit", 1)
  tab.click("Garden Room + Harbor Twin is advertised for 5, but sleeps 4")
  expect tab.is_visible("Connecting doors")
}

test "a description is challenged as it's typed" {
  tab = open_tab("/")
  settle_example(tab)
  tab.type("Description", "Has a sofa bed, and sleeps five")
  expect tab.texts(css(".note small"))
    == ["The room has 1 queen bed, 1 single bed and 1 crib.", "The room sleeps 3."]
}

test "a double click takes one fix, and not the next as well" {
  tab = open_tab("/")
  tab.double_click("Advertise for 3")
  expect tab.is_visible("3 things don't add up")
}

test "a promised baby and a guaranteed crib are challenged until the form backs them" {
  tab = open_tab("/")
  settle_example(tab)
  tab.click("The Hayloft")
  tab.type("Description", "Sleeps 6 plus a baby. A crib is guaranteed.")
  expect tab.texts(css(".note .title")) == [
    "The description of The Hayloft promises “Sleeps 6 plus a baby”",
    "The description of The Hayloft promises “A crib is guaranteed”",
  ]
  expect tab.texts(css(".note small")) == [
    "That's 7 people, over the limit of 6.",
    "Its cribs are set to On request, in the Children step.",
  ]
  enter(tab, "Room limit", 7)
  go_to(tab, "Children")
  tab.click("Guaranteed in The Hayloft")
  expect tab.is_visible("It all adds up")
  go_to(tab, "Listing")
  expect tab.is_visible("A crib is guaranteed. One baby fits with up to 6 other guests.")
}

test "an answer lets the whole description be listed, is saved, and can be undone" {
  tab = open_tab("/")
  settle_example(tab)
  tab.type("Description", "Children under 12 stay free. Quiet at night.")
  question = "The description of Garden Room says “Children under 12 stay free.”"
  expect tab.texts(css(".note .title")) == [question]
  expect tab.texts(css(".note .fix")) == ["Cut that sentence", "It isn't about guests"]
  tab.click("It isn't about guests")
  tab.click("Undo")
  expect tab.texts(css(".note .title")) == [question]
  tab.click("It isn't about guests")
  tab.reload()
  go_to(tab, "Listing")
  expect tab.texts(css(".entry-5 .blurb")) == ["Children under 12 stay free. Quiet at night."]

  go_to(tab, "Rooms")
  tab.type("Description", "Children under 12 stay free. Peaceful at night.")
  expect tab.is_visible("It all adds up")
  tab.type("Description", "Children under 10 stay free. Peaceful at night.")
  expect tab.texts(css(".note .title")) == [question.replace("12", "10")]
}

test "a room's name is challenged as it's typed, and its number can be answered for" {
  tab = open_tab("/")
  settle_example(tab)
  tab.type("Room name", "Suite for 6")
  expect tab.texts(css(".note .title")) == ["The name of Suite for 6 promises “Suite for 6”"]
  expect tab.count(css(".note .fix")) == 0
  tab.type("Room name", "Room 12")
  expect tab.texts(css(".note .fix")) == ["It isn't about guests"]
  tab.click("It isn't about guests")
  tab.reload()
  go_to(tab, "Listing")
  expect tab.texts(css(".entry-5 h3")) == ["Room 12"]
}

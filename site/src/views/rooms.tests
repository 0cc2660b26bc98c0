import test_tabs { css, open_tab, role, wait }
import ../page_helpers { enter, go_to, settle_example }

with test_tabs

test "a new room gets its name and beds, and is still there after a reload" {
  tab = open_tab("/")
  tab.click("Add a room type")
  expect tab.is_focused("Room name") and tab.is_visible("Really sleeps 0")
  tab.type("Room name", "Attic")
  tab.click("Add a single bed")
  tab.click("Add a king bed")
  tab.click("Add a single bed")
  expect tab.is_visible("Really sleeps 2")
  enter(tab, "Room limit", 5)
  expect tab.is_visible("Really sleeps 4")
  tab.click("Remove a single bed")

  tab.reload()
  tab.click("Attic")
  expect tab.is_visible("Really sleeps 3")
  expect tab.texts(css(".plan .caption")) == ["King", "Single"]
  expect tab.texts(css(".tally b")).join("") == "100100000"
}

test "the limit and the advertised size each reach the listing as they were typed" {
  tab = open_tab("/")
  settle_example(tab)
  tab.click("Garden Room")
  enter(tab, "Room limit", 5)
  enter(tab, "Advertised for", 2)
  go_to(tab, "Listing")
  expect tab.texts(css(".entry-5 .sleeps")) == ["Sleeps 2"]
  expect tab.texts(css(".entry-5 .facts li"))[0]
    == "It has 1 queen bed and 1 single bed, and a limit of 5 people."
}

test "a number that's out of range is turned down" {
  tab = open_tab("/")
  enter(tab, "Advertised for", each(0, 13))
  expect tab.is_visible("“Advertised for” has to be from 1 to 12.")
  expect tab.value("Advertised for") == "4"
}

test "a number that's typed and left goes to its own room, and not to the next one opened" {
  tab = open_tab("/")
  tab.type("Rooms like it", "9")
  tab.click("Harbor Twin")
  expect tab.value("Rooms like it") == "4"
  tab.click("Garden Room")
  expect tab.value("Rooms like it") == "9"
}

test "a room takes eight beds at most" {
  tab = open_tab("/")
  for _ in 0..5 { tab.click("Add a bunk bed") }
  expect tab.is_disabled("Add a crib") and tab.count(css(".plan .bed")) == 8
}

test "a double click removes one room, and the last leaves an invitation" {
  tab = open_tab("/")
  tab.double_click("Remove this room type")
  expect tab.texts(css(".choice")) == ["Harbor Twin", "The Hayloft"]
  for _ in 0..2 { tab.click("Remove this room type") }
  expect tab.is_visible("Start with a room")
}

test "two tabs that edit the form in turn keep each other's work" {
  (first, second) = (open_tab("/"), open_tab("/"))
  first.click("Add a king bed")
  second.click("Remove a crib")
  first.type("Your inn", "The Swan")
  for tab in [first, second] {
    expect tab.texts(css(".plan .caption")) == ["King", "Queen", "Single"]
    expect tab.value("Your inn") == "The Swan"
  }
}

test "rooms can be put in another order" {
  tab = open_tab("/")
  tab.focus(css(".picker li:first-of-type button:not(.choice)"))
  for key in ["space", "right", "space"] { tab.press(key) }
  tab.reload()
  expect tab.texts(css(".choice")) == ["Harbor Twin", "Garden Room", "The Hayloft"]
}

test "who a kind of bed is for is told to the keyboard as well as the mouse" {
  tab = open_tab("/")
  tab.hover(css(".bed-kinds span", text: "Bunk bed"))
  wait(1s)
  expect tab.texts(role(:tooltip)) == ["For one below, and one child on top"]
  tab.press_in("Add a bunk bed", "tab")
  wait(1s)
  expect tab.texts(role(:tooltip)) == ["For one child, and too short for an adult"]
}

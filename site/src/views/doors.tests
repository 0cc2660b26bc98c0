import test_tabs { BrowserTab, css, open_tab }
import ../page_helpers { go_to, plan_label }

with test_tabs

fn open_doors() -> BrowserTab {
  tab = open_tab("/")
  go_to(tab, "Doors")
  tab
}

test "teens sleep next door, until the house says that children never may" {
  tab = open_doors()
  tab.click(css(".sample b", text: "Family with teens"))
  expect tab.count(css(".room-0 .sleeper")) + tab.count(css(".room-1 .sleeper")) == 4
  expect tab.count(css(".room-0 .bed-queen .sleeper.adult")) == 2
  tab.type("Children in one room, adults in the other", "Never allowed")
  expect tab.count(css(".room-0 .sleeper.adult")) == 1
  expect tab.count(css(".room-1 .sleeper.adult")) == 1
}

test "a new door needs both of its rooms, and is drawn once it's added" {
  tab = open_doors()
  tab.type("A door from", "Harbor Twin")
  expect tab.is_disabled("Add the door")
  tab.type("to", "Garden Room")
  expect tab.is_disabled("Already connected")
  tab.type("to", "The Hayloft")
  tab.click("Add the door")
  expect tab.texts(css(".really")) == ["Really sleeps 5", "Really sleeps 8"]
  expect tab.texts(css(".room-name")) == ["Harbor Twin", "The Hayloft"]
  tab.click("Garden Room + Harbor Twin")
  expect tab.texts(css(".room-name")) == ["Garden Room", "Harbor Twin"]
}

test "two couples get a room each" {
  tab = open_doors()
  tab.click(css(".sample b", text: "Two couples"))
  expect plan_label(tab)
    == "Garden Room, queen bed: 2 adults. Harbor Twin, twins, joined: 2 adults."
}

test "a house needs no doors" {
  tab = open_doors()
  tab.click("Remove the door of Garden Room + Harbor Twin")
  expect tab.is_visible("No connecting doors")
}

test "a pair that's advertised for too many is challenged, and can be put right" {
  tab = open_doors()
  tab.click("Advertised for: one more")
  expect tab.is_visible("Garden Room + Harbor Twin is advertised for 6, but sleeps 5")
  tab.click("Advertise for 5")
  expect tab.value("Advertised for") == "5"
}

test "the first of two doors can be tried with the keyboard alone" {
  tab = open_doors()
  tab.type("A door from", "Harbor Twin")
  tab.type("to", "The Hayloft")
  tab.click("Add the door")
  tab.press_in("Garden Room + Harbor Twin", "enter")
  while not tab.is_focused("Try your own party") { tab.press("tab") }
  expect tab.texts(css(".room-name")) == ["Garden Room", "Harbor Twin"]

  // Changing a pair's size still shows that pair.
  tab.click(css(".door-row:not(.shown) [aria-label$='one fewer']"))
  expect tab.texts(css(".room-name")) == ["Harbor Twin", "The Hayloft"]
}

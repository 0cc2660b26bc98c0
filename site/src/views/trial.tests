import test_tabs { BrowserTab, css, open_tab }
import ../page_helpers { enter, go_to, open_form, plan_label }
import ../rules/helpers { doubles, garden_and_harbor }

with test_tabs

fn try_sample(tab: BrowserTab, name: Str) { tab.click(css(".sample b", text: name)) }

test "the Garden Room takes the parties that a queen, a single and a crib allow" {
  tab = open_tab("/")
  expect tab.is_visible("6 of 12 sample parties fit")
  expect tab.texts(css(".sample small"))
    == List<Text>.filled(5, "Fits")
      + ["Would have to share a bed", "Fits"]
      + List<Text>.filled(3, "Beds for only 3")
      + ["Age 12 isn't in exactly one band", "Beds for only 3"]
}

test "the first screen draws the largest family that fits, each in their own bed" {
  tab = open_tab("/")
  expect tab.count(css(".plan .bed-queen .sleeper.adult")) == 2
  expect tab.texts(css(".plan .bed-single .sleeper text")) == ["4"]
  expect tab.texts(css(".plan .bed-crib .sleeper text")) == ["1"]
  expect tab.count(css(".sleeper")) == 4
}

test "a family that doesn't fit is told who is left over, until a bed is added" {
  tab = open_tab("/")
  try_sample(tab, "Family of four")
  expect tab.texts(css("figcaption")) == ["Beds for only 3. No place for a child aged 5."]
  expect tab.count(css(".sleeper")) == 3
  tab.click("Remove a single bed")
  tab.click("Add a bunk bed")
  expect tab.texts(css("figcaption")) == ["Everyone fits. 2 adults with children aged 9 and 5."]
  expect tab.texts(css(".part-upper .sleeper text")) == ["9"]
  expect tab.texts(css(".part-lower .sleeper text")) == ["5"]
}

test "twins are drawn as one bed for a couple, and as two for friends" {
  tab = open_tab("/")
  tab.click("Harbor Twin")
  try_sample(tab, "A couple")
  expect tab.texts(css(".plan .caption")) == ["Twins, joined"]
  expect tab.count(css(".plan .mattress")) == 1 and tab.count(css(".sleeper")) == 2
  try_sample(tab, "Two friends")
  expect tab.texts(css(".plan .caption")) == ["Twins, apart"]
  expect tab.count(css(".part-left .sleeper")) == 1 and tab.count(css(".part-right .sleeper")) == 1
}

test "a party of one's own can be tried in one room and then another" {
  tab = open_tab("/")
  tab.click("Try your own party")
  enter(tab, "Adults", 1)
  tab.click("Add a child")
  tab.type("Age of child 2", "Age 1")
  tab.click("Remove child 1")
  expect plan_label(tab) == "Garden Room, queen bed: 1 adult; crib: a child aged 1."
  tab.click("Harbor Twin")
  expect tab.texts(css("figcaption")) == ["No crib. No place for a child aged 1."]
}

test "a party of one's own can refuse to share" {
  tab = open_tab("/")
  tab.click("Try your own party")
  tab.type("Double beds", "Nobody shares")
  expect tab.texts(css("figcaption")) == ["Would have to share a bed. No place for a child aged 8."]
}

test "a party is told of the rollaways that it needs, and just those are drawn" {
  tab = open_form(doubles(steps: [:room(5, :rollaways(2))]))
  expect tab.is_visible("5 of 12 sample parties fit, 3 with rollaways")
  expect tab.is_visible("Really sleeps 2")
  expect tab.texts(css(".sample small"))[..6] == [
    "Fits",
    "Fits with 1 rollaway",
    "Fits",
    "No crib",
    "Fits with 1 rollaway",
    "Fits with 2 rollaways",
  ]

  try_sample(tab, "Family of three")
  expect tab.texts(css("figcaption"))
    == ["Everyone fits with 1 rollaway. 2 adults with a child aged 7."]
  expect tab.texts(css(".plan .caption")) == ["Queen", "Rollaway"]
  expect tab.texts(css(".bed-rollaway .sleeper text")) == ["7"]
  try_sample(tab, "A couple")
  expect tab.texts(css(".plan .caption")) == ["Queen"]
}

test "a pair is tried with its rollaways too" {
  tab = open_form(garden_and_harbor())
  go_to(tab, "Doors")
  expect tab.is_visible("Really sleeps 4")
  expect tab.texts(css("figcaption b")) == ["Everyone fits with 2 rollaways."]
  for room in 0..2 {
    expect tab.count(css(".room-{room} .bed-rollaway .sleeper")) == 1
  }
}

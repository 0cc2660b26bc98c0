import test_tabs { BrowserTab, css, open_tab }
import ../page_helpers { enter, go_to }

with test_tabs

fn open_children() -> BrowserTab {
  tab = open_tab("/")
  go_to(tab, "Children")
  tab
}

test "sliding a band closes the gap, and sliding it further shows an overlap" {
  tab = open_children()
  expect tab.texts(css(".gap")) == ["12"]
  tab.type("Oldest of Children", "12")
  expect tab.count(css(".gap, .overlap")) == 0
  tab.type("Oldest of Children", "14")
  expect tab.texts(css(".overlap")) == ["13", "14"]
  expect tab.texts(css(".years")) == ["0–1", "2–5", "6–14", "13–17"]
}

test "a new band takes the first ages that have none" {
  tab = open_children()
  tab.click("Remove Babies")
  expect tab.texts(css(".gap")) == ["0", "1", "12"]
  tab.click("Add a band")
  tab.type("Name of the band for 0–1", "Infants")
  tab.type("Bed for Infants", "In a crib")
  expect tab.texts(css(".ages .need-crib")) == ["0", "1"]
}

test "what a band needs decides which parties fit" {
  tab = open_children()
  tab.type("Bed for Little ones", "In a crib")
  go_to(tab, "Rooms")
  expect tab.texts(css(".sample small"))[6] == "Only 1 crib"
}

test "the cribs that are promised are set against those that are owned" {
  tab = open_children()
  expect tab.is_visible("4 promised, 2 owned") and tab.count(css(".crib.missing")) == 2
  expect tab.texts(css(".crib-rooms small")) == ["3 rooms × 1 crib", "1 room × 1 crib"]
  tab.click("On request in Garden Room")
  expect tab.is_visible("1 promised, 2 owned") and tab.count(css(".crib.missing")) == 0
  enter(tab, "Cribs you own", 0)
  expect tab.is_visible("1 promised, 0 owned") and tab.count(css(".crib.missing")) == 1
}

test "a band can start younger" {
  tab = open_children()
  tab.type("Youngest of Teens", "12")
  expect tab.texts(css(".years")).last() == "12–17" and tab.count(css(".gap")) == 0
}

import test_tabs { css, open_tab }
import ../page_helpers { enter, go_to, open_form, open_listing, settle_example }
import ../rules/helpers { doubles, garden_and_harbor }

with test_tabs

test "the listing waits until everything adds up" {
  tab = open_tab("/")
  go_to(tab, "Listing")
  expect tab.is_visible("Your listing isn't ready yet") and not tab.is_visible("Copy as text")
  settle_example(tab)
  expect tab.is_visible("Copy as text")
  expect tab.texts(css(".entry h3"))
    == ["Garden Room", "Harbor Twin", "The Hayloft", "Garden Room + Harbor Twin"]
  expect tab.texts(css(".sleeps")) == ["Sleeps 3", "Sleeps 2", "Sleeps 6", "Sleeps 5"]
}

test "every advertised party size is drawn, with that many people in bed" {
  tab = open_listing()
  for (id, advertised) in [(5, 3), (6, 2), (7, 6), (8, 5)] {
    for size in 1..=advertised {
      picture = ".entry-{id} .picture:nth-child({advertised - size + 1})"
      expect tab.texts(css("{picture} b")) == ["For {size}"]
      expect tab.count(css("{picture} .sleeper")) == size
    }
  }
}

test "a plan's caption, its close-up and its copied line give the same family and rollaways" {
  tab = open_form(doubles(steps: [
    :room(5, :add_bed(:bunk)), :room(5, :limit(5)), :room(5, :advertise(4)),
  ]))
  go_to(tab, "Listing")
  four = "Double, queen bed: 2 adults; bottom bunk: a child aged 10; top bunk: a child aged 8"
  (picture, title, people, places, needs) = each<(Text, Text, Text, Text, List<Text>)>(
    (".picture:first-child", "For 4", "2 adults with children aged 8 and 10", "{four}.", []),
    (
      ".picture:last-child",
      "For 5 with 1 rollaway",
      "2 adults with children aged 8, 10 and 6",
      "{four}; rollaway: a child aged 6.",
      ["This needs 1 rollaway, on request."],
    ),
  )

  expect tab.texts(css("{picture} small")) == ["{title} · {people}"]
  tab.click("Copy as text")
  expect (tab.copied() else "").contains("\n- {title}: {places}\n")
  tab.click(css(picture))
  expect tab.texts(css("dialog h2")) == [people]
    and tab.texts(css("dialog > p")) == [places] + needs
  expect tab.texts(css("dialog .sleeper")) == tab.texts(css("{picture} .sleeper"))
}

test "a room's facts and the house's rules are stated" {
  tab = open_listing()
  expect tab.texts(css(".entry-5 .facts li")) == [
    "It has 1 queen bed and 1 single bed, and a limit of 4 people.",
    "It takes up to 3 adults, or 2 if nobody shares a bed.",
    "A crib is guaranteed. One baby fits with up to 3 other guests.",
  ]
  expect tab.texts(css(".entry-5 .bed-crib .sleeper")) == ["1"]
  expect tab.texts(css(".house-rules li"))[2] == "Ages 6–12 (Children): any bed."
}

test "a pair's guaranteed crib is told from the one on request, on the page and in the text" {
  tab = open_form(garden_and_harbor(steps: [
    :room(5, :add_bed(:crib)), :room(6, :add_bed(:crib)), :room(5, :guarantee_cribs(true)),
    :own_cribs(2),
  ]))
  go_to(tab, "Listing")
  line = "A crib is guaranteed, and 1 more is on request. One baby fits with up to 4 other guests."
  expect tab.texts(css(".entry-7 .facts li")).has(line)
  tab.click("Copy as text")
  expect (tab.copied() else "").contains("\n- {line}\n")
}

test "the listing can be copied or downloaded" {
  tab = open_listing()
  tab.click("Copy as text")
  expect tab.is_visible("Copied the listing.")
  expect (tab.copied() else "").starts_with("The Heron Inn\n\nGarden Room: sleeps 3\n")
  tab.click("Download")
  expect tab.downloads() is [file] and file.body.utf8() == tab.copied()
}

test "a plan opens at full size, until it's closed or the form changes in another tab" {
  tab = open_listing()
  tab.click(css(".entry-6 .picture:first-child"))
  expect tab.texts(css("dialog > p")) == ["Harbor Twin, twins, joined: 2 adults."]
  tab.press("escape")
  expect tab.count(css("dialog")) == 0
  tab.click(css(".entry-5 .picture:first-child"))
  open_tab("/").click("Add a king bed")
  expect tab.count(css("dialog")) == 0
}

test "the listing is withdrawn as soon as it stops being true" {
  tab = open_listing()
  enter(open_tab("/"), "Room limit", 2)
  expect tab.is_visible("Your listing isn't ready yet")
}

test "a promise that needs two rooms says so after its description, on the page and in the text" {
  tab = open_listing()
  expect tab.count(css(".caveat")) == 0
  go_to(tab, "Rooms")
  text = "Sleeps five, and has a connecting door."
  tab.type("Description", text)
  go_to(tab, "Listing")
  line = "“Sleeps five” needs two rooms: Garden Room + Harbor Twin."
  expect tab.texts(css(".entry-5 .blurb + .caveat")) == [line] and tab.count(css(".caveat")) == 1
  tab.click("Copy as text")
  expect (tab.copied() else "").contains("Garden Room: sleeps 3\n{text}\n{line}\n- It has")
  tab.click("Download")
  expect tab.downloads() is [file] and file.body.utf8() == tab.copied()
}

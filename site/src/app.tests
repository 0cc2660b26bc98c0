import json
import test_tabs { css, open_blank_tab, open_tab }
import ./page_helpers { enter, go_to, settle_example }
import ./rules/example
import ./rules/helpers { after, mended_heron }
import ./rules/inn { Door, Inn, RoomType }

with test_tabs

test "an innkeeper goes from a blank form to a listing" {
  tab = open_tab("/")
  tab.click("List your own")
  tab.type("Your inn", "The Swan")
  tab.click("Add a room type")
  tab.type("Room name", "River Room")
  for button in ["Add a double bed", "Add a crib", "Room limit: one more", "Next: Children"] {
    tab.click(button)
  }

  expect tab.texts(css(".note .title")) == ["You promise 1 crib, but own 0"]
  for button in ["Cribs you own: one more", "Next: Doors", "Next: Listing"] { tab.click(button) }
  expect tab.texts(css(".facts li")) == [
    "It has 1 double bed, and a limit of 3 people.",
    "It takes up to 2 adults, or 1 if nobody shares a bed.",
    "A crib is on request. One baby fits with up to 2 other guests.",
  ]
}

test "the example in README.md runs as shown" {
  tab = open_tab("/")
  tab.click("List your own")
  tab.type("Your inn", "The Swan")
  tab.click("Add a room type")
  tab.type("Room name", "River Room")
  tab.click("Add a double bed")
  tab.type("Description", "Sleeps three.")
  expect tab.is_visible("The description of River Room promises “Sleeps three”")
  expect tab.is_visible("The room sleeps 2.")

  tab.click("Add a single bed")
  enter(tab, "Room limit", 3)
  for button in ["Advertise for 3", "See your listing", "Copy as text"] { tab.click(button) }
  expect tab.copied() == """
    The Swan

    River Room: sleeps 3
    Sleeps three.
    - It has 1 double bed and 1 single bed, and a limit of 3 people.
    - It takes up to 3 adults, or 2 if nobody shares a bed.
    - It doesn't take a crib.
    - For 1: River Room, double bed: 1 adult.
    - For 2: River Room, double bed: 2 adults.
    - For 3: River Room, double bed: 2 adults; single bed: a child aged 8.

    Children and cribs
    - Ages 0–1 (Babies): a crib.
    - Ages 2–5 (Little ones): any bed but a top bunk.
    - Ages 6–12 (Children): any bed.
    - Ages 13–17 (Teens): a full-size bed.
    - Everyone counts toward a room's limit, babies included.
    """
}

test "a saved form that can't be read is reported" {
  tab = open_blank_tab()
  tab.store(:local, "inn", `{"cribs": -1}`)
  tab.visit("/")
  expect tab.is_visible("Your saved form couldn't be read, so this is the example.")
}

test "a form that was saved before there were questions opens with none answered" {
  tab = open_blank_tab()
  room = `{"id":5,"name":"Attic","count":1,"beds":["queen"],"guarantees_cribs":false,"limit":2,`
    + `"advertised":2,"description":"Maximum 6."}`
  band = `{"id":1,"name":"All","from":0,"to":17,"need":"any_bed"}`
  tab.store(
    :local,
    "inn",
    `{"name":"The Swan","rooms":[`
      + room
      + `],"doors":[],"bands":[`
      + band
      + `],"cribs":0,"next_door_age":10,"next_id":10}`,
  )
  tab.visit("/")
  expect tab.texts(css(".note .title")) == ["The description of Attic says “Maximum 6.”"]
}

test "the largest pair of rooms is listed in full" {
  set_time_limit(120s)
  dorm = RoomType { id: 5, count: 2, beds: List.filled(8, :bunk), limit: 12, advertised: 12 }
  door = Door { id: 6, first: 5, second: 5, advertised: 24 }
  tab = open_blank_tab()
  tab.store(:local, "inn", json.encode(Inn {
    ..example.blank,
    name: "Hostel",
    rooms: [dorm],
    doors: [door],
  }))

  tab.visit("/")
  go_to(tab, "Listing")
  expect tab.count(css(".entry-6 .picture")) == 24
  expect tab.count(css(".entry-6 .picture:first-child .room-1 .sleeper")) == 12
}

test "every step fits a phone" {
  set_time_limit(120s)
  tab = open_tab("/")
  tab.resize(360, 740)
  tab.type("Room name", "W".repeat(40))
  expect not tab.overflows_horizontally(css("html"))
  settle_example(tab)
  for step in Step.all {
    go_to(tab, step.label)
    expect not tab.overflows_horizontally(css("html"))
  }
}

test "random use of any step never breaks the page" {
  set_time_limit(120s)
  tab = open_tab("/")
  settle_example(tab)
  go_to(tab, each("Rooms", "Children", "Doors", "Listing"))
  tab.run_random_steps(50)
}

test "on a phone, a reminder in sight leads to the challenges" {
  tab = open_tab("/")
  tab.resize(360, 740)
  expect tab.bounding_box(css(".reminder")).y < 740.0
  tab.click(css(".reminder"))
  expect tab.is_focused(css("#challenges")) and tab.bounding_box(css("#challenges")).y < 300.0
}

test "in every step, Tab changes nothing that's chosen, and reaches every tip" {
  set_time_limit(120s)
  tab = open_blank_tab()
  tab.store(:local, "inn", json.encode(after(mended_heron(), [:add_door(6, 7)])))
  tab.visit("/")
  go_to(tab, each("Rooms", "Children", "Doors", "Listing"))
  chosen = css("[aria-pressed=true], [aria-selected=true]")
  before = tab.texts(chosen)
  for _ in 0..tab.count(css("button, input, select, textarea")) {
    tab.press("tab")
    expect tab.texts(chosen) == before
  }

  // The tips on the strip of ages only repeat the bands below it.
  expect tab.count(css("[data-tip]:not(button):not(.ages li)"))
    == tab.count(css("[data-tip]:has(button[data-tip])"))
}

test "“Really sleeps” is level with the stepper beside it" {
  tab = open_tab("/")
  tab.resize(each(360, 1400), 900)
  go_to(tab, each("Rooms", "Doors"))
  (badge, field) = (tab.bounding_box(css(".really")), tab.bounding_box("Advertised for"))
  expect (badge.y + badge.height / 2.0 - field.y - field.height / 2.0).abs() < 0.6
}

test "a bed's label in the listing is large enough to read, or is left to the close-up" {
  set_time_limit(120s)
  tab = open_tab("/")
  tab.resize(each(360, 1400), 900)
  settle_example(tab)
  go_to(tab, "Listing")
  var heights = List<F64>()
  for (id, pictures) in [(5, 4), (6, 2), (7, 7), (8, 6)] {
    for at in 1..=pictures {
      first_bed = ".entry-{id} .picture:nth-child({at}) .room-0 :nth-child(1 of .bed)"
      heights.push(tab.bounding_box(css("{first_bed} .caption")).height)
    }
  }

  expect heights.all(it => it == 0.0 or it >= 10.0) and heights.any(it => it > 0.0)
  tab.click(css(".entry-8 .picture:last-child"))
  expect tab.bounding_box(css("dialog .bed-crib .caption")).height > 0.0
}

import test_tabs { css, in_row, open_blank_tab, open_tab }
import ../page_helpers { enter, go_to, open_form }
import ../rules/changes { Change }
import ../rules/helpers { doubles, garden_and_harbor, with_crib }

with test_tabs

const not_both = "Crib or rollaway, not both"

test "a room's space and its mark are its own, and can be undone and saved" {
  tab = open_tab("/")
  enter(tab, "Space for rollaways", 3)
  expect tab.is_visible("“Space for rollaways” has to be from 0 to 2.")
  enter(tab, "Space for rollaways", 2)
  tab.click(not_both)
  tab.click("Undo")
  expect not tab.is_checked(not_both) and tab.value("Space for rollaways") == "2"
  tab.click("Redo")
  tab.reload()
  expect tab.is_checked(not_both) and tab.value("Space for rollaways") == "2"
  tab.click("Harbor Twin")
  expect not tab.is_checked(not_both) and tab.value("Space for rollaways") == "0"
}

test "the stock and the age for rollaways can be undone and saved" {
  tab = open_tab("/")
  go_to(tab, "Children")
  enter(tab, "Rollaways you own", 1000)
  expect tab.is_visible("“Rollaways you own” has to be from 0 to 999.")
  enter(tab, "Rollaways you own", 999)
  tab.type("Who may use one", "Children up to age 8")
  tab.type("Who may use one", "Anyone")
  expect tab.value("Who may use one") == ""
  tab.click("Undo")
  tab.reload()
  go_to(tab, "Children")
  expect tab.value("Rollaways you own") == "999" and tab.value("Who may use one") == "8"
}

test "raising the stock settles a challenge, which Undo brings back" {
  tab = open_form(doubles(steps: [:room(5, :limit(4)), :room(5, :rollaways(2)), :own_rollaways(1)]))
  tab.click("We own 2")
  expect tab.is_visible("It all adds up")
  tab.click("Undo")
  expect tab.texts(css(".note .title")) == ["Double has space for 2 rollaways, but you own 1"]
  tab.click("Redo")
  tab.reload()
  go_to(tab, "Children")
  expect tab.value("Rollaways you own") == "2" and tab.is_visible("It all adds up")
}

test "a promise that takes more rollaways than it says holds back the listing, and says how many" {
  tab = open_form(doubles(steps: [:room(5, :limit(4)), :room(5, :rollaways(2))]))
  tab.type("Description", "Sleeps 4 with a rollaway.")
  expect tab.texts(css(".note .title")) == ["The description of Double promises “Sleeps 4”"]
  expect tab.is_visible("It takes 2 rollaways, but the sentence promises only 1.")
  tab.type("Description", "Sleeps 4 with two rollaways.")
  expect tab.is_visible("It all adds up")
}

test "the listing has a line for rollaways, and draws them only in the plans for extra sizes" {
  tab = open_form(garden_and_harbor())
  go_to(tab, "Listing")
  expect tab.texts(css(".sleeps")) == ["Sleeps 2", "Sleeps 2", "Sleeps 4"]
  line = "Up to 2 rollaways are on request. With them, this sleeps 6."
  expect tab.texts(css(".entry-7 .facts li")).last() == line
  expect tab.texts(css(".entry-7 .picture b"))
    == ["For 4", "For 3", "For 2", "For 1", "For 5 with 1 rollaway", "For 6 with 2 rollaways"]
  for at, count in [0, 0, 0, 0, 1, 2] {
    expect tab.count(css(".entry-7 .picture:nth-child({at + 1}) .bed-rollaway")) == count
  }

  expect tab.is_visible("Rollaways are on request. There's a stock of 2.")
  tab.click("Copy as text")
  expect (tab.copied() else "").contains("- {line}\n")
  tab.click("Download")
  expect tab.downloads() is [file] and file.body.utf8() == tab.copied()
}

test "the table, the close-up and a guest's own question all say how many rollaways are needed" {
  tab = open_form(garden_and_harbor())
  go_to(tab, "Listing")
  expect tab.texts(css("tbody tr:nth-child(2) .matches button"))
    == ["Garden with 1 rollaway", "Harbor with 1 rollaway", "Garden + Harbor"]
  enter(tab, "Adults", 4)
  expect tab.texts(css(".will-we-fit .matches button")) == ["Garden + Harbor with 1 rollaway"]
  tab.click(in_row("Three generations", "Garden + Harbor with 2 rollaways"))
  expect tab.is_visible("This needs 2 rollaways, on request.")
  expect tab.texts(css("dialog .caption")) == ["Queen", "Rollaway", "Queen", "Rollaway"]
}

test "a guest who fits nowhere is told if a rule for rollaways is all that's in the way" {
  tab = open_form(doubles(steps: [:rollaway_age(7)]))
  go_to(tab, "Listing")
  told = css(".will-we-fit .near-miss")
  expect tab.is_visible("No one booking fits this party")
  expect tab.texts(told) == ["Double: Rollaways are only for children up to age 7."]
  enter(tab, "Adults", 3)
  expect tab.texts(told) == []
}

test "a marked room is drawn with no crib beside its rollaway, in the form and in the listing" {
  tab = open_form(doubles(steps: with_crib))
  beds = css(".outcome .caption")
  tab.click(css(".sample b", text: "Family of three"))
  expect tab.texts(beds) == ["Queen", "Crib", "Rollaway"]
  tab.click(not_both)
  expect tab.texts(beds) == ["Queen", "Rollaway"]
  expect tab.texts(css(".outcome .bed-rollaway .sleeper")) == ["7"]
  tab.click(css(".sample b", text: "A couple"))
  expect tab.texts(beds) == ["Queen", "Crib"]

  // This party is refused, and is drawn as far as it fits.
  tab.click(css(".sample b", text: "Family of four"))
  expect tab.texts(beds) == ["Queen", "Rollaway"]

  go_to(tab, "Listing")
  expect tab.texts(css(".picture small")) == [
    "For 2 · 2 adults",
    "For 1 · 1 adult",
    "With a baby · 2 adults with a child aged 1",
    "For 3 with 1 rollaway · 2 adults with a child aged 8",
  ]
  expect tab.texts(css(".picture:first-child .caption")) == ["Queen", "Crib"]
  expect tab.texts(css(".picture:last-child .caption")) == ["Queen", "Rollaway"]
  tab.click(css(".picture:last-child"))
  expect tab.texts(css("dialog .caption")) == ["Queen", "Rollaway"]
  expect tab.texts(css("dialog .bed-rollaway .sleeper")) == ["8"]
}

test "a pair's plan leaves out only the cribs of the room that has the rollaway" {
  tab = open_form(garden_and_harbor(steps: [
    :own_cribs(2),
    :room(5, :add_bed(:crib)),
    :room(5, :add_bed(:crib)),
    :room(5, :add_bed(:single)),
    :room(5, :limit(4)),
    :room(5, :crib_or_rollaway(true)),
    :room(6, :add_bed(:crib)),
    :room(6, :rollaways(0)),
    :room(6, :crib_or_rollaway(true)),
  ]))

  go_to(tab, "Doors")
  tab.click(css(".sample b", text: "Three generations"))
  expect tab.texts(css(".outcome .room-0 .caption")) == ["Queen", "Single", "Rollaway"]
  expect tab.texts(css(".outcome .room-1 .caption")) == ["Queen", "Crib"]
  for (bed, sleepers) in [("queen", 4), ("single", 1), ("rollaway", 1), ("crib", 0)] {
    expect tab.count(css(".outcome .bed-{bed} .sleeper")) == sleepers
  }
}

test "a room that has eight beds has space for two rollaways besides" {
  steps = List.filled(7, Change.room(5, :add_bed(:single)))
  tab = open_form(doubles(steps: steps + [:room(5, :limit(12)), :room(5, :advertise(9))]))
  tab.click("Space for rollaways: one more")
  go_to(tab, "Listing")
  expect tab.texts(css(".picture:last-child b")) == ["For 11 with 2 rollaways"]
  expect tab.count(css(".picture:last-child .bed")) == 10
}

// The settled example and its listing, as the page wrote them before there were rollaways. Only the
// lines for 3 to 6 have changed since, to show families.
const old_form = `{"name":"The Heron Inn","rooms":[{"id":5,"name":"Garden Room","count":3,`
  + `"beds":["queen","single","crib"],"guarantees_cribs":true,"limit":4,"advertised":3,`
  + `"description":"Opens onto the walled garden. A queen bed, a single under the window and a `
  + `crib.","answers":[]},{"id":6,"name":"Harbor Twin","count":4,"beds":["zip_twins"],`
  + `"guarantees_cribs":false,"limit":2,"advertised":2,"description":"Twin beds that join into a `
  + `king, with a view of the boats.","answers":[]},{"id":7,"name":"The Hayloft","count":1,`
  + `"beds":["king","sofa_bed","bunk","crib"],"guarantees_cribs":false,"limit":6,"advertised":6,`
  + `"description":"The whole top floor, under the old beams. Sleeps six, with bunks for the `
  + `children.","answers":[]}],"doors":[{"id":8,"first":5,"second":6,"advertised":5}],`
  + `"bands":[{"id":1,"name":"Babies","from":0,"to":1,"need":"crib"},`
  + `{"id":2,"name":"Little ones","from":2,"to":5,"need":"low_bed"},`
  + `{"id":3,"name":"Children","from":6,"to":12,"need":"any_bed"},`
  + `{"id":4,"name":"Teens","from":13,"to":17,"need":"full_bed"}],`
  + `"cribs":4,"next_door_age":10,"next_id":10}`

const old_listing = """
  The Heron Inn

  Garden Room: sleeps 3
  Opens onto the walled garden. A queen bed, a single under the window and a crib.
  - It has 1 queen bed and 1 single bed, and a limit of 4 people.
  - It takes up to 3 adults, or 2 if nobody shares a bed.
  - A crib is guaranteed. One baby fits with up to 3 other guests.
  - For 1: Garden Room, queen bed: 1 adult.
  - For 2: Garden Room, queen bed: 2 adults.
  - For 3: Garden Room, queen bed: 2 adults; single bed: a child aged 8.

  Harbor Twin: sleeps 2
  Twin beds that join into a king, with a view of the boats.
  - It has 1 pair of joinable twins, and a limit of 2 people.
  - It takes up to 2 adults.
  - Joinable twins are made up as one king or as two singles.
  - It doesn't take a crib.
  - For 1: Harbor Twin, left twin: 1 adult.
  - For 2: Harbor Twin, twins, joined: 2 adults.

  The Hayloft: sleeps 6
  The whole top floor, under the old beams. Sleeps six, with bunks for the children.
  - It has 1 king bed, 1 double sofa bed and 1 bunk bed, and a limit of 6 people.
  - It takes up to 5 adults, or 3 if nobody shares a bed.
  - A top bunk is only for ages 6–12.
  - A crib is on request. One baby fits with up to 5 other guests.
  - For 1: The Hayloft, king bed: 1 adult.
  - For 2: The Hayloft, king bed: 2 adults.
  - For 3: The Hayloft, king bed: 2 adults; top bunk: a child aged 8.
  - For 4: The Hayloft, king bed: 2 adults; bottom bunk: a child aged 10; top bunk: a child aged 8.
  - For 5: The Hayloft, king bed: 2 adults; sofa bed: a child aged 6; bottom bunk: a child aged 10; top bunk: a child aged 8.
  - For 6: The Hayloft, king bed: 2 adults; sofa bed: children aged 6 and 12; bottom bunk: a child aged 10; top bunk: a child aged 8.

  Garden Room + Harbor Twin: sleeps 5
  - Garden Room has 1 queen bed and 1 single bed, and a limit of 4 people.
  - Harbor Twin has 1 pair of joinable twins, and a limit of 2 people.
  - It takes up to 5 adults, or 4 if nobody shares a bed.
  - Joinable twins are made up as one king or as two singles.
  - A crib is guaranteed. One baby fits with up to 5 other guests.
  - For 1: Garden Room, queen bed: 1 adult. Harbor Twin, nobody.
  - For 2: Garden Room, queen bed: 2 adults. Harbor Twin, nobody.
  - For 3: Garden Room, queen bed: 2 adults; single bed: a child aged 8. Harbor Twin, nobody.
  - For 4: Garden Room, queen bed: 2 adults; single bed: a child aged 8. Harbor Twin, left twin: a child aged 10.
  - For 5: Garden Room, queen bed: 1 adult with a child aged 10; single bed: a child aged 8. Harbor Twin, left twin: 1 adult; right twin: a child aged 6.

  Children and cribs
  - Ages 0–1 (Babies): a crib.
  - Ages 2–5 (Little ones): any bed but a top bunk.
  - Ages 6–12 (Children): any bed.
  - Ages 13–17 (Teens): a full-size bed.
  - Everyone counts toward a room's limit, babies included.
  - Cribs on request go to whoever asks first. There's a stock of 1.
  - In connecting rooms, a child under 10 sleeps in the same room as an adult.
  """

test "an old form opens with no rollaways, and its listing is the same until a room has space" {
  tab = open_blank_tab()
  tab.store(:local, "inn", old_form)
  tab.visit("/")
  for room in ["Harbor Twin", "The Hayloft", "Garden Room"] {
    tab.click(room)
    expect tab.value("Space for rollaways") == "0" and not tab.is_checked(not_both)
  }

  go_to(tab, "Listing")
  tab.click("Copy as text")
  expect tab.copied() == old_listing

  go_to(tab, "Children")
  expect tab.value("Rollaways you own") == "0"
  enter(tab, "Rollaways you own", 2)
  tab.type("Who may use one", each("Anyone", "Children up to age 8"))
  go_to(tab, "Rooms")
  tab.click(not_both)
  go_to(tab, "Listing")
  tab.click("Copy as text")
  expect tab.copied() == old_listing
}

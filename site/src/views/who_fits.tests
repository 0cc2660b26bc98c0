import test_tabs { BrowserTab, css, in_row }
import ../page_helpers { enter, go_to, open_form, open_listing }
import ../rules/helpers { after, doubles, mended_heron }
import ../rules/inn { Door, Inn, RoomType }

with test_tabs

const garden = "Garden Room"
const harbor = "Harbor Twin"
const hayloft = "The Hayloft"
const both = "Garden Room + Harbor Twin"

test "the table says where each sample party fits" {
  expected: List<List<Text>> = [
    [garden, harbor, hayloft, both],  // A couple
    [garden, harbor, hayloft, both],  // Two friends
    [garden, harbor, hayloft, both],  // Parent and toddler
    [garden, hayloft, both],          // New parents
    [garden, hayloft, both],          // Family of three
    [hayloft, both],                  // Three friends
    [garden, hayloft, both],          // Baby and toddler
    [hayloft, both],                  // Family of four
    [hayloft, both],                  // Family with teens
    [hayloft, both],                  // Two couples
    [hayloft, both],                  // Family of five
    [hayloft],                        // Three generations
  ]
  tab = open_listing()
  for at, names in expected {
    expect tab.texts(css("tbody tr:nth-child({at + 1}) .matches button")) == names
  }

  tab.click(in_row("Three generations", hayloft))
  expect tab.texts(css("dialog h2")) == ["4 adults with children aged 10 and 6"]
}

test "a guest can ask about their own party" {
  tab = open_listing()
  enter(tab, "Adults", 5)
  expect tab.texts(css(".will-we-fit .matches button")) == [hayloft]
  tab.type("Age of child 1", "Age 5")
  expect tab.is_visible("No one booking fits this party")
}

// The widths of A4 and Letter, in pixels, inside Chromium's usual margins.
const a4 = 718
const letter = 740

fn rooms_by_row(tab: BrowserTab) -> List<List<Text>> {
  List.filled_by(samples.size, at => tab.texts(css("tbody tr:nth-child({at + 1}) .matches button")))
}

// A word is broken only if it's wider than its column. The names share a column, and the widest
// word is "generations", so if any is broken, that name has more lines than words.
fn broken_names(tab: BrowserTab) -> List<Text> {
  boxes = tab.bounding_boxes(css(".party b"))
  expect boxes.size == samples.size

  tab.resize(4000, 1000)
  line = tab.bounding_boxes(css(".party b")).map(box => box.height).min() else panic("no names")
  var broken = List<Text>()
  for at, sample in samples {
    if (boxes[at].height / line).round() > F64(sample.name.words().list().size) {
      broken.push(sample.name)
    }
  }

  broken
}

test "in print, the parties' names are whole, and each row has the rooms that it has on the screen" {
  set_time_limit(120s)
  tab = open_form(after(mended_heron(), [:add_door(7, 5), :add_door(7, 6)]))
  go_to(tab, "Listing")
  on_screen = rooms_by_row(tab)
  expect on_screen[0].size == 6

  tab.set_printing(true)
  tab.resize(each(a4, letter), 1000)
  expect rooms_by_row(tab) == on_screen
  expect broken_names(tab) == []
}

// Each room type has a door to the next.
fn row_of_rooms(count: Size, name: Str) -> Inn {
  rooms = List.filled_by(count, id => RoomType { ..doubles().rooms[0], id, name })
  doors = List.filled_by(count - 1, at => {
    Door { id: count + at, first: at, second: at + 1, advertised: 4 }
  })

  Inn { ..doubles(), rooms, doors, next_id: 2 * count }
}

// The harm is a sheet that a guest can't read, because the rooms have taken up its width.
test "whatever the rooms and the margins, no printed name is broken and nothing runs off the page" {
  set_time_limit(120s)
  (count, name) =
    each<(Size, Text)>((1, "Attic"), (12, "The Old Coach House Garden Suite"), (3, "W".repeat(60)))
  tab = open_form(row_of_rooms(count, name))
  go_to(tab, "Listing")
  tab.set_printing(true)
  for width in [600, 660, a4, letter, 1050] {
    tab.resize(width, 1000)
    expect not tab.overflows_horizontally(css("html, .listing section, table, td"))
    expect tab.bounding_boxes(css("td, td button")).all(box => box.x + box.width <= F64(width))
    expect (width, broken_names(tab)) == (width, [])
  }
}

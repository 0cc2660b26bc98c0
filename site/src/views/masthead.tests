import test_tabs { css, open_tab, wait }
import ../page_helpers { go_to }

with test_tabs

test "undo brings back a room with its door, and redo takes them again" {
  tab = open_tab("/")
  expect tab.is_disabled("Undo")
  tab.click("Remove this room type")
  go_to(tab, "Doors")
  expect tab.is_visible("No connecting doors")
  tab.press("ctrl+z")
  expect tab.is_visible("Garden Room + Harbor Twin")
  tab.click("Redo")
  expect tab.is_visible("No connecting doors") and tab.is_disabled("Redo")
}

test "a burst of typing is one step, and a pause or a fix starts another" {
  tab = open_tab("/")
  tab.click("Harbor Twin")
  tab.type("Description", "Snug.")
  wait(3s)
  for text in ["Snug. Sl", "Snug. Sleeps", "Snug. Sleeps 3."] { tab.type("Description", text) }
  tab.click("Cut that sentence")
  expect tab.value("Description") == "Snug."
  tab.click("Undo")
  expect tab.value("Description") == "Snug. Sleeps 3."
  tab.click("Undo")
  expect tab.value("Description") == "Snug."
}

test "undo can't erase what another tab has done" {
  tab = open_tab("/")
  tab.click("Add a king bed")
  expect not tab.is_disabled("Undo")
  open_tab("/").click("Add a crib")
  expect tab.is_disabled("Undo")
}

test "starting over asks first if there's work to lose" {
  tab = open_tab("/")
  tab.click("List your own")
  expect tab.is_focused("Your inn") and tab.is_visible("Start with a room")
  tab.type("Your inn", "The Swan")
  for (answer, name) in [("Cancel", "The Swan"), ("Replace", "The Heron Inn")] {
    tab.click("More")
    tab.click("Load the example")
    tab.click(answer)
    expect tab.value("Your inn") == name
  }

  tab.click("Undo")
  expect tab.value("Your inn") == "The Swan"
}

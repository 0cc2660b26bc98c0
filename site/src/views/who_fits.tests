import test_tabs { css, in_row }
import ../reading { enter, open_listing }

with test_tabs

const garden = "Garden Room"
const harbor = "Harbor Twin"
const hayloft = "The Hayloft"
const both = "Garden Room + Harbor Twin"

test "the table says where each sample party fits" {
  expected: List<List<Text>> = [
    [garden, harbor, hayloft, both],  // A couple
    [garden, harbor, hayloft, both],  // Two friends
    [garden, harbor, hayloft, both],  // Parent and toddler
    [garden, hayloft, both],          // New parents
    [garden, hayloft, both],          // Family of three
    [hayloft, both],                  // Three friends
    [garden, hayloft, both],          // Baby and toddler
    [hayloft, both],                  // Family of four
    [hayloft, both],                  // Family with teens
    [hayloft, both],                  // Two couples
    [hayloft, both],                  // Family of five
    [hayloft],                        // Three generations
  ]
  tab = open_listing()
  for at, names in expected {
    expect tab.texts(css("tbody tr:nth-child({at + 1}) .matches button")) == names
  }

  tab.click(in_row("Three generations", hayloft))
  expect tab.texts(css("dialog h2")) == ["4 adults with children aged 10 and 6"]
}

test "a guest can ask about their own party" {
  tab = open_listing()
  enter(tab, "Adults", 5)
  expect tab.texts(css(".will-we-fit .matches button")) == [hayloft]
  tab.type("Age of child 1", "Age 5")
  expect tab.is_visible("No one booking fits this party")
}

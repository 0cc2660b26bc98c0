// Tries parties in rooms that have space for rollaways.
import ./ages { Age }
import ./helpers { doubles, garden_and_harbor, not_both, roomy, with_crib }
import ./inn { Inn }
import ./party { Party, Verdict, samples }
import ./words

fn sample(name: Str) -> Party {
  samples.first_where(it => it.name == name)?.party else panic("no such sample")
}

fn family(children: [Age], adults: Size = 2) -> Party { Party { adults, children } }

// This tries the house's pair, if it has one.
fn verdict(house: Inn, group: Party) -> Verdict {
  offer = house.offers().last() else panic("no offer")
  group.try_in(house, house.stay_with_rollaways(offer))
}

fn told(house: Inn, group: Party) -> Text {
  match verdict(house, group) {
    :fits(found) => "Fits{words.with_rollaways(found)}"
    :refused(reason) => words.refusal(reason)
  }
}

fn plan(house: Inn, group: Party) -> Text {
  :fits(found) = verdict(house, group) else panic("they don't fit")
  words.whole_stay(found)
}

test "a double takes a third guest, or a friend who won't share, within its limit" {
  expect told(doubles(), sample("A couple")) == "Fits"
  expect told(doubles(), sample("Two friends")) == "Fits with 1 rollaway"
  expect told(doubles(), sample("Family of three")) == "Fits with 1 rollaway"
  expect told(doubles(), sample("Three friends")) == "Would have to share a bed"
  expect told(doubles(), sample("Family of four")) == "Beds for only 3, counting rollaways"

  snug = doubles(steps: [:room(5, :limit(2))])
  expect told(snug, sample("Two friends")) == "Fits with 1 rollaway"
  expect told(snug, sample("Family of three")) == "Over the limit of 2"
}

test "a rollaway that's kept for children goes to one who is young enough, but not to a baby" {
  house = doubles(steps: [:rollaway_age(8)])
  expect told(house, family([8])) == "Fits with 1 rollaway"
  for group in [family([9]), sample("Two friends")] {
    expect told(house, group) == "Rollaways are only for children up to age 8"
  }

  expect plan(house, family([9, 3], adults: 1))
    == "Double, queen bed: 1 adult with a child aged 9; rollaway: a child aged 3."
  expect told(house, family([1])) == "No crib"
  expect told(house, sample("Two couples")) == "Beds for only 2"
}

test "a room that's marked takes a crib or a rollaway" {
  expect told(doubles(steps: with_crib), sample("Baby and toddler")) == "Fits with 1 rollaway"
  marked = doubles(steps: with_crib + not_both)
  expect told(marked, sample("Baby and toddler")) == "Crib or rollaway, not both"
  expect told(marked, sample("New parents")) == "Fits"
  expect told(marked, sample("Family of three")) == "Fits with 1 rollaway"
}

test "a party is refused for the stock, and otherwise gets as few as it can" {
  expect told(roomy(owned: 0), sample("Family of three")) == "No rollaway in stock"
  expect told(roomy(owned: 1), sample("Family of four")) == "Only 1 rollaway in stock"
  expect told(roomy(owned: 2), sample("Family of four")) == "Fits with 2 rollaways"
  expect told(roomy(owned: 2), sample("Family of three")) == "Fits with 1 rollaway"
}

test "a pair's rooms share the stock, and young children still stay with an adult" {
  house = garden_and_harbor()
  expect told(house, sample("Three generations")) == "Fits with 2 rollaways"
  expect told(house, family([3, 5, 12], adults: 1)) == "Fits with 1 rollaway"
  expect told(house, family([3, 5, 7], adults: 1)) == "Needs an adult in each room"
  expect told(garden_and_harbor(steps: [:own_rollaways(1)]), sample("Three generations"))
    == "Only 1 rollaway in stock"
}

test "a pair may have the crib in its marked room, and a rollaway in the other" {
  marked = garden_and_harbor(steps: with_crib + not_both)
  expect told(marked, family([1, 6, 7, 8])) == "Fits with 1 rollaway"
  expect plan(marked, family([1, 6, 7, 8])).cut_text("Harbor").1?.contains("rollaway") == true
  expect told(marked, family([1, 6, 7, 8, 9])) == "Crib or rollaway, not both"
  expect told(garden_and_harbor(steps: with_crib), family([1, 6, 7, 8, 9]))
    == "Fits with 2 rollaways"
}

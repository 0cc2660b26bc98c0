import ./example { blank, heron }
import ./helpers { doubles, garden_and_harbor, not_both, one_room, roomy, two_rooms, with_crib }
import ./words

fn reason(party: Party, stay: Stay) -> Reason? {
  :refused(why) = party.try_in(blank, stay) else return none
  why
}

fn family(children: [Age], adults: Size = 2) -> Party { Party { adults, children } }

test "a refusal names what there's too little of" {
  expect reason(family([9, 5]), one_room([:queen, :single, :crib])) == :too_few_beds(3)
  expect reason(family([9, 1]), one_room([:queen, :single, :crib])) is none
  expect reason(family([9]), one_room([:zip_twins])) == :too_few_beds(2)
  expect reason(family([0, 1]), one_room([:queen, :single, :crib])) == :too_few_cribs(1)
  expect reason(family([0]), one_room([:queen, :crib], limit: 2)) == :over_limit(2)
  expect reason(family([13]), one_room([:zip_twins, :child_bed])) == :too_few_full_beds(2)
  expect reason(family([12]), one_room([:zip_twins, :child_bed])) is none
}

test "where there are beds enough, a refusal names the rule that's in the way" {
  expect reason(Party { adults: 2, sharing: :nobody }, one_room([:king])) == :must_share
  expect reason(family([5, 5]), one_room([:king, :bunk])) == :too_young_for_top_bunk
  expect reason(family([5, 6]), one_room([:king, :bunk])) is none
  expect reason(Party { adults: 1, children: [9] }, two_rooms([:single], [:single]))
    == :too_young_for_next_door
  expect reason(Party { adults: 1, children: [10] }, two_rooms([:single], [:single])) is none
  expect reason(Party { adults: 4 }, two_rooms([:king, :king], [:single], limit: 2)) == :no_way
}

test "parents can share a bed while their children won't" {
  teens = Party { adults: 2, children: [16, 14], sharing: :adults }
  expect reason(teens, one_room([:king, :sofa_bed])) == :must_share
  expect reason(teens, one_room([:king, :zip_twins])) is none
}

test "a child whose age is in no band isn't placed by guesswork" {
  expect family([12]).try_in(heron, one_room([:king, :king])) == :refused(:no_band(12))
}

test "an attempt leaves out just those who have no place" {
  tried = family([9, 5, 0]).attempt(blank, one_room([:queen, :single, :crib]))
  expect tried.left_out == Party { adults: 0, children: [5] } and tried.placed?.guests.size == 4
  expect family([4]).attempt(blank, one_room([:child_bed]))
    == Attempt { placed: none, left_out: family([4]) }
}

fn sample_named(name: Str) -> Party {
  samples.first_where(it => it.name == name)?.party else panic("no such sample")
}

// This tries the house's pair, if it has one.
fn verdict(house: Inn, party: Party) -> Verdict {
  offer = house.offers().last() else panic("no offer")
  party.try_in(house, house.stay_with_rollaways(offer))
}

fn told(house: Inn, party: Party) -> Text {
  match verdict(house, party) {
    :fits(found) => "Fits{words.with_rollaways(found)}"
    :refused(reason) => words.refusal(reason)
  }
}

fn plan(house: Inn, party: Party) -> Text {
  :fits(found) = verdict(house, party) else panic("they don't fit")
  words.whole_stay(found)
}

test "a double takes a third guest, or a friend who won't share, within its limit" {
  expect told(doubles(), sample_named("A couple")) == "Fits"
  expect told(doubles(), sample_named("Two friends")) == "Fits with 1 rollaway"
  expect told(doubles(), sample_named("Family of three")) == "Fits with 1 rollaway"
  expect told(doubles(), sample_named("Three friends")) == "Would have to share a bed"
  expect told(doubles(), sample_named("Family of four")) == "Beds for only 3, counting rollaways"

  snug = doubles(steps: [:room(5, :limit(2))])
  expect told(snug, sample_named("Two friends")) == "Fits with 1 rollaway"
  expect told(snug, sample_named("Family of three")) == "Over the limit of 2"
}

test "a rollaway that's kept for children goes to one who is young enough, but not to a baby" {
  house = doubles(steps: [:rollaway_age(8)])
  expect told(house, family([8])) == "Fits with 1 rollaway"
  for party in [family([9]), sample_named("Two friends")] {
    expect told(house, party) == "Rollaways are only for children up to age 8"
  }

  expect plan(house, family([9, 3], adults: 1))
    == "Double, queen bed: 1 adult with a child aged 9; rollaway: a child aged 3."
  expect told(house, family([1])) == "No crib"
  expect told(house, sample_named("Two couples")) == "Beds for only 2"
}

test "a room that's marked takes a crib or a rollaway" {
  expect told(doubles(steps: with_crib), sample_named("Baby and toddler")) == "Fits with 1 rollaway"
  marked = doubles(steps: with_crib + not_both)
  expect told(marked, sample_named("Baby and toddler")) == "Crib or rollaway, not both"
  expect told(marked, sample_named("New parents")) == "Fits"
  expect told(marked, sample_named("Family of three")) == "Fits with 1 rollaway"
}

test "a party is refused for the stock, and otherwise gets as few as it can" {
  expect told(roomy(owned: 0), sample_named("Family of three")) == "No rollaway in stock"
  expect told(roomy(owned: 1), sample_named("Family of four")) == "Only 1 rollaway in stock"
  expect told(roomy(owned: 2), sample_named("Family of four")) == "Fits with 2 rollaways"
  expect told(roomy(owned: 2), sample_named("Family of three")) == "Fits with 1 rollaway"
}

test "a pair's rooms share the stock, and young children still stay with an adult" {
  house = garden_and_harbor()
  expect told(house, sample_named("Three generations")) == "Fits with 2 rollaways"
  expect told(house, family([3, 5, 12], adults: 1)) == "Fits with 1 rollaway"
  expect told(house, family([3, 5, 7], adults: 1)) == "Needs an adult in each room"
  expect told(garden_and_harbor(steps: [:own_rollaways(1)]), sample_named("Three generations"))
    == "Only 1 rollaway in stock"
}

test "a pair may have the crib in its marked room, and a rollaway in the other" {
  marked = garden_and_harbor(steps: with_crib + not_both)
  expect told(marked, family([1, 6, 7, 8])) == "Fits with 1 rollaway"
  expect plan(marked, family([1, 6, 7, 8])).cut_text("Harbor").1?.contains("rollaway") == true
  expect told(marked, family([1, 6, 7, 8, 9])) == "Crib or rollaway, not both"
  expect told(garden_and_harbor(steps: with_crib), family([1, 6, 7, 8, 9]))
    == "Fits with 2 rollaways"
}

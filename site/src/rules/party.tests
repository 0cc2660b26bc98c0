import ./example { blank, heron }
import ./helpers { one_room, two_rooms }

fn reason(party: Party, stay: Stay) -> Reason? {
  :refused(why) = party.try_in(blank, stay) else return none
  why
}

fn family(children: [Age]) -> Party { Party { adults: 2, children } }

test "a refusal names what there's too little of" {
  expect reason(family([9, 5]), one_room([:queen, :single, :crib])) == :too_few_beds(3)
  expect reason(family([9, 1]), one_room([:queen, :single, :crib])) is none
  expect reason(family([9]), one_room([:zip_twins])) == :too_few_beds(2)
  expect reason(family([0, 1]), one_room([:queen, :single, :crib])) == :too_few_cribs(1)
  expect reason(family([0]), one_room([:queen, :crib], limit: 2)) == :over_limit(2)
  expect reason(family([13]), one_room([:zip_twins, :child_bed])) == :too_few_full_beds(2)
  expect reason(family([12]), one_room([:zip_twins, :child_bed])) is none
}

test "where there are beds enough, a refusal names the rule that's in the way" {
  expect reason(Party { adults: 2, sharing: :nobody }, one_room([:king])) == :must_share
  expect reason(family([5, 5]), one_room([:king, :bunk])) == :too_young_for_top_bunk
  expect reason(family([5, 6]), one_room([:king, :bunk])) is none
  expect reason(Party { adults: 1, children: [9] }, two_rooms([:single], [:single]))
    == :too_young_for_next_door
  expect reason(Party { adults: 1, children: [10] }, two_rooms([:single], [:single])) is none
  expect reason(Party { adults: 4 }, two_rooms([:king, :king], [:single], limit: 2)) == :no_way
}

test "parents can share a bed while their children won't" {
  teens = Party { adults: 2, children: [16, 14], sharing: :adults }
  expect reason(teens, one_room([:king, :sofa_bed])) == :must_share
  expect reason(teens, one_room([:king, :zip_twins])) is none
}

test "a child whose age is in no band isn't placed by guesswork" {
  expect family([12]).try_in(heron, one_room([:king, :king])) == :refused(:no_band(12))
}

test "an attempt leaves out just those who have no place" {
  tried = family([9, 5, 0]).attempt(blank, one_room([:queen, :single, :crib]))
  expect tried.left_out == Party { adults: 0, children: [5] } and tried.placed?.guests.size == 4
  expect family([4]).attempt(blank, one_room([:child_bed]))
    == Attempt { placed: none, left_out: family([4]) }
}

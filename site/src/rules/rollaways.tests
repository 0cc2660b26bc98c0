// Reads back what the listing says of rollaways.
import random
import ./changes { Change }
import ./helpers { doubles, garden_and_harbor, listing_text, not_both, published, roomy, with_crib }
import ./listing
import ./nights { draw_night, with_rollaways }
import ./statement
import ./tallies { possible }

// The lines of the last entry that speak of rollaways.
fn lines(house: Inn) -> List<Text> {
  parts = listing_text(house).split_text("\n\n").list()
  parts[parts.size - 2].lines().filter(line => line.contains("ollaway")).map(line => "{line[2..]}")
}

// How many rollaways a party needs in each offer that it can book.
fn needed(house: Inn, party: Party) -> List<Int> {
  published(house).places_for(party).map(place => Int(place.1.rollaways()))
}

test "a double is still listed for 2, with a line and a plan for the third guest" {
  expect listing_text(doubles()).contains("""
    Double: sleeps 2
    - It has 1 queen bed, and a limit of 3 people.
    - It takes up to 2 adults, or 1 if nobody shares a bed.
    - It doesn't take a crib.
    - A rollaway is on request. With it, this sleeps 3.
    - For 1: Double, queen bed: 1 adult.
    - For 2: Double, queen bed: 2 adults.
    - For 3 with 1 rollaway: Double, queen bed: 2 adults; rollaway: a child aged 8.
    """)
  expect lines(doubles(steps: [:room(5, :limit(2))]))
    == ["A rollaway is on request. This still sleeps 2."]
}

test "the closing rules give the stock, and who may use one" {
  (steps, users) = each<(List<Change>, Text)>(
    ([], "for anyone who doesn't need a crib"),
    ([:rollaway_age(8)], "only for ages 2–8"),
    ([:rollaway_age(1)], "not for guests' use"),
  )

  expect statement.house_rules(published(doubles(steps: steps)))[5..] == [
    "Rollaways are on request. There's a stock of 2.",
    "A rollaway takes one person, and is {users}.",
  ]
}

test "a rollaway that's kept for children is drawn with one, and isn't offered if none could come" {
  expect lines(doubles(steps: [:rollaway_age(8)]))[1]
    == "For 3 with 1 rollaway: Double, queen bed: 2 adults; rollaway: a child aged 8."
  expect lines(doubles(steps: [:rollaway_age(1)])) == []
  expect lines(doubles(steps: [:rollaway_age(8), :room(5, :advertise(1))])) == []
}

test "a baby's company counts on no rollaway, and a marked room says that it can't have both" {
  (marked, unmarked) = (doubles(steps: with_crib + not_both), doubles(steps: with_crib))
  for house in [marked, unmarked] {
    expect listing_text(house).contains("One baby fits with up to 2 other guests.")
  }

  expect lines(marked)[1] == "It can't have both a crib and a rollaway."
  expect lines(marked).size == lines(unmarked).size + 1
  expect lines(garden_and_harbor(steps: with_crib + not_both)).filter(it => it.contains("both"))
    == ["Garden can't have both a crib and a rollaway."]
}

test "each extra size has a plan" {
  expect lines(roomy()) == [
    "Up to 2 rollaways are on request. With them, this sleeps 4.",
    "For 3 with 1 rollaway: Double, queen bed: 2 adults; rollaway: a child aged 8.",
    "For 4 with 2 rollaways: Double, queen bed: 2 adults; rollaway: a child aged 10; "
      + "rollaway: a child aged 8.",
  ]
}

test "a pair is offered the rollaways that the house can bring to it at once" {
  generations = Party { adults: 4, children: [10, 6] }
  expect lines(garden_and_harbor())[0]
    == "Up to 2 rollaways are on request. With them, this sleeps 6."
  expect needed(garden_and_harbor(), generations) == [2]

  short = garden_and_harbor(steps: [:own_rollaways(1)])
  expect lines(short)[0] == "A rollaway is on request. With it, this sleeps 5."
  expect needed(short, generations) == []
}

test "no larger party can book a room that's advertised for fewer than it really sleeps" {
  steps: List<Change> = [:room(5, :add_bed(:single)), :room(5, :limit(4))]
  full = doubles(steps: steps + [:room(5, :advertise(3))])
  expect needed(full, Party { adults: 3 }) == [0] and needed(full, Party { adults: 4 }) == [1]
  expect listing_text(full).contains("It takes up to 3 adults, or 2 if nobody shares")

  modest = doubles(steps: steps)
  expect lines(modest) == ["A rollaway is on request. This still sleeps 2."]
  expect needed(modest, Party { adults: each(3, 4) }) == []
}

test "a pair's own advertised size decides whether a larger party can book it" {
  six = Party { adults: 6 }
  expect needed(garden_and_harbor(steps: [:room(5, :advertise(1))]), six) == [2]
  modest = garden_and_harbor(steps: [:advertise_door(7, 3)])
  expect needed(modest, Party { adults: 4 }) == []
  expect needed(modest, Party { adults: 3, sharing: :nobody }) == [1]
}

test "a rule for rollaways isn't blamed where the advertised size is in the way too" {
  six = Party { adults: 6 }
  expect published(garden_and_harbor(steps: [:own_rollaways(1)])).near_misses(six)
    == [("Garden + Harbor", :too_few_rollaways(1))]
  expect published(garden_and_harbor(steps: [:own_rollaways(1), :advertise_door(7, 3)]))
      .near_misses(six)
    == []
}

test "the listing's figures for rollaways are those of filling the beds in every way" {
  set_time_limit(120s)
  var rng = random.new(14), larger = 0, held_down = 0
  for _ in 0..800 {
    var house = with_rollaways(edit rng, draw_night(edit rng).house)
    parties = possible(house)
    sleeps = parties.map(it => if it.lent == 0 { it.own } else { 0 }).max() else 0
    advertised = if rng.chance(0.7) { sleeps } else { 1 + rng.below(sleeps) }
    if house.doors.is_empty() {
      house.rooms[0].advertised = advertised
    } else {
      house.doors[0].advertised = advertised
    }

    finished = listing.publish(house) else continue
    entry = finished.entries.last() else panic("no entry")
    booking = parties.filter(it => advertised == sleeps or it.own + it.lent <= advertised)
    count = booking.map(it => it.lent).max() else 0
    size = booking.map(it => if it.cribs == 0 { it.own + it.lent } else { 0 }).max() else 0

    stated = statement.facts(finished, entry).filter(it => it.contains(" sleeps "))
    expect stated.size == Int(count > 0) and entry.extra_sizes.size == size - advertised
    for line in stated {
      expect line.starts_with(if count == 1 { "A rollaway is" } else { "Up to {count} rollaways" })
      expect line.ends_with(
        if size > advertised { "this sleeps {size}." } else { "still sleeps {size}." }
      )
    }

    for at, found in entry.extra_sizes { expect found.rollaways() == at + 1 }
    for lent in 1..=3 {
      for cribs in 1..=2 {
        expect can_fill(house, entry.extended, lent, cribs: cribs)
          == booking.any(it => it.lent >= lent and it.cribs >= cribs)
      }
    }

    if size > advertised { larger += 1 }
    if count > 0 and advertised < sleeps { held_down += 1 }
  }

  expect larger > 100 and held_down > 40
}

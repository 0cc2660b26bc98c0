// Reads back who is in the listing's plans.
import random
import ./beds { Bed }
import ./capacity
import ./changes { Change }
import ./helpers {
  after, doubles, garden_and_harbor, listing_text, mended_heron, published, small_inn,
}
import ./inn { Guests }
import ./listing { Entry }
import ./nights { draw_night, with_rollaways }
import ./rollaways
import ./words

// One room type that's advertised for `guests`, in a house that owns a crib and two rollaways.
fn room_of(beds: [Bed], guests: Guests, steps: [Change] = []) -> Inn {
  after(Inn { ..small_inn(beds, limit: guests, advertised: guests), rollaways: 2 }, steps)
}

fn captions(entry: Entry) -> List<Text> {
  (entry.arrangements + entry.extra_sizes).map(
    plan => "{words.plan_title(plan)} · {words.guests(plan.guests)}"
  )
}

fn with_baby(entry: Entry) -> Text? { entry.with_baby.map(plan => words.guests(plan.guests)) }

fn family_room(steps: [Change] = []) -> Inn {
  room_of([:king, :bunk], 4, steps: [Change.room(5, :name("Family Room"))] + steps)
}

test "a king and a bunk are drawn with a family, and still take three adults" {
  expect captions(published(family_room()).entries[0]).last()
    == "For 4 · 2 adults with children aged 8 and 10"
  expect listing_text(family_room()).contains("""
    - It takes up to 3 adults, or 2 if nobody shares a bed.
    - A top bunk is only for ages 6–12.
    - It doesn't take a crib.
    - For 1: Family Room, king bed: 1 adult.
    - For 2: Family Room, king bed: 2 adults.
    - For 3: Family Room, king bed: 2 adults; top bunk: a child aged 8.
    - For 4: Family Room, king bed: 2 adults; bottom bunk: a child aged 10; top bunk: a child aged 8.
    """)
}

test "the extra sizes put the family's later children in the rollaways" {
  text = listing_text(family_room(steps: [:room(5, :limit(6)), :room(5, :rollaways(2))]))
  four = "Family Room, king bed: 2 adults; bottom bunk: a child aged 10; top bunk: a child aged 8"
  expect text.contains("- Up to 2 rollaways are on request. With them, this sleeps 6.\n")
  expect text.contains("""
    - For 5 with 1 rollaway: {four}; rollaway: a child aged 6.
    - For 6 with 2 rollaways: {four}; rollaway: a child aged 12; rollaway: a child aged 6.
    """)
}

test "a baby joins the family, unless it's with fewer than three others or more than six" {
  expect with_baby(published(mended_heron()).entries[2])
    == "2 adults with children aged 8, 10, 6 and 1"
  expect with_baby(published(mended_heron()).entries[0]) == "2 adults with children aged 8 and 1"

  (others, drawn) = each<(Guests, Text)>(
    (2, "2 adults with a child aged 1"),
    (6, "2 adults with children aged 8, 10, 6, 12 and 1"),
    (7, "7 adults with a child aged 1"),
  )
  beds: List<Bed> = [:queen, :queen, :queen, :queen, :crib]
  expect with_baby(published(room_of(beds, others, steps: [:room(5, :limit(8))])).entries[0])
    == drawn
}

test "a pair's family has an adult in each room, and it still takes four adults" {
  steps: List<Change> =
    [5, 6].flat_map(id => [Change.room(id, :rollaways(0)), :room(id, :limit(2))])
  text = listing_text(garden_and_harbor(steps: steps))
  expect text.contains("- It takes up to 4 adults, or 2 if nobody shares a bed.\n")
  expect text.contains(
    "- For 4: Garden, queen bed: 1 adult with a child aged 8. "
      + "Harbor, queen bed: 1 adult with a child aged 10.\n"
  )
}

test "plans for one, for two and for more than six are of adults" {
  expect captions(published(room_of([:queen, :queen, :queen, :queen], 8)).entries[0]) == [
    "For 1 · 1 adult",
    "For 2 · 2 adults",
    "For 3 · 2 adults with a child aged 8",
    "For 4 · 2 adults with children aged 8 and 10",
    "For 5 · 2 adults with children aged 8, 10 and 6",
    "For 6 · 2 adults with children aged 8, 10, 6 and 12",
    "For 7 · 7 adults",
    "For 8 · 8 adults",
  ]
}

test "a plan keeps its party if the family doesn't fit" {
  expect captions(published(room_of([:single, :child_bed, :child_bed], 3)).entries[0]).last()
    == "For 3 · 1 adult with children aged 12 and 12"
  expect captions(published(doubles(steps: [:rollaway_age(5)])).entries[0]).last()
    == "For 3 with 1 rollaway · 2 adults with a child aged 5"
}

test "a family isn't drawn with a rollaway that the size can do without" {
  house = room_of([:queen, :child_bed, :crib], 3, steps: [
    :band(3, :need(:full_bed)),
    :room(5, :limit(4)),
    :room(5, :rollaways(2)),
  ])

  expect captions(published(house).entries[0])[2..] == [
    "For 3 · 2 adults with a child aged 5",
    "For 4 with 1 rollaway · 3 adults with a child aged 5",
  ]
  expect with_baby(published(house).entries[0]) == "2 adults with children aged 5 and 1"
}

test "a family isn't drawn if its child would be in a crib" {
  house = room_of([:queen, :single, :crib], 3, steps: [:band(3, :need(:crib))])
  expect captions(published(house).entries[0]).last() == "For 3 · 3 adults"
}

// Each of an entry's plans, beside the one that it would have if no family were drawn.
fn plans_of(house: Inn, entry: Entry) -> List<(Arrangement, Arrangement)> {
  plain = capacity.by_size(house, entry.offer.stay)[..entry.offer.advertised]
  before = plain
    + rollaways.extra_sizes(house, entry.extended, plain[plain.size - 1])
    + [capacity.with_baby(house, entry.offer.stay, plain)].filter_map(it => it)
  drawn = entry.arrangements + entry.extra_sizes + [entry.with_baby].filter_map(it => it)
  expect drawn.size == before.size
  List.filled_by(drawn.size, at => (drawn[at], before[at]))
}

test "a plan has the family where “Will we fit?” puts them, if they need just what it has" {
  set_time_limit(120s)
  var rng = random.new(15), families = 0, others = 0
  for _ in 0..600 {
    var house = with_rollaways(edit rng, draw_night(edit rng).house)
    if rng.chance(0.5) { house.bands = ages.usual_bands }
    for at, room in copy house.rooms {
      house.rooms[at].advertised = max(capacity.really_sleeps(house, house.room_offer(room)), 1)
    }

    finished = listing.publish(house) else continue
    for entry in finished.entries {
      for (drawn, before) in plans_of(house, entry) {
        babies = before.guests.filter(it => it.need == :crib).filter_map(it => it.age)
        children: List<Age> = match before.guests.size - babies.size {
          3 => [8]
          4 => [8, 10]
          5 => [8, 10, 6]
          6 => [8, 10, 6, 12]
          else => []
        }

        if not children.is_empty()
            and finished.verdict(entry, Party { adults: 2, children: children + babies })
              is :fits(told)
            and told.rollaways() == before.rollaways()
            and told.guests.count(it => it.need == :crib) == babies.size {
          expect drawn.guests == told.guests and drawn.spots == told.spots
          families += 1
        } else {
          expect drawn == before
          if not children.is_empty() { others += 1 }
        }
      }
    }
  }

  expect families > 500 and others > 100
}

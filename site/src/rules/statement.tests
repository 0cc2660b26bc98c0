import random
import ./changes { Change }
import ./helpers {
  after, garden_and_harbor, listing_text, mended_heron, mixed_cribs, one_of, published, small_inn,
}
import ./nights { draw_night }
import ./party { Sharing }
import ./tallies { fillable_cribs }

fn facts_of(at: Size, steps: [Change]) -> List<Text> {
  finished = published(after(mended_heron(), steps))
  facts(finished, finished.entries[at])
}

test "the Hayloft's sixth guest is a child, and a baby takes someone's place" {
  expect facts_of(2, []) == [
    "It has 1 king bed, 1 double sofa bed and 1 bunk bed, and a limit of 6 people.",
    "It takes up to 5 adults, or 3 if nobody shares a bed.",
    "A top bunk is only for ages 6–12.",
    "A crib is on request. One baby fits with up to 5 other guests.",
  ]
}

test "connecting rooms are described one by one" {
  expect facts_of(3, []) == [
    "Garden Room has 1 queen bed and 1 single bed, and a limit of 4 people.",
    "Harbor Twin has 1 pair of joinable twins, and a limit of 2 people.",
    "It takes up to 5 adults, or 4 if nobody shares a bed.",
    "Joinable twins are made up as one king or as two singles.",
    "A crib is guaranteed. One baby fits with up to 5 other guests.",
  ]
}

test "only the cribs that the limit leaves room for are offered" {
  steps: List<Change> = [:own_cribs(9), :room(6, :add_bed(:crib)), :room(6, :add_bed(:crib))]
  expect facts_of(1, steps).last()
    == "A crib is on request. One baby fits with up to 1 other guest."
  expect facts_of(1, steps + [:room(6, :limit(3))]).last()
    == "Up to 2 cribs are on request. One baby fits with up to 2 other guests."
}

test "a child's bed is for both of the bands that may use it" {
  expect facts_of(0, [:room(5, :add_bed(:child_bed))]).has("A child's bed is only for ages 2–12.")
}

test "the house's rules give every band, the spare cribs and the rule for next door" {
  expect house_rules(published(mended_heron())) == [
    "Ages 0–1 (Babies): a crib.",
    "Ages 2–5 (Little ones): any bed but a top bunk.",
    "Ages 6–12 (Children): any bed.",
    "Ages 13–17 (Teens): a full-size bed.",
    "Everyone counts toward a room's limit, babies included.",
    "Cribs on request go to whoever asks first. There's a stock of 1.",
    "In connecting rooms, a child under 10 sleeps in the same room as an adult.",
  ]
}

test "the text has an arrangement for each advertised size" {
  expect listing_text(mended_heron()).contains("""
    Harbor Twin: sleeps 2
    Twin beds that join into a king.
    - It has 1 pair of joinable twins, and a limit of 2 people.
    - It takes up to 2 adults.
    - Joinable twins are made up as one king or as two singles.
    - It doesn't take a crib.
    - For 1: Harbor Twin, left twin: 1 adult.
    - For 2: Harbor Twin, twins, joined: 2 adults.
    """)
}

test "a pair's cribs aren't all called guaranteed if one of them is only on request" {
  expect facts_of(4, [:add_door(5, 7)]).last()
    == "A crib is guaranteed, and 1 more is on request. One baby fits with up to 9 other guests."
}

// What's said of babies for Garden and Harbor together.
fn pair_says(steps: [Change]) -> Text {
  finished = published(mixed_cribs(steps: steps))
  about_babies(finished, finished.entries[2])
}

test "a pair says how many of its cribs are guaranteed, and how many more are on request" {
  expect pair_says([])
    == "A crib is guaranteed, and 1 more is on request. One baby fits with up to 4 other guests."
  larger = [5, 6].flat_map(id => [Change.room(id, :limit(4)), :room(id, :add_bed(:crib))])
  expect pair_says(larger + [:own_cribs(4)])
    .starts_with("Up to 2 cribs are guaranteed, and 2 more are on request.")
}

test "a pair whose cribs are all of one kind names only that kind" {
  expect pair_says([:room(6, :guarantee_cribs(true))]).starts_with("Up to 2 cribs are guaranteed.")
  expect pair_says([:room(5, :guarantee_cribs(false))]).starts_with("Up to 2 cribs are on request.")
  expect pair_says([:room(6, :remove_bed(:crib))]).starts_with("A crib is guaranteed.")
}

test "a crib that no guest could fill isn't counted, of either kind" {
  (full, line) = each((5, "A crib is on request."), (6, "A crib is guaranteed."))
  expect pair_says([:room(full, :limit(1)), :room(full, :advertise(1)), :advertise_door(7, 3)])
    .starts_with(line)
}

test "a top bunk that no band may use is said to be for nobody" {
  house = after(small_inn([:bunk], advertised: 1), [:band(3, :need(:low_bed))])
  expect listing_text(house).lines().has("- A top bunk is not for guests' use.")
}

test "a band of one age, with no name, is given by that age" {
  house =
    after(small_inn([:bunk]), [:band(3, :name("")), :band(3, :ages(6, 6)), :band(4, :ages(7, 17))])
  line = each(
    "- A top bunk is only for age 6.",
    "- Age 6: any bed.",
    "- For 2: Attic, bottom bunk: 1 adult; top bunk: a child aged 6.",
  )
  expect listing_text(house).lines().has(line)
}

test "if children may never sleep next door, the listing ends by saying so" {
  expect listing_text(mixed_cribs(steps: [:next_door_age(18)]))
    .ends_with("\n- In connecting rooms, every child sleeps in the same room as an adult.")
}

test "a pair goes by its rooms' limits, and not by their advertised sizes" {
  text = listing_text(garden_and_harbor(steps: [
    :own_rollaways(0),
    :room(5, :rollaways(0)),
    :room(5, :add_bed(:queen)),
    :room(5, :limit(4)),
    :room(6, :rollaways(0)),
    :room(6, :limit(2)),
    :advertise_door(7, 6),
  ]))

  expect text.lines().has("Garden: sleeps 2")
  expect text.contains("""
    Garden + Harbor: sleeps 6
    - Garden has 2 queen beds, and a limit of 4 people.
    - Harbor has 1 queen bed, and a limit of 2 people.
    - It takes up to 6 adults, or 3 if nobody shares a bed.
    """)
}

// The number that follows these words in an entry's facts, or 0 if they aren't there.
fn figure(stated: [Text], lead: Str) -> Int {
  rest = stated.join(" ").cut_text(lead).1 else return 0
  rest.cut(' ').0.to_int() else panic("no number follows")
}

test "the listing's figures for adults, cribs and a baby's company are no lower than a night's" {
  set_time_limit(120s)
  var rng = random.new(9), with_babies = 0
  for _ in 0..1500 {
    night = draw_night(edit rng, sharing: one_of(edit rng, [Sharing.anyone, :anyone, :nobody]))
    finished = listing.publish(night.house) else continue
    stated = facts(finished, finished.entries.last() else panic("no entry"))
    babies = night.party.adults + night.party.children.size - night.offer.advertised

    adults = figure(stated, "It takes up to ")
    expect adults >= night.party.adults
    if night.party.sharing == :nobody and figure(stated, ", or ") > 0 {
      expect figure(stated, ", or ") >= night.party.adults
    }

    if babies > 1 { expect figure(stated, "Up to ") >= babies }
    if babies > 0 {
      expect figure(stated, "One baby fits with up to ") == night.offer.advertised
      with_babies += 1
    }
  }

  expect with_babies > 200
}

// How many cribs the facts call guaranteed, and how many on request.
fn stated_cribs(stated: [Text]) -> (Int, Int) {
  line = stated.first_where(it => it.contains("One baby"))?.cut('.').0 else return (0, 0)
  first = if line.starts_with("A crib is") { 1 } else { figure([line], "Up to ") }
  if line.contains("guaranteed") { (first, figure([line], ", and ")) } else { (0, first) }
}

test "the listing's cribs, guaranteed and on request, are those of filling the beds in every way" {
  set_time_limit(120s)
  var rng = random.new(16), of_both_kinds = 0
  for _ in 0..800 {
    var house = draw_night(edit rng).house
    for edit room in house.rooms {
      if room.beds.size < 8 { room.beds.push(:crib) }
      room.guarantees_cribs = rng.chance(0.5)
      room.count = 1 + rng.below(2)
    }

    house.cribs = house.cribs_needed() + rng.below(2)
    finished = listing.publish(house) else continue
    stock = house_rules(finished).join(" ").cut_text("a stock of ").1?.cut('.').0.to_int()
    for entry in finished.entries {
      (guaranteed, on_request) = stated_cribs(facts(finished, entry))

      // The harm is parents who count on a crib that isn't kept for them, or that isn't in stock.
      expect on_request <= (stock else 0)
      expect guaranteed <= entry.offer.rooms.sum(room => room.cribs() * Int(room.guarantees_cribs))

      expect (guaranteed + on_request, guaranteed) == fillable_cribs(house, entry.offer)
      if guaranteed > 0 and on_request > 0 { of_both_kinds += 1 }
    }
  }

  expect of_both_kinds > 20
}

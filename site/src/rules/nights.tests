// Makes up a night by putting people into beds, in rooms of any size that the form allows. They're
// known to fit without asking any of the rules, so whatever says that they don't is at fault.
import random { Rng }
import ./ages { Age, Band, Need }
import ./arrangement { Arrangement }
import ./beds { Bed, room_kinds }
import ./capacity
import ./descriptions
import ./helpers { one_of }
import ./inn { Door, Inn, Offer, RoomType }
import ./listing
import ./party { Party, Sharing }
import ./promises
import ./rollaways
import ./statement

// `offer` is the house's one room, or its pair, and is advertised for those who are in beds.
data Night { house: Inn, offer: Offer, party: Party }

// An adult has no `age`.
data Person { age: Age?, need: Need }

// Half of these give the needs to the ages in an unusual order.
fn draw_bands(edit rng: Rng) -> List<Band> {
  starts = [0, 1 + rng.below(3), 4 + rng.below(4), 11 + rng.below(6), 18]
  var needs: List<Need> = [:crib, :low_bed, :any_bed, :full_bed]
  if rng.chance(0.5) { rng.shuffle(edit needs) }
  List.filled_by(4, at => {
    Band { id: at, name: "", from: starts[at], to: starts[at + 1] - 1, need: needs[at] }
  })
}

fn may_use(person: Person, bed: Bed, is_top_bunk: Bool) -> Bool {
  if bed == :crib or person.need == :crib { return bed == :crib and person.need == :crib }
  if is_top_bunk { return person.need == :any_bed }
  bed != :child_bed or person.need != :full_bed
}

// Puts someone in nearly every place that suits one of these people.
fn fill(edit rng: Rng, furniture: [Bed], people: [Person], sharing: Sharing) -> List<Person> {
  var sleepers = List<Person>()
  for bed in furniture {
    for place in 0..if bed is :single | :child_bed | :crib { 1 } else { 2 } {
      suited = people.filter(person => may_use(person, bed, bed == :bunk and place == 1))
      if suited.is_empty() or sleepers.size == 12 or rng.chance(0.05) { break }
      person = one_of(edit rng, suited)
      if place == 1 and bed is not :bunk | :zip_twins {
        is_couple = person.age is none and sleepers.last()?.age is none
        if sharing == :nobody or sharing == :adults and not is_couple { break }
      }

      sleepers.push(person)
    }
  }

  sleepers
}

fn draw_night(edit rng: Rng, sharing: Sharing = :anyone) -> Night {
  var house = Inn {
    name: "The Swan",
    bands: draw_bands(edit rng),
    next_door_age: 6 + rng.below(13),
  }

  var sleepers = List<Person>()
  while not sleepers.any(person => person.age is none) {
    people = [Person { age: none, need: :full_bed }]
      + house.bands.filter(_ => rng.chance(0.7)).map(band => {
        Person { age: band.from + rng.below(band.to - band.from + 1), need: band.need }
      })

    house.rooms.clear()
    sleepers.clear()
    for id in 5..=5 + rng.below(2) {
      kinds = one_of(edit rng, [room_kinds[..], [Bed.single, :bunk, :child_bed, :crib][..]])
      furniture =
        List.filled_by(1 + rng.below(one_of(edit rng, [2, 4, 8])), _ => one_of(edit rng, kinds))
      var here = fill(edit rng, furniture, people, sharing)
      if not here.any(person => person.age is none) {
        here.retain(person => (person.age else 0) >= house.next_door_age)
      }

      limit = (here.size + one_of(edit rng, [0, 0, 1])).clamp(1, 12)
      house.rooms.push(RoomType { id, beds: furniture, limit, advertised: 1 })
      sleepers += here
    }
  }

  babies = sleepers.count(person => person.need == :crib)
  house.cribs = max(babies, house.cribs_needed())
  if house.rooms.size == 1 {
    house.rooms[0].advertised = sleepers.size - babies
  } else {
    house.doors.push(Door { id: 7, first: 5, second: 6, advertised: sleepers.size - babies })
  }

  var children = sleepers.filter_map(person => person.age)
  rng.shuffle(edit children)
  party = Party { adults: sleepers.size - children.size, children, sharing }
  Night { house, offer: house.offers().last() else panic("no offer"), party }
}

test "a party that was put into beds can book them" {
  set_time_limit(120s)
  var rng = random.new(7), large = 0
  for _ in 0..3000 {
    night = draw_night(edit rng, sharing: one_of(edit rng, Sharing.all))
    expect night.party.book(night.house, night.offer) is :fits(_)
    if night.offer.advertised > 12 { large += 1 }
  }

  // The slow model in search.tests stops at five guests, so large parties have to be common here.
  expect large > 50
}

test "a stay is found to sleep as many people, and adults, as were put into its beds" {
  set_time_limit(120s)
  var rng = random.new(8)
  for _ in 0..3000 {
    night = draw_night(edit rng)
    found = capacity.by_size(night.house, night.offer.stay)
    expect found.size >= night.offer.advertised
    expect found[night.offer.advertised - 1].guests.count(guest => guest.age is none)
      >= night.party.adults
  }
}

// A word that a description could fairly use for a child of this age.
fn word_for(edit rng: Rng, house: Inn, age: Age) -> Text {
  var fair = List<Text>()
  if age <= 1 { fair.push("babies") }
  if 1 <= age <= 3 { fair.push("toddlers") }
  if age >= 13 { fair.push("teens") }
  if house.bands.any(band => band.from <= age <= band.to and band.need != :crib) {
    fair += ["children", "guests"]
  }

  if fair.is_empty() { "" } else { one_of(edit rng, fair) }
}

test "a description may promise a party that was put into beds" {
  set_time_limit(120s)
  var rng = random.new(10)
  for _ in 0..1000 {
    night = draw_night(edit rng)
    var nouns: List<Text> =
      List.filled_by(night.party.adults, _ => one_of(edit rng, ["adults", "guests"]))

    // A child of 4 to 12 who needs a crib has no word, and stays at home.
    for age in night.party.children { nouns.push(word_for(edit rng, night.house, age)) }
    counted = ["guests", "adults", "teens", "children", "toddlers", "babies"].filter(
      noun => nouns.has(noun)
    )
    promise = counted.map(noun => "{nouns.count(it => it == noun)} {noun}").join(" plus ")
    description =
      "Sleeps {promise}{if night.offer.rooms.size > 1 { " with the connecting room" } else { "" }}."
    expect promises.read(description).size == night.offer.rooms.size
    expect descriptions.challenge(night.house, RoomType { ..night.house.rooms[0], description })
      == []
  }
}

// The number that follows these words in an entry's facts, or 0 if they aren't there.
fn figure(facts: [Text], lead: Str) -> Int {
  rest = facts.join(" ").cut_text(lead).1 else return 0
  rest.cut(' ').0.to_int() else panic("no number follows")
}

test "the listing's figures for adults, cribs and a baby's company are no lower than a night's" {
  set_time_limit(120s)
  var rng = random.new(9), with_babies = 0
  for _ in 0..1500 {
    night = draw_night(edit rng, sharing: one_of(edit rng, [Sharing.anyone, :anyone, :nobody]))
    finished = listing.publish(night.house) else continue
    facts = statement.facts(finished, finished.entries.last() else panic("no entry"))
    babies = night.party.adults + night.party.children.size - night.offer.advertised

    adults = figure(facts, "It takes up to ")
    expect adults >= night.party.adults
    if night.party.sharing == :nobody and figure(facts, ", or ") > 0 {
      expect figure(facts, ", or ") >= night.party.adults
    }

    if babies > 1 { expect figure(facts, "Up to ") >= babies }
    if babies > 0 {
      expect figure(facts, "One baby fits with up to ") == night.offer.advertised
      with_babies += 1
    }
  }

  expect with_babies > 200
}

// Gives a night's house rollaways under any rules, and lifts its limits to let some be used.
fn with_rollaways(edit rng: Rng, take house: Inn) -> Inn {
  house.rollaways = 2 + rng.below(3)
  house.rollaway_age = if rng.chance(0.3) { none } else { rng.below(18) }
  for edit room in house.rooms {
    room.rollaways = one_of(edit rng, [0, 1, 2, 2])
    room.crib_or_rollaway = rng.chance(0.4)
    room.limit = min(room.limit + rng.below(3), 12)
  }

  house
}

fn everyone(house: Inn) -> List<Person> {
  var people: List<Person> = [Person { age: none, need: :full_bed }]
  for band in house.bands {
    for age in band.from..=band.to { people.push(Person { age, need: band.need }) }
  }

  people
}

fn may_borrow(person: Person, house: Inn) -> Bool {
  person.need != :crib and (person.age else 18) <= (house.rollaway_age else 18)
}

test "a party that was put into beds and rollaways fits, with no more rollaways than that" {
  set_time_limit(120s)
  var rng = random.new(13), borrowed = 0
  for _ in 0..1500 {
    night = draw_night(edit rng, sharing: one_of(edit rng, Sharing.all))
    :fits(before) = night.party.book(night.house, night.offer) else panic("they don't fit")
    house = with_rollaways(edit rng, night.house)
    people = everyone(house).filter(person => may_borrow(person, house))
    var group = copy night.party, given = 0
    for at, room in house.rooms {
      here = before.spots.filter(spot => spot.room == at)
      has_adult = before.spots[..night.party.adults].any(spot => spot.room == at)
      has_crib = here.any(spot => room.beds[spot.bed] == :crib)
      if people.is_empty() or not has_adult or has_crib and room.crib_or_rollaway { continue }
      for _ in 0..min(min(room.rollaways, room.limit - here.size), house.rollaways - given) {
        person = if house.rollaway_age is none and rng.chance(0.5) {
          people[0]
        } else {
          one_of(edit rng, people)
        }

        if person.age is some(age) {
          group.children.insert(rng.below(group.children.size + 1), age)
        } else {
          group.adults += 1
        }

        given += 1
      }
    }

    offer = house.offers().last() else panic("no offer")
    :fits(found) = group.try_in(house, house.stay_with_rollaways(offer)) else panic("refused")
    expect found.rollaways() <= given
    if found.rollaways() > 0 { borrowed += 1 }
  }

  expect borrowed > 200
}

// How many sleep in each kind of bed, and whether any is an adult or has to be with one.
data Tally {
  own: Int = 0,
  lent: Int = 0,
  cribs: Int = 0,
  has_adult: Bool = false,
  has_young: Bool = false,
}

// The slow model, which leaves each place in a room empty or gives it to anyone who may have it.
fn tallies(house: Inn, room: RoomType) -> List<Tally> {
  var found = Set.of([Tally {}])
  for bed in room.beds + List.filled(room.rollaways, Bed.rollaway) {
    for place in 0..if bed is :single | :child_bed | :crib | :rollaway { 1 } else { 2 } {
      suited = everyone(house).filter(person => {
        if bed == :rollaway {
          may_borrow(person, house)
        } else {
          may_use(person, bed, bed == :bunk and place == 1)
        }
      })

      kinds = Set.of(suited.map(it => (it.age is none, (it.age else 18) < house.next_door_age)))
      for was in copy found {
        for (is_adult, is_young) in kinds {
          found.add(Tally {
            own: was.own + Int(bed is not :crib | :rollaway),
            lent: was.lent + Int(bed == :rollaway),
            cribs: was.cribs + Int(bed == :crib),
            has_adult: was.has_adult or is_adult,
            has_young: was.has_young or is_young,
          })
        }
      }
    }
  }

  var allowed = List<Tally>()
  for it in found {
    if it.own + it.lent + it.cribs > room.limit or it.has_young and not it.has_adult { continue }
    if not room.crib_or_rollaway or it.lent == 0 or it.cribs == 0 { allowed.push(it) }
  }

  allowed
}

// Every party with an adult that the beds, the limits and the stocks allow.
fn possible(house: Inn) -> List<Tally> {
  others: List<Tally> = if house.rooms is [_, second] { tallies(house, second) } else { [Tally {}] }
  var found = List<Tally>()
  for a in tallies(house, house.rooms[0]) {
    for b in others {
      sum = Tally { own: a.own + b.own, lent: a.lent + b.lent, cribs: a.cribs + b.cribs }
      if (a.has_adult or b.has_adult) and sum.lent <= house.rollaways and sum.cribs <= house.cribs {
        found.push(sum)
      }
    }
  }

  found
}

test "the listing's figures for rollaways are those of filling the beds in every way" {
  set_time_limit(120s)
  var rng = random.new(14), larger = 0, held_down = 0
  for _ in 0..800 {
    var house = with_rollaways(edit rng, draw_night(edit rng).house)
    parties = possible(house)
    sleeps = parties.map(it => if it.lent == 0 { it.own } else { 0 }).max() else 0
    advertised = if rng.chance(0.7) { sleeps } else { 1 + rng.below(sleeps) }
    if house.doors.is_empty() {
      house.rooms[0].advertised = advertised
    } else {
      house.doors[0].advertised = advertised
    }

    finished = listing.publish(house) else continue
    entry = finished.entries.last() else panic("no entry")
    booking = parties.filter(it => advertised == sleeps or it.own + it.lent <= advertised)
    count = booking.map(it => it.lent).max() else 0
    size = booking.map(it => if it.cribs == 0 { it.own + it.lent } else { 0 }).max() else 0

    lines = statement.facts(finished, entry).filter(it => it.contains(" sleeps "))
    expect lines.size == Int(count > 0) and entry.extra_sizes.size == size - advertised
    for line in lines {
      expect line.starts_with(if count == 1 { "A rollaway is" } else { "Up to {count} rollaways" })
      expect line.ends_with(
        if size > advertised { "this sleeps {size}." } else { "still sleeps {size}." }
      )
    }

    for at, found in entry.extra_sizes { expect found.rollaways() == at + 1 }
    for lent in 1..=3 {
      for cribs in 1..=2 {
        expect rollaways.can_fill(house, entry.extended, lent, cribs: cribs)
          == booking.any(it => it.lent >= lent and it.cribs >= cribs)
      }
    }

    if size > advertised { larger += 1 }
    if count > 0 and advertised < sleeps { held_down += 1 }
  }

  expect larger > 100 and held_down > 40
}

// The most cribs that a party can fill in these rooms, and the most among those that are
// guaranteed.
fn fillable_cribs(house: Inn, offer: Offer) -> (Int, Int) {
  (first, last) = (offer.rooms[0], offer.rooms[offer.rooms.size - 1])
  others: List<Tally> = if offer.rooms.size == 2 { tallies(house, last) } else { [Tally {}] }
  var total = 0, sure = 0
  for a in tallies(house, first) {
    for b in others {
      if not a.has_adult and not b.has_adult or a.own + b.own > offer.advertised { continue }
      kept = a.cribs * Int(first.guarantees_cribs) + b.cribs * Int(last.guarantees_cribs)
      if a.cribs + b.cribs - kept > house.spare_cribs() { continue }
      (total, sure) = (max(total, a.cribs + b.cribs), max(sure, kept))
    }
  }

  (total, sure)
}

// How many cribs the facts call guaranteed, and how many on request.
fn stated_cribs(facts: [Text]) -> (Int, Int) {
  line = facts.first_where(it => it.contains("One baby"))?.cut('.').0 else return (0, 0)
  first = if line.starts_with("A crib is") { 1 } else { figure([line], "Up to ") }
  if line.contains("guaranteed") { (first, figure([line], ", and ")) } else { (0, first) }
}

test "the listing's cribs, guaranteed and on request, are those of filling the beds in every way" {
  set_time_limit(120s)
  var rng = random.new(16), of_both_kinds = 0
  for _ in 0..800 {
    var house = draw_night(edit rng).house
    for edit room in house.rooms {
      if room.beds.size < 8 { room.beds.push(:crib) }
      room.guarantees_cribs = rng.chance(0.5)
      room.count = 1 + rng.below(2)
    }

    house.cribs = house.cribs_needed() + rng.below(2)
    finished = listing.publish(house) else continue
    stock = statement.house_rules(finished).join(" ").cut_text("a stock of ").1?.cut('.').0.to_int()
    for entry in finished.entries {
      (guaranteed, on_request) = stated_cribs(statement.facts(finished, entry))

      // The harm is parents who count on a crib that isn't kept for them, or that isn't in stock.
      expect on_request <= (stock else 0)
      expect guaranteed <= entry.offer.rooms.sum(room => room.cribs() * Int(room.guarantees_cribs))

      expect (guaranteed + on_request, guaranteed) == fillable_cribs(house, entry.offer)
      if guaranteed > 0 and on_request > 0 { of_both_kinds += 1 }
    }
  }

  expect of_both_kinds > 20
}

// Each of an entry's plans, beside the one that it would have if no family were drawn.
fn plans_of(house: Inn, entry: listing.Entry) -> List<(Arrangement, Arrangement)> {
  plain = capacity.by_size(house, entry.offer.stay)[..entry.offer.advertised]
  before = plain
    + rollaways.extra_sizes(house, entry.extended, plain[plain.size - 1])
    + [capacity.with_baby(house, entry.offer.stay, plain)].filter_map(it => it)
  drawn = entry.arrangements + entry.extra_sizes + [entry.with_baby].filter_map(it => it)
  expect drawn.size == before.size
  List.filled_by(drawn.size, at => (drawn[at], before[at]))
}

test "a plan has the family where “Will we fit?” puts them, if they need just what it has" {
  set_time_limit(120s)
  var rng = random.new(15), families = 0, others = 0
  for _ in 0..600 {
    var house = with_rollaways(edit rng, draw_night(edit rng).house)
    if rng.chance(0.5) { house.bands = ages.usual_bands }
    for at, room in copy house.rooms {
      house.rooms[at].advertised = max(capacity.by_size(house, house.room_offer(room).stay).size, 1)
    }

    finished = listing.publish(house) else continue
    for entry in finished.entries {
      for (drawn, before) in plans_of(house, entry) {
        babies = before.guests.filter(it => it.need == :crib).filter_map(it => it.age)
        children: List<Age> = match before.guests.size - babies.size {
          3 => [8]
          4 => [8, 10]
          5 => [8, 10, 6]
          6 => [8, 10, 6, 12]
          else => []
        }

        if not children.is_empty()
            and finished.verdict(entry, Party { adults: 2, children: children + babies })
              is :fits(told)
            and told.rollaways() == before.rollaways()
            and told.guests.count(it => it.need == :crib) == babies.size {
          expect drawn.guests == told.guests and drawn.spots == told.spots
          families += 1
        } else {
          expect drawn == before
          if not children.is_empty() { others += 1 }
        }
      }
    }
  }

  expect families > 500 and others > 100
}

// Makes up a night by putting people into beds, in rooms of any size that the form allows. They're
// known to fit without asking any of the rules, so whatever says that they don't is at fault.
import random { Rng }
import ./ages { Age, Band, Need }
import ./beds { Bed, room_kinds }
import ./capacity
import ./descriptions
import ./helpers { one_of }
import ./inn { Door, Inn, Offer, RoomType }
import ./listing
import ./party { Party, Sharing }
import ./promises
import ./statement

// `offer` is the house's one room, or its pair, and is advertised for those who are in beds.
data Night { house: Inn, offer: Offer, party: Party }

// An adult has no `age`.
data Person { age: Age?, need: Need }

// Half of these give the needs to the ages in an unusual order.
fn draw_bands(edit rng: Rng) -> List<Band> {
  starts = [0, 1 + rng.below(3), 4 + rng.below(4), 11 + rng.below(6), 18]
  var needs: List<Need> = [:crib, :low_bed, :any_bed, :full_bed]
  if rng.chance(0.5) { rng.shuffle(edit needs) }
  List.filled_by(4, at => {
    Band { id: at, name: "", from: starts[at], to: starts[at + 1] - 1, need: needs[at] }
  })
}

fn may_use(person: Person, bed: Bed, is_top_bunk: Bool) -> Bool {
  if bed == :crib or person.need == :crib { return bed == :crib and person.need == :crib }
  if is_top_bunk { return person.need == :any_bed }
  bed != :child_bed or person.need != :full_bed
}

// Puts someone in nearly every place that suits one of these people.
fn fill(edit rng: Rng, furniture: [Bed], people: [Person], sharing: Sharing) -> List<Person> {
  var sleepers = List<Person>()
  for bed in furniture {
    for place in 0..if bed is :single | :child_bed | :crib { 1 } else { 2 } {
      suited = people.filter(person => may_use(person, bed, bed == :bunk and place == 1))
      if suited.is_empty() or sleepers.size == 12 or rng.chance(0.05) { break }
      person = one_of(edit rng, suited)
      if place == 1 and bed is not :bunk | :zip_twins {
        is_couple = person.age is none and sleepers.last()?.age is none
        if sharing == :nobody or sharing == :adults and not is_couple { break }
      }

      sleepers.push(person)
    }
  }

  sleepers
}

fn draw_night(edit rng: Rng, sharing: Sharing = :anyone) -> Night {
  var house = Inn {
    name: "The Swan",
    bands: draw_bands(edit rng),
    next_door_age: 6 + rng.below(13),
  }

  var sleepers = List<Person>()
  while not sleepers.any(person => person.age is none) {
    people = [Person { age: none, need: :full_bed }]
      + house.bands.filter(_ => rng.chance(0.7)).map(band => {
        Person { age: band.from + rng.below(band.to - band.from + 1), need: band.need }
      })

    house.rooms.clear()
    sleepers.clear()
    for id in 5..=5 + rng.below(2) {
      kinds = one_of(edit rng, [room_kinds[..], [Bed.single, :bunk, :child_bed, :crib][..]])
      furniture =
        List.filled_by(1 + rng.below(one_of(edit rng, [2, 4, 8])), _ => one_of(edit rng, kinds))
      var here = fill(edit rng, furniture, people, sharing)
      if not here.any(person => person.age is none) {
        here.retain(person => (person.age else 0) >= house.next_door_age)
      }

      limit = (here.size + one_of(edit rng, [0, 0, 1])).clamp(1, 12)
      house.rooms.push(RoomType { id, beds: furniture, limit, advertised: 1 })
      sleepers += here
    }
  }

  babies = sleepers.count(person => person.need == :crib)
  house.cribs = max(babies, house.cribs_needed())
  if house.rooms.size == 1 {
    house.rooms[0].advertised = sleepers.size - babies
  } else {
    house.doors.push(Door { id: 7, first: 5, second: 6, advertised: sleepers.size - babies })
  }

  var children = sleepers.filter_map(person => person.age)
  rng.shuffle(edit children)
  party = Party { adults: sleepers.size - children.size, children, sharing }
  Night { house, offer: house.offers().last() else panic("no offer"), party }
}

test "a party that was put into beds can book them" {
  set_time_limit(120s)
  var rng = random.new(7), large = 0
  for _ in 0..3000 {
    night = draw_night(edit rng, sharing: one_of(edit rng, Sharing.all))
    expect night.party.book(night.house, night.offer) is :fits(_)
    if night.offer.advertised > 12 { large += 1 }
  }

  // The slow model in search.tests stops at five guests, so large parties have to be common here.
  expect large > 50
}

test "a stay is found to sleep as many people, and adults, as were put into its beds" {
  set_time_limit(120s)
  var rng = random.new(8)
  for _ in 0..3000 {
    night = draw_night(edit rng)
    found = capacity.by_size(night.house, night.offer.stay)
    expect found.size >= night.offer.advertised
    expect found[night.offer.advertised - 1].guests.count(guest => guest.age is none)
      >= night.party.adults
  }
}

// A word that a description could fairly use for a child of this age.
fn word_for(edit rng: Rng, house: Inn, age: Age) -> Text {
  var fair = List<Text>()
  if age <= 1 { fair.push("babies") }
  if 1 <= age <= 3 { fair.push("toddlers") }
  if age >= 13 { fair.push("teens") }
  if house.bands.any(band => band.from <= age <= band.to and band.need != :crib) {
    fair += ["children", "guests"]
  }

  if fair.is_empty() { "" } else { one_of(edit rng, fair) }
}

test "a description may promise a party that was put into beds" {
  set_time_limit(120s)
  var rng = random.new(10)
  for _ in 0..1000 {
    night = draw_night(edit rng)
    var nouns: List<Text> =
      List.filled_by(night.party.adults, _ => one_of(edit rng, ["adults", "guests"]))

    // A child of 4 to 12 who needs a crib has no word, and stays at home.
    for age in night.party.children { nouns.push(word_for(edit rng, night.house, age)) }
    counted = ["guests", "adults", "teens", "children", "toddlers", "babies"].filter(
      noun => nouns.has(noun)
    )
    promise = counted.map(noun => "{nouns.count(it => it == noun)} {noun}").join(" plus ")
    description =
      "Sleeps {promise}{if night.offer.rooms.size > 1 { " with the connecting room" } else { "" }}."
    expect promises.read(description).size == night.offer.rooms.size
    expect descriptions.challenge(night.house, RoomType { ..night.house.rooms[0], description })
      == []
  }
}

// The number that follows these words in an entry's facts, or 0 if they aren't there.
fn figure(facts: [Text], lead: Str) -> Int {
  rest = facts.join(" ").cut_text(lead).1 else return 0
  rest.cut(' ').0.to_int() else panic("no number follows")
}

test "the listing's figures for adults, cribs and a baby's company are no lower than a night's" {
  set_time_limit(120s)
  var rng = random.new(9), with_babies = 0
  for _ in 0..1500 {
    night = draw_night(edit rng, sharing: one_of(edit rng, [Sharing.anyone, :anyone, :nobody]))
    finished = listing.publish(night.house) else continue
    facts = statement.facts(finished, finished.entries.last() else panic("no entry"))
    babies = night.party.adults + night.party.children.size - night.offer.advertised

    adults = figure(facts, "It takes up to ")
    expect adults >= night.party.adults
    if night.party.sharing == :nobody and figure(facts, ", or ") > 0 {
      expect figure(facts, ", or ") >= night.party.adults
    }

    if babies > 1 { expect figure(facts, "Up to ") >= babies }
    if babies > 0 {
      expect figure(facts, "One baby fits with up to ") == night.offer.advertised
      with_babies += 1
    }
  }

  expect with_babies > 200
}

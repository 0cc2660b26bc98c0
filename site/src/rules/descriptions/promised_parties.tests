// Draws inns and parties, and compares a description's challenge with what the listing tells
// guests.
import random { Rng }
import ./description_helpers { own_challenges }
import ./descriptions
import ./promises
import ../ages { Age, Need }
import ../beds { Bed }
import ../capacity
import ../helpers { after, one_of, published, small_inn }
import ../inn { Inn, RoomType }
import ../listing { Entry, Listing }
import ../nights { draw_night }
import ../party { Party }

table Who | one: Str        | many: Str {
  anyone  | "guest person"  | "guests people"
  adult   | "adult"         | "adults"
  teen    | "teen teenager" | "teens teenagers"
  child   | "child kid"     | "children kids"
  toddler | "toddler"       | "toddlers"
  baby    | "baby infant"   | "babies infants"
}

// An inn with one room type, which may connect to another of its kind.
fn draw_inn(edit rng: Rng, has_door: Bool, has_rollaways: Bool = false) -> Inn {
  var beds: List<Bed> = [one_of(edit rng, [Bed.queen, :single, :bunk])]
  for _ in 0..rng.below(if has_door { 2 } else { 4 }) {
    beds.push(one_of(edit rng, [Bed.zip_twins, :bunk, :child_bed, :crib, :crib]))
  }

  var house = after(small_inn(beds, limit: 2 + rng.below(5)), [
    :room(5, :count(2)),
    :own_cribs(beds.count(bed => bed == :crib) + rng.below(2)),
    :next_door_age(6 + rng.below(13)),
  ])

  if rng.chance(0.6) {
    starts = [0, 1 + rng.below(3), 4 + rng.below(4), 11 + rng.below(6), 18]
    for id in 1..=4 {
      house = after(house, [:band(id, :ages(starts[id - 1], starts[id] - 1))])
      if rng.chance(0.4) {
        house = after(house, [:band(id, :need(one_of(edit rng, Need.all)))])
      }
    }
  }

  if has_rollaways {
    space = 1 + rng.below(2)
    house = after(house, [
      :room(5, :rollaways(space)),
      :room(5, :crib_or_rollaway(rng.chance(0.5))),
      :own_rollaways(space + rng.below(3)),
      :rollaway_age(if rng.chance(0.3) { none } else { rng.below(18) }),
    ])
  }

  if has_door { house = after(house, [:add_door(5, 5)]) }
  for offer in house.offers() {
    guests = max(1, capacity.really_sleeps(house, offer) - one_of(edit rng, [0, 0, 1]))
    house = after(house, [
      if offer.id == 5 { :room(5, :advertise(guests)) } else { :advertise_door(offer.id, guests) },
    ])
  }

  house
}

// Names the groups in any order, or begins with a bare number, as in "2 plus a baby".
fn describe(edit rng: Rng, members: [Who]) -> Text {
  var kinds = Who.all.filter(who => members.has(who)), text = ""
  rng.shuffle(edit kinds)
  for at, who in kinds {
    if at > 0 {
      // After a comma, "4 guests" would be the total of the others.
      is_sum = who == :anyone or kinds[at - 1] == :anyone
      links = [" plus ", " + ", ", plus ", " and ", ", and ", " & ", ", ", " with "]
      text.add(links[rng.below(if is_sum { 6 } else { 8 })])
    }

    count = members.count(it => it == who)
    noun = one_of(edit rng, (if count == 1 { who.one } else { who.many }).words().list())
    number = if rng.chance(0.5) {
      "{count}"
    } else {
      ["one", "two", "three", "four", "five"][count - 1]
    }

    text.add(
      if at == 0 and who == :anyone and rng.chance(0.7) {
        number
      } else if count == 1 and who != :anyone and rng.chance(0.5) {
        "{if noun[0] is 'a' | 'i' { "an" } else { "a" }} {noun}"
      } else {
        "{number} {noun}"
      }
    )
  }

  text
}

fn may_be(house: Inn, who: Who, age: Age) -> Bool {
  match who {
    :adult => false
    :baby => age <= 1
    :toddler => 1 <= age <= 3
    :teen => age >= 13
    :child | :anyone => house.bands.any(band => band.holds(age) and band.need != :crib)
  }
}

// The slow model, which asks the listing about each way to give the members their ages. It skips an
// age only if the year before was tried, and no rule of the house tells the two apart.
fn takes(
  finished: Listing,
  entry: Entry,
  members: [Who],
  so_far: Party,
  rollaways: Int = 4,
) -> Bool {
  who = members.first()
    else return so_far.adults > 0
      and finished.verdict(entry, so_far) is :fits(found)
      and found.rollaways() <= rollaways

  house = finished.house
  var ways = List<Party>()
  if who is :adult | :anyone { ways.push(Party { ..so_far, adults: so_far.adults + 1 }) }
  var is_first = true
  for age in 0..18 {
    if not may_be(house, who, age) { continue }
    if is_first
        or age == house.next_door_age
        or age == (house.rollaway_age else 18) + 1
        or house.bands.any(band => band.from == age) {
      ways.push(Party { ..so_far, children: so_far.children + [age] })
    }

    is_first = false
  }

  ways.any(way => takes(finished, entry, members[1..], way, rollaways: rollaways))
}

test "a promised party is challenged, and quoted whole, unless the finished listing takes it" {
  set_time_limit(120s)
  var rng = random.new(5), taken = 0
  for _ in 0..3000 {
    has_door = rng.chance(0.3)
    house = draw_inn(edit rng, has_door)
    finished = published(house)
    var members: List<Who> = [one_of(edit rng, [Who.adult, :anyone])]
    for _ in 0..=rng.below(4) { members.push(one_of(edit rng, Who.all)) }

    promise = "Sleeps {describe(edit rng, members)}"
    text = if has_door { "{promise} with the connecting room." } else { "{promise}." }
    titles = own_challenges(house, text).map(it => it.title)
    if finished.entries.any(entry => takes(finished, entry, members, Party { adults: 0 })) {
      expect titles == []
      taken += 1
    } else {
      expect titles == ["The description of Attic promises “{promise}”"]
    }
  }

  // Both answers have to be common, or the comparison shows little.
  expect 600 < taken < 2400
}

test "a party that's promised with rollaways is challenged unless the listing takes it with so many" {
  set_time_limit(120s)
  var rng = random.new(6), taken = 0, only_with_rollaways = 0, only_with_several = 0
  for _ in 0..1500 {
    has_door = rng.chance(0.3)
    house = draw_inn(edit rng, has_door, has_rollaways: true)
    var members: List<Who> = [one_of(edit rng, [Who.adult, :anyone])]
    for _ in 0..=rng.below(4) { members.push(one_of(edit rng, Who.all)) }

    promise = "Sleeps {describe(edit rng, members)}"
    door = if has_door { " with the connecting room" } else { "" }
    fits = is_taken(house, members)
    fits_without = is_taken(after(house, [:room(5, :rollaways(0))]), members)
    expect is_kept(house, promise, "{promise}{door}, with rollaways.") == fits
    for (number, beds) in [(1, "a rollaway"), (2, "two extra beds")] {
      is_enough = fits and is_taken(house, members, rollaways: number)
      expect is_kept(house, promise, "{promise}{door}, with {beds}.") == is_enough
      if fits and not is_enough { only_with_several += 1 }
    }

    expect is_kept(house, promise, "{promise}{door}. With a rollaway.") == fits_without
    if fits { taken += 1 }
    if fits and not fits_without { only_with_rollaways += 1 }
  }

  expect 300 < taken < 1200 and only_with_rollaways > 100 and only_with_several > 20
}

fn is_taken(house: Inn, members: [Who], rollaways: Int = 4) -> Bool {
  finished = published(house)
  finished.entries.any(
    entry => takes(finished, entry, members, Party { adults: 0 }, rollaways: rollaways)
  )
}

fn is_kept(house: Inn, promise: Str, text: Str) -> Bool {
  not own_challenges(house, text).any(it => it.title.ends_with("“{promise}”"))
}

// A word that a description could fairly use for a child of this age.
fn word_for(edit rng: Rng, house: Inn, age: Age) -> Text {
  var fair = List<Text>()
  if age <= 1 { fair.push("babies") }
  if 1 <= age <= 3 { fair.push("toddlers") }
  if age >= 13 { fair.push("teens") }
  if house.bands.any(band => band.from <= age <= band.to and band.need != :crib) {
    fair += ["children", "guests"]
  }

  if fair.is_empty() { "" } else { one_of(edit rng, fair) }
}

test "a description may promise a party that was put into beds" {
  set_time_limit(120s)
  var rng = random.new(10)
  for _ in 0..1000 {
    night = draw_night(edit rng)
    var nouns: List<Text> =
      List.filled_by(night.party.adults, _ => one_of(edit rng, ["adults", "guests"]))

    // A child of 4 to 12 who needs a crib has no word, and stays at home.
    for age in night.party.children { nouns.push(word_for(edit rng, night.house, age)) }
    counted = ["guests", "adults", "teens", "children", "toddlers", "babies"].filter(
      noun => nouns.has(noun)
    )
    promise = counted.map(noun => "{nouns.count(it => it == noun)} {noun}").join(" plus ")
    description =
      "Sleeps {promise}{if night.offer.rooms.size > 1 { " with the connecting room" } else { "" }}."
    expect promises.read(description).size == night.offer.rooms.size
    expect descriptions.challenge(night.house, RoomType { ..night.house.rooms[0], description })
      == []
  }
}

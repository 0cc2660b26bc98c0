import random { Rng }
import ./description_helpers {
  attic, garden, hayloft, own_challenges, own_reasons, own_titles, subjects,
}
import ./descriptions
import ./promises
import ../ages { Age, Need }
import ../beds { Bed }
import ../capacity
import ../example { heron }
import ../helpers { after, one_of, published, small_inn }
import ../inn { Inn, RoomType }
import ../listing { Entry, Listing }
import ../nights { draw_night }
import ../party { Party }

test "the usual ways to promise four guests are all read" {
  text = each(
    "Sleeps 4",
    "Sleeps max. 4",
    "Sleeps Max. Four",
    "Sleeps max.4",
    "Max. occupancy 4",
    "Holds four",
    "SLEEPS: FOUR!",
    "sleeps up to four",
    "Sleeps 2-4.",
    "Sleeps 2–4",
    "sleeps 2+2",
    "Can accommodate three or four",
    "Perfect for a family of four.",
    "A 4-person room",
    "Room for four, at a pinch",
    "Up to 4 guests",
    "No smoking room sleeps four",
    "Maximum occupancy of 4",
    "Café view 🌊 sleeps four…",
  )
  expect subjects(text) == [:guests(4)]
}

expect subjects("Sleeps 100") == [:guests(100)]

// Such as "2 adult + 1 baby", with " / " between one promise and the next.
fn parties(text: Str) -> Text {
  subjects(text)
    .map(subject => match subject {
      :guests(count) => "{count}"
      :party(found) => found.map(group => "{group.count} {group.kind.name}").join(" + ")
      :furniture(bed, _) => "{bed.name}"
      else => "other"
    })
    .join(" / ")
}

test "adults and children are counted apart" {
  expect parties("Sleeps 2 adults and up to 3 small children") == "2 adult + 3 child"
  expect parties("Two adults & a child") == "2 adult + 1 child"
  expect parties("Ideal for two couples") == "4 adult"
  expect parties("Sleeps 3 children and 2 adults") == "3 child + 2 adult"
  expect parties("A couple and their two kids") == "2 adult + 2 child"
  expect parties("2 adults 2 kids") == "2 adult + 2 child"
  expect parties("An infant, a teen, and an adult") == "1 baby + 1 teen + 1 adult"
  expect parties("A couple and their baby") == "2 adult + 1 baby"
}

test "a group is added to a number of people" {
  expect parties("Sleeps four plus one baby") == "4 anyone + 1 baby"
  expect parties("Room for 2 + 2 teens") == "2 anyone + 2 teen"
  expect parties("Sleeps 2+2 (plus a toddler)") == "4 anyone + 1 toddler"
  expect parties("Sleeps 2 plus 1 or 2 babies") == "2 anyone + 2 baby"
  expect parties("Sleeps 2 + teen") == "2 anyone + 1 teen"
  expect parties("Sleeps 2 comfortably, plus baby") == "2 anyone + 1 baby"
}

test "a total and a choice are promises of their own" {
  expect parties("Sleeps 4, 2 adults and 2 children") == "4 / 2 adult + 2 child"
  expect parties("2 adults and 2 children, 4 guests in all") == "2 adult + 2 child / 4"
  expect parties("Sleeps 3 adults, 2 adults and a teen") == "3 adult / 2 adult + 1 teen"
  expect parties("Sleeps 4, and two children can share") == "4"
  expect parties("Max 3 adults, max 2 children") == "3 adult"
  expect parties("Sleeps 3 or 2 adults and a baby") == "3 / 2 adult + 1 baby"
}

test "a baby cot isn't a baby" {
  expect parties("Sleeps 2 plus 1 baby cot") == "2 / crib"
  expect parties("Sleeps 2 adults, with a child's bed") == "2 adult"
  expect parties("Sleeps 2 adults and a baby – crib provided") == "2 adult + 1 baby / crib"
}

test "a number that counts something else isn't the top of a range" {
  expect subjects("Sleeps 2 | 25 m²") == [:guests(2)]
  expect subjects("Sleeps 2 | 1.5, with a shower") == [:guests(2)]
  expect subjects("Sleeps 2 - 4 people") == [:guests(4)]
  expect subjects("Sleep 20 yards from the sea").is_empty()
}

test "a count isn't lost if the next sentence begins with a number and no space" {
  expect subjects("Sleeps 6.2 bathrooms") == [:guests(6)]
}

test "a description may promise what the room sleeps, and no more" {
  expect own_reasons(heron, "Sleeps six", room: hayloft).is_empty()
  expect own_reasons(heron, "Sleeps seven", room: hayloft) == ["The room sleeps 6."]
  expect own_reasons(heron, "Sleeps four", room: garden) == ["The room sleeps 3."]
}

test "adults can't be promised a top bunk" {
  expect own_reasons(heron, "Five adults and one child", room: hayloft).is_empty()
  expect own_reasons(heron, "Three couples", room: hayloft)
    == ["Some of the room's beds suit only children."]
}

test "a true promise that's more than is advertised can be settled either way" {
  modest = after(heron, [:room(hayloft, :advertise(4))])
  [found] = own_challenges(modest, "Airy. Sleeps five! Quiet.", room: hayloft) else panic("not one")
  expect found.detail == "You advertise it for only 4."
  expect found.fixes.map(fix => fix.change)
    == [:room(hayloft, :advertise(5)), :room(hayloft, :cut(" Sleeps five!"))]
  cut = after(modest, [
    :room(hayloft, :describe("Airy. Sleeps five! Quiet.")),
    found.fixes[1].change,
  ])
  expect cut.room(hayloft)?.description == "Airy. Quiet."
}

test "a promised baby needs a crib and counts toward the limit, but isn't advertised" {
  text = each("Sleeps two adults and a baby.", "Sleeps 2 plus a baby.")
  expect own_reasons(small_inn([:queen, :crib]), text) == ["That's 3 people, over the limit of 2."]
  expect own_reasons(small_inn([:queen, :crib], limit: 3), text).is_empty()
  expect own_reasons(small_inn([:queen], limit: 3), text) == ["The room has no crib."]
}

test "every group in a party is counted, and quoted" {
  house = small_inn([:queen, :single], limit: 3, advertised: 3)
  text = each("Sleeps two adults and two toddlers", "Sleeps 2 adults, 1 child and 2 teens")
  expect own_titles(house, "{text}.") == ["promises “{text}”"]
  expect own_reasons(house, "{text}.") == ["The room sleeps 3."]
}

test "a party isn't added to its total, or to another choice" {
  text = each(
    "Sleeps 2 adults and a toddler.",
    "Sleeps 3 (2 adults + 1 child).",
    "Sleeps 3 adults, or 2 adults and a teenager.",
  )
  expect own_reasons(small_inn([:queen, :single], limit: 3, advertised: 3), text).is_empty()
}

test "one toddler may have the crib, and another a bed" {
  text = each("Sleeps 2 adults, 1 child and 1 infant.", "Sleeps two adults and two toddlers.")
  house = small_inn([:queen, :single, :crib], limit: 3, advertised: 3)
  expect own_reasons(house, text) == ["That's 4 people, over the limit of 3."]
  expect own_reasons(after(house, [:room(attic, :limit(4))]), text).is_empty()
}

test "a teen is promised a top bunk only if the bands allow it" {
  strict = small_inn([:queen, :bunk], limit: 4, advertised: 4)
  easy = after(strict, [:band(4, :need(:any_bed))])
  expect own_reasons(strict, "Sleeps two adults and two teenagers.") == [
    "The room has full-size beds for only 3, and your age bands rule out a top bunk or a child's bed.",
  ]
  expect own_reasons(easy, "Sleeps two adults and two teenagers.").is_empty()
  expect own_reasons(each(strict, easy), "Sleeps two adults and two children.").is_empty()
}

test "a party is refused for what's really in its way" {
  nursery = small_inn([:queen, :crib], limit: 4)
  expect own_reasons(nursery, "Sleeps 2 plus 2 babies") == ["Only 1 crib."]
  expect own_reasons(after(nursery, [:own_cribs(0)]), "Sleeps 2 plus a baby")
    == ["You have 0 cribs to spare for this room."]
  expect own_reasons(after(nursery, [:remove_band(1)]), "Sleeps 2 plus a baby")
    == ["Your age bands give some of them nowhere to sleep."]
  expect own_reasons(nursery, "Sleeps 999 plus 999 toddlers")
    == ["That's 1998 people, over the limit of 4."]
  expect own_reasons(small_inn([:bunk]), "An adult and a toddler") == ["Too young for a top bunk."]
}

test "only those in beds have to be advertised" {
  house = small_inn([:queen, :single, :crib], limit: 4)
  [found] = own_challenges(house, "Sleeps 3 plus a baby") else panic("not one")
  expect found.detail == "You advertise it for only 2."
  expect found.fixes.map(fix => fix.label) == ["Advertise for 3", "Cut that sentence"]
}

test "children who are named alone need a place for an adult, if they're too young to be left" {
  house = small_inn([:queen, :crib])
  expect own_reasons(house, "The crib sleeps one baby.").is_empty()
  expect own_reasons(house, "Sleeps two teens.").is_empty()
  expect own_reasons(house, "Sleeps two teens and a baby.")
    == ["That's 3 people, over the limit of 2."]
  expect own_reasons(house, "Sleeps two toddlers.")
    == ["They need an adult with them, and there's no place for one."]
}

// The rest draw inns and parties, and compare a description's challenge with what the listing tells
// guests.

table Who | one: Str        | many: Str {
  anyone  | "guest person"  | "guests people"
  adult   | "adult"         | "adults"
  teen    | "teen teenager" | "teens teenagers"
  child   | "child kid"     | "children kids"
  toddler | "toddler"       | "toddlers"
  baby    | "baby infant"   | "babies infants"
}

// An inn with one room type, which may connect to another of its kind.
fn draw_inn(edit rng: Rng, has_door: Bool, has_rollaways: Bool = false) -> Inn {
  var beds: List<Bed> = [one_of(edit rng, [Bed.queen, :single, :bunk])]
  for _ in 0..rng.below(if has_door { 2 } else { 4 }) {
    beds.push(one_of(edit rng, [Bed.zip_twins, :bunk, :child_bed, :crib, :crib]))
  }

  var house = after(small_inn(beds, limit: 2 + rng.below(5)), [
    :room(5, :count(2)),
    :own_cribs(beds.count(bed => bed == :crib) + rng.below(2)),
    :next_door_age(6 + rng.below(13)),
  ])

  if rng.chance(0.6) {
    starts = [0, 1 + rng.below(3), 4 + rng.below(4), 11 + rng.below(6), 18]
    for id in 1..=4 {
      house = after(house, [:band(id, :ages(starts[id - 1], starts[id] - 1))])
      if rng.chance(0.4) {
        house = after(house, [:band(id, :need(one_of(edit rng, Need.all)))])
      }
    }
  }

  if has_rollaways {
    space = 1 + rng.below(2)
    house = after(house, [
      :room(5, :rollaways(space)),
      :room(5, :crib_or_rollaway(rng.chance(0.5))),
      :own_rollaways(space + rng.below(3)),
      :rollaway_age(if rng.chance(0.3) { none } else { rng.below(18) }),
    ])
  }

  if has_door { house = after(house, [:add_door(5, 5)]) }
  for offer in house.offers() {
    guests = max(1, capacity.really_sleeps(house, offer) - one_of(edit rng, [0, 0, 1]))
    house = after(house, [
      if offer.id == 5 { :room(5, :advertise(guests)) } else { :advertise_door(offer.id, guests) },
    ])
  }

  house
}

// Names the groups in any order, or begins with a bare number, as in "2 plus a baby".
fn describe(edit rng: Rng, members: [Who]) -> Text {
  var kinds = Who.all.filter(who => members.has(who)), text = ""
  rng.shuffle(edit kinds)
  for at, who in kinds {
    if at > 0 {
      // After a comma, "4 guests" would be the total of the others.
      is_sum = who == :anyone or kinds[at - 1] == :anyone
      joins = [" plus ", " + ", ", plus ", " and ", ", and ", " & ", ", ", " with "]
      text.add(joins[rng.below(if is_sum { 6 } else { 8 })])
    }

    count = members.count(it => it == who)
    noun = one_of(edit rng, (if count == 1 { who.one } else { who.many }).words().list())
    number = if rng.chance(0.5) {
      "{count}"
    } else {
      ["one", "two", "three", "four", "five"][count - 1]
    }

    text.add(
      if at == 0 and who == :anyone and rng.chance(0.7) {
        number
      } else if count == 1 and who != :anyone and rng.chance(0.5) {
        "{if noun[0] is 'a' | 'i' { "an" } else { "a" }} {noun}"
      } else {
        "{number} {noun}"
      }
    )
  }

  text
}

fn may_be(house: Inn, who: Who, age: Age) -> Bool {
  match who {
    :adult => false
    :baby => age <= 1
    :toddler => 1 <= age <= 3
    :teen => age >= 13
    :child | :anyone => house.bands.any(band => band.holds(age) and band.need != :crib)
  }
}

// The slow model, which asks the listing about each way to give the members their ages. It skips an
// age only if the year before was tried, and no rule of the house tells the two apart.
fn takes(
  finished: Listing,
  entry: Entry,
  members: [Who],
  so_far: Party,
  rollaways: Int = 4,
) -> Bool {
  who = members.first()
    else return so_far.adults > 0
      and finished.verdict(entry, so_far) is :fits(found)
      and found.rollaways() <= rollaways

  house = finished.house
  var ways = List<Party>()
  if who is :adult | :anyone { ways.push(Party { ..so_far, adults: so_far.adults + 1 }) }
  var is_first = true
  for age in 0..18 {
    if not may_be(house, who, age) { continue }
    if is_first
        or age == house.next_door_age
        or age == (house.rollaway_age else 18) + 1
        or house.bands.any(band => band.from == age) {
      ways.push(Party { ..so_far, children: so_far.children + [age] })
    }

    is_first = false
  }

  ways.any(way => takes(finished, entry, members[1..], way, rollaways: rollaways))
}

test "a promised party is challenged, and quoted whole, unless the finished listing takes it" {
  set_time_limit(120s)
  var rng = random.new(5), taken = 0
  for _ in 0..3000 {
    has_door = rng.chance(0.3)
    house = draw_inn(edit rng, has_door)
    finished = published(house)
    var members: List<Who> = [one_of(edit rng, [Who.adult, :anyone])]
    for _ in 0..=rng.below(4) { members.push(one_of(edit rng, Who.all)) }

    promise = "Sleeps {describe(edit rng, members)}"
    text = if has_door { "{promise} with the connecting room." } else { "{promise}." }
    titles = own_challenges(house, text).map(it => it.title)
    if finished.entries.any(entry => takes(finished, entry, members, Party { adults: 0 })) {
      expect titles == []
      taken += 1
    } else {
      expect titles == ["The description of Attic promises “{promise}”"]
    }
  }

  // Both answers have to be common, or the comparison shows little.
  expect 600 < taken < 2400
}

test "a party that's promised with rollaways is challenged unless the listing takes it with so many" {
  set_time_limit(120s)
  var rng = random.new(6), taken = 0, only_with_rollaways = 0, only_with_several = 0
  for _ in 0..1500 {
    has_door = rng.chance(0.3)
    house = draw_inn(edit rng, has_door, has_rollaways: true)
    var members: List<Who> = [one_of(edit rng, [Who.adult, :anyone])]
    for _ in 0..=rng.below(4) { members.push(one_of(edit rng, Who.all)) }

    promise = "Sleeps {describe(edit rng, members)}"
    door = if has_door { " with the connecting room" } else { "" }
    fits = is_taken(house, members)
    fits_without = is_taken(after(house, [:room(5, :rollaways(0))]), members)
    expect is_kept(house, promise, "{promise}{door}, with rollaways.") == fits
    for (number, beds) in [(1, "a rollaway"), (2, "two extra beds")] {
      is_enough = fits and is_taken(house, members, rollaways: number)
      expect is_kept(house, promise, "{promise}{door}, with {beds}.") == is_enough
      if fits and not is_enough { only_with_several += 1 }
    }

    expect is_kept(house, promise, "{promise}{door}. With a rollaway.") == fits_without
    if fits { taken += 1 }
    if fits and not fits_without { only_with_rollaways += 1 }
  }

  expect 300 < taken < 1200 and only_with_rollaways > 100 and only_with_several > 20
}

fn is_taken(house: Inn, members: [Who], rollaways: Int = 4) -> Bool {
  finished = published(house)
  finished.entries.any(
    entry => takes(finished, entry, members, Party { adults: 0 }, rollaways: rollaways)
  )
}

fn is_kept(house: Inn, promise: Str, text: Str) -> Bool {
  not own_challenges(house, text).any(it => it.title.ends_with("“{promise}”"))
}

// A word that a description could fairly use for a child of this age.
fn word_for(edit rng: Rng, house: Inn, age: Age) -> Text {
  var fair = List<Text>()
  if age <= 1 { fair.push("babies") }
  if 1 <= age <= 3 { fair.push("toddlers") }
  if age >= 13 { fair.push("teens") }
  if house.bands.any(band => band.from <= age <= band.to and band.need != :crib) {
    fair += ["children", "guests"]
  }

  if fair.is_empty() { "" } else { one_of(edit rng, fair) }
}

test "a description may promise a party that was put into beds" {
  set_time_limit(120s)
  var rng = random.new(10)
  for _ in 0..1000 {
    night = draw_night(edit rng)
    var nouns: List<Text> =
      List.filled_by(night.party.adults, _ => one_of(edit rng, ["adults", "guests"]))

    // A child of 4 to 12 who needs a crib has no word, and stays at home.
    for age in night.party.children { nouns.push(word_for(edit rng, night.house, age)) }
    counted = ["guests", "adults", "teens", "children", "toddlers", "babies"].filter(
      noun => nouns.has(noun)
    )
    promise = counted.map(noun => "{nouns.count(it => it == noun)} {noun}").join(" plus ")
    description =
      "Sleeps {promise}{if night.offer.rooms.size > 1 { " with the connecting room" } else { "" }}."
    expect promises.read(description).size == night.offer.rooms.size
    expect descriptions.challenge(night.house, RoomType { ..night.house.rooms[0], description })
      == []
  }
}

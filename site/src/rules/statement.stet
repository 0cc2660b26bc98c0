// The listing's plain sentences about who fits where. Each figure comes from an arrangement.
import unicode
import ./ages { adult_age, ages_needing }
import ./capacity
import ./descriptions/two_rooms
import ./listing { Entry, Listing }
import ./party { Party }
import ./rollaways
import ./words

// The lines that come straight after a room's description.
pub fn caveats(listing: Listing, entry: Entry) -> List<Text> {
  [room] = entry.offer.rooms else return []
  two_rooms.caveats(listing.house, room).map(caveat => {
    pairs = caveat.pairs.map(pair => pair.name).join(" or ")
    "“{caveat.quote.replace("\n", " ")}” needs two rooms: {pairs}."
  })
}

pub fn facts(listing: Listing, entry: Entry) -> List<Text> {
  rooms = entry.offer.rooms
  var lines = rooms.map(room => {
    subject = if rooms.size == 1 { "It" } else { room.title() }
    furniture = words.furniture(room.beds.filter(bed => bed != :crib))
    "{subject} has {furniture}, and a limit of {room.limit.with_noun("person", "people")}."
  })

  lines.push(about_adults(listing, entry))
  lines += about_special_beds(listing, entry) + [about_babies(listing, entry)]
  lines + about_rollaways(listing, entry)
}

// This allows no rollaway.
fn fits(listing: Listing, entry: Entry, party: Party) -> Bool {
  party.book(listing.house, entry.offer) is :fits(_)
}

// The largest number up to `most` that passes, or else 0.
fn largest(most: Int, passes: fn(Int) -> Bool) -> Int {
  for number in reverse 1..=most {
    if passes(number) { return number }
  }

  0
}

fn about_adults(listing: Listing, entry: Entry) -> Text {
  sharing = largest(entry.offer.advertised, adults => fits(listing, entry, Party { adults }))
  apart = largest(sharing, adults => fits(listing, entry, Party { adults, sharing: :nobody }))
  unshared = if apart < sharing { ", or {apart} if nobody shares a bed" } else { "" }
  "It takes up to {sharing.with_noun("adult", "adults")}{unshared}."
}

fn about_special_beds(listing: Listing, entry: Entry) -> List<Text> {
  furniture = entry.offer.rooms.flat_map(room => room.beds)
  climbers = ages_needing(listing.house.bands, :any_bed)
  small = (climbers + ages_needing(listing.house.bands, :low_bed)).sorted()

  var lines = List<Text>()
  if furniture.has(:zip_twins) {
    lines.push("Joinable twins are made up as one king or as two singles.")
  }

  if furniture.has(:bunk) { lines.push("A top bunk is {for_ages(climbers)}.") }
  if furniture.has(:child_bed) { lines.push("A child's bed is {for_ages(small)}.") }
  lines
}

fn for_ages(years: [ages.Age]) -> Text {
  match years.size {
    0 => "not for guests' use"
    1 => "only for age {years[0]}"
    else => "only for ages {words.spans(years)}"
  }
}

fn about_babies(listing: Listing, entry: Entry) -> Text {
  with_baby = entry.with_baby else return "It doesn't take a crib."
  others = (with_baby.guests.size - 1).with_noun("other guest", "other guests")
  "{about_cribs(listing, entry)}. One baby fits with up to {others}."
}

fn about_cribs(listing: Listing, entry: Entry) -> Text {
  guaranteed = capacity.usable_guaranteed_cribs(listing.house, entry.offer)
  on_request = capacity.usable_cribs(listing.house, entry.offer) - guaranteed
  if guaranteed == 0 { return "{cribs_are(on_request)} on request" }
  if on_request == 0 { return "{cribs_are(guaranteed)} guaranteed" }
  "{cribs_are(guaranteed)} guaranteed, and {on_request.with_noun("more is", "more are")} on request"
}

fn cribs_are(count: Int) -> Text {
  if count > 1 { "Up to {count} cribs are" } else { "A crib is" }
}

fn about_rollaways(listing: Listing, entry: Entry) -> List<Text> {
  var lines = List<Text>()
  count = rollaways.usable(listing.house, entry.extended)
  if count > 0 {
    (subject, them) = if count > 1 {
      ("Up to {count} rollaways are", "them")
    } else {
      ("A rollaway is", "it")
    }

    verb = if entry.extra_sizes.is_empty() {
      "This still sleeps"
    } else {
      "With {them}, this sleeps"
    }

    lines.push("{subject} on request. {verb} {entry.offer.advertised + entry.extra_sizes.size}.")
  }

  for room in entry.offer.rooms {
    if not room.crib_or_rollaway or room.cribs() == 0 or room.rollaways == 0 { continue }
    subject = if entry.offer.rooms.size == 1 { "It" } else { room.title() }
    line = "{subject} can't have both a crib and a rollaway."
    if not lines.has(line) { lines.push(line) }
  }

  lines
}

pub fn house_rules(listing: Listing) -> List<Text> {
  house = listing.house
  var lines = house.bands.sorted_by(band => band.from).map(band => {
    years = "{if band.from == band.to { "Age" } else { "Ages" }} {words.span(band.from, band.to)}"
    name = if unicode.trim(band.name).is_empty() { "" } else { " ({words.band_title(band)})" }
    "{years}{name}: {band.need.label}."
  })

  lines.push("Everyone counts toward a room's limit, babies included.")

  if house.cribs_needed() > house.cribs_set_aside() {
    lines.push(
      "Cribs on request go to whoever asks first. There's a stock of {house.spare_cribs()}."
    )
  }

  if house.rooms.any(room => room.rollaways > 0) {
    users = if house.rollaway_age is none {
      "for anyone who doesn't need a crib"
    } else {
      for_ages(rollaways.child_ages(house))
    }

    lines.push("Rollaways are on request. There's a stock of {house.rollaways}.")
    lines.push("A rollaway takes one person, and is {users}.")
  }

  if house.doors.is_empty() { return lines }
  who = if house.next_door_age == adult_age {
    "every child"
  } else {
    "a child under {house.next_door_age}"
  }

  lines + ["In connecting rooms, {who} sleeps in the same room as an adult."]
}

// The whole listing, for pasting into a travel site.
pub fn plain_text(listing: Listing) -> Text {
  var lines: List<Text> = [unicode.trim(listing.house.name)]
  for entry in listing.entries {
    lines += ["", "{entry.offer.name}: sleeps {entry.offer.advertised}"]
    if entry.offer.rooms is [room] and not room.description.is_blank() {
      lines.push(room.description.trim())
    }

    lines += caveats(listing, entry)
    lines += facts(listing, entry).map(fact => "- {fact}")
    for found in entry.arrangements + entry.extra_sizes {
      lines.push("- {words.plan_title(found)}: {words.whole_stay(found)}")
    }
  }

  lines += ["", "Children and cribs"]
  (lines + house_rules(listing).map(rule => "- {rule}")).join("\n")
}

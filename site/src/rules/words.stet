// How the page says things.
import unicode
import ./ages { Age, Band }
import ./arrangement { Arrangement, Guest, Spot }
import ./beds { Bed, Part }
import ./party { Party, Reason }

// Such as "a, b and c".
pub fn series(items: [Text]) -> Text {
  last = items.last() else return ""
  if items.size == 1 { last } else { "{items[..items.size - 1].join(", ")} and {last}" }
}

pub fn span(from: Int, to: Int) -> Text {
  if from == to { "{from}" } else { "{from}–{to}" }
}

// Such as "2–5 and 9", for ages that are in order.
pub fn spans(years: [Age]) -> Text {
  starts = years.filter(age => not years.any(other => other == age - 1))
  ends = years.filter(age => not years.any(other => other == age + 1))
  series(List.filled_by(starts.size, i => span(starts[i], ends[i])))
}

pub fn band_title(band: Band) -> Text {
  name = unicode.trim(band.name)
  if name.is_empty() { "Unnamed band" } else { name }
}

// Such as "1 queen bed and 2 single beds".
pub fn furniture(items: [Bed]) -> Text {
  if items.is_empty() { return "no beds" }
  kinds = Bed.all.filter(bed => items.has(bed))
  series(kinds.map(bed => items.count(it => it == bed).with_noun(bed.noun, bed.plural)))
}

pub fn rollaways(count: Int) -> Text { count.with_noun("rollaway", "rollaways") }

// What follows any word that a party fits, such as " with 1 rollaway". It's empty if they need
// none.
pub fn with_rollaways(found: Arrangement) -> Text {
  if found.rollaways() == 0 { "" } else { " with {rollaways(found.rollaways())}" }
}

pub fn plan_title(found: Arrangement) -> Text { "For {found.guests.size}{with_rollaways(found)}" }

fn people(adults: Int, children: [Age]) -> Text {
  grown = adults.with_noun("adult", "adults")
  if children.is_empty() { return grown }
  noun = if children.size == 1 { "a child" } else { "children" }
  young = "{noun} aged {series(children.map(age => if age == 0 { "under 1" } else { "{age}" }))}"
  if adults == 0 { young } else { "{grown} with {young}" }
}

pub fn guests(list: [Guest]) -> Text {
  people(list.count(guest => guest.is_adult()), list.filter_map(guest => guest.age))
}

pub fn members(party: Party) -> Text {
  people(party.adults, party.children) + match party.sharing {
    :adults if not party.children.is_empty() => " who won't share"
    :nobody => ", in separate beds"
    else => ""
  }
}

table place(bed: Bed, part: Part) -> Str {
  :zip_twins | :whole => "twins, joined"
  :zip_twins | :left  => "left twin"
  :zip_twins | :right => "right twin"
  :bunk      | :upper => "top bunk"
  :bunk      | _      => "bottom bunk"
  :sofa_bed  | _      => "sofa bed"
  _          | _      => bed.noun
}

// Says in words what a floor plan shows.
pub fn whole_stay(found: Arrangement) -> Text {
  rooms = found.stay.rooms
  List.filled_by(rooms.size, at => "{rooms[at].name}, {who_sleeps_where(found, at)}.").join(" ")
}

fn who_sleeps_where(found: Arrangement, room: Size) -> Text {
  var lines = List<Text>()
  for position, bed in found.stay.rooms[room].beds {
    for part in Part.all {
      sleepers = found.guests_at(Spot { room, bed: position, part })
      if not sleepers.is_empty() { lines.push("{place(bed, part)}: {guests(sleepers)}") }
    }
  }

  if lines.is_empty() { "nobody" } else { lines.join("; ") }
}

pub fn refusal(reason: Reason) -> Text {
  match reason {
    :no_band(age) => "Age {age} isn't in exactly one band"
    :too_few_beds(0) => "No beds"
    :too_few_beds(places) => "Beds for only {places}"
    :too_few_with_rollaways(places) => "Beds for only {places}, counting rollaways"
    :too_few_rollaways(0) => "No rollaway in stock"
    :too_few_rollaways(owned) => "Only {rollaways(owned)} in stock"
    :too_old_for_rollaway(oldest) => "Rollaways are only for children up to age {oldest}"
    :crib_or_rollaway => "Crib or rollaway, not both"
    :too_few_cribs(0) => "No crib"
    :too_few_cribs(cribs) => "Only {cribs.with_noun("crib", "cribs")}"
    :over_limit(limit) => "Over the limit of {limit}"
    :over_advertised(most) => "Offered for only {most}"
    :too_few_full_beds(0) => "No full-size bed"
    :too_few_full_beds(places) => "Full-size beds for only {places}"
    :must_share => "Would have to share a bed"
    :too_young_for_top_bunk => "Too young for a top bunk"
    :too_young_for_next_door => "Needs an adult in each room"
    :no_way => "No way to give everyone a bed"
  }
}

// The parties that come to stay, and whether each one fits.
import ./ages { Age, Need, band_for, has_need }
import ./arrangement { Arrangement, Guest, Room, Stay }
import ./beds { beds_for, places_suiting }
import ./inn { Inn, Offer }
import ./search { arrange }

pub const max_adults = 12
pub const max_children = 8

pub table Sharing | label: Str {
  anyone          | "Anyone may share"
  adults          | "Only adults share"
  nobody          | "Nobody shares"
}

pub data Party { adults: Size, children: List<Age> = [], sharing: Sharing = :anyone }

pub data Sample { key name: Text, party: Party }

// These go from the smallest party to the largest.
pub const samples: List<Sample> = [
  sample("A couple", 2),
  sample("Two friends", 2, sharing: :nobody),
  sample("Parent and toddler", 1, children: [3]),
  sample("New parents", 2, children: [0]),
  sample("Family of three", 2, children: [7]),
  sample("Three friends", 3, sharing: :nobody),
  sample("Baby and toddler", 2, children: [4, 1]),
  sample("Family of four", 2, children: [9, 5]),
  sample("Family with teens", 2, children: [16, 14], sharing: :adults),
  sample("Two couples", 4),
  sample("Family of five", 2, children: [12, 8, 3]),
  sample("Three generations", 4, children: [10, 6]),
]

fn sample(name: Str, adults: Size, children: [Age] = [], sharing: Sharing = :anyone) -> Sample {
  Sample { name, party: Party { adults, children, sharing } }
}

// Why a party doesn't fit. Each count is of what the rooms have, and not of what the party needs.
pub type Reason =
  | no_band(age: Int)
  | too_few_beds(places: Int)
  | too_few_with_rollaways(places: Int)
  | too_few_cribs(cribs: Int)
  | too_few_rollaways(owned: Int)
  | too_old_for_rollaway(oldest: Age)
  | crib_or_rollaway
  | over_limit(limit: Int)
  | over_advertised(guests: Int)
  | too_few_full_beds(places: Int)
  | must_share
  | too_young_for_top_bunk
  | too_young_for_next_door
  | no_way

// One of these is given only if the party would have an arrangement without that rule.
pub fn Reason.is_rollaway_rule(self) -> Bool {
  self is :too_few_rollaways(_) | :too_old_for_rollaway(_) | :crib_or_rollaway
}

pub type Verdict = fits(Arrangement) | refused(Reason)

// Whether a guest is treated as the house's rules say for their age. A child has the need of the
// one band that they're in, and needs an adult just if they're too young to sleep next door.
pub spec fn is_true_to(guest: Guest, house: Inn) -> Bool {
  age = guest.age else return true
  has_need(house.bands, age, guest.need) and guest.needs_adult == (age < house.next_door_age)
}

pub spec fn keeps_age_rules(found: Arrangement, house: Inn) -> Bool {
  every guest in found.guests { is_true_to(guest, house) }
}

pub spec fn has_one_band(house: Inn, age: Int) -> Bool {
  house.bands.count(band => band.from <= age <= band.to) == 1
}

// Whether these guests are this party, adults first, with its ages and its wishes.
pub spec fn Party.is_made_of(self, guests: [Guest], house: Inn) -> Bool {
  guests.size == @adults + @children.size and every i, guest in guests {
    is_true_to(guest, house)
      and if i < @adults {
        guest.age is none and guest.sleeps_alone == (@sharing == :nobody)
      } else {
        guest.age == @children[i - @adults] and guest.sleeps_alone == (@sharing != :anyone)
      }
  }
}

// Whether an arrangement gives this party all that a booking needs. Those in cribs are extra to the
// offer's size.
pub spec fn Party.is_booked_by(self, found: Arrangement, house: Inn, offer: Offer) -> Bool {
  found.stay == offer.stay
    and @is_made_of(found.guests, house)
    and found.guests.count(guest => guest.need != :crib) <= offer.most_in_beds
}

// Whether the party has such an arrangement, whether or not the search finds it.
pub spec fn Party.could_book(self, house: Inn, offer: Offer) -> Bool {
  any found: Arrangement { @is_booked_by(found, house, offer) }
}

// Returns none if the age bands don't say what a child of this age needs.
pub fn child_guest(house: Inn, age: Age, sleeps_alone: Bool = false) -> Guest? {
  claim (result is not none) == has_one_band(house, age)
  claim if result is some(child) {
    child.age == age and child.sleeps_alone == sleeps_alone and is_true_to(child, house)
  }

  band = try band_for(house.bands, age)
  Guest { age, need: band.need, sleeps_alone, needs_adult: age < house.next_door_age }
}

// This leaves out a child whose age isn't in exactly one band.
pub fn Party.guests(self, house: Inn) -> List<Guest> {
  claim if (every age in @children { has_one_band(house, age) }) { @is_made_of(result, house) }

  List.filled(@adults, Guest { sleeps_alone: @sharing == :nobody })
    + @children.filter_map(age => child_guest(house, age, sleeps_alone: @sharing != :anyone))
}

pub fn Party.try_in(self, house: Inn, stay: Stay) -> Verdict {
  // Nobody is left out to make a party fit.
  claim if result is :fits(found) {
    found.stay == stay and found.guests.size == @adults + @children.size
  }

  claim if result is :fits(found) { @is_made_of(found.guests, house) }

  // A party whose ages all have a band is refused only if the search finds nothing.
  claim every guests: List<Guest> {
    if @is_made_of(guests, house) { (result is :fits(_)) == (arrange(stay, guests) is not none) }
  }

  if @children.first_where(age => child_guest(house, age) is none) is some(age) {
    return :refused(:no_band(age))
  }

  guests = @guests(house)
  :fits(arrange(stay, guests) else return :refused(obstacle(stay, guests)))
}

// An innkeeper may advertise fewer than her beds take, and the listing then offers no more.
pub fn Party.book(self, house: Inn, offer: Offer) -> Verdict {
  claim if result is :fits(found) { @is_booked_by(found, house, offer) }

  // The offer's size is the only further reason to refuse a party.
  claim match @try_in(house, offer.stay) {
    :fits(found) if not @is_booked_by(found, house, offer) =>
      result == :refused(:over_advertised(offer.most_in_beds))
    verdict => result == verdict
  }

  verdict = @try_in(house, offer.stay)
  if verdict is :fits(found)
      and found.guests.count(guest => guest.need != :crib) > offer.most_in_beds {
    return :refused(:over_advertised(offer.most_in_beds))
  }

  verdict
}

// What a plain count shows that there's too little of. It counts each rollaway that there's space
// for, but for those that are `ruled_out`.
//
// `groups.adds_up` and `search.has_places` count places too, but only to skip a search. This count
// words a refusal, so it takes the stay as a whole, in the order that reasons are given. It leaves
// out who is too young for a top bunk and the advertised size, which have reasons of their own.
pub fn shortage(stay: Stay, needs: [Need], ruled_out: Int = 0) -> Reason? {
  furniture = stay.rooms.flat_map(room => room.beds)
  babies = needs.count(need => need == :crib)
  cribs = min(places_suiting(furniture, :crib), stay.cribs)
  limit = stay.limit()
  places = beds_for(furniture) - ruled_out
  full_beds = places_suiting(furniture, :full_bed) - ruled_out

  if needs.size - babies > places { return :too_few_beds(places) }
  if babies > cribs { return :too_few_cribs(cribs) }
  if needs.size > limit { return :over_limit(limit) }
  if needs.count(need => need == :full_bed) > full_beds { return :too_few_full_beds(full_beds) }

  none
}

// If there are enough beds, this finds the rule that's in the way by trying without each in turn.
fn obstacle(stay: Stay, guests: [Guest]) -> Reason {
  for (eased, rule) in without_each_rule(stay) {
    if arrange(eased, guests) is not none { return rule }
  }

  space = stay.rooms.sum(room => room.rollaways())
  takers = guests.count(guest => guest.need != :crib and stay.lends_to(guest.age))
  usable = min(min(space, stay.rollaways), takers)
  match shortage(stay, guests.map(guest => guest.need), ruled_out: space - usable) {
    some(:too_few_beds(places)) if usable > 0 => return :too_few_with_rollaways(places)
    some(reason) => return reason
    none => {}
  }

  sharing = guests.map(guest => Guest { ..guest, sleeps_alone: false })
  climbing = guests.map(guest => Guest { ..guest, need: without_bunk_rule(guest.need) })
  unwatched = guests.map(guest => Guest { ..guest, needs_adult: false })

  if arrange(stay, sharing) is not none { return :must_share }
  if arrange(stay, climbing) is not none { return :too_young_for_top_bunk }
  if arrange(stay, unwatched) is not none { return :too_young_for_next_door }
  :no_way
}

// The stay without each one of its rules for rollaways, and the reason that blames that rule.
pub fn without_each_rule(stay: Stay) -> List<(Stay, Reason)> {
  var found = List<(Stay, Reason)>()
  space = stay.rooms.sum(room => room.rollaways())
  if stay.rollaway_age is some(oldest) {
    found.push((Stay { ..stay, rollaway_age: none }, :too_old_for_rollaway(oldest)))
  }

  if stay.rollaways < space {
    found.push((Stay { ..stay, rollaways: space }, :too_few_rollaways(stay.rollaways)))
  }

  if stay.rooms.any(room => room.crib_or_rollaway) {
    rooms = stay.rooms.map(room => Room { ..room, crib_or_rollaway: false })
    found.push((Stay { ..stay, rooms }, :crib_or_rollaway))
  }

  found
}

fn without_bunk_rule(need: Need) -> Need {
  if need == :low_bed { :any_bed } else { need }
}

// As much of a party as fits. `placed` is none if not even one adult does.
pub data Attempt { placed: Arrangement?, left_out: Party }

// Lets the party in one at a time, adults first, to show how near it comes to fitting.
pub fn Party.attempt(self, house: Inn, stay: Stay) -> Attempt {
  claim if result.placed is some(found) { found.stay == stay and keeps_age_rules(found, house) }

  // Everyone is either drawn or named as left out.
  claim (result.placed?.guests.size else 0) + result.left_out.adults + result.left_out.children.size
    == @adults + @children.size

  var inside = Party { adults: 0, sharing: @sharing }, left_out = Party { adults: 0 }
  var placed: Arrangement? = none
  arrivals = List.filled(@adults, Party { adults: 1 })
    + @children.map(age => Party { adults: 0, children: [age] })
  for at, arrival in arrivals {
    invariant (placed?.guests.size else 0) == inside.adults + inside.children.size
    invariant inside.adults + inside.children.size + left_out.adults + left_out.children.size == at

    larger = inside.joined_by(arrival)
    if larger.adults > 0 and larger.try_in(house, stay) is :fits(found) {
      (inside, placed) = (larger, found)
    } else {
      left_out = left_out.joined_by(arrival)
    }
  }

  Attempt { placed, left_out }
}

fn Party.joined_by(take self, others: Party) -> Party {
  Party { ..self, adults: @adults + others.adults, children: @children + others.children }
}

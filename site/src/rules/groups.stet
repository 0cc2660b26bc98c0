// The groups in a promised party, such as "two toddlers", and whether an offer takes them at any of
// the ages that those words could mean.
import ./ages { Age, Need, adult_age, ages_needing, band_for, has_need }
import ./arrangement { Arrangement, Guest, Room, Stay, guests_in }
import ./beds { beds_for, can_stand_in, places_suiting }
import ./inn { Inn, Offer, max_guests }
import ./party { Party, Reason, has_one_band, is_true_to, shortage, without_each_rule }
import ./search { rollaways_suffice }

part proofs/choices
part proofs/counts
part proofs/parties

// `anyone` is a person in a bed, as in "sleeps 2", who may be an adult or a child.
pub type Kind = anyone | adult | teen | child | toddler | baby

pub data Group { kind: Kind, count: Size }

table may_be(kind: Kind, age: Age, need: Need) -> Bool {
  :baby    | 0..=1   | _     => true
  :toddler | 1..=3   | _     => true
  :teen    | 13..=17 | _     => true
  :child   | _       | :crib => false
  :child   | _       | _     => true
  _        | _       | _     => false
}

pub fn size(groups: [Group]) -> Int { groups.sum(group => group.count) }

pub fn count(groups: [Group], kind: Kind) -> Int {
  claim result == number_of(groups, kind)

  size(groups.filter(group => group.kind == kind))
}

spec fn number_of(groups: [Group], kind: Kind) -> Int {
  groups.sum(group => if group.kind == kind { Int(group.count) } else { 0 })
}

// Whether a child of this age could be called this. It gives the ages itself, so that it doesn't
// share a slip in `may_be`.
spec fn is_age_of(kind: Kind, age: Age, house: Inn) -> Bool {
  has_one_band(house, age) and match kind {
    :baby => age <= 1
    :toddler => 1 <= age <= 3
    :teen => age >= 13
    :child => house.bands.any(band => band.from <= age <= band.to and band.need != :crib)
    :adult | :anyone => false
  }
}

spec fn are_ages_of(kinds: [Kind], years: [Age], house: Inn) -> Bool {
  years.size == kinds.size and every i, age in years { is_age_of(kinds[i], age, house) }
}

// What each child in the groups is called, if `children` of them are just children.
spec fn kinds_of(groups: [Group], children: Int) -> [Kind] {
  several(:child, children)
    + several(:teen, number_of(groups, :teen))
    + several(:toddler, number_of(groups, :toddler))
    + several(:baby, number_of(groups, :baby))
}

spec fn several(kind: Kind, count: Int) -> [Kind] {
  claim result.size == max(count, 0) and every item in result { item == kind }

  range_list(0, count).map(_ => kind)
}

// Whether the groups could mean this party, whose children are in the order of `kinds_of`. Of those
// who may be anyone, the ones who aren't adults are children.
pub spec fn could_mean(groups: [Group], party: Party, house: Inn) -> Bool {
  (adults, anyone) = (number_of(groups, :adult), number_of(groups, :anyone))
  party.sharing == :anyone
    and (if adults + anyone == 0 {
      party.adults <= 1
    } else {
      max(adults, 1) <= party.adults <= adults + anyone
    })
    and are_ages_of(kinds_of(groups, plain_children(groups, party.adults)), party.children, house)
}

// How many are just children, if the party has this many adults.
spec fn plain_children(groups: [Group], adults: Int) -> Int {
  number_of(groups, :child)
    + max(number_of(groups, :adult) + number_of(groups, :anyone) - adults, 0)
}

// Whether there's an arrangement for any of the parties that the groups could mean.
pub spec fn is_honest(groups: [Group], house: Inn, offer: Offer) -> Bool {
  any party: Party {
    could_mean(groups, party, house) and party.could_book(house, offer)
  }
}

// Whether each party that has an arrangement is found to. That's only tested. The search begins by
// counting rollaways, so a party that failed that count would be one that it misses.
spec fn search_misses_nothing(house: Inn, offer: Offer) -> Bool {
  every party: Party {
    if party.could_book(house, offer) {
      (if rollaways_suffice(offer.stay, party.guests(house)) returns is_enough { is_enough })
        and if party.book(house, offer) returns verdict { verdict is :fits(_) }
    }
  }
}

pub fn fit(groups: [Group], house: Inn, offer: Offer) -> Bool {
  // A promise is kept only by a party that it could mean, and that can book.
  claim if result {
    any party: Party {
      could_mean(groups, party, house) and party.book(house, offer) is :fits(_)
    }
  }

  claim if result { is_honest(groups, house, offer) }

  // No shortcut here challenges an honest promise. That takes a search that misses an arrangement.
  claim if is_honest(groups, house, offer) and search_misses_nothing(house, offer) { result }

  if size(groups) > offer.stay.limit() {
    proof a_crowd_is_not_honest(groups, house, offer)
    return false
  }

  tried = parties(groups, house, offer)
  for at, party in tried {
    invariant if search_misses_nothing(house, offer) {
      every earlier in tried[..at] { not earlier.could_book(house, offer) }
    }

    proof might_fit_keeps_every_party(party, house, offer)
    if might_fit(party, house, offer)
        and rollaways_suffice(offer.stay, party.guests(house))
        and party.book(house, offer) is :fits(_) {
      return true
    }
  }

  false
}

// Most choices of ages fail a plain count, which is far quicker than a search of two rooms.
fn might_fit(party: Party, house: Inn, offer: Offer) -> Bool {
  if not adds_up(needs_of(party, house), offer, offer.stay.rooms) { return false }

  // A lone adult has all the young children in one room.
  together = Party { ..party, children: party.children.filter(age => age < house.next_door_age) }
  party.adults > 1
    or offer.stay.rooms.any(room => adds_up(needs_of(together, house), offer, [room]))
}

// The shortcut turns away no party for which there's an arrangement.
pub proof fn might_fit_keeps_every_party(party: Party, house: Inn, offer: Offer) {
  claim if party.could_book(house, offer) { might_fit(party, house, offer) }

  prove every found: Arrangement {
    if party.is_booked_by(found, house, offer) { might_fit(party, house, offer) }
  } by {
    whole_stay_adds_up(party, house, offer, found)
    if party.adults <= 1 { lone_adult_adds_up(party, house, offer, found) }
  }
}

fn needs_of(party: Party, house: Inn) -> List<Need> {
  List.filled(party.adults, Need.full_bed)
    + party.children.filter_map(age => band_for(house.bands, age)?.need)
}

// Whether plain counts leave any hope of booking these `rooms`, which may be just one of a pair.
// Unlike `party.shortage`, this gives no reason, and so can count more: the offer's size, each
// room's own limit and the beds that aren't top bunks. Unlike `search.has_places`, it takes a
// rollaway for an ordinary bed, and it's proved to turn away no party that could book.
fn adds_up(needs: [Need], offer: Offer, rooms: [Room]) -> Bool {
  furniture = rooms.flat_map(room => room.beds)
  babies = needs.count(need => need == :crib)
  places = rooms.sum(room => min(beds_for(room.beds), room.limit))
  needs.size <= rooms.sum(room => room.limit)
    and babies <= min(places_suiting(furniture, :crib), offer.stay.cribs)
    and needs.size - babies <= min(places, offer.most_in_beds)
    and needs.count(need => need == :full_bed) <= places_suiting(furniture, :full_bed)
    and needs.count(need => need is :full_bed | :low_bed) <= places_suiting(furniture, :low_bed)
}

// Why groups that don't fit are refused, at the ages that bring them nearest to fitting. It's none
// if the age bands leave one of the groups with no age at all.
pub fn refusal(groups: [Group], house: Inn, offer: Offer) -> Reason? {
  // No stay takes such a crowd, and there are too many ways to choose its ages.
  if size(groups) > 2 * max_guests { return :over_limit(offer.stay.limit()) }

  // Searching two rooms at every choice of ages would take seconds, so the counts come first.
  var shortages = List<Reason>(), found: Reason? = none
  unlimited = Offer { ..offer, most_in_beds: 2 * max_guests }
  for party in parties(groups, house, offer) {
    if shortage(offer.stay, needs_of(party, house)) is some(reason) {
      shortages.push(reason)
    } else if (found is none
          or might_fit(party, house, unlimited) and is_near(party, house, offer.stay))
        and party.book(house, offer) is :refused(reason) {
      // Each of these is all that's in the way, so no other ages come nearer.
      if reason is :over_advertised(_) or reason.is_rollaway_rule() { return reason }

      found = found else reason
    }
  }

  found else shortages.max_by(nearness)
}

// Whether counts show enough rollaways for the party, if need be without one of the rules for them.
fn is_near(party: Party, house: Inn, stay: Stay) -> Bool {
  guests = party.guests(house)
  rollaways_suffice(stay, guests)
    or without_each_rule(stay).any(it => rollaways_suffice(it.0, guests))
}

// Cribs are only to blame for those who can't have a bed instead.
table nearness(shortfall: Reason) -> Int {
  :too_few_cribs(_) => 0
  :too_few_beds(_)  => 1
  :over_limit(_)    => 2
  else              => 3
}

// Enough of the parties that the groups could be that, if any fits, one of these does.
fn parties(groups: [Group], house: Inn, offer: Offer) -> List<Party> {
  claim every party in result { could_mean(groups, party, house) }
  claim if is_honest(groups, house, offer) {
    any party in result { party.could_book(house, offer) }
  }

  var found = List<Party>()
  numbers = unnamed_adults(groups, offer)
  for unnamed in numbers {
    invariant every party in found { could_mean(groups, party, house) }
    invariant every done in numbers {
      _rest.has(done)
        or has_every_party(found, groups, number_of(groups, :adult) + done, house, offer.stay)
    }

    found += parties_with(unnamed, groups, house, offer.stay)
  }

  proof nothing_is_left_out(found, groups, house, offer)
  found
}

fn parties_with(unnamed: Int, groups: [Group], house: Inn, stay: Stay) -> List<Party> {
  require unnamed >= 0
  spec adults = number_of(groups, :adult) + unnamed
  claim every party in result {
    party.adults == adults
      and party.sharing == :anyone
      and are_ages_of(kinds_of(groups, plain_children(groups, adults)), party.children, house)
  }

  claim has_every_party(result, groups, adults, house, stay)

  children = count(groups, :child) + max(count(groups, :anyone) - unnamed, 0)
  young = [
    Group { kind: :child, count: children },
    Group { kind: :teen, count: count(groups, :teen) },
    Group { kind: :toddler, count: count(groups, :toddler) },
    Group { kind: :baby, count: count(groups, :baby) },
  ]

  prove each_kind(young) == kinds_of(groups, children)
  ways_to_age(young, house, stay)
    .map(way => Party { adults: count(groups, :adult) + unnamed, children: way })
}

// Each way to give the easiest ages to these groups of children, in their order.
fn ways_to_age(children: [Group], house: Inn, stay: Stay) -> List<List<Age>> {
  claim every way in result { are_ages_of(each_kind(children), way, house) }
  claim has_every_way(result, each_kind(children), house, stay)

  last = children.last() else return [[]]
  starts = ways_to_age(children[..children.size - 1], house, stay)
  ends = choices(easiest_ages(house, stay, last.kind), last.count)
  ways = joined(starts, ends)
  proof last_group_is_added(ways, starts, ends, children, house, stay)
  ways
}

fn joined(starts: [List<Age>], ends: [List<Age>]) -> List<List<Age>> {
  claim every way in result {
    any start in starts {
      any end in ends { way == start + end }
    }
  }

  claim every start in starts {
    every end in ends { result.has(start + end) }
  }

  starts.flat_map(start => ends.map(end => start + end))
}

// How many adults there may be besides those who are named. "Sleeps 4" needs one, may need one in
// each room, and needs four if no child gets a bed. Children who are named alone may bring one.
fn unnamed_adults(groups: [Group], offer: Offer) -> Set<Int> {
  claim every adults: Size {
    if is_tried(adults, groups, offer) { result.has(adults - number_of(groups, :adult)) }
  }

  (adults, anyone) = (count(groups, :adult), count(groups, :anyone))
  if adults + anyone == 0 { return Set.of([0, 1]) }
  Set.of(
    [1, offer.stay.rooms.size, adults + anyone].map(wanted => (wanted - adults).clamp(0, anyone))
  )
}

// A child is easiest to place in a crib, or at the age that's easiest in a bed, or at the one that
// is among those that may have a rollaway.
fn easiest_ages(house: Inn, stay: Stay, kind: Kind) -> List<Age> {
  claim every age in result { is_age_of(kind, age, house) }
  claim every age: Age {
    if is_age_of(kind, age, house) {
      any easy in result { can_replace(easy, age, house, stay) }
    }
  }

  var found = easiest_in_beds(house, kind, adult_age - 1)
  if stay.rollaway_age is some(most) {
    found += easiest_in_beds(house, kind, most).filter(age => not found.has(age))
  }

  if oldest(house, kind, :crib, adult_age - 1) is some(age) { found.push(age) }
  found
}

// Of the ages up to `most`, the one that suits the most beds, and the one that does among those
// that may sleep next door.
fn easiest_in_beds(house: Inn, kind: Kind, most: Age) -> List<Age> {
  claim every age in result { is_age_of(kind, age, house) and age <= most }
  claim every age: Age {
    if is_age_of(kind, age, house) and age <= most and need_at(age, house) != :crib {
      any easy in result { is_as_easy(easy, age, house) }
    }
  }

  in_beds = [Need.any_bed, :low_bed, :full_bed].filter_map(need => oldest(house, kind, need, most))
  next_door = in_beds.first_where(age => age >= house.next_door_age)
  in_beds.filter(age => age == in_beds[0] or age == next_door)
}

// Whether a child of this age could have any place in the stay that one of the `other` could.
spec fn can_replace(age: Age, other: Age, house: Inn, stay: Stay) -> Bool {
  is_as_easy(age, other, house)
    and (stay.lends_to(age) or not stay.lends_to(other) or need_at(other, house) == :crib)
}

// Whether a child of this age could have any place that suits one of the `other`, rollaways apart.
spec fn is_as_easy(age: Age, other: Age, house: Inn) -> Bool {
  can_stand_in(need_at(age, house), need_at(other, house))
    and (age >= house.next_door_age or other < house.next_door_age)
}

spec fn need_at(age: Age, house: Inn) -> Need {
  claim every need: Need {
    has_need(house.bands, age, need) == (has_one_band(house, age) and result == need)
  }

  house.bands.first_where(band => band.from <= age <= band.to)?.need else :full_bed
}

fn oldest(house: Inn, kind: Kind, need: Need, most: Age) -> Age? {
  claim if result is some(age) {
    is_age_of(kind, age, house) and has_need(house.bands, age, need) and age <= most
  }

  claim every age: Age {
    if is_age_of(kind, age, house) and has_need(house.bands, age, need) and age <= most {
      result is some(found) and age <= found
    }
  }

  ages_needing(house.bands, need).last_where(age => age <= most and may_be(kind, age, need))
}

// Each way to give these ages to this many children, who are alike.
fn choices(years: [Age], children: Size) -> List<List<Age>> {
  claim every way in result {
    way.size == children and every age in way { years.has(age) }
  }

  claim has_every_choice(result, years, children)

  if children == 0 { return [[]] }
  age = years.first() else return []
  (fewer, others) = (choices(years, children - 1), choices(years[1..], children))
  proof both_halves_have_every_choice(years, children, fewer, others)
  fewer.map(rest => rest + [age]) + others
}

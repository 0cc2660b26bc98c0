// Challenges a description or a name that promises more than its room has.
import ./phrases { Allowance, Subject }
import ./promises { Promise }
import ./twins
import ../ages { ages_needing }
import ../arrangement { Stay }
import ../beds { Bed }
import ../capacity
import ../challenges { Challenge, Fix }
import ../groups { Group }
import ../inn { Inn, Offer, RoomType }
import ../rollaways
import ../words

// Words of a description that the room doesn't keep alone, and the pairs that do keep them, in the
// listing's order.
pub data Caveat { quote: Text, pairs: List<Offer> }

pub fn challenge(house: Inn, room: RoomType) -> List<Challenge> {
  // A description passes only if the room has a place for all the people that it's read to promise,
  // or a pair that it's in does, where the sentence offers that.
  claim if result.is_empty() {
    every promise in promises_of(house, room) { is_backed(promise, house, room) }
  }

  // And there's then a pair to name for whatever the room doesn't keep alone.
  claim if result.is_empty() { has_pairs_to_name(house, room, promises_of(house, room)) }

  alone = house.room_offer(room)
  pairs = pairs_of(house, room)
  made = promises_of(house, room)

  var found = List<Challenge>()
  for at, promise in made {
    invariant if found.is_empty() {
      every done in made[..at] {
        is_backed(done, house, room) and has_keeper(done, house, room, made)
      }
    }

    if keeps(house, alone, promise.subject) { continue }
    if promise.for_pair and pairs.any(pair => keeps_quote(house, room, pair, promise.quote, made)) {
      continue
    }

    detail = if promise.for_pair and not pairs.is_empty() {
      pairs.map(pair => "{pair.name}: {the_truth(house, pair, promise.subject)}").join(" ")
    } else {
      the_truth(house, alone, promise.subject) + rollaway_hint(house, alone, promise.subject)
    }

    cut = Fix { label: "Cut that sentence", change: :room(room.id, :cut(promise.sentence)) }
    broken = Challenge {
      topic: :room(room.id),
      title: "The description of {room.title()} promises “{promise.quote}”",
      detail,
      fixes: advertise_more(house, room, promise) + [cut],
    }

    if not found.has(broken) { found.push(broken) }
  }

  if twins.supply(alone, room.description, made.filter(it => not it.for_pair)) == :counted_twice
      or twins_caveat(house, room, made) is some(caveat) and caveat.pairs.is_empty() {
    found.push(Challenge {
      topic: :room(room.id),
      title: "The description of {room.title()} counts its twins twice",
      detail: "Joinable twins are a king or two singles, and never both at once. Say “or”.",
    })
  }

  found
}

pub fn challenge_name(house: Inn, room: RoomType) -> List<Challenge> {
  // A name passes only if the room alone has a place for all the people that it's read to promise.
  claim if result.is_empty() {
    every promise in promises.read_name(room.name) {
      has_place_for(promise.subject, house, house.room_offer(room))
    }
  }

  alone = house.room_offer(room)
  promises.read_name(room.name).filter(it => not keeps(house, alone, it.subject)).map(promise => {
    Challenge {
      topic: :room(room.id),
      title: "The name of {room.title()} promises “{promise.quote}”",
      detail: the_truth(house, alone, promise.subject),
      fixes: advertise_more(house, room, promise),
    }
  })
}

// What the listing has to add to a description.
pub fn caveats(house: Inn, room: RoomType) -> List<Caveat> {
  // Each promise but that of the door is kept by the room alone, or is quoted with pairs that keep
  // it.
  claim every promise in promises_of(house, room) {
    promise.subject == :connecting_door
      or keeps(house, house.room_offer(room), promise.subject)
      or any caveat in result {
        caveat.quote == promise.quote
          and every pair in caveat.pairs { keeps(house, pair, promise.subject) }
      }
  }

  // Those are pairs that the room is in, and there's at least one if the description passes.
  claim every caveat in result {
    every pair in caveat.pairs { pairs_of(house, room).has(pair) }
  }

  claim if has_pairs_to_name(house, room, promises_of(house, room)) {
    every caveat in result { not caveat.pairs.is_empty() }
  }

  alone = house.room_offer(room)
  made = promises_of(house, room)

  var found = List<Caveat>()
  for at, promise in made {
    invariant every done in made[..at] {
      done.subject == :connecting_door
        or keeps(house, alone, done.subject)
        or found.any(it => it.quote == done.quote)
    }

    invariant every caveat in found {
      caveat == caveat_for(house, room, caveat.quote, made) and any done in made {
        done.quote == caveat.quote and not keeps(house, alone, done.subject)
      }
    }

    if promise.subject == :connecting_door or found.any(it => it.quote == promise.quote) {
      continue
    }

    if not keeps(house, alone, promise.subject) {
      found.push(caveat_for(house, room, promise.quote, made))
    }
  }

  prove every caveat in found {
    every pair in caveat.pairs { keeps_quote(house, room, pair, caveat.quote, made) }
  }

  prove every caveat in found {
    every pair in caveat.pairs {
      every promise in made {
        promise.quote != caveat.quote or keeps(house, pair, promise.subject)
      }
    }
  }

  if twins_caveat(house, room, made) is some(caveat) and not found.has(caveat) {
    found.push(caveat)
  }

  found
}

fn caveat_for(house: Inn, room: RoomType, quote: Str, made: [Promise]) -> Caveat {
  // It names every pair of the room's that keeps the words, and no other.
  claim result.quote == quote
  claim every pair: Offer {
    result.pairs.has(pair)
      == (pairs_of(house, room).has(pair) and keeps_quote(house, room, pair, quote, made))
  }

  pairs = pairs_of(house, room).filter(pair => keeps_quote(house, room, pair, quote, made))
  Caveat { quote, pairs }
}

// A room or a pair may have a king, and have two singles, and yet not have both. Then the words
// from the first of those beds to the last are judged as one.
fn twins_caveat(house: Inn, room: RoomType, made: [Promise]) -> Caveat? {
  claim if result is some(caveat) {
    every pair in caveat.pairs { pairs_of(house, room).has(pair) }
  }

  if not made.any(promise => promise.for_pair and promise.subject is :furniture(_, _)) {
    return none
  }

  text = room.description
  offers = [house.room_offer(room)] + pairs_of(house, room)
  uses = offers.map(offer => twins.supply(offer, text, made))
  if uses[0] == :enough or not uses.has(:counted_twice) { return none }

  var from = text.size, to = 0
  for promise in made {
    if promise.subject is not :furniture(:king | :double | :single, _) { continue }
    at = text.bytes.find_bytes(promise.quote) else panic("a quote is part of its description")
    (from, to) = (min(from, at), max(to, at + promise.quote.size))
  }

  caveat_for(house, room, text[from..to], made)
}

// Whether a pair keeps all the promises in these words at once. "A king and a double" has three:
// one for each bed, and one for the two together.
fn keeps_quote(house: Inn, room: RoomType, pair: Offer, quote: Str, made: [Promise]) -> Bool {
  claim if result {
    every promise in made {
      promise.quote != quote or keeps(house, pair, promise.subject)
    }
  }

  quoted = made.filter(promise => promise.quote == quote or quote.contains(promise.quote))
  Set.of(quoted.map(promise => promise.subject)).all(subject => keeps(house, pair, subject))
    and twins.supply(pair, room.description, quoted) != :counted_twice
}

spec fn has_pairs_to_name(house: Inn, room: RoomType, made: [Promise]) -> Bool {
  (every promise in made { has_keeper(promise, house, room, made) })
    and if twins_caveat(house, room, made) is some(caveat) { not caveat.pairs.is_empty() }
}

spec fn has_keeper(promise: Promise, house: Inn, room: RoomType, made: [Promise]) -> Bool {
  keeps(house, house.room_offer(room), promise.subject)
    or any pair in pairs_of(house, room) { keeps_quote(house, room, pair, promise.quote, made) }
}

spec fn is_backed(promise: Promise, house: Inn, room: RoomType) -> Bool {
  has_place_for(promise.subject, house, house.room_offer(room))
    or promise.for_pair
      and any pair in pairs_of(house, room) { has_place_for(promise.subject, house, pair) }
}

spec fn has_place_for(subject: Subject, house: Inn, offer: Offer) -> Bool {
  match subject {
    :guests(count) => count <= offer.advertised
    :party(members) => groups.is_honest(members, house, offer)
    :with_rollaways(members, :all) =>
      groups.is_honest(members, house, rollaways.extend(house, offer))
    :with_rollaways(members, :up_to(most)) =>
      groups.is_honest(members, house, rollaways.at_most(rollaways.extend(house, offer), most))
    else => true
  }
}

fn pairs_of(house: Inn, room: RoomType) -> List<Offer> {
  claim every pair in result {
    any door in house.doors {
      (door.first == room.id or door.second == room.id) and pair.is_for_door(door, house)
    }
  }

  house.doors.filter(door => door.opens_on(room.id)).filter_map(door => house.door_offer(door))
}

fn promises_of(house: Inn, room: RoomType) -> List<Promise> {
  neighbors = pairs_of(house, room).flat_map(pair => pair.rooms).filter(it => it.id != room.id)
  promises.read(room.description, neighbors.map(it => it.title()))
}

fn keeps(house: Inn, offer: Offer, subject: Subject) -> Bool {
  claim if result { has_place_for(subject, house, offer) }

  match subject {
    :guests(count) => count <= offer.advertised and count <= capacity.really_sleeps(house, offer)
    :party(members) => groups.fit(members, house, offer)
    :with_rollaways(members, :all) => groups.fit(members, house, rollaways.extend(house, offer))
    :with_rollaways(members, :up_to(most)) =>
      groups.fit(members, house, rollaways.at_most(rollaways.extend(house, offer), most))
    :furniture(:crib, count) => count <= capacity.usable_cribs(house, stocked(offer))
    :furniture(:rollaway, count) => count <= rollaways.usable(house, rollaways.extend(house, offer))
    :furniture(bed, count) => count <= offer.rooms.sum(room => supply(room, bed))
    :guaranteed_cribs(count) =>
      offer.guarantees_cribs() and keeps(house, offer, :furniture(:crib, count))
    :guaranteed_rollaways => false
    :cribs_and_rollaways(cribs, count) =>
      rollaways.can_fill(house, rollaways.extend(house, stocked(offer)), count, cribs: cribs)
    :connecting_door => offer.rooms.size > 1
  }
}

// Another challenge holds one room's cribs to the stock, so this takes them as given. Two rooms may
// be offering the same crib, and so are left as they are.
fn stocked(offer: Offer) -> Offer {
  [room] = offer.rooms else return offer
  Offer { ..offer, stay: Stay { ..offer.stay, cribs: room.cribs() } }
}

fn supply(room: RoomType, promised: Bed) -> Int { room.beds.sum(bed => passes_for(bed, promised)) }

// How many of the promised kind a real bed may fairly be called.
internal fn passes_for(real: Bed, promised: Bed) -> Int {
  match (real, promised) {
    (:zip_twins, :single) | (:bunk, :bunk) => 2
    (:zip_twins, :king) | (:king | :queen | :zip_twins, :double) => 1
    else => if real == promised { 1 } else { 0 }
  }
}

fn the_truth(house: Inn, offer: Offer, subject: Subject) -> Text {
  match subject {
    :guests(count) => about_size(house, offer, count)
    :party(members) => about_party(house, offer, members)
    :with_rollaways(members, allowance) => about_borrowers(house, offer, members, allowance)
    :guaranteed_cribs(count) if keeps(house, offer, :furniture(:crib, count)) =>
      "Its cribs are set to On request, in the Children step."
    :furniture(:crib, count) | :guaranteed_cribs(count) if count <= offer.cribs() =>
      about_cribs(house, offer, count)
    :furniture(:rollaway, count) => about_rollaways(house, offer, count)
    :guaranteed_rollaways => "Rollaways are always on request."
    :cribs_and_rollaways(cribs, count) => about_both(house, offer, cribs, count)
    :furniture(_, _) | :guaranteed_cribs(_) =>
      "The {noun(offer)} has {words.furniture(offer.rooms.flat_map(room => room.beds))}."
    :connecting_door => "No connecting door opens on this room."
  }
}

fn rollaway_hint(house: Inn, offer: Offer, broken: Subject) -> Text {
  if offer.rollaways() == 0 or not keeps(house, offer, broken.counting_on(:all)) { return "" }

  " Rollaways count only if the same sentence promises one."
}

fn noun(offer: Offer) -> Str {
  if offer.rooms.size > 1 { "pair" } else { "room" }
}

fn about_size(house: Inn, offer: Offer, count: Int) -> Text {
  sleeps = capacity.really_sleeps(house, offer)
  if count > sleeps {
    "The {noun(offer)} sleeps {sleeps}."
  } else {
    "You advertise it for only {offer.advertised}."
  }
}

fn about_stock(offer: Offer, cribs: Int) -> Text {
  "You have {cribs.with_noun("crib", "cribs")} to spare for this {noun(offer)}."
}

fn about_cribs(house: Inn, offer: Offer, count: Int) -> Text {
  if count > stocked(offer).stay.cribs { return about_stock(offer, offer.stay.cribs) }
  if ages_needing(house.bands, :crib).is_empty() { return "No age is in a band that needs a crib." }
  usable = capacity.usable_cribs(house, stocked(offer))
  babies = if usable == 0 { "no baby" } else { "only {usable.with_noun("baby", "babies")}" }
  "With an adult, there's a place for {babies}."
}

fn about_rollaways(house: Inn, offer: Offer, count: Int) -> Text {
  space = offer.rollaways()
  if space == 0 { return "The {noun(offer)} has no space for a rollaway." }
  if count > space {
    return "The {noun(offer)} has space for only {words.rollaways(space)}."
  }

  if count > house.rollaways { return "You own {words.rollaways(house.rollaways)}." }
  usable = rollaways.usable(house, rollaways.extend(house, offer))
  "A party that can book it could fill {if usable == 0 { "none" } else { "only {usable}" }}."
}

fn about_both(house: Inn, offer: Offer, cribs: Int, count: Int) -> Text {
  for each_kind in [Subject.furniture(:crib, cribs), :furniture(:rollaway, count)] {
    if not keeps(house, offer, each_kind) { return the_truth(house, offer, each_kind) }
  }

  unmarked = Offer {
    ..offer,
    rooms: offer.rooms.map(room => RoomType { ..room, crib_or_rollaway: false }),
  }

  if keeps(house, unmarked, :cribs_and_rollaways(cribs, count)) {
    "“Crib or rollaway, not both” rules that out. Say “or”."
  } else {
    "No party could fill them all at once."
  }
}

// If more rollaways than were `promised` would let the party in, this gives the fewest that do.
fn about_borrowers(house: Inn, offer: Offer, members: [Group], promised: Allowance) -> Text {
  extended = rollaways.extend(house, offer)
  if promised is :up_to(most) {
    for count in most + 1..=min(offer.rollaways(), house.rollaways) {
      if groups.fit(members, house, rollaways.at_most(copy extended, count)) {
        return "It takes {words.rollaways(count)}, but the sentence promises only {most}."
      }
    }
  }

  about_party(house, extended, members)
}

fn about_party(house: Inn, offer: Offer, members: [Group]) -> Text {
  reason = groups.refusal(members, house, offer)
    else return "Your age bands give some of them nowhere to sleep."

  match reason {
    :too_few_beds(places) if offer.stay.rooms.any(room => room.rollaways() > 0) =>
      "{words.refusal(:too_few_with_rollaways(places))}."
    :too_few_beds(places) => about_size(house, offer, places + 1)
    :over_advertised(most) => "You advertise it for only {most}."
    :over_limit(limit) => "That's {groups.size(members)} people, over the limit of {limit}."
    :too_few_cribs(cribs) if cribs < offer.cribs() => about_stock(offer, cribs)
    :too_few_cribs(0) => "The {noun(offer)} has no crib."
    :too_few_full_beds(places) if groups.count(members, :adult) > places =>
      "Some of the {noun(offer)}'s beds suit only children."
    :too_few_full_beds(places) => "The {noun(offer)} has full-size beds for only {places}, and your age bands rule out a top bunk or a child's bed."
    :too_young_for_next_door if offer.rooms.size == 1 =>
      "They need an adult with them, and there's no place for one."
    else => "{words.refusal(reason)}."
  }
}

// The fix of advertising for more guests, if that's all that the promise needs.
fn advertise_more(house: Inn, room: RoomType, promise: Promise) -> List<Fix> {
  var larger = room
  for guests in room.advertised + 1..=room.limit {
    larger.advertised = guests
    if keeps(house, house.room_offer(larger), promise.subject) {
      return [Fix { label: "Advertise for {guests}", change: :room(room.id, :advertise(guests)) }]
    }
  }

  []
}

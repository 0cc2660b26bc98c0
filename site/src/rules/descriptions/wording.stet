// The words and the fixes of each challenge to a description or a name.
import ./judging { keeps, offer_for }
import ./phrases { Allowance, Subject }
import ./promises { Promise }
import ../ages { ages_needing }
import ../capacity
import ../challenges { Challenge, Fix }
import ../groups { Group }
import ../inn { Inn, Offer, RoomType }
import ../rollaways
import ../words

// `alone` is the room's own offer, and `pairs` are all those that it's in.
internal fn broken_description(
  house: Inn,
  room: RoomType,
  alone: Offer,
  pairs: [Offer],
  promise: Promise,
) -> Challenge {
  detail = if promise.for_pair and not pairs.is_empty() {
    pairs.map(pair => "{pair.name}: {the_truth(house, pair, promise.subject)}").join(" ")
  } else {
    the_truth(house, alone, promise.subject) + rollaway_hint(house, alone, promise.subject)
  }

  cut = Fix { label: "Cut that sentence", change: :room(room.id, :cut(promise.sentence)) }
  Challenge {
    topic: :room(room.id),
    title: "The description of {room.title()} promises “{promise.quote}”",
    detail,
    fixes: advertise_more(house, room, promise) + [cut],
  }
}

internal fn broken_name(house: Inn, room: RoomType, alone: Offer, promise: Promise) -> Challenge {
  Challenge {
    topic: :room(room.id),
    title: "The name of {room.title()} promises “{promise.quote}”",
    detail: the_truth(house, alone, promise.subject),
    fixes: advertise_more(house, room, promise),
  }
}

internal fn twins_counted_twice(room: RoomType) -> Challenge {
  Challenge {
    topic: :room(room.id),
    title: "The description of {room.title()} counts its twins twice",
    detail: "Joinable twins are a king or two singles, and never both at once. Say “or”.",
  }
}

// The fix of advertising for more guests, if that's all that the promise needs.
fn advertise_more(house: Inn, room: RoomType, promise: Promise) -> List<Fix> {
  var larger = room
  for guests in room.advertised + 1..=room.limit {
    larger.advertised = guests
    if keeps(house, house.room_offer(larger), promise.subject) {
      return [Fix { label: "Advertise for {guests}", change: :room(room.id, :advertise(guests)) }]
    }
  }

  []
}

// What the offer has, in place of what was promised.
fn the_truth(house: Inn, offer: Offer, subject: Subject) -> Text {
  match subject {
    :guests(count) => about_size(house, offer, count)
    :party(members) => about_party(house, offer, members)
    :with_rollaways(members, allowance) =>
      about_borrowers(house, offer_for(house, offer, subject), members, allowance)
    :guaranteed_cribs(count) if keeps(house, offer, :furniture(:crib, count)) =>
      "Its cribs are set to On request, in the Children step."
    :furniture(:crib, count) | :guaranteed_cribs(count) if count <= offer.cribs() =>
      about_cribs(house, offer_for(house, offer, subject), count)
    :furniture(:rollaway, count) => lack_of_rollaways(house, offer, count)
      else about_unfilled(house, offer_for(house, offer, subject))
    :guaranteed_rollaways => "Rollaways are always on request."
    :cribs_and_rollaways(cribs, count) => about_both(house, offer, cribs, count)
    :furniture(_, _) | :guaranteed_cribs(_) =>
      "The {noun(offer)} has {words.furniture(offer.rooms.flat_map(room => room.beds))}."
    :connecting_door => "No connecting door opens on this room."
  }
}

fn rollaway_hint(house: Inn, offer: Offer, broken: Subject) -> Text {
  if offer.rollaways() == 0 or not keeps(house, offer, broken.counting_on(:all)) { return "" }

  " Rollaways count only if the same sentence promises one."
}

fn noun(offer: Offer) -> Str {
  if offer.rooms.size > 1 { "pair" } else { "room" }
}

fn about_size(house: Inn, offer: Offer, count: Int) -> Text {
  sleeps = capacity.really_sleeps(house, offer)
  if count > sleeps {
    "The {noun(offer)} sleeps {sleeps}."
  } else {
    "You advertise it for only {offer.advertised}."
  }
}

fn about_stock(offer: Offer, cribs: Int) -> Text {
  "You have {cribs.with_noun("crib", "cribs")} to spare for this {noun(offer)}."
}

fn about_cribs(house: Inn, offer: Offer, count: Int) -> Text {
  if count > offer.stay.cribs { return about_stock(offer, offer.stay.cribs) }
  if ages_needing(house.bands, :crib).is_empty() { return "No age is in a band that needs a crib." }
  usable = capacity.usable_cribs(house, offer)
  babies = if usable == 0 { "no baby" } else { "only {usable.with_noun("baby", "babies")}" }
  "With an adult, there's a place for {babies}."
}

// This is none if there's space for so many, and the house owns them.
fn lack_of_rollaways(house: Inn, offer: Offer, count: Int) -> Text? {
  space = offer.rollaways()
  if space == 0 { return "The {noun(offer)} has no space for a rollaway." }
  if count > space {
    return "The {noun(offer)} has space for only {words.rollaways(space)}."
  }

  if count > house.rollaways { return "You own {words.rollaways(house.rollaways)}." }
  none
}

fn about_unfilled(house: Inn, extended: Offer) -> Text {
  usable = rollaways.usable(house, extended)
  "A party that can book it could fill {if usable == 0 { "none" } else { "only {usable}" }}."
}

fn about_both(house: Inn, offer: Offer, cribs: Int, count: Int) -> Text {
  for each_kind in [Subject.furniture(:crib, cribs), :furniture(:rollaway, count)] {
    if not keeps(house, offer, each_kind) { return the_truth(house, offer, each_kind) }
  }

  unmarked = Offer {
    ..offer,
    rooms: offer.rooms.map(room => RoomType { ..room, crib_or_rollaway: false }),
  }

  if keeps(house, unmarked, :cribs_and_rollaways(cribs, count)) {
    "“Crib or rollaway, not both” rules that out. Say “or”."
  } else {
    "No party could fill them all at once."
  }
}

// If more rollaways than were `promised` would let the party in, this gives the fewest that do.
fn about_borrowers(house: Inn, extended: Offer, members: [Group], promised: Allowance) -> Text {
  if promised is :up_to(most) {
    for count in most + 1..=min(extended.rollaways(), house.rollaways) {
      if groups.fit(members, house, rollaways.at_most(copy extended, count)) {
        return "It takes {words.rollaways(count)}, but the sentence promises only {most}."
      }
    }
  }

  about_party(house, extended, members)
}

fn about_party(house: Inn, offer: Offer, members: [Group]) -> Text {
  reason = groups.refusal(members, house, offer)
    else return "Your age bands give some of them nowhere to sleep."

  match reason {
    :too_few_beds(places) if offer.stay.rooms.any(room => room.rollaways() > 0) =>
      "{words.refusal(:too_few_with_rollaways(places))}."
    :too_few_beds(places) => about_size(house, offer, places + 1)
    :over_advertised(most) => "You advertise it for only {most}."
    :over_limit(limit) => "That's {groups.size(members)} people, over the limit of {limit}."
    :too_few_cribs(cribs) if cribs < offer.cribs() => about_stock(offer, cribs)
    :too_few_cribs(0) => "The {noun(offer)} has no crib."
    :too_few_full_beds(places) if groups.count(members, :adult) > places =>
      "Some of the {noun(offer)}'s beds suit only children."
    :too_few_full_beds(places) => "The {noun(offer)} has full-size beds for only {places}, and your age bands rule out a top bunk or a child's bed."
    :too_young_for_next_door if offer.rooms.size == 1 =>
      "They need an adult with them, and there's no place for one."
    else => "{words.refusal(reason)}."
  }
}

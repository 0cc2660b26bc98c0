// Judges whether a room or a pair keeps one promise.
import ./phrases { Subject }
import ../beds { Bed }
import ../capacity
import ../groups
import ../inn { Inn, Offer, RoomType }
import ../rollaways

internal fn keeps(house: Inn, offer: Offer, subject: Subject) -> Bool {
  claim if result { has_place_for(subject, house, offer) }

  judged = offer_for(house, offer, subject)
  match subject {
    :guests(count) => count <= judged.advertised and count <= capacity.really_sleeps(house, judged)
    :party(members) | :with_rollaways(members, :all) => groups.fit(members, house, judged)
    :with_rollaways(members, :up_to(most)) =>
      groups.fit(members, house, rollaways.at_most(judged, most))
    :furniture(:crib, count) => count <= capacity.usable_cribs(house, judged)
    :furniture(:rollaway, count) => count <= rollaways.usable(house, judged)
    :furniture(bed, count) => count <= judged.rooms.sum(room => beds_passing_for(room, bed))
    // One crib on request is enough to break this, even if a pair's other crib is guaranteed.
    :guaranteed_cribs(count) =>
      judged.guarantees_cribs() and count <= capacity.usable_cribs(house, judged)
    :guaranteed_rollaways => false
    :cribs_and_rollaways(cribs, count) => rollaways.can_fill(house, judged, count, cribs: cribs)
    :connecting_door => judged.rooms.size > 1
  }
}

// The offer with the cribs and rollaways that a promise of this subject may count on.
internal fn offer_for(house: Inn, offer: Offer, subject: Subject) -> Offer {
  var judged = offer

  // Another challenge holds one room's cribs to the stock, so a promise of cribs takes them as
  // given. Two rooms may be offering the same crib, and so are left as they are.
  if subject is :furniture(:crib, _) | :guaranteed_cribs(_) | :cribs_and_rollaways(_, _)
      and offer.rooms is [room] {
    judged.stay.cribs = room.cribs()
  }

  if subject is :furniture(:rollaway, _) | :with_rollaways(_, _) | :cribs_and_rollaways(_, _) {
    return rollaways.extend(house, judged)
  }

  judged
}

// This builds its own offers, so that it doesn't share a slip in `offer_for`.
internal spec fn has_place_for(subject: Subject, house: Inn, offer: Offer) -> Bool {
  match subject {
    :guests(count) => count <= offer.advertised
    :party(members) => groups.is_honest(members, house, offer)
    :with_rollaways(members, :all) =>
      groups.is_honest(members, house, rollaways.extend(house, offer))
    :with_rollaways(members, :up_to(most)) =>
      groups.is_honest(members, house, rollaways.at_most(rollaways.extend(house, offer), most))
    else => true
  }
}

fn beds_passing_for(room: RoomType, promised: Bed) -> Int {
  room.beds.sum(bed => passes_for(bed, promised))
}

// How many of the promised kind a real bed may fairly be called.
internal fn passes_for(real: Bed, promised: Bed) -> Int {
  match (real, promised) {
    (:zip_twins, :single) | (:bunk, :bunk) => 2
    (:zip_twins, :king) | (:king | :queen | :zip_twins, :double) => 1
    else => if real == promised { 1 } else { 0 }
  }
}

// Judges whether a room or a pair keeps one promise.
import ./phrases { Subject }
import ../arrangement { Stay }
import ../beds { Bed }
import ../capacity
import ../groups
import ../inn { Inn, Offer, RoomType }
import ../rollaways

internal fn keeps(house: Inn, offer: Offer, subject: Subject) -> Bool {
  claim if result { has_place_for(subject, house, offer) }

  match subject {
    :guests(count) => count <= offer.advertised and count <= capacity.really_sleeps(house, offer)
    :party(members) => groups.fit(members, house, offer)
    :with_rollaways(members, :all) => groups.fit(members, house, rollaways.extend(house, offer))
    :with_rollaways(members, :up_to(most)) =>
      groups.fit(members, house, rollaways.at_most(rollaways.extend(house, offer), most))
    :furniture(:crib, count) => count <= capacity.usable_cribs(house, stocked(offer))
    :furniture(:rollaway, count) => count <= rollaways.usable(house, rollaways.extend(house, offer))
    :furniture(bed, count) => count <= offer.rooms.sum(room => supply(room, bed))
    // One crib on request is enough to break this, even if the pair's other crib is guaranteed.
    :guaranteed_cribs(count) =>
      offer.guarantees_cribs() and keeps(house, offer, :furniture(:crib, count))
    :guaranteed_rollaways => false
    :cribs_and_rollaways(cribs, count) =>
      rollaways.can_fill(house, rollaways.extend(house, stocked(offer)), count, cribs: cribs)
    :connecting_door => offer.rooms.size > 1
  }
}

internal spec fn has_place_for(subject: Subject, house: Inn, offer: Offer) -> Bool {
  match subject {
    :guests(count) => count <= offer.advertised
    :party(members) => groups.is_honest(members, house, offer)
    :with_rollaways(members, :all) =>
      groups.is_honest(members, house, rollaways.extend(house, offer))
    :with_rollaways(members, :up_to(most)) =>
      groups.is_honest(members, house, rollaways.at_most(rollaways.extend(house, offer), most))
    else => true
  }
}

// Another challenge holds one room's cribs to the stock, so this takes them as given. Two rooms may
// be offering the same crib, and so are left as they are.
internal fn stocked(offer: Offer) -> Offer {
  [room] = offer.rooms else return offer
  Offer { ..offer, stay: Stay { ..offer.stay, cribs: room.cribs() } }
}

fn supply(room: RoomType, promised: Bed) -> Int { room.beds.sum(bed => passes_for(bed, promised)) }

// How many of the promised kind a real bed may fairly be called.
internal fn passes_for(real: Bed, promised: Bed) -> Int {
  match (real, promised) {
    (:zip_twins, :single) | (:bunk, :bunk) => 2
    (:zip_twins, :king) | (:king | :queen | :zip_twins, :double) => 1
    else => if real == promised { 1 } else { 0 }
  }
}

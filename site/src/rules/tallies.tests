// The slow model of who a room or a pair can hold, which fills its beds in every way. The listing's
// figures for cribs and rollaways are compared with it, so it shares no code with the search.
import ./beds { Bed }
import ./inn { Inn, Offer, RoomType }
import ./nights { everyone, may_borrow, may_use }

// How many sleep in each kind of bed, and whether any is an adult or has to be with one.
pub data Tally {
  own: Int = 0,
  lent: Int = 0,
  cribs: Int = 0,
  has_adult: Bool = false,
  has_young: Bool = false,
}

// Leaves each place in a room empty or gives it to anyone who may have it.
fn tallies(house: Inn, room: RoomType) -> List<Tally> {
  var found = Set.of([Tally {}])
  for bed in room.beds + List.filled(room.rollaways, Bed.rollaway) {
    for place in 0..if bed is :single | :child_bed | :crib | :rollaway { 1 } else { 2 } {
      suited = everyone(house).filter(person => {
        if bed == :rollaway {
          may_borrow(person, house)
        } else {
          may_use(person, bed, bed == :bunk and place == 1)
        }
      })

      kinds = Set.of(suited.map(it => (it.age is none, (it.age else 18) < house.next_door_age)))
      for was in copy found {
        for (is_adult, is_young) in kinds {
          found.add(Tally {
            own: was.own + Int(bed is not :crib | :rollaway),
            lent: was.lent + Int(bed == :rollaway),
            cribs: was.cribs + Int(bed == :crib),
            has_adult: was.has_adult or is_adult,
            has_young: was.has_young or is_young,
          })
        }
      }
    }
  }

  var allowed = List<Tally>()
  for it in found {
    if it.own + it.lent + it.cribs > room.limit or it.has_young and not it.has_adult { continue }
    if not room.crib_or_rollaway or it.lent == 0 or it.cribs == 0 { allowed.push(it) }
  }

  allowed
}

// Every party with an adult that the beds, the limits and the stocks allow.
pub fn possible(house: Inn) -> List<Tally> {
  others: List<Tally> = if house.rooms is [_, second] { tallies(house, second) } else { [Tally {}] }
  var found = List<Tally>()
  for a in tallies(house, house.rooms[0]) {
    for b in others {
      sum = Tally { own: a.own + b.own, lent: a.lent + b.lent, cribs: a.cribs + b.cribs }
      if (a.has_adult or b.has_adult) and sum.lent <= house.rollaways and sum.cribs <= house.cribs {
        found.push(sum)
      }
    }
  }

  found
}

// The most cribs that a party can fill in these rooms, and the most among those that are
// guaranteed.
pub fn fillable_cribs(house: Inn, offer: Offer) -> (Int, Int) {
  (first, last) = (offer.rooms[0], offer.rooms[offer.rooms.size - 1])
  others: List<Tally> = if offer.rooms.size == 2 { tallies(house, last) } else { [Tally {}] }
  var total = 0, sure = 0
  for a in tallies(house, first) {
    for b in others {
      if not a.has_adult and not b.has_adult or a.own + b.own > offer.advertised { continue }
      kept = a.cribs * Int(first.guarantees_cribs) + b.cribs * Int(last.guarantees_cribs)
      if a.cribs + b.cribs - kept > house.spare_cribs() { continue }
      (total, sure) = (max(total, a.cribs + b.cribs), max(sure, kept))
    }
  }

  (total, sure)
}

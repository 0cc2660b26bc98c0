// Challenges a description or a name that promises more than its room has.
import ./judging { has_place_for, keeps }
import ./promises { Promise }
import ./twins
import ./two_rooms {
  has_keeper, has_pairs_to_name, keeps_quote, pairs_of, promises_of, twins_caveat,
}
import ./wording
import ../challenges { Challenge }
import ../inn { Inn, RoomType }

pub fn challenge(house: Inn, room: RoomType) -> List<Challenge> {
  // A description passes only if the room has a place for all the people that it's read to promise,
  // or a pair that it's in does, where the sentence offers that.
  claim if result.is_empty() {
    every promise in promises_of(house, room) { is_backed(promise, house, room) }
  }

  // And there's then a pair to name for whatever the room doesn't keep alone.
  claim if result.is_empty() { has_pairs_to_name(house, room, promises_of(house, room)) }

  alone = house.room_offer(room)
  pairs = pairs_of(house, room)
  made = promises_of(house, room)

  var found = List<Challenge>()
  for at, promise in made {
    invariant if found.is_empty() {
      every done in made[..at] {
        is_backed(done, house, room) and has_keeper(done, house, room, made)
      }
    }

    if keeps(house, alone, promise.subject) { continue }
    if promise.for_pair and pairs.any(pair => keeps_quote(house, room, pair, promise.quote, made)) {
      continue
    }

    broken = wording.broken_description(house, room, alone, pairs, promise)
    if not found.has(broken) { found.push(broken) }
  }

  if twins.supply(alone, room.description, made.filter(it => not it.for_pair)) == :counted_twice
      or twins_caveat(house, room, made) is some(caveat) and caveat.pairs.is_empty() {
    found.push(wording.twins_counted_twice(room))
  }

  found
}

pub fn challenge_name(house: Inn, room: RoomType) -> List<Challenge> {
  // A name passes only if the room alone has a place for all the people that it's read to promise.
  claim if result.is_empty() {
    every promise in promises.read_name(room.name) {
      has_place_for(promise.subject, house, house.room_offer(room))
    }
  }

  alone = house.room_offer(room)
  promises.read_name(room.name)
    .filter(it => not keeps(house, alone, it.subject))
    .map(promise => wording.broken_name(house, room, alone, promise))
}

spec fn is_backed(promise: Promise, house: Inn, room: RoomType) -> Bool {
  has_place_for(promise.subject, house, house.room_offer(room))
    or promise.for_pair
      and any pair in pairs_of(house, room) { has_place_for(promise.subject, house, pair) }
}

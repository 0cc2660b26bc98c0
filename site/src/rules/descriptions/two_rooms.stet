// Finds the words of a description that only a pair keeps, for the listing's "needs two rooms"
// lines.
import ./judging { keeps }
import ./promises { Promise }
import ./twins
import ../inn { Inn, Offer, RoomType }

// Words of a description that the room doesn't keep alone, and the pairs that do keep them, in the
// listing's order.
pub data Caveat { quote: Text, pairs: List<Offer> }

// What the listing has to add to a description.
pub fn caveats(house: Inn, room: RoomType) -> List<Caveat> {
  // Each promise but that of the door is kept by the room alone, or is quoted with pairs that keep
  // it.
  claim every promise in promises_of(house, room) {
    promise.subject == :connecting_door
      or keeps(house, house.room_offer(room), promise.subject)
      or any caveat in result {
        caveat.quote == promise.quote
          and every pair in caveat.pairs { keeps(house, pair, promise.subject) }
      }
  }

  // Those are pairs that the room is in, and there's at least one if the description passes.
  claim every caveat in result {
    every pair in caveat.pairs { pairs_of(house, room).has(pair) }
  }

  claim if has_pairs_to_name(house, room, promises_of(house, room)) {
    every caveat in result { not caveat.pairs.is_empty() }
  }

  alone = house.room_offer(room)
  made = promises_of(house, room)

  var found = List<Caveat>()
  for at, promise in made {
    invariant every done in made[..at] {
      done.subject == :connecting_door
        or keeps(house, alone, done.subject)
        or found.any(it => it.quote == done.quote)
    }

    invariant every caveat in found {
      caveat == caveat_for(house, room, caveat.quote, made) and any done in made {
        done.quote == caveat.quote and not keeps(house, alone, done.subject)
      }
    }

    if promise.subject == :connecting_door or found.any(it => it.quote == promise.quote) {
      continue
    }

    if not keeps(house, alone, promise.subject) {
      found.push(caveat_for(house, room, promise.quote, made))
    }
  }

  prove every caveat in found {
    every pair in caveat.pairs { keeps_quote(house, room, pair, caveat.quote, made) }
  }

  prove every caveat in found {
    every pair in caveat.pairs {
      every promise in made {
        promise.quote != caveat.quote or keeps(house, pair, promise.subject)
      }
    }
  }

  if twins_caveat(house, room, made) is some(caveat) and not found.has(caveat) {
    found.push(caveat)
  }

  found
}

fn caveat_for(house: Inn, room: RoomType, quote: Str, made: [Promise]) -> Caveat {
  // It names every pair of the room's that keeps the words, and no other.
  claim result.quote == quote
  claim every pair: Offer {
    result.pairs.has(pair)
      == (pairs_of(house, room).has(pair) and keeps_quote(house, room, pair, quote, made))
  }

  pairs = pairs_of(house, room).filter(pair => keeps_quote(house, room, pair, quote, made))
  Caveat { quote, pairs }
}

// A room or a pair may have a king, and have two singles, and yet not have both. Then the words
// from the first of those beds to the last are judged as one.
internal fn twins_caveat(house: Inn, room: RoomType, made: [Promise]) -> Caveat? {
  claim if result is some(caveat) {
    every pair in caveat.pairs { pairs_of(house, room).has(pair) }
  }

  if not made.any(promise => promise.for_pair and promise.subject is :furniture(_, _)) {
    return none
  }

  text = room.description
  offers = [house.room_offer(room)] + pairs_of(house, room)
  uses = offers.map(offer => twins.supply(offer, text, made))
  if uses[0] == :enough or not uses.has(:counted_twice) { return none }

  var from = text.size, to = 0
  for promise in made {
    if promise.subject is not :furniture(:king | :double | :single, _) { continue }
    at = text.bytes.find_bytes(promise.quote) else panic("a quote is part of its description")
    (from, to) = (min(from, at), max(to, at + promise.quote.size))
  }

  caveat_for(house, room, text[from..to], made)
}

// Whether a pair keeps all the promises in these words at once. "A king and a double" has three:
// one for each bed, and one for the two together.
internal fn keeps_quote(
  house: Inn,
  room: RoomType,
  pair: Offer,
  quote: Str,
  made: [Promise],
) -> Bool {
  claim if result {
    every promise in made {
      promise.quote != quote or keeps(house, pair, promise.subject)
    }
  }

  quoted = made.filter(promise => promise.quote == quote or quote.contains(promise.quote))
  Set.of(quoted.map(promise => promise.subject)).all(subject => keeps(house, pair, subject))
    and twins.supply(pair, room.description, quoted) != :counted_twice
}

internal spec fn has_pairs_to_name(house: Inn, room: RoomType, made: [Promise]) -> Bool {
  (every promise in made { has_keeper(promise, house, room, made) })
    and if twins_caveat(house, room, made) is some(caveat) { not caveat.pairs.is_empty() }
}

internal spec fn has_keeper(promise: Promise, house: Inn, room: RoomType, made: [Promise]) -> Bool {
  keeps(house, house.room_offer(room), promise.subject)
    or any pair in pairs_of(house, room) { keeps_quote(house, room, pair, promise.quote, made) }
}

internal fn pairs_of(house: Inn, room: RoomType) -> List<Offer> {
  claim every pair in result {
    any door in house.doors {
      (door.first == room.id or door.second == room.id) and pair.is_for_door(door, house)
    }
  }

  house.doors.filter(door => door.opens_on(room.id)).filter_map(door => house.door_offer(door))
}

// What the description promises, given the rooms that it has doors to.
internal fn promises_of(house: Inn, room: RoomType) -> List<Promise> {
  neighbors = pairs_of(house, room).flat_map(pair => pair.rooms).filter(it => it.id != room.id)
  promises.read(room.description, neighbors.map(it => it.title()))
}

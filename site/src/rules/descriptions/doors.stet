// Reads whether a sentence promises a connecting door, and whether it offers the room next door.
import ./clauses
import ./phrases { Reading }
import ./refusals
import ./sentences { Sentence }

const door_phrases =
  "connecting door, connecting doors, connecting room, connecting rooms, interconnecting"

internal fn read(sentence: Sentence, at: Int) -> Reading? {
  Reading { subject: :connecting_door, end: try sentence.phrase(at, door_phrases) }
}

// Whether the sentence's promises may count on the room next door. Looser words do that than
// promise a door, as in "it connects to the Loft". `neighbors` are the names of the rooms that have
// a door to this one.
internal fn offers_a_pair(sentence: Sentence, neighbors: [Text]) -> Bool {
  any at in 0..sentence.word_count() { offers_a_door(sentence, at, neighbors) }
}

// Whether this word connects one room to another, and not to the Wi-Fi or the town.
fn offers_a_door(sentence: Sentence, at: Int, neighbors: [Text]) -> Bool {
  if sentence.word(at) is not "connect" | "connects" | "connected" | "connecting"
      | "interconnecting" {
    return false
  }

  // "A well connected room" is near the station.
  if sentence.word(at - 1) == "well" { return false }

  door = read(sentence, at) else Reading { subject: :connecting_door, end: at + 1 }
  if refusals.is_refused(sentence, at, door) { return false }
  if sentence.word(at) == "interconnecting" or sentence.word(at - 1) is "door" | "doors" | "rooms" {
    return true
  }

  // Not every divider ends the search, because of "connects with the next room".
  for later in at + 1..=at + 4 {
    if clauses.is_stop(sentence, later) or sentence.word(later) == "and" { break }
    if sentence.word(later) is "door" | "doors" | "room" | "rooms" | "bedroom" | "suite" {
      return true
    }
  }

  neighbors.any(name => sentence.text.lower_ascii().contains(name.lower_ascii()))
}

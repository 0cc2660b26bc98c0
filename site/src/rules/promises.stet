// Reads what a description promises. It goes by common English phrases, and can miss others.
import ./beds { Bed }
import ./sentences { Sentence }

pub type Subject =
  | guests(count: Int)
  | party(adults: Int, children: Int)
  | furniture(bed: Bed, count: Int)
  | connecting_door

// `sentence` is the one that `quote` is from. If that speaks of a connecting door, the promise is
// `for_suite`, and so may count on the room next door.
pub data Promise { subject: Subject, quote: Text, sentence: Text, for_suite: Bool }

// `end` is the position of the word after the phrase.
data Reading { subject: Subject, end: Int }

const door_phrases = "connecting door, connecting room, connecting rooms, interconnecting"
const people = "guests, people, persons, person, friends, travelers, travellers, pax"
const sure_leads = "sleeps, can sleep, will sleep, sleeping, accommodates, accommodate, occupancy"
const group_leads = "family of, families of, party of, parties of, group of, groups of, beds for"

const loose_leads = "sleep, fits, holds, suits, room for, space for, suite for, enough for, "
  + "ideal for, perfect for, great for, suitable for"

const fillers = "up to, as many as, no more than, a maximum of, maximum, max, of, comfortably"

pub fn read(description: Str) -> List<Promise> {
  var found = List<Promise>()
  for sentence in sentences.split(description) {
    for_suite = sentence.mentions("connecting, interconnecting, connects, connect, connected")
    var at = 0
    while at < sentence.word_count() {
      reading = read_phrase(sentence, at) else {
        at += 1
        continue
      }

      if not is_denied(sentence, at, reading) {
        quote = sentence.quote(at, reading.end)
        found.push(Promise { subject: reading.subject, quote, sentence: sentence.text, for_suite })
      }

      at = reading.end
    }
  }

  found
}

// Whether the text says that its beds are alternatives, as "a king or two singles" does.
pub fn offers_a_choice(description: Str) -> Bool {
  sentences.split(description).any(sentence => {
    sentence.mentions("or, either, into, as, apart, together, join, joins, joined, joinable, zip")
      or sentence.mentions(
        "split, splits, separates, separated, convert, converts, make, makes, become, becomes"
      )
  })
}

fn read_phrase(sentence: Sentence, at: Int) -> Reading? {
  if sentence.phrase(at, door_phrases) is some(end) {
    return Reading { subject: :connecting_door, end }
  }

  read_furniture(sentence, at) else read_introduced(sentence, at) else read_bare(sentence, at)
}

// A number that follows words such as "sleeps" or "room for".
fn read_introduced(sentence: Sentence, at: Int) -> Reading? {
  sure = sentence.phrase(at, sure_leads) else sentence.phrase(at, group_leads)
  var start = try (sure else sentence.phrase(at, loose_leads))
  while sentence.phrase(start, fillers) is some(next) { start = next }

  if read_people(sentence, start) is some(reading) { return reading }
  (count, end) = try read_count(sentence, start)
  if sure is none and not ends_a_count(sentence, end) { return none }
  Reading { subject: :guests(count), end }
}

// "Room for two" is about people, but "room for two suitcases" isn't.
fn ends_a_count(sentence: Sentence, at: Int) -> Bool {
  sentence.word(at) is "" | "," | ";" | "(" | ")"
    or sentence.phrase(at, "and, or, with, in, on, at, to, who, sharing, comfortably") is not none
}

// People who are counted with no introduction, unless it's for something other than sleeping.
fn read_bare(sentence: Sentence, at: Int) -> Reading? {
  reading = try read_people(sentence, at)
  if follows(sentence, at, "seats, seating, table, tub, sauna, breakfast, dinner") { return none }
  reading
}

// Such as "four guests", "two couples" or "2 adults and 3 children", in either order.
fn read_people(sentence: Sentence, at: Int) -> Reading? {
  if read_adults(sentence, at) is some((adults, after)) {
    (children, end) = read_children(sentence, past_and(sentence, after)) else (0, after)
    return Reading { subject: :party(adults, children), end }
  }

  if read_children(sentence, at) is some((children, after)) {
    (adults, end) = try read_adults(sentence, past_and(sentence, after))
    return Reading { subject: :party(adults, children), end }
  }

  (count, noun) = try read_count(sentence, at)
  Reading { subject: :guests(count), end: try sentence.phrase(noun, people) }
}

// Skips the words that join two groups, such as "and up to".
fn past_and(sentence: Sentence, at: Int) -> Int {
  next = if sentence.word(at) is "and" | "plus" | "with" | "," | "+" | "&" { at + 1 } else { at }
  sentence.phrase(next, "up to, their") else next
}

// This and the next two return a number, and the position of the word after its phrase.
fn read_adults(sentence: Sentence, at: Int) -> (Int, Int)? {
  if sentence.phrase(at, "a couple of") is not none { return none }
  if sentence.phrase(at, "a couple, two parents, parents") is some(end) { return (2, end) }
  (count, noun) = try read_count(sentence, at)
  match sentence.word(noun) {
    "adult" | "adults" => (count, noun + 1)
    "couple" | "couples" => (2 * count, noun + 1)
    else => none
  }
}

fn read_children(sentence: Sentence, at: Int) -> (Int, Int)? {
  (count, after) = if sentence.word(at) == "a" { (1, at + 1) } else { try read_count(sentence, at) }
  noun = sentence.phrase(after, "small, young, little, older") else after
  (count, try sentence.phrase(noun, "children, child, kids, kid, teens, teenagers"))
}

// A range such as "2-4" promises its top, and "2+2" promises the sum.
fn read_count(sentence: Sentence, at: Int) -> (Int, Int)? {
  first = try sentence.number(at)
  if sentence.number(at + 1) is some(second) {
    // In "sleeps 2 - 25 square meters", the second number counts something else.
    if sentence.quote(at, at + 2).has(' ')
        and not ends_a_count(sentence, at + 2)
        and sentence.phrase(at + 2, people) is none {
      return (first, at + 1)
    }

    return (if first == 20 and second < 10 { first + second } else { max(first, second) }, at + 2)
  }

  second = sentence.number(at + 2) else return (first, at + 1)
  if sentence.phrase(at + 3, "baby, babies, infant, infants, crib, cot") is not none {
    return (first, at + 1)
  }

  match sentence.word(at + 1) {
    "to" | "or" => (max(first, second), at + 3)
    "+" | "plus" => (first + second, at + 3)
    else => (first, at + 1)
  }
}

// Such as "two queen beds", "a king" or "bunks".
fn read_furniture(sentence: Sentence, at: Int) -> Reading? {
  count = if sentence.word(at) == "a" { some(1) } else { sentence.number(at) }
  start = if count is none { at } else { at + 1 }
  for bed in [Bed.sofa_bed, :bunk, :crib] {
    if sentence.phrase(start, names(bed)) is some(end) {
      return Reading { subject: :furniture(bed, count else 1), end }
    }
  }

  bed = try [Bed.king, :queen, :double, :single].first_where(
    it => sentence.phrase(start, names(it)) is not none
  )
  size_end = sentence.phrase(start + 1, "size, sized") else (start + 1)

  // These words have other uses, as in "King Street" and "a single step".
  match sentence.word(size_end) {
    "bed" => Reading { subject: :furniture(bed, count else 1), end: size_end + 1 }
    "beds" => Reading { subject: :furniture(bed, count else 2), end: size_end + 1 }
    "" | "," | ";" | ")" | "&" | "+" | "and" | "or" | "plus" => Reading {
      subject: :furniture(bed, try count),
      end: size_end,
    }
    else => none
  }
}

table names(bed: Bed) -> Str {
  :king                               => "king, kings"
  :queen                              => "queen, queens"
  :double                             => "double, doubles"
  :single or :zip_twins or :child_bed => "single, singles, twin, twins"
  :sofa_bed                           => "double sofa bed, double sofa beds, sofa bed, sofa beds, sofabed, sleeper sofa, pull out couch, pull out sofa"
  :bunk                               => "bunk beds, bunk bed, bunks, bunk"
  :crib                               => "crib, cribs, travel cot, baby cot"
}

// "Sleeps" is never denied, since that would be "doesn't sleep".
fn is_denied(sentence: Sentence, at: Int, reading: Reading) -> Bool {
  if sentence.word(at) is "sleeps" | "accommodates" { return false }
  follows(sentence, at, "no, not, t, cannot, without, unsuitable")
    or sentence.phrase(reading.end, "not, are not, is not, aren t, isn t, unavailable") is not none
}

// Whether one of the words comes shortly before this position, in the same clause.
fn follows(sentence: Sentence, at: Int, words: Str) -> Bool {
  for earlier in reverse at - 4..at {
    if sentence.word(earlier) is "," | ";" | "(" | ")" | "and" | "but" | "with" { return false }
    if sentence.phrase(earlier, words) is not none { return true }
  }

  false
}

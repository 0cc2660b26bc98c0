// Reads a bed or a crib with its number. Rollaways have rules of their own, in
// promised_rollaways.stet.
import unicode
import ./clauses
import ./counts { fillers }
import ./phrases { Reading }
import ./promised_rollaways
import ./refusals
import ./sentences { Sentence }
import ../beds { Bed }

// These may come between a number and its bed.
internal const describing_words =
  "x, large, big, small, extra, super, full size, comfortable, comfy, cozy, "
    + "luxury, new, separate"

internal table names(bed: Bed) -> Str {
  :king                               => "king, kings"
  :queen                              => "queen, queens"
  :double                             => "double, doubles"
  :single or :zip_twins or :child_bed => "single, singles, twin, twins"
  :sofa_bed                           => "double sofa bed, double sofa beds, sofa bed, sofa beds, sofabed, sofabeds, sleeper sofa, sleeper sofas, pull out couch, pull out couches, pull out sofa, pull out sofas"
  :bunk                               => "bunk beds, bunk bed, bunks, bunk"
  :rollaway                           => "rollaway bed, rollaway beds, rollaway, rollaways, roll away bed, roll away beds, roll away, roll aways, extra bed, extra beds, folding bed, folding beds"
  :crib                               => "crib, cribs, cot, cots, travel cot, travel cots, baby cot, baby cots, travel crib, travel cribs, baby crib, baby cribs"
}

// Such as "two queen beds", "a king" or "bunks".
internal fn read(sentence: Sentence, at: Int) -> Reading? {
  if promised_rollaways.read(sentence, at) is some(reading) { return reading }

  // None of these beds' names takes "an", so it could only lead to "extra". Counting it would
  // change the answers for "an extra crib" and "an extra-large king", which README.md gives as
  // misread.
  count = if sentence.word(at) == "an" { none } else { counts.of_word(sentence, at) }
  start = if count is none { at } else { sentence.past(at + 1, describing_words) }
  if start > at + 1 and sentence.has_break(at, start) { return none }
  for bed in [Bed.sofa_bed, :bunk, :crib] {
    if sentence.phrase(start, names(bed)) is some(end) {
      is_frame = bed == :bunk and sentence.word(end - 1) is "bed" | "beds"
      return Reading {
        subject: :furniture(bed, (count else 1) * (if is_frame { 2 } else { 1 })),
        end,
      }
    }
  }

  bed = try [Bed.king, :queen, :double, :single].first_where(
    it => sentence.phrase(start, names(it)) is not none
  )
  size_end = sentence.phrase(start + 1, "size, sized") else (start + 1)

  match sentence.word(size_end) {
    "bed" => Reading { subject: :furniture(bed, count else 1), end: size_end + 1 }
    "beds" => Reading { subject: :furniture(bed, count else 2), end: size_end + 1 }
    _ if ends_an_item(sentence, size_end) => Reading {
      subject: :furniture(bed, try count),
      end: size_end,
    }
    else => none
  }
}

// A bed's size has other uses, as in "King Street" and "a single step". So without the word "bed",
// it needs a number, and has to be the last word of a clause or of an item in a list.
fn ends_an_item(sentence: Sentence, at: Int) -> Bool {
  clauses.is_end(sentence, at) or sentence.phrase(at, "and, or, &, plus, +, as well") is not none
}

// Whether the word at this position is one such as "accommodates", and has beds after it in place
// of people.
internal fn leads_to_beds(sentence: Sentence, at: Int) -> Bool {
  if sentence.word(at) is not "accommodate" | "accommodates" | "sleeping" { return false }
  if refusals.follows_a_refusal(sentence, at) { return false }

  // "Unable" isn't read as a refusal, so "unable to accommodate two cribs" would promise them both.
  // With its number taken for people, it promises only one.
  if sentence.word(at - 2) == "unable" { return false }

  start = sentence.past(at + 1, fillers)
  beds = match counts.read_range(sentence, start) {
    some((top, end)) if sentence.number(start) != top => end - 1
    else => start
  }

  if read(sentence, beds) is none { return false }

  // The numbers in "room 7 accommodates cribs" and "accommodates 4 - queen bed" count no beds.
  if not counts.has_number(sentence, beds) { return not counts.has_number(sentence, at - 1) }
  unicode.trim(sentence.gap_before(beds + 1)) is "" | "×"
}

// Reads and counts a sentence's rollaways.
import ./clauses { links, pluses }
import ./counts { fillers }
import ./furniture
import ./people
import ./phrases { Phrase, Reading }
import ./refusals
import ./sentences { Sentence }
import ../groups { Group }

internal data Joined { count: Int, has_number: Bool, is_refused: Bool, end: Int }

// Such as "an extra bed" or "two single rollaways". "Extra" may describe a bed or begin its name,
// so the name is looked for before each describing word is passed.
internal fn read(sentence: Sentence, at: Int) -> Reading? {
  if sentence.is_price(at) { return none }

  count = counts.of_word(sentence, at)
  var start = if count is none { at } else { at + 1 }
  loop {
    if sentence.phrase(start, furniture.names(:rollaway)) is some(end) {
      is_verb = count is none and sentence.quote(at, end).lower_ascii() == "roll away"
      if is_verb or sentence.has_break(at, end) { return none }
      return Reading { subject: :furniture(:rollaway, count else 1), end }
    }

    if count is none { return none }
    start = if sentence.is_price(start) {
      start + 1
    } else {
      try (sentence.phrase(start, furniture.describing_words)
        else sentence.phrase(start, "single, twin, folding"))
    }
  }
}

// Whether the words from here say what a rollaway costs, as in "and a rollaway is $20".
internal fn begins_a_price(sentence: Sentence, at: Int) -> Bool {
  sentence.word(at) is "costs" | "fee" | "charge"
    or sentence.word(at) == "is" and sentence.is_price(at + 1)
}

// Each rollaway that "plus" joins on to people is for one more person, so the words "plus an extra
// bed" are part of this phrase as well as being one of their own.
internal fn with_extra_sleepers(sentence: Sentence, people: Phrase) -> Phrase {
  var count = 0, to = people.to
  while read_joined(sentence, to, if to == people.to { pluses } else { links }) is some(beds) {
    is_another = beds.has_number and not begins_a_price(sentence, beds.end)
    if beds.is_refused or to > people.to and not is_another { break }
    (count, to) = (count + beds.count, beds.end)
  }

  match people.subject {
    :guests(size) => Phrase { ..people, subject: :guests(size + count), to }
    :party(members) if count > 0 => Phrase {
      ..people,
      subject: :party(members + [Group { kind: :anyone, count }]),
      to,
    }
    else => people
  }
}

// Rollaways straight after one of these links. Up to two other words may come before their name, as
// in "plus an optional rollaway".
internal fn read_joined(sentence: Sentence, at: Int, wanted: Str) -> Joined? {
  start = sentence.past(try counts.past_link(sentence, at, wanted), fillers)
  is_numbered = counts.has_number(sentence, start) and not sentence.is_price(start)
  (count, rest) = if is_numbered {
    counts.read_range(sentence, start) else (1, start + 1)
  } else {
    (1, start)
  }

  for from in start..=rest + 2 {
    if from >= rest
        and (counts.ends_a_count(sentence, from)
          or sentence.phrase(from, "for, but, plus, +, &") is not none) {
      break
    }

    beds = read(sentence, from) else continue
    is_refused = refusals.is_refused(sentence, from, beds)

    // Then the number isn't theirs, as in "sleeps 2 + 2 without extra beds".
    if from >= rest and (is_refused or counts.has_number(sentence, from)) { break }
    if sentence.has_break(rest - 1, beds.end) { break }
    return Joined { count, has_number: is_numbered, is_refused, end: beds.end }
  }

  none
}

// How many rollaways a sentence promises. It's none if they're only in the plural, with no number.
internal fn allowance(sentence: Sentence, phrases: [Phrase], offered: [Phrase]) -> Size? {
  named = offered.filter(it => it.subject is :furniture(:rollaway, _))
  var numbers = phrases.filter_map(phrase => numbered_rollaways(sentence, phrase, offered))
  if not named.all(it => is_plural(sentence, it)) { numbers.push(1) }

  // A number after the noun may count something else, so it's used only in place of "all".
  numbers.max() else named.filter_map(it => number_after(sentence, it)).max()
}

// How many rollaways a phrase promises, if it gives a number. Missing one would let people count on
// them all, so other words may come between, as in "two free rollaways". Such a number has to agree
// with the noun, and be no part of what else is `offered`, but for the 1 in "sleeps 3 + 1".
fn numbered_rollaways(sentence: Sentence, phrase: Phrase, offered: [Phrase]) -> Size? {
  :furniture(:rollaway, count) = phrase.subject else return none
  if counts.has_number(sentence, phrase.from) { return count }

  are_several = is_plural(sentence, phrase)
  for at in reverse 0..phrase.from {
    if sentence.word(at) is "+" | "plus" { break }
    is_added = sentence.word(at - 1) is "+" | "plus"
    if not is_added
        and offered.any(
          it => it.from <= at < it.to <= phrase.from and not is_a_size(sentence, it)
        ) {
      break
    }

    // Further off, it may count something else, as in "in two rooms, using rollaways".
    is_far = clauses.is_divider(sentence, at) or sentence.word(at) == "for" or at < phrase.from - 3
    if are_several and is_far { break }

    number = loose_count(sentence, at) else continue
    agrees = if are_several { number > 1 or sentence.word(at + 1) == "of" } else { number <= 1 }
    if agrees { return max(number, count) }
  }

  none
}

// Whether what was read as people may only describe a bed, as in "two adult-size rollaways".
fn is_a_size(sentence: Sentence, people: Phrase) -> Bool {
  sentence.word(people.to - 1) is "adult" | "child" | "person"
}

// The number at this position, unless it's a price or a measure.
fn loose_count(sentence: Sentence, at: Int) -> Int? {
  if counts.read_article(sentence, at) is some((one, _)) { return one }
  if sentence.phrase(at, "both, couple of, pair of") is not none { return 2 }
  if sentence.is_price(at) or sentence.bare_numbers(at).is_empty() { return none }
  sentence.number(at)
}

// Such as the 1 in "extra beds (max 1)" or "extra beds (1 max)".
fn number_after(sentence: Sentence, beds: Phrase) -> Size? {
  start = sentence.past(beds.to, "(, x, {fillers}")
  (count, end) = try counts.read_range(sentence, start)
  is_alone = clauses.is_stop(sentence, end) or sentence.word(end) == "max"
  if is_alone and not sentence.is_price(start) { count } else { none }
}

fn is_plural(sentence: Sentence, beds: Phrase) -> Bool { sentence.word(beds.to - 1).ends_with("s") }

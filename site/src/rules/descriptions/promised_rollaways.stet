// Reads and counts a sentence's rollaways. Three questions are asked of them. Each gets its number
// from `number_at`, and they differ in how far from the noun they look for it.
//
// - How many must there be space for? `read` passes only the words that describe a bed, since
//   taking some other number would challenge a true sentence.
// - How many people does "plus" add? `read_joined` passes any two words, since the "plus" shows
//   where the number stands.
// - How many may the sentence's people count on? `allowance` looks furthest, since missing the
//   number would let them count on all.
import ./clauses { links, pluses }
import ./counts { fillers }
import ./furniture
import ./phrases { Allowance, Phrase, Reading }
import ./refusals
import ./sentences { Sentence }
import ../groups { Group }

// How many rollaways this word could count. A price counts none.
fn number_at(sentence: Sentence, at: Int) -> Int? {
  number = try counts.of_word(sentence, at)
  if sentence.is_price(at) { none } else { number }
}

// Such as "an extra bed" or "two single rollaways". "Extra" may describe a bed or begin its name,
// so the name is looked for before each describing word is passed.
internal fn read(sentence: Sentence, at: Int) -> Reading? {
  count = number_at(sentence, at)
  var start = if count is none { at } else { at + 1 }
  loop {
    if sentence.phrase(start, furniture.names(:rollaway)) is some(end) {
      is_verb = count is none and sentence.quote(at, end).lower_ascii() == "roll away"
      if is_verb or sentence.has_break(at, end) { return none }
      return Reading { subject: :furniture(:rollaway, count else 1), end }
    }

    if count is none { return none }
    start = if sentence.is_price(start) {
      start + 1
    } else {
      try (sentence.phrase(start, furniture.describing_words)
        else sentence.phrase(start, "single, twin, folding"))
    }
  }
}

// Whether rollaways that follow others in a list are more of them. Without a number of their own,
// or with their price after them, they're only named again, as in "and a rollaway is $20".
internal fn are_more(sentence: Sentence, beds: Phrase) -> Bool {
  next = sentence.word(beds.to)
  is_priced = next is "costs" | "fee" | "charge" or next == "is" and sentence.is_price(beds.to + 1)
  number_at(sentence, beds.from) is not none and not is_priced
}

// Each rollaway that "plus" joins on to people is for one more person, so the words "plus an extra
// bed" are part of this phrase as well as being one of their own.
internal fn with_extra_sleepers(sentence: Sentence, people: Phrase) -> Phrase {
  var count = 0, to = people.to
  while read_joined(sentence, to, if to == people.to { pluses } else { links }) is some(beds)
      and beds.subject is :furniture(_, added) {
    if beds.is_refusal or to > people.to and not are_more(sentence, beds) { break }
    (count, to) = (count + added, beds.to)
  }

  match people.subject {
    :guests(size) => Phrase { ..people, subject: :guests(size + count), to }
    :party(members) if count > 0 => Phrase {
      ..people,
      subject: :party(members + [Group { kind: :anyone, count }]),
      to,
    }
    else => people
  }
}

// Rollaways straight after one of these links. Up to two other words may come before their name, as
// in "plus an optional rollaway".
internal fn read_joined(sentence: Sentence, at: Int, wanted: Str) -> Phrase? {
  start = sentence.past(try counts.past_link(sentence, at, wanted), fillers)
  (count, rest) = match number_at(sentence, start) {
    some(number) => counts.read_range(sentence, start) else (number, start + 1)
    none => (1, start)
  }

  for from in start..=rest + 2 {
    if from >= rest
        and (counts.ends_a_count(sentence, from)
          or sentence.phrase(from, "for, but, plus, +, &") is not none) {
      break
    }

    beds = read(sentence, from) else continue
    is_refusal = refusals.is_refused(sentence, from, beds)

    // Then the number isn't theirs, as in "sleeps 2 + 2 without extra beds".
    if from >= rest and (is_refusal or counts.has_number(sentence, from)) { break }
    if sentence.has_break(rest - 1, beds.end) { break }
    return Phrase { subject: :furniture(:rollaway, count), from: start, to: beds.end, is_refusal }
  }

  none
}

// What the sentence's people may count on, or none if it promises no rollaway. `offered` has all
// that it promises, with the totals of its lists.
internal fn allowance(sentence: Sentence, offered: [Phrase]) -> Allowance? {
  if not offered.any(it => it.subject is :furniture(:rollaway, 1..)) { return none }

  named = offered.filter(it => it.subject is :furniture(:rollaway, _))
  var numbers = named.filter_map(beds => number_before(sentence, beds, offered))
  if not named.all(beds => is_plural(sentence, beds)) { numbers.push(1) }

  // A number after the noun may count something else, so it's used only in place of "all".
  match numbers.max() else named.filter_map(beds => number_after(sentence, beds)).max() {
    some(most) => :up_to(most)
    none => :all
  }
}

// How many rollaways a phrase promises, if a number comes before the noun. Other words may come
// between, as in "two free rollaways". Such a number has to agree with the noun, and be no part of
// what else is `offered`, but for the 1 in "sleeps 3 + 1".
fn number_before(sentence: Sentence, beds: Phrase, offered: [Phrase]) -> Size? {
  :furniture(:rollaway, count) = beds.subject else return none
  if number_at(sentence, beds.from) is not none { return count }

  are_several = is_plural(sentence, beds)
  for at in reverse 0..beds.from {
    if sentence.word(at) is "+" | "plus" { break }
    is_added = sentence.word(at - 1) is "+" | "plus"
    if not is_added
        and offered.any(it => it.from <= at < it.to <= beds.from and not is_a_size(sentence, it)) {
      break
    }

    // Further off, it may count something else, as in "in two rooms, using rollaways".
    is_far = clauses.is_divider(sentence, at) or sentence.word(at) == "for" or at < beds.from - 3
    if are_several and is_far { break }

    number = loose_number_at(sentence, at) else continue
    agrees = if are_several { number > 1 or sentence.word(at + 1) == "of" } else { number <= 1 }
    if agrees { return max(number, count) }
  }

  none
}

// Whether what was read as people may only describe a bed, as in "two adult-size rollaways".
fn is_a_size(sentence: Sentence, people: Phrase) -> Bool {
  sentence.word(people.to - 1) is "adult" | "child" | "person"
}

// Away from the noun, a number may be a measure, as the 6 is in "two 6 ft rollaways".
fn loose_number_at(sentence: Sentence, at: Int) -> Int? {
  if sentence.phrase(at, "both, couple of, pair of") is not none { return 2 }
  is_measure = sentence.number(at) is not none and sentence.bare_numbers(at).is_empty()
  if is_measure { none } else { number_at(sentence, at) }
}

// Such as the 1 in "extra beds (max 1)" or "extra beds (1 max)".
fn number_after(sentence: Sentence, beds: Phrase) -> Size? {
  start = sentence.past(beds.to, "(, x, {fillers}")
  if number_at(sentence, start) is none { return none }

  // An article here would begin another phrase, so this asks for a real number.
  (count, end) = try counts.read_range(sentence, start)
  is_alone = clauses.is_stop(sentence, end) or sentence.word(end) == "max"
  if is_alone { count } else { none }
}

fn is_plural(sentence: Sentence, beds: Phrase) -> Bool { sentence.word(beds.to - 1).ends_with("s") }

// Reads whether a sentence guarantees a crib or a rollaway. Denying a guarantee isn't refusing the
// bed, which is still promised on request.
import ./clauses
import ./counts
import ./phrases { Phrase, Subject }
import ./refusals
import ./sentences { Sentence }

// An apostrophe parts words, so "t" is the end of "can't" or "isn't". A plain "no" isn't enough,
// because of "a crib at no cost is guaranteed".
const denials =
  "not, t, cannot, unable, never, nor, no longer, no means, no guaranteed, non guaranteed"

// If the phrase is a crib or a rollaway that the sentence guarantees, this reaches to the words
// that do so.
internal fn read(sentence: Sentence, phrase: Phrase) -> Phrase? {
  subject: Subject = match phrase.subject {
    :furniture(:crib, count) => :guaranteed_cribs(count)
    :furniture(:rollaway, _) => :guaranteed_rollaways
    else => return none
  }

  (from, to) = try (find_guarantee(sentence, phrase.from).map(at => (at, at + 1))
    else find_every_room(sentence, phrase))
  Phrase { subject, from: min(phrase.from, from), to: max(phrase.to, to) }
}

// Where the sentence says "guaranteed", or "guarantee" shortly before the word at `subject`,
// without denying it. Unlike `is_guarantee_denied`, this takes an idiom such as "not only" for a
// denial, which README.md gives as a misreading.
fn find_guarantee(sentence: Sentence, subject: Int) -> Int? {
  verb = clauses.find_before(sentence, subject, "guarantee, guarantees")
  for at in 0..sentence.word_count() {
    if (sentence.word(at) == "guaranteed" or verb == at)
        and clauses.find_since_break(sentence, at, denials) is none {
      return at
    }
  }

  none
}

// Where the sentence puts this bed in every room, unless it withdraws that.
fn find_every_room(sentence: Sentence, bed: Phrase) -> (Int, Int)? {
  for at in 0..sentence.word_count() {
    end = sentence.phrase(at, "in every room, in each room, in all rooms") else continue
    if is_guarantee_denied(sentence, at) or is_said_of_another(sentence, bed, at, end) { continue }
    if any word in 0..sentence.word_count() { withdraws_guarantee(sentence, word, bed, at) } {
      return none
    }

    return (at, end)
  }

  none
}

// Whether the word at this position withdraws what the words at `every_room` guarantee. Across a
// dash or a colon, a denied guarantee may be about something else, unless that's all that's said.
fn withdraws_guarantee(sentence: Sentence, at: Int, bed: Phrase, every_room: Int) -> Bool {
  if sentence.phrase(at, "on request, upon request") is not none { return true }
  if sentence.phrase(at, "not guaranteed, but not guaranteed, no guarantee, no guarantees")
        is some(end)
      and counts.ends_a_count(sentence, end)
      and every_room < at
      and not sentence.has_break(every_room, at) {
    return true
  }

  is_denial = sentence.phrase(at, "no guarantee, no guarantees") is not none
    or sentence.word(at) is "guarantee" | "guaranteed" and is_guarantee_denied(sentence, at)
  is_denial
    and [bed.from, every_room].any(it => not sentence.has_break(min(at, it), max(at, it) + 1))
}

fn is_guarantee_denied(sentence: Sentence, at: Int) -> Bool {
  clauses.find_since_break(sentence, at, denials) is some(denial)
    and not refusals.is_idiom(sentence, denial)
}

// Whether the words from `from` up to `to` are plainly about something else, as in "a TV in every
// room, and a crib" and "a crib, and a TV in every room". In doubt, they're about the bed.
fn is_said_of_another(sentence: Sentence, bed: Phrase, from: Int, to: Int) -> Bool {
  // Then they follow no other noun, as in "we have a crib; yes, one in every room".
  if sentence.word(from - 1) is "" | "one" or clauses.is_divider(sentence, from - 1) {
    return false
  }

  if from < bed.from {
    opens_on_the_bed = sentence.has_break(from - 1, from + 1) and bed.from == to + 1
    return clauses.is_divider(sentence, to) and not opens_on_the_bed
  }

  // The other dividers may only go on with a list, as in "a crib and a TV in every room".
  for at in bed.to..from {
    if sentence.word(at) is ";" | "but" { return true }
    if sentence.word(at) == "," { return sentence.word(at + 1) is "and" | "but" }
  }

  false
}

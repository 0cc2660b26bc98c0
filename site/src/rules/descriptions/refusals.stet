// Tells a refusal, such as "no crib" or "cribs are not available", from a promise. A guarantee is
// denied by other words, which are in guarantees.stet.
import ./clauses
import ./counts
import ./furniture
import ./phrases { Reading }
import ./sentences { Sentence }

// An apostrophe parts words, so "t" is the end of "can't" or "don't", and "aren t" is "aren't".
const words_before = "no, not, t, cannot, without, unsuitable"
const words_after = "not, are not, is not, aren t, isn t, unavailable"

// Only these refuse a promise that's on the other side of a dash or a colon.
const plain_refusals =
  "not available, not provided, not included, not allowed, not possible, unavailable"

const idioms = "no more than, not more than, no charge, no cost, no fee, no extra charge, "
  + "no extra cost, no extra fee, no additional charge, no additional cost, no additional fee, "
  + "no smoking, not only, not just, not including, not counting, not far, not to be missed, t miss"

// Whether the sentence refuses what was read at this position.
internal fn is_refused(sentence: Sentence, at: Int, reading: Reading) -> Bool {
  // These are never refused, since that would be "doesn't sleep".
  if sentence.word(at) is "sleeps" | "accommodates" { return false }
  follows_a_refusal(sentence, at) or precedes_a_refusal(sentence, at, reading)
}

// Whether the words from here only sound like a no, as "no charge" and "don't miss" do.
internal fn is_idiom(sentence: Sentence, at: Int) -> Bool {
  sentence.phrase(at, idioms) is not none
}

internal fn follows_a_refusal(sentence: Sentence, at: Int) -> Bool {
  follows_a_heading(sentence, at)
    or clauses.find_since_break(sentence, at, words_before) is some(refusal)
      and not is_idiom(sentence, refusal)
}

// Whether a plain refusal is the whole clause before a dash or a colon, as in "not available:
// cribs".
fn follows_a_heading(sentence: Sentence, at: Int) -> Bool {
  start = clauses.find_before(sentence, at, plain_refusals) else return false
  end = sentence.phrase(start, plain_refusals) else panic("it was just found")
  if not sentence.has_break(end - 1, end + 1) or sentence.has_break(end, at + 1) { return false }
  if clauses.is_start(sentence, start) { return true }

  // Before a dash, it's about what came earlier, as in "parking: not available - two queen beds".
  (sentence.has_break(start - 1, start + 1) or clauses.is_divider(sentence, start - 1))
    and sentence.gap_before(end).has(':')
}

// After a dash or a colon, a plain refusal has to come first, as in "cribs - not available".
fn precedes_a_refusal(sentence: Sentence, at: Int, reading: Reading) -> Bool {
  start = past_second_bed(sentence, at, reading) else reading.end
  end = sentence.phrase(start, words_after) else return false
  if is_idiom(sentence, start) { return false }
  not sentence.has_break(reading.end - 1, end) or any word in start..end {
    sentence.phrase(word, plain_refusals) is not none
      and not sentence.has_break(reading.end - 1, word)
  }
}

// Two kinds of bed share a verb if they open a clause with no number, as in "cribs and extra beds
// are not available", but not in "it has bunks and extra beds are not available".
fn past_second_bed(sentence: Sentence, at: Int, reading: Reading) -> Int? {
  // These words open one too, as in "please note that". "And" or "with" may only go on with a list.
  opens_clause = clauses.is_start(sentence, at) or sentence.word(at - 1) is "but" | "that" | "note"
  if reading.subject is not :furniture(_, _)
      or counts.has_number(sentence, at)
      or not opens_clause {
    return none
  }

  next = try sentence.phrase(reading.end, "and, or, &")
  furniture.read(sentence, next)?.end
}

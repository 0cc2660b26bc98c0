// Reads the numbers that count people or beds.
import ./clauses
import ./people
import ./sentences { Sentence }

// These may come before a number, and don't change it.
internal const fillers =
  "up to, as many as, no more than, a maximum of, maximum, max, of, comfortably"

// "A" or "an" counts one. This and `read_range` return the count, and the position of the word
// after it.
internal fn read_article(sentence: Sentence, at: Int) -> (Int, Int)? {
  if sentence.word(at) is "a" | "an" { (1, at + 1) } else { none }
}

// A range such as "2-4" promises its top.
internal fn read_range(sentence: Sentence, at: Int) -> (Int, Int)? {
  first = try sentence.number(at)
  if sentence.number(at + 1) is some(second) {
    // In "sleeps 2 - 25 square meters", the second number counts something else.
    if sentence.quote(at, at + 2).has(' ')
        and not ends_a_count(sentence, at + 2)
        and sentence.phrase(at + 2, people.nouns(:anyone)) is none {
      return (first, at + 1)
    }

    return (if first == 20 and second < 10 { first + second } else { max(first, second) }, at + 2)
  }

  // A range goes up, so "4 or 2 adults and a baby" is a choice of parties.
  if sentence.word(at + 1) is "to" | "or" and sentence.number(at + 2) is some(top) and top > first {
    return (top, at + 3)
  }

  (first, at + 1)
}

// What this one word counts, whether it's an article or a number.
internal fn of_word(sentence: Sentence, at: Int) -> Int? {
  read_article(sentence, at)?.0 else sentence.number(at)
}

internal fn has_number(sentence: Sentence, at: Int) -> Bool { of_word(sentence, at) is not none }

// "Room for two" is about people, but "room for two suitcases" isn't.
internal fn ends_a_count(sentence: Sentence, at: Int) -> Bool {
  clauses.is_stop(sentence, at)
    or sentence.phrase(at, "and, or, with, in, on, at, to, who, sharing, comfortably") is not none
}

// Where one of the links ends, if it comes next, as it does in "max, plus".
internal fn past_link(sentence: Sentence, at: Int, wanted: Str) -> Int? {
  mark = sentence.past(at, fillers)
  sentence.phrase(if sentence.word(mark) is "," | "(" { mark + 1 } else { mark }, wanted)
}

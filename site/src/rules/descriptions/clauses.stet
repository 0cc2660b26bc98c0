// Where a sentence's clauses begin and end. A rule that needs other words than these adds its own,
// and says why. Dashes and colons aren't words, and are found by `Sentence.has_break`.
import ./sentences { Sentence }

// The words that join the items of a list, and those of them that always add.
internal const links = "and, &, plus, +, as well as"
internal const pluses = "plus, +"

fn is_mark(word: Str) -> Bool { word is "," | ";" | "(" | ")" }

// Whether the words stop here, at a mark or at either end of the sentence.
internal fn is_stop(sentence: Sentence, at: Int) -> Bool {
  word = sentence.word(at)
  word == "" or is_mark(word)
}

// Whether a clause may begin with this word. After a closing bracket, the earlier one goes on.
internal fn is_start(sentence: Sentence, at: Int) -> Bool {
  is_stop(sentence, at - 1) and sentence.word(at - 1) != ")"
}

// Whether a clause is over before this word. At an opening bracket, it's only interrupted.
internal fn is_end(sentence: Sentence, at: Int) -> Bool {
  is_stop(sentence, at) and sentence.word(at) != "("
}

// Whether this word comes between two clauses, so that what's said in one isn't about the other.
internal fn is_divider(sentence: Sentence, at: Int) -> Bool {
  word = sentence.word(at)
  is_mark(word) or word is "and" | "but" | "with"
}

// Where one of the words comes shortly before this position, in the same clause.
internal fn find_before(sentence: Sentence, at: Int, words: Str) -> Int? {
  for earlier in reverse at - 4..at {
    if is_divider(sentence, earlier) { return none }
    if sentence.phrase(earlier, words) is not none { return earlier }
  }

  none
}

// Likewise, but not across a dash or a colon, as the "no" is in "no pets - two queen beds".
internal fn find_since_break(sentence: Sentence, at: Int, words: Str) -> Int? {
  found = try find_before(sentence, at, words)
  if sentence.has_break(found, at + 1) { none } else { found }
}

// Splits English prose into sentences and words, and reads the numbers in it.

// `text` is in lower case, and `from` and `to` are its place in the sentence, in bytes.
data Word { text: Text, from: Size, to: Size }

pub type Sentence { pub readonly text: Text, words: List<Word> }

const letters = ascii_set_where(c => c is 'a'..='z' | 'A'..='Z' | '0'..='9')

// Joined together again, the sentences are the whole text.
pub fn split(text: Str) -> List<Sentence> {
  var found = List<Sentence>(), start = 0
  for at, byte in text.bytes {
    is_stop = byte is '.' | '!' | '?' | '\n' and not runs_on(text[..at + 1], text[at + 1..])
    if is_stop or at == text.size - 1 {
      found.push(Sentence { text: text[start..at + 1], words: words_in(text[start..at + 1]) })
      start = at + 1
    }
  }

  found
}

// "Sleeps max. Five" is one sentence, but "Sleeps 5 max. Tea on arrival" is two.
fn runs_on(before: Str, after: Str) -> Bool {
  if not before.ends_with("max.") and not before.ends_with("Max.") { return false }
  next = words_in(after).first() else return true
  after[next.from] is not 'A'..='Z' or number_words.has(next.text)
}

// The marks that change a meaning count as words. The rest only part them, so "can't" is two.
fn words_in(text: Str) -> List<Word> {
  var found = List<Word>(), from = 0
  while from < text.size {
    to = max(text.bytes.skip(from, letters), from + 1)
    if letters.has(text[from]) or text[from] is ',' | ';' | '(' | ')' | '+' | '&' {
      found.push(Word { text: text[from..to].lower_ascii(), from, to })
    }

    from = to
  }

  found
}

pub fn Sentence.word_count(self) -> Size { @words.size }

// There's an empty word at each position before the start or past the end.
pub fn Sentence.word(self, at: Int) -> Str {
  if 0 <= at < @words.size { @words[at].text } else { "" }
}

// The words from `from` up to `to`, as they were written.
pub fn Sentence.quote(self, from: Int, to: Int) -> Text {
  @text[@words[from].from..@words[to - 1].to]
}

// If one of the phrases starts at this word, returns where the first such one ends. They're parted
// by commas.
pub fn Sentence.phrase(self, at: Int, phrases: Str) -> Int? {
  for phrase in phrases.split(',') {
    wanted = phrase.words().list()
    if every i, word in wanted { @word(at + i) == word } { return at + wanted.size }
  }

  none
}

const number_words = [
  "one", "two", "three", "four", "five", "six", "seven", "eight", "nine", "ten", "eleven", "twelve",
  "thirteen", "fourteen", "fifteen", "sixteen", "seventeen", "eighteen", "nineteen", "twenty",
]

// A number of four digits or more is a year or a price, and not a count.
pub fn Sentence.number(self, at: Int) -> Int? {
  word = @word(at)
  if number_words.find(word) is some(position) { return position + 1 }
  if word.size > 3 { return none }
  word.to_int()
}

// Splits English prose into sentences and words, and reads the numbers in it.
import unicode

// `text` is in lower case, and `from` and `to` are its place in the sentence, in bytes.
data Word { text: Text, from: Size, to: Size }

pub type Sentence { pub readonly text: Text, words: List<Word> }

const letters = ascii_set_where(c => c is 'a'..='z' | 'A'..='Z' | '0'..='9')
const digits = ascii_set_where(c => c is '0'..='9')
const endings = ascii_set(`.!?)"'`)

// Joined together again, the sentences are the whole text.
pub fn split(text: Str) -> List<Sentence> {
  var found = List<Sentence>(), start = 0
  while start < text.size {
    end = start + first_size(text[start..])
    found.push(Sentence { text: text[start..end], words: words_in(text[start..end]) })
    start = end
  }

  found
}

// A name is one sentence, whatever marks it has. The "No." of "No. 7" is left out of its words, so
// that it isn't taken to refuse what follows.
pub fn of_name(name: Str) -> Sentence {
  whole = Sentence { text: name, words: words_in(name) }
  whole.without_words(at => {
    next = whole.word(at + 1)
    whole.word(at) == "no" and (number_words.has(next) or next.bytes.first() is some('0'..='9'))
  })
}

// The words that are left out aren't read, but are still there in a quote.
pub fn Sentence.without_words(self, is_left_out: fn(Int) -> Bool) -> Sentence {
  var kept = List<Word>()
  for at, word in @words {
    if not is_left_out(at) { kept.push(word) }
  }

  Sentence { text: @text, words: kept }
}

// The text with this sentence cut. If that ended a line, the line still ends there.
pub fn without(text: Str, cut: Str) -> Text {
  var kept = List<Text>()
  for sentence in split(text) {
    if sentence.text != cut {
      kept.push(sentence.text)
    } else if cut.ends_with("\n") and kept.last()?.ends_with("\n") == false {
      kept.push("\n")
    }
  }

  kept.join("").trim()
}

// The size of the first sentence, with all the marks that close it.
fn first_size(text: Str) -> Int {
  for at, byte in text.bytes {
    if byte == '\n' { return at + 1 }
    if byte is '!' | '?' or byte == '.' and not runs_on(text[..at], text[at + 1..]) {
      end = text.bytes.skip(at, endings)
      return if text[end..].starts_with("”") { end + "”".size } else { end }
    }
  }

  text.size
}

// Whether a full stop is inside a sentence, as in "0.5 km" and "5 min. away". "Sleeps max. Five" is
// one sentence, but "Sleeps 5 max. Tea on arrival" is two.
fn runs_on(before: Str, after: Str) -> Bool {
  last = words_in(before).last() else return false
  next = words_in(after).first_where(word => letters.has(word.text[0])) else return false
  if last.to < before.size { return false }
  if next.from == 0 and after[0] is 'a'..='z' or is_decimal_point(before, after) { return true }
  last.text is "max" | "approx" | "incl" | "min" | "mins" | "sq" | "ft"
    and (after[next.from] is not 'A'..='Z' or last.text == "max" and number_words.has(next.text))
}

fn is_decimal_point(before: Str, after: Str) -> Bool {
  before.bytes.last() is some('0'..='9') and after.bytes.first() is some('0'..='9')
}

// The marks that change a meaning count as words. The rest only part them, so "can't" is two,
// though "0.5" is one.
fn words_in(text: Str) -> List<Word> {
  var found = List<Word>(), from = 0
  while from < text.size {
    var to = max(text.bytes.skip(from, letters), from + 1)
    if text.bytes.get(to) == '.' and is_decimal_point(text[..to], text[to + 1..]) {
      to = text.bytes.skip(to + 1, letters)
    }

    if letters.has(text[from]) or text[from] is ',' | ';' | '(' | ')' | '+' | '&' {
      found.push(Word { text: text[from..to].lower_ascii(), from, to })
    }

    from = to
  }

  found
}

pub fn Sentence.word_count(self) -> Size { @words.size }

// There's an empty word at each position before the start or past the end.
pub fn Sentence.word(self, at: Int) -> Str {
  if 0 <= at < @words.size { @words[at].text } else { "" }
}

// The words from `from` up to `to`, as they were written.
pub fn Sentence.quote(self, from: Int, to: Int) -> Text {
  @text[@words[from].from..@words[to - 1].to]
}

// What's written between this word and the one before it. The last gap comes after the last word.
pub fn Sentence.gap_before(self, at: Int) -> Str {
  @text[(@words.get(at - 1)?.to else 0)..(@words.get(at)?.from else @text.size)]
}

// Whether a colon, a dash or the like comes among the words from `from` up to `to`.
pub fn Sentence.has_break(self, from: Int, to: Int) -> Bool {
  [":", " -", "- ", "--", "–", "—", "|", "•"].any(mark => @quote(from, to).contains(mark))
}

// If one of the phrases starts at this word, returns where the first such one ends. They're parted
// by commas.
pub fn Sentence.phrase(self, at: Int, phrases: Str) -> Int? {
  for phrase in phrases.split(',') {
    wanted = phrase.words().list()
    if every i, word in wanted { @word(at + i) == word } { return at + wanted.size }
  }

  none
}

// Where the words from here stop being any of the phrases.
pub fn Sentence.past(self, at: Int, phrases: Str) -> Int {
  var end = at
  while @phrase(end, phrases) is some(next) { end = next }
  end
}

const number_words = [
  "one", "two", "three", "four", "five", "six", "seven", "eight", "nine", "ten", "eleven", "twelve",
  "thirteen", "fourteen", "fifteen", "sixteen", "seventeen", "eighteen", "nineteen", "twenty",
]

// A number of four digits or more is a year or a price, and not a count. "3x" and "3.5" are three.
pub fn Sentence.number(self, at: Int) -> Int? {
  word = @word(at).cut('.').0
  if number_words.find(word) is some(position) { return position + 1 }
  if word.size > 3 { return none }
  (word.strip_suffix("x") else word).to_int()
}

const currency_signs = ["$", "€", "£", "¥"]
const currency_codes = ["usd", "eur", "gbp"]

// Whether the word is a sum of money, as in "$20", "15–20 €" and "USD 20". The "two" of "two $20
// beds" isn't.
pub fn Sentence.is_price(self, at: Int) -> Bool {
  if @number(at) is none { return false }
  (from, to) = (at - Int(@is_range_dash(at)), at + 1 + Int(@is_range_dash(at + 1)))
  currency_signs.any(sign => unicode.trim(@gap_before(from)).ends_with(sign))
    or currency_signs.any(sign => unicode.trim(@gap_before(to)).starts_with(sign))
      and @number(to) is none
    or currency_codes.has(@word(from - 1))
    or currency_codes.has(@word(to)) and @number(to + 1) is none
}

// Whether only a dash joins this number to the one before it, as in "5–6".
pub fn Sentence.is_range_dash(self, at: Int) -> Bool {
  @number(at - 1) is not none and @number(at) is not none and @gap_before(at) is "-" | "–"
}

// README.md lists these. "In" isn't one, because of "six in all".
const units = [
  "second", "seconds", "min", "mins", "minute", "minutes", "hr", "hrs", "hour", "hours", "day",
  "days", "night", "nights", "week", "weeks", "month", "months", "year", "years", "am", "pm", "a.m",
  "p.m", "o'clock", "o’clock", "cm", "m", "meter", "meters", "metre", "metres", "km", "kilometer",
  "kilometers", "kilometre", "kilometres", "inch", "inches", "ft", "foot", "feet", "yard", "yards",
  "mile", "miles", "sq", "sqm", "square", "acre", "acres", "kg", "lb", "lbs", "degree", "degrees",
  "°", "percent", "%", "dollar", "dollars", "euro", "euros", "€", "pound", "pounds",
]

const tens = ["twenty", "thirty", "forty", "fifty", "sixty", "seventy", "eighty", "ninety"]

// The whole numbers in a word, as in "six", "6" and "6pax", unless they come just before a unit. A
// piece of a longer number isn't one, as in "twenty-six", "4.5", "5,000" and "10:30".
pub fn Sentence.bare_numbers(self, at: Int) -> List<Int> {
  word = @words[at]
  spelled = if word.text == "dozen" {
    some(12)
  } else {
    number_words.find(word.text).map(i => i + 1)
  }

  if spelled is some(number) {
    ends_tens = number < 10 and tens.has(@word(at - 1)) and not @has_break(at - 1, at + 1)
    is_free = not ends_tens and not leads_to(@text[word.to..], ["hundred", "thousand"] + units)
    return if is_free { [number] } else { [] }
  }

  var found = List<Int>(), from = word.from
  while from < word.to {
    to = @text.bytes.skip(from, digits)
    if @text[from..to].to_int() is some(number)
        and not joins_digits(@text, from - 1)
        and not joins_digits(@text, to)
        and @text[to..word.to].lower_ascii() is not "st" | "nd" | "rd" | "th"
        and not leads_to(@text[to..], units) {
      found.push(number)
    }

    from = to + 1
  }

  found
}

// Whether the byte at this position is a mark inside one number.
fn joins_digits(text: Str, at: Int) -> Bool {
  if text.bytes.get(at - 1) is not some('0'..='9') or at == text.size { return false }
  (text[at], text.bytes.skip(at + 1, digits) - at - 1) is ('.', 1..) | (':', 2) | (',', 3)
}

// Whether one of these words comes next, past nothing but spaces or a hyphen.
fn leads_to(rest: Str, wanted: [Str]) -> Bool {
  next = (rest.strip_prefix("-") else unicode.trim(rest)).lower_ascii()
  wanted.any(word => {
    next.starts_with(word) and (word == "°" or next.bytes.get(word.size) is not some('a'..='z'))
  })
}

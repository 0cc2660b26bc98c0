// Reads what a description or a name promises. It goes by common English phrases, and can miss
// others. This walks along each sentence, and leaves each subject to a module of its own.
import ./bed_lists
import ./doors
import ./furniture
import ./guarantees
import ./people
import ./phrases { Phrase, Reading, Subject }
import ./promised_rollaways
import ./refusals
import ./sentences { Sentence }
import ../inn { Source }

// `sentence` is the one that `quote` is from. If that speaks of a connecting door, the promise is
// `for_pair`, and so may count on the room next door.
pub data Promise { subject: Subject, quote: Text, sentence: Text, for_pair: Bool }

// `neighbors` are the names of the rooms that this one has doors to.
pub fn read(description: Str, neighbors: [Text] = []) -> List<Promise> {
  var found = List<Promise>()
  for sentence in sentences_in(description) {
    for_pair = doors.offers_a_pair(sentence, neighbors)
    var offered = offered_in(sentence, :description)
    offered += bed_lists.totals(sentence, offered)
    allowance = promised_rollaways.allowance(sentence, offered)
    for phrase in offered {
      said = guarantees.read(sentence, phrase) else phrase
      quote = sentence.quote(said.from, said.to)
      subject = if allowance is some(it) { said.subject.counting_on(it) } else { said.subject }
      found.push(Promise { subject, quote, sentence: sentence.text, for_pair })
    }
  }

  found
}

pub fn read_name(name: Str) -> List<Promise> {
  sentence = sentences.of_name(name)
  offered_in(sentence, :name).map(phrase => Promise {
    subject: phrase.subject,
    quote: sentence.quote(phrase.from, phrase.to),
    sentence: sentence.text,
    for_pair: false,
  })
}

// A word such as "accommodates" is left out where it leads to beds, so that their number isn't
// taken for people.
internal fn sentences_in(description: Str) -> List<Sentence> {
  sentences.split(description)
    .map(whole => whole.without_words(at => furniture.leads_to_beds(whole, at)))
}

internal fn offered_in(sentence: Sentence, source: Source) -> List<Phrase> {
  phrases_in(sentence, source).filter(phrase => not phrase.is_refusal)
}

internal fn phrases_in(sentence: Sentence, source: Source) -> List<Phrase> {
  var found = List<Phrase>(), at = 0
  while at < sentence.word_count() {
    reading = read_to_break(sentence, at, source) else {
      at += 1
      continue
    }

    is_refusal = refusals.is_refused(sentence, at, reading)
    phrase = Phrase { subject: reading.subject, from: at, to: reading.end, is_refusal }
    if is_refusal {
      found.push(phrase)
    } else if not people.is_aside(sentence, at, reading) {
      found.push(promised_rollaways.with_extra_sleepers(sentence, phrase))
    }

    at = reading.end
  }

  found
}

// A phrase may run over a dash or a colon, but then a refusal would too, as in "not for a child -
// 6 adults". So one that's refused ends there, unless that's the dash of a range such as "5–6".
fn read_to_break(sentence: Sentence, at: Int, source: Source) -> Reading? {
  reading = try read_phrase(sentence, at, source)
  for next in at + 1..reading.end {
    is_break = sentence.has_break(next - 1, next + 1) and not sentence.is_range_dash(next)
    if is_break and refusals.is_refused(sentence, at, reading) {
      return read_phrase(sentence.without_words(word => word >= next), at, source)
    }
  }

  reading
}

// A name is read for people only, so "Queen Anne Room" promises nothing.
fn read_phrase(sentence: Sentence, at: Int, source: Source) -> Reading? {
  if source == :name { return people.read(sentence, at) }
  doors.read(sentence, at) else furniture.read(sentence, at) else people.read(sentence, at)
}

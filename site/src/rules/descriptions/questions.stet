// Asks the innkeeper about each number that wasn't read, and that could be too many guests.
import unicode
import ./phrases { Phrase }
import ./promises
import ./sentences { Sentence }
import ../challenges { Challenge, Fix }
import ../inn { Answer, RoomType, Source, max_guests }
import ../words

// The numbers in a sentence that are part of no promise and no refusal.
internal data Unread { source: Source, sentence: Text, numbers: List<Int> }

pub fn of(room: RoomType) -> List<Challenge> {
  claim result.is_empty() == is_settled(room)

  var found = List<Challenge>()
  for unread in unread_in(room) {
    question = ask(room, unread) else continue

    // A sentence that's written twice has one answer, and so is asked about once.
    if not found.any(it => it.fixes.last() == question.fixes.last()) { found.push(question) }
  }

  found
}

pub spec fn is_settled(room: RoomType) -> Bool {
  every unread in unread_in(room) { is_answered(unread, room) }
}

// Whether she has answered for each number that a guest could take for more than is advertised.
spec fn is_answered(unread: Unread, room: RoomType) -> Bool {
  every number in unread.numbers {
    number <= room.advertised or number > 12 or room.answers.has(answer_for(unread, number))
  }
}

// Writing the next sentence may put a space or a full stop beside this one, which isn't rewording.
fn answer_for(unread: Unread, number: Int) -> Answer {
  Answer { source: unread.source, wording: unicode.trim(unread.sentence).trim_suffix("."), number }
}

fn ask(room: RoomType, unread: Unread) -> Challenge? {
  claim (result is none) == is_answered(unread, room)

  // The answer that's offered is for this room, and for numbers in this sentence alone.
  claim if result is some(question) {
    question.fixes.last()?.change is some(:room(id, :answer(given)))
      and id == room.id
      and every answer in given {
        unread.numbers.has(answer.number) and answer == answer_for(unread, answer.number)
      }
  }

  var missing = List<Answer>()
  for number in unread.numbers {
    answer = answer_for(unread, number)
    is_known = room.answers.has(answer) or missing.has(answer)
    if room.advertised < number <= max_guests and not is_known { missing.push(answer) }
  }

  if missing.is_empty() { return none }

  numbers = words.series(missing.map(it => "{it.number}"))
  question = "{if missing.size == 1 { "Is" } else { "Are" }} {numbers} about guests?"
  quote = unicode.trim(unread.sentence)
  cut = Fix { label: "Cut that sentence", change: :room(room.id, :cut(unread.sentence)) }
  deny = Fix { label: "It isn't about guests", change: :room(room.id, :answer(missing)) }
  (title, fixes): (Text, List<Fix>) = match unread.source {
    :name => ("A room is named “{quote}”", [deny])
    :description => ("The description of {room.title()} says “{quote}”", [cut, deny])
  }

  detail = "{question} The room is advertised for {room.advertised}."
  Challenge { topic: :room(room.id), title, detail, fixes }
}

internal fn unread_in(room: RoomType) -> List<Unread> {
  [left_over(sentences.of_name(room.name), :name)]
    + promises.sentences_in(room.description).map(sentence => left_over(sentence, :description))
}

fn left_over(sentence: Sentence, source: Source) -> Unread {
  by_word = List.filled_by(sentence.word_count(), at => sentence.bare_numbers(at))

  // Reading is slow, and most sentences have no number.
  phrases = if by_word.all(it => it.is_empty()) {
    List<Phrase>()
  } else {
    promises.phrases_in(sentence, source)
  }

  var numbers = List<Int>()
  for at, found in by_word {
    if not phrases.any(it => it.from <= at < it.to) { numbers += found }
  }

  Unread { source, sentence: sentence.text, numbers }
}

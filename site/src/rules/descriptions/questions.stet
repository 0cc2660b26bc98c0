// Asks the innkeeper about each number that wasn't read, and that could be too many guests.
import unicode
import ../challenges { Challenge, Fix }
import ../inn { Answer, RoomType, max_guests }
import ./promises { Unread }
import ../words

pub fn of(room: RoomType) -> List<Challenge> {
  claim result.is_empty() == is_settled(room)

  var found = List<Challenge>()
  for unread in promises.unread(room) {
    question = ask(room, unread) else continue

    // A sentence that's written twice has one answer, and so is asked about once.
    if not found.any(it => it.fixes.last() == question.fixes.last()) { found.push(question) }
  }

  found
}

pub spec fn is_settled(room: RoomType) -> Bool {
  every unread in promises.unread(room) { is_answered(unread, room) }
}

// Whether she has answered for each number that a guest could take for more than is advertised.
spec fn is_answered(unread: Unread, room: RoomType) -> Bool {
  every number in unread.numbers {
    number <= room.advertised or number > 12 or room.answers.has(answer_for(unread, number))
  }
}

// Writing the next sentence may put a space or a full stop beside this one, which isn't rewording.
fn answer_for(unread: Unread, number: Int) -> Answer {
  Answer { source: unread.source, wording: unicode.trim(unread.sentence).trim_suffix("."), number }
}

fn ask(room: RoomType, unread: Unread) -> Challenge? {
  claim (result is none) == is_answered(unread, room)

  // The answer that's offered is for this room, and for numbers in this sentence alone.
  claim if result is some(question) {
    question.fixes.last()?.change is some(:room(id, :answer(given)))
      and id == room.id
      and every answer in given {
        unread.numbers.has(answer.number) and answer == answer_for(unread, answer.number)
      }
  }

  var missing = List<Answer>()
  for number in unread.numbers {
    answer = answer_for(unread, number)
    is_known = room.answers.has(answer) or missing.has(answer)
    if room.advertised < number <= max_guests and not is_known { missing.push(answer) }
  }

  if missing.is_empty() { return none }

  numbers = words.series(missing.map(it => "{it.number}"))
  question = "{if missing.size == 1 { "Is" } else { "Are" }} {numbers} about guests?"
  quote = unicode.trim(unread.sentence)
  cut = Fix { label: "Cut that sentence", change: :room(room.id, :cut(unread.sentence)) }
  deny = Fix { label: "It isn't about guests", change: :room(room.id, :answer(missing)) }
  (title, fixes): (Text, List<Fix>) = match unread.source {
    :name => ("A room is named “{quote}”", [deny])
    :description => ("The description of {room.title()} says “{quote}”", [cut, deny])
  }

  detail = "{question} The room is advertised for {room.advertised}."
  Challenge { topic: :room(room.id), title, detail, fixes }
}

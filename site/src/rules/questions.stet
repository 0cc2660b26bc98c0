// Asks the innkeeper about each number that wasn't read, and that could be too many guests.
import unicode
import ./challenges { Challenge, Fix }
import ./inn { RoomType, max_guests }
import ./promises { Unread }
import ./words

pub fn of(room: RoomType) -> List<Challenge> {
  claim result.is_empty() == is_settled(room)

  promises.unread(room.description).filter_map(unread => ask(room, unread))
}

// Whether no number is left that a guest could take for more people than are advertised.
pub spec fn is_settled(room: RoomType) -> Bool {
  every unread in promises.unread(room.description) {
    every number in unread.numbers { number <= room.advertised or number > 12 }
  }
}

fn ask(room: RoomType, unread: Unread) -> Challenge? {
  numbers = unread.numbers.filter(number => room.advertised < number <= max_guests)
  if numbers.is_empty() { return none }

  named = Set.of(numbers).map(number => "{number}")
  question = "{if named.size == 1 { "Is" } else { "Are" }} {words.series(named)} about guests?"
  Challenge {
    topic: :room(room.id),
    title: "The description of {room.title()} says “{unicode.trim(unread.sentence)}”",
    detail: "{question} The room is advertised for {room.advertised}.",
    fixes: [Fix { label: "Cut that sentence", change: :room(room.id, :cut(unread.sentence)) }],
  }
}

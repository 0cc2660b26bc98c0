// Ways for tests to try a description.
import ./descriptions
import ./phrases { Subject }
import ./promises
import ../challenges { Challenge }
import ../helpers { after, small_inn }
import ../inn { Inn }
import ../listing { publish }

// The ids of the room in `small_inn`, and of those in the example.
pub const attic = 5
pub const garden = 5
pub const harbor = 6
pub const hayloft = 7

// A queen and a single, advertised for 3.
pub const triple = small_inn([:queen, :single], limit: 3, advertised: 3)

// What the text is read to promise, whatever the room.
pub fn subjects(text: Str) -> List<Subject> { promises.read(text).map(promise => promise.subject) }

pub fn described(house: Inn, text: Str, room: Int = attic) -> Inn {
  after(house, [:room(room, :describe(text))])
}

pub fn is_listed(house: Inn, text: Str) -> Bool { publish(described(house, text)) is not none }

// The detail of every challenge to the form, questions included.
pub fn reasons(house: Inn, text: Str) -> List<Text> {
  challenges.of(described(house, text)).map(it => it.detail)
}

// This and the next two give only the challenges to the description's own promises. So the inn may
// have other mistakes, as the example does, and no question can stand in for a challenge.
pub fn own_challenges(house: Inn, text: Str, room: Int = attic) -> List<Challenge> {
  changed = described(house, text, room: room)
  descriptions.challenge(changed, changed.room(room) else panic("no such room"))
}

pub fn own_reasons(house: Inn, text: Str, room: Int = attic) -> List<Text> {
  own_challenges(house, text, room: room).map(it => it.detail)
}

pub fn own_titles(house: Inn, text: Str) -> List<Text> {
  own_challenges(house, text).map(it => it.title.replace("The description of Attic ", ""))
}

// Each way to write a dash or a colon.
pub const marks = [" - ", " – ", "–", "—", " -- ", "--", "- ", " -", ": ", " | ", " • "]

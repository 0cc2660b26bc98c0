// What the words of a sentence can be read as.
import ../beds { Bed }
import ../groups { Group }

// How many of the listing's rollaways a sentence's people may count on.
pub type Allowance = all | up_to(Size)

// Bunks are counted in places, of which a frame has two. People are `with_rollaways` if their own
// sentence promises one.
pub type Subject =
  | guests(count: Int)
  | party(List<Group>)
  | with_rollaways(members: List<Group>, allowance: Allowance)
  | furniture(bed: Bed, count: Int)
  | guaranteed_cribs(count: Int)
  | guaranteed_rollaways
  | cribs_and_rollaways(cribs: Int, rollaways: Int)
  | connecting_door

// The same promise, with any people in it counting on rollaways.
internal fn Subject.counting_on(self, allowance: Allowance) -> Subject {
  match self {
    :guests(count) => :with_rollaways([Group { kind: :anyone, count }], allowance)
    :party(members) => :with_rollaways(members, allowance)
    else => self
  }
}

// What's found at some word. `end` is the position of the word after it.
internal data Reading { subject: Subject, end: Int }

// What a sentence's words from `from` up to `to` promise, or refuse.
internal data Phrase { subject: Subject, from: Int, to: Int, is_refusal: Bool = false }

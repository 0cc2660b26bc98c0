// What the words of a sentence can be read as.
import ../beds { Bed }
import ../groups { Group }

// Bunks are counted in places, of which a frame has two. People are `with_rollaways` if their own
// sentence promises one, and `most` is how many it does, or none if it gives no number.
pub type Subject =
  | guests(count: Int)
  | party(List<Group>)
  | with_rollaways(members: List<Group>, most: Size?)
  | furniture(bed: Bed, count: Int)
  | guaranteed_cribs(count: Int)
  | guaranteed_rollaways
  | cribs_and_rollaways(cribs: Int, rollaways: Int)
  | connecting_door

// What's found at some word. `end` is the position of the word after it.
internal data Reading { subject: Subject, end: Int }

// What a sentence's words from `from` up to `to` promise, or refuse.
internal data Phrase { subject: Subject, from: Int, to: Int, is_refusal: Bool = false }

// Adds up the beds that a sentence lists together, since they all have to be there at once.
import ./clauses { links }
import ./counts
import ./phrases { Phrase, Subject }
import ./promised_rollaways
import ./sentences { Sentence }
import ../beds { Bed }

// One item of a list, which is said by the words from `from` up to `to`.
data Listed { bed: Bed, count: Int, from: Int, to: Int }

// What the sentence's lists promise, besides each of the beds that are `offered` in them.
internal fn totals(sentence: Sentence, offered: [Phrase]) -> List<Phrase> {
  lists_in(sentence, offered).flat_map(list => add_up(list))
}

// A bed that follows a comma or a word such as "and" is in the same list as the one before, unless
// it only names that again, as in "we have a crib, and cribs are free".
fn lists_in(sentence: Sentence, offered: [Phrase]) -> List<List<Listed>> {
  var lists = List<List<Listed>>()
  for phrase in offered {
    :furniture(bed, count) = phrase.subject else continue
    item = Listed { bed, count, from: phrase.from, to: phrase.to }
    if lists.last() is some(list) and is_linked(sentence, item.from) {
      is_another = if bed == :rollaway {
        promised_rollaways.are_more(sentence, phrase)
      } else {
        counts.has_number(sentence, item.from)
      }

      if is_another or not list.any(it => it.bed == bed) { lists[lists.size - 1].push(item) }
    } else {
      lists.push([item])
    }
  }

  lists
}

fn is_linked(sentence: Sentence, at: Int) -> Bool {
  sentence.word(at - 1) == "," or any start in at - 3..at { sentence.phrase(start, links) == at }
}

// Beds are added up if one piece of furniture could pass for either. "A king and a double" takes
// two beds that could be called doubles.
fn add_up(list: [Listed]) -> List<Phrase> {
  var found = List<Phrase>()
  for kind in Bed.all {
    rivals = list.filter(it => it.bed == kind or kind == :double and it.bed is :king | :queen)
    if rivals is [first, .., last] and rivals.any(it => it.bed == kind) {
      subject = Subject.furniture(kind, rivals.sum(it => it.count))
      found.push(Phrase { subject, from: first.from, to: last.to })
    }
  }

  // A room may have a crib, and have a rollaway, and yet not have both.
  brought = list.filter(it => it.bed is :crib | :rollaway)
  cribs = brought.sum(it => if it.bed == :crib { it.count } else { 0 })
  rollaways = brought.sum(it => it.count) - cribs
  if cribs > 0 and rollaways > 0 and brought is [first, .., last] {
    found.push(Phrase {
      subject: :cribs_and_rollaways(cribs, rollaways),
      from: first.from,
      to: last.to,
    })
  }

  found
}

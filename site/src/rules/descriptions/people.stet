// Reads a number of people, such as "sleeps 4", or a party, such as "2 adults and a baby".
import ./clauses { links, pluses }
import ./counts { fillers }
import ./phrases { Reading }
import ./promised_rollaways
import ./sentences { Sentence }
import ../groups { Group, Kind }

// After one of these, a number is always people.
const sure_leads = "sleeps, can sleep, will sleep, sleeping, accommodates, accommodate, occupancy"
const group_leads = "family of, families of, party of, parties of, group of, groups of, beds for"

// After these it may count something else, as in "room for two suitcases".
const loose_leads = "sleep, fits, holds, suits, room for, space for, suite for, enough for, "
  + "ideal for, perfect for, great for, suitable for"

internal table nouns(kind: Kind) -> Str {
  :anyone  => "guests, guest, people, persons, person, friends, travelers, travellers, pax"
  :adult   => "adult, adults"
  :teen    => "teen, teens, teenager, teenagers"
  :child   => "child, children, kid, kids"
  :toddler => "toddler, toddlers"
  :baby    => "baby, babies, infant, infants"
}

internal fn read(sentence: Sentence, at: Int) -> Reading? {
  read_introduced(sentence, at) else read_bare(sentence, at)
}

// A number that follows words such as "sleeps" or "room for".
fn read_introduced(sentence: Sentence, at: Int) -> Reading? {
  sure = sentence.phrase(at, sure_leads) else sentence.phrase(at, group_leads)
  start = sentence.past(try (sure else sentence.phrase(at, loose_leads)), fillers)
  if read_group(sentence, start) is some((first, after)) {
    return read_party(sentence, first, after)
  }

  (count, end) = try read_count(sentence, start)
  reading = read_party(sentence, Group { kind: :anyone, count }, end)
  is_people = sure is not none
    or reading.end > end
    or counts.ends_a_count(sentence, end)
    or promised_rollaways.read_joined(sentence, end, pluses) is not none
  if is_people { reading } else { none }
}

// People who are counted with no introduction, unless it's for something other than sleeping.
fn read_bare(sentence: Sentence, at: Int) -> Reading? {
  (first, after) = try read_group(sentence, at)
  other_uses = "seats, seating, table, tub, sauna, breakfast, dinner"
  if clauses.find_before(sentence, at, other_uses) is not none { return none }
  read_party(sentence, first, after)
}

// Children with no introduction and nobody else aren't a party, as in "two children stay free".
internal fn is_aside(sentence: Sentence, at: Int, reading: Reading) -> Bool {
  reading.subject is :party(found)
    and not found.any(group => group.kind is :adult | :anyone)
    and read_group(sentence, at) is not none
}

// The group that ends at this position, with all those that are joined on to it.
fn read_party(sentence: Sentence, first: Group, at: Int) -> Reading {
  var found: List<Group> = [first], end = at
  while (read_added(sentence, end, found) else read_listed(sentence, end, found))
      is some((group, after)) {
    found.push(group)
    end = after
  }

  is_head_count = found.all(group => group.kind == :anyone)
  Reading { subject: if is_head_count { :guests(groups.size(found)) } else { :party(found) }, end }
}

// Such as "plus a baby" or ", and up to two teens". This and the next four return what they read,
// and the position of the word after it.
fn read_added(sentence: Sentence, at: Int, earlier: [Group]) -> (Group, Int)? {
  after = try counts.past_link(sentence, at, links)
  start = sentence.past(sentence.phrase(after, "their") else after, fillers)
  if sentence.phrase(start, "baby, infant, toddler, child, kid, teen, teenager, adult") is some(end)
      and counts.ends_a_count(sentence, end) {
    return (Group { kind: (try read_kind(sentence, start)).0, count: 1 }, end)
  }

  (group, end) = try read_group(sentence, start)

  // After a total, "and" may only begin a clause, as in "sleeps 4, and two children can share".
  if earlier.last()?.kind == :anyone and sentence.word(after - 1) == "and" {
    if not counts.ends_a_count(sentence, end) and sentence.phrase(end, links) is none {
      return none
    }
  }

  (group, end)
}

// A group that follows with just a comma or "with". That's not added if it may spell out a total,
// as in "4 guests, 2 adults and 2 children", or begin a choice, as in "3 adults, 2 adults and a
// child".
fn read_listed(sentence: Sentence, at: Int, earlier: [Group]) -> (Group, Int)? {
  link = if sentence.word(at) == "," { at + 1 } else { at }
  after = sentence.phrase(link, "with") else link
  (group, end) = try read_group(sentence, sentence.phrase(after, "up to, their") else after)
  if group.kind == :anyone or earlier.last()?.kind == :anyone { return none }
  if group.kind == :adult and earlier.any(it => it.kind == :adult) { return none }
  (group, end)
}

// Such as "four guests", "two couples" or "an infant".
fn read_group(sentence: Sentence, at: Int) -> (Group, Int)? {
  if sentence.phrase(at, "a couple of, a guest, a person") is not none { return none }
  if sentence.phrase(at, "two parents, parents") is some(end) {
    return (Group { kind: :adult, count: 2 }, end)
  }

  (count, noun) = try (counts.read_article(sentence, at) else read_count(sentence, at))
  if sentence.phrase(noun, "couple, couples") is some(end) {
    return (Group { kind: :adult, count: 2 * count }, end)
  }

  (kind, end) = try read_kind(sentence, noun)
  if is_a_thing(sentence, end - 1) { return none }
  (Group { kind, count }, end)
}

fn read_kind(sentence: Sentence, at: Int) -> (Kind, Int)? {
  noun = sentence.phrase(at, "small, young, little, older") else at
  (try Kind.all.first_where(kind => sentence.phrase(noun, nouns(kind)) is not none), noun + 1)
}

// "2+2" promises the sum, but in "2 + 2 teens" and "2 + 1 crib" the second number stands apart.
fn read_count(sentence: Sentence, at: Int) -> (Int, Int)? {
  (first, end) = try counts.read_range(sentence, at)
  if sentence.word(end) is "+" | "plus"
      and counts.read_range(sentence, end + 1) is some((second, noun))
      and read_kind(sentence, noun) is none | some((:anyone, _))
      and sentence.phrase(noun, "crib, cot") is none
      and promised_rollaways.read_joined(sentence, end, pluses) is none {
    return (first + second, noun)
  }

  (first, end)
}

// Whether this noun only says who something is for, as in "a baby cot" and "a child's bed". In "a
// baby - cot provided" it doesn't.
fn is_a_thing(sentence: Sentence, noun: Int) -> Bool {
  next = sentence.word(noun + 1)
  next == "s"
    or (next is "bed" | "beds" | "cot" | "cots" | "crib" | "cribs" | "bath" | "monitor"
      and sentence.quote(noun, noun + 2).lower_ascii() == "{sentence.word(noun)} {next}")
}

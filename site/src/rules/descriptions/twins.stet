// Catches a description that counts joinable twins both as a king and as two singles.
import ./clauses
import ./judging
import ./phrases { Phrase }
import ./promises { Promise }
import ./sentences { Sentence }
import ../beds { Bed }
import ../inn { Offer }

// Whether an offer has the big beds that are promised and the singles: not even one kind at a time,
// only by counting its twins both ways, or really.
internal type Supply = too_few | counted_twice | enough

const words_of_joining = "apart, together, join, joins, joined, joinable, zip, split, splits, "
  + "separates, separated, convert, converts"

const words_of_choice =
  "or, either, into, as, make, makes, become, becomes, on request, upon request"

internal fn supply(offer: Offer, description: Str, made: [Promise]) -> Supply {
  real_beds = offer.rooms.flat_map(room => room.beds)
  joinable = real_beds.count(bed => bed == :zip_twins)
  joined = max(from_twins(real_beds, made, :king), from_twins(real_beds, made, :double))
  parted = from_twins(real_beds, made, :single).ceil_div(2)
  if max(joined, parted) > joinable { return :too_few }

  in_question = [Bed.king, :double, :single].filter(kind => from_twins(real_beds, made, kind) > 0)
  if joined + parted <= joinable or offers_a_choice(description, in_question) { return :enough }

  :counted_twice
}

// How many promised beds of one kind would have to be made from joinable twins.
fn from_twins(real_beds: [Bed], made: [Promise], kind: Bed) -> Int {
  fixed = real_beds.sum(bed => if bed == :zip_twins { 0 } else { judging.passes_for(bed, kind) })
  var most = 0
  for promise in made {
    if promise.subject is :furniture(bed, count) and bed == kind { most = max(most, count - fixed) }
  }

  most
}

// Whether a sentence that names one of these beds offers a choice, as "a king or two singles" does.
fn offers_a_choice(description: Str, beds: [Bed]) -> Bool {
  promises.sentences_in(description).any(sentence => {
    promises.offered_in(sentence, :description).any(phrase => {
      phrase.subject is :furniture(bed, _)
        and beds.has(bed)
        and any at in 0..sentence.word_count() { is_choice_of(sentence, at, phrase) }
    })
  })
}

// Whether the word at this position offers a choice of the bed. An everyday word has to be in the
// bed's clause or to open one, since it may be about something else, as in "with tea or coffee".
fn is_choice_of(sentence: Sentence, at: Int, bed: Phrase) -> Bool {
  if sentence.phrase(at, words_of_joining) is not none { return true }
  if clauses.is_divider(sentence, at - 1)
      and sentence.phrase(at, "or, on request, upon request, available on request") is not none {
    return true
  }

  // Neither "as" in "as well as" offers a choice.
  sentence.phrase(at, words_of_choice) is not none
    and (sentence.phrase(at, "as well") else sentence.phrase(at - 2, "as well as")) is none
    and not any between in min(at, bed.from)..max(at, bed.from) {
      clauses.is_divider(sentence, between)
    }
}

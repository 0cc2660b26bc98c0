// The kinds of bed, and who can sleep in each part of one.
import json { Json }
import ./ages { Need }

// `sleeps` is the most people that the whole piece of furniture takes.
pub table Bed | title: Str       | noun: Str                | plural: Str               | sleeps: u8 {
  king        | "King"           | "king bed"               | "king beds"               | 2
  queen       | "Queen"          | "queen bed"              | "queen beds"              | 2
  double      | "Double"         | "double bed"             | "double beds"             | 2
  single      | "Single"         | "single bed"             | "single beds"             | 1
  zip_twins   | "Joinable twins" | "pair of joinable twins" | "pairs of joinable twins" | 2
  sofa_bed    | "Sofa bed"       | "double sofa bed"        | "double sofa beds"        | 2
  bunk        | "Bunk bed"       | "bunk bed"               | "bunk beds"               | 2
  child_bed   | "Child's bed"    | "child's bed"            | "children's beds"         | 1
  crib        | "Crib"           | "crib"                   | "cribs"                   | 1
  rollaway    | "Rollaway"       | "rollaway"               | "rollaways"               | 1
}

// The kinds that a room may have as its own. A rollaway belongs to the house.
pub const room_kinds: List<Bed> = Bed.all.filter(bed => bed != :rollaway)

pub Bed is Json

// Joinable twins are used either `whole`, as one king, or apart, as `left` and `right`.
pub type Part = whole | left | right | lower | upper

// How many people a part of a bed takes, which is 0 if the bed has no such part.
pub table places(bed: Bed, part: Part) -> Int {
  :king or :queen or :double or :sofa_bed or :zip_twins | :whole => 2
  :single or :child_bed or :crib or :rollaway | :whole => 1
  :zip_twins | :left or :right                         => 1
  :bunk      | :lower or :upper                        => 1
  _          | _                                       => 0
}

pub table suits(bed: Bed, part: Part, need: Need) -> Bool {
  :crib      | _      | :crib                 => true
  :crib      | _      | _                     => false
  _          | _      | :crib                 => false
  _          | :upper | :low_bed or :full_bed => false
  :child_bed | _      | :full_bed             => false
  _          | _      | _                     => true
}

// A crib takes only those who need one, and they sleep nowhere else.
pub proof fn cribs_are_for_babies(bed: Bed, part: Part, need: Need) {
  claim if suits(bed, part, need) { (bed == :crib) == (need == :crib) }
}

// Whether a guest who has this need can use every place that suits the `other`.
pub spec fn can_stand_in(need: Need, other: Need) -> Bool {
  need == other or need == :any_bed and other != :crib or need == :low_bed and other == :full_bed
}

// No rule keeps anyone out of a bed, but those on cribs, top bunks and children's beds.
pub proof fn other_beds_suit_everyone(bed: Bed, part: Part, need: Need) {
  claim if (bed == :crib) == (need == :crib) and not suits(bed, part, need) {
    part == :upper and need is :low_bed | :full_bed or bed == :child_bed and need == :full_bed
  }
}

// The sizes of beds are given in two tables, and this holds both to what a guest would expect.
pub proof fn beds_have_their_sizes(bed: Bed) {
  claim bed.sleeps == if bed is :single | :child_bed | :crib | :rollaway { 1 } else { 2 }
  claim places(bed, :whole) == if bed == :bunk { 0 } else { Int(bed.sleeps) }
  claim every part in [Part.left, :right] { places(bed, part) == Int(bed == :zip_twins) }
  claim every part in [Part.lower, :upper] { places(bed, part) == Int(bed == :bunk) }
}

// How many people these beds take. A crib is never counted as a bed.
pub fn beds_for(beds: [Bed]) -> Int {
  beds.sum(bed => if bed == :crib { 0 } else { Int(bed.sleeps) })
}

// How many guests who have this need could sleep in these beds.
pub fn places_suiting(beds: [Bed], need: Need) -> Int {
  // `left` and `right` are the same places as `whole`, so they aren't counted again.
  parts = [Part.whole, :lower, :upper]
  beds.sum(bed => parts.sum(part => if suits(bed, part, need) { places(bed, part) } else { 0 }))
}

// The innkeeper's age bands, which say what kind of bed a child of each age needs.
import json { Json }

pub const adult_age = 18

pub type Age = Int where 0 <= it < adult_age

pub table Need | label: Str {
  crib         | "a crib"
  low_bed      | "any bed but a top bunk"
  any_bed      | "any bed"
  full_bed     | "a full-size bed"
}

// Both `from` and `to` are in the band.
pub data Band { key id: Int, name: Text, from: Age, to: Age, need: Need } where from <= to
pub Band is Json

pub fn Band.holds(self, age: Int) -> Bool { @from <= age <= @to }

// A child who is in two bands has none, just as one who is in a gap, since choosing would be a
// guess.
pub fn band_for(bands: [Band], age: Int) -> Band? {
  claim (result is not none) == (bands.count(band => band.from <= age <= band.to) == 1)
  claim if result is some(band) { bands.has(band) and band.from <= age <= band.to }

  if bands.count(band => band.holds(age)) != 1 { return none }
  bands.first_where(band => band.holds(age))
}

// A run of ages that are all in the same `bands`. That's none for a gap, or several for an overlap.
pub data Fault { from: Age, to: Age, bands: List<Band> }

pub fn faults(bands: [Band]) -> List<Fault> {
  // An age is reported if, and only if, it isn't in exactly one band.
  claim every age in 0..adult_age {
    (bands.count(band => band.from <= age <= band.to) != 1)
      == any fault in result { fault.from <= age <= fault.to }
  }

  claim every fault in result { fault.from <= fault.to }

  var found = List<Fault>()
  for age in 0..adult_age {
    holders = bands.filter(band => band.holds(age))
    if holders.size == 1 { continue }
    if found.last() is some(last) and last.to == age - 1 and last.bands == holders {
      found[found.size - 1].to = age
    } else {
      found.push(Fault { from: age, to: age, bands: holders })
    }
  }

  found
}

// Whether this age is in just one band, and that has this need.
pub spec fn has_need(bands: [Band], age: Int, need: Need) -> Bool {
  bands.count(band => band.from <= age <= band.to) == 1 and every band in bands {
    if band.from <= age <= band.to { band.need == need }
  }
}

// The ages of the children who have this need, from the youngest.
pub fn ages_needing(bands: [Band], need: Need) -> List<Age> {
  claim every age in 0..adult_age { result.has(age) == has_need(bands, age, need) }
  claim every later in 0..result.size {
    every earlier in 0..later { result[earlier] < result[later] }
  }

  var found = List<Age>()
  for age in 0..adult_age {
    if band_for(bands, age)?.need == need { found.push(age) }
  }

  found
}

// The bands that a new form starts with. Top bunks are commonly kept for children of six or more.
pub const usual_bands: List<Band> = [
  Band { id: 1, name: "Babies", from: 0, to: 1, need: :crib },
  Band { id: 2, name: "Little ones", from: 2, to: 5, need: :low_bed },
  Band { id: 3, name: "Children", from: 6, to: 12, need: :any_bed },
  Band { id: 4, name: "Teens", from: 13, to: 17, need: :full_bed },
]

fn band(from: Age, to: Age) -> Band { Band { id: from, name: "", from, to, need: :any_bed } }

fn runs(bands: [Band]) -> List<(Int, Int, Int)> {
  faults(bands).map(fault => (Int(fault.from), Int(fault.to), Int(fault.bands.size)))
}

test "the usual bands hold every age once" {
  expect faults(usual_bands).is_empty()
  expect band_for(usual_bands, 12)?.name == "Children"
  expect band_for(usual_bands, 13)?.name == "Teens"
  expect ages_needing(usual_bands, :low_bed) == [2, 3, 4, 5]
}

test "gaps are found at the start, in the middle and at the end, in bands of any order" {
  expect runs([band(9, 16), band(1, 5)]) == [(0, 0, 0), (6, 8, 0), (17, 17, 0)]
  expect runs([]) == [(0, 17, 0)]
}

test "an age that ends one band and starts the next is an overlap" {
  bands = [band(0, 12), band(12, 17)]
  expect runs(bands) == [(12, 12, 2)]
  expect band_for(bands, 12) is none
}

test "overlaps of different bands are reported apart, even where they touch" {
  expect runs([band(0, 17), band(2, 4), band(5, 6)]) == [(2, 4, 2), (5, 6, 2)]
}

import ./helpers { adult, baby, child, one_room }
import ./search { arrange }

expect spans([2, 3, 4, 9, 11, 12]) == "2–4, 9 and 11–12"
expect furniture([:single, :queen, :single]) == "1 queen bed and 2 single beds"
expect members(Party { adults: 1, children: [7, 0] }) == "1 adult with children aged 7 and under 1"
expect members(Party { adults: 2, sharing: :nobody }) == "2 adults, in separate beds"

test "an arrangement is told bed by bed" {
  found =
    arrange(one_room([:zip_twins, :bunk, :crib]), [adult, adult, child, baby]) else panic("no fit")
  expect who_sleeps_where(found, 0)
    == "twins, joined: 2 adults; top bunk: a child aged 8; crib: a child aged under 1"
}

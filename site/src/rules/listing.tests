import random
import ./ages { Need }
import ./beds { room_kinds }
import ./changes { Change }
import ./example { heron }
import ./helpers { after, mended_heron, published, small_inn }

test "the mended example is published, with every party size arranged" {
  expect publish(heron) is none
  entries = published(mended_heron()).entries
  expect entries.map(entry => Int(entry.arrangements.size)) == [3, 2, 6, 5]
}

test "any one mistake holds the listing back" {
  mistake = each(
    Change.room(5, :advertise(4)),
    :room(7, :limit(5)),
    :room(6, :describe("Sleeps 3")),
    :band(3, :ages(6, 11)),
    :band(3, :ages(6, 13)),
    :own_cribs(3),
    :advertise_door(8, 6),
  )
  expect publish(after(mended_heron(), [mistake])) is none
}

test "a baby takes a guest's place only where the room is at its limit" {
  entries = published(mended_heron()).entries
  expect entries.map(entry => Int(entry.with_baby?.guests.size else 0)) == [4, 0, 6, 6]
}

test "a party that's larger than is advertised isn't told that it fits" {
  listing = published(after(mended_heron(), [:room(5, :advertise(2))]))
  garden = listing.entries[0]
  expect listing.verdict(garden, Party { adults: 3 }) == :refused(:over_advertised(2))
  expect listing.verdict(garden, Party { adults: 2, children: [0] }) is :fits(_)
}

test "after random edits, the listing is held back just while there's a challenge to show" {
  var rng = random.new(2), finished = 0
  for _ in 0..150 {
    var house = mended_heron()
    for _ in 0..6 {
      (room, bed) = (5 + rng.below(3), room_kinds[rng.below(room_kinds.size)])
      step: Change = match rng.below(8) {
        0 => :room(room, :add_bed(bed))
        1 => :room(room, :remove_bed(bed))
        2 => :room(room, :limit(1 + rng.below(8)))
        3 => :room(room, :advertise(1 + rng.below(8)))
        4 => :band(1 + rng.below(4), :ages(rng.below(18), rng.below(18)))
        5 => :band(1 + rng.below(4), :need(Need.all[rng.below(4)]))
        6 => :own_cribs(rng.below(6))
        else => :add_door(room, 5 + rng.below(3))
      }

      step.apply(edit house)
      expect (publish(house) is none) == not challenges.of(house).is_empty()
    }

    // Taking whatever fixes are offered has to come to an end.
    var taken = 0
    loop {
      fixes = challenges.of(house).flat_map(it => it.fixes)
      if fixes.is_empty() { break }
      fixes[rng.below(fixes.size)].change.apply(edit house)
      taken += 1
      expect taken < 30
    }

    expect (publish(house) is none) == not challenges.of(house).is_empty()
    if publish(house) is not none { finished += 1 }
  }

  expect finished > 120
}

test "a baby may come with more guests if one of them is a child" {
  house = after(small_inn([:queen, :crib]), [
    :add_room,
    :room(10, :add_bed(:bunk)),
    :add_door(5, 10),
  ])

  // Three adults would leave no place for the baby within the Attic's limit.
  pair = published(house).entries[2]
  expect pair.with_baby?.guests.map(guest => guest.age) == [none, none, 8, 1]
}

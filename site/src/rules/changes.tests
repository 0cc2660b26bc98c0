import ./challenges
import ./example { heron }
import ./helpers { after }

test "a room's doors go with it" {
  expect after(heron, [:remove_room(6)]).doors.is_empty()
  expect after(heron, [:remove_room(7)]).doors == heron.doors
}

test "the same two room types aren't connected twice, either way round" {
  expect after(heron, [:add_door(6, 5)]) == heron
  expect after(heron, [:add_door(6, 7)]).doors.last()?.advertised == 8
}

test "a change to something that has gone does nothing" {
  expect after(heron, [:room(99, :limit(1)), :band(99, :name("x")), :add_door(5, 99)]) == heron
}

test "a new band fills the gap" { expect faults(after(heron, [:add_band]).bands).is_empty() }

test "a full room takes no more beds" {
  expect after(heron, List.filled(20, Change.room(6, :add_bed(:single)))).rooms[1].beds.size == 8
}

test "a room that an order doesn't name goes last" {
  expect after(heron, [:order_rooms([7, 6])]).rooms.map(room => room.id) == [7, 6, 5]
}

test "cutting a sentence leaves no piece of it behind" {
  steps: List<Change> = [:room(6, :describe("Sleeps 6, just 0.5 km from the sea. Quiet."))]
  house = after(heron, steps)
  broken = challenges.of(house).first_where(it => it.topic == :room(6)) else panic("none")
  expect after(house, [broken.fixes[0].change]).rooms[1].description == "Quiet."
}

test "a cut takes the whole of the broken sentence, and leaves its neighbors as they were" {
  broken = each(
    "Sleeps 6.",
    "Sleeps six!!!",
    "Sleeps six?!",
    "Sleeps six...",
    "(Sleeps six.)",
    "“Sleeps six.”",
    "Sleeps 6 at $99.50 a night.",
    "Sleeps 6 in approx. 30 sq. m.",
    "Sleeps 6, incl. breakfast.",
    "Only 5 min. from town, it sleeps 6.",
    "See heron.example, where it sleeps 6.",
    "SLEEPS MAX. 6.",
  )

  for other in ["Quiet.", "Wow!!", "It's 1.5 km away.", "(In the loft.)", "For 2 max."] {
    for (text, rest) in [
      ("{broken} {other}", other),
      ("{other} {broken}", other),
      ("{other} {broken} {other}", "{other} {other}"),
      ("{other} Sleeps six\n{other}", "{other}\n{other}"),
      ("{other}\nSleeps six\n{other}", "{other}\n{other}"),
    ] {
      house = after(heron, [:room(6, :describe(text))])
      cuts = challenges.of(house).filter(it => it.topic == :room(6)).flat_map(it => it.fixes)
      expect cuts.map(fix => after(house, [fix.change]).rooms[1].description) == [rest]
    }
  }
}

test "a rollaway can't be made one of a room's own beds" {
  expect after(heron, [:room(6, :add_bed(:rollaway))]) == heron
}

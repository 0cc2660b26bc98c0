import ./example { blank, heron }
import ./helpers { after, doubles, said, small_inn }

fn about(house: Inn, topic: Topic) -> List<Text> {
  of(house)
    .filter(it => it.topic == topic)
    .flat_map(it => [it.title, it.detail] + it.fixes.map(fix => fix.label))
}

test "a blank form asks for a name and a room" {
  expect of(blank).map(it => it.title) == ["Your inn has no name", "There are no rooms yet"]
}

test "a room for four with beds for three is caught, though it has a crib too" {
  expect about(heron, :room(5)) == [
    "Garden Room is advertised for 4, but sleeps 3",
    "There are beds for 3: 1 queen bed and 1 single bed. A crib doesn't count as a bed.",
    "Advertise for 3",
  ]
}

test "a room can't be advertised for more than its limit" {
  expect about(heron, :room(7)).is_empty()
  expect about(after(heron, [:room(7, :limit(5))]), :room(7))[..2]
    == ["The Hayloft is advertised for 6, but sleeps 5", "The room's limit is 5."]
}

test "either neighbor can take a gap, and either band can give up an overlap" {
  expect about(heron, :ages)[2..] == ["Make Children 6–12", "Make Teens 12–17"]
  expect about(after(heron, [:band(3, :ages(6, 14))]), :ages) == [
    "Ages 13–14 are in 2 bands",
    "Children and Teens overlap.",
    "Make Children 6–12",
    "Make Teens 15–17",
  ]
}

test "a crib that's guaranteed to one room can't be offered to another" {
  expect about(after(heron, [:own_cribs(3)]), :cribs) == [
    "You promise 4 cribs, but own 3",
    "On a full night you'd need 3 for the rooms that guarantee them and 1 to offer on request.",
    "Offer on request in Garden Room",
    "We own 4",
  ]
  expect about(after(heron, [:own_cribs(4)]), :cribs).is_empty()
}

test "connecting rooms can't lend each other their limits" {
  expect about(heron, :door(8)).is_empty()
  expect about(after(heron, [:room(6, :limit(1))]), :door(8)) == [
    "Garden Room + Harbor Twin is advertised for 5, but sleeps 4",
    "Each room keeps its own limit.",
    "Advertise for 4",
  ]
}

test "a door between two rooms of a type needs two such rooms" {
  expect about(after(heron, [:add_door(6, 6)]), :door(10)).is_empty()
  expect about(after(heron, [:add_door(7, 7)]), :door(10))[0]
    == "The Hayloft can't connect to itself"
}

test "a door to a room that's gone is challenged, and can be removed" {
  house = Inn { ..heron, rooms: heron.rooms.filter(room => room.id != 6) }
  expect about(house, :door(8)) == [
    "A door leads to a room that's gone",
    "It can't be listed without both of its rooms.",
    "Remove the door",
  ]
  expect after(house, [of(house).last()?.fixes[0].change else panic("no challenge")]).doors == []
}

test "one room's space for rollaways is held to the stock, and either fix settles that" {
  expect of(doubles(steps: [:own_rollaways(1)])) == []
  house = doubles(steps: [:room(5, :rollaways(2)), :own_rollaways(1)])
  expect about(house, :room(5)) == [
    "Double has space for 2 rollaways, but you own 1",
    "A party could ask for a bed that you can't bring.",
    "We own 2",
    "Have space for 1",
  ]

  mended = of(house)[0].fixes.map(fix => after(house, [fix.change]))
  expect mended == [doubles(steps: [:room(5, :rollaways(2))]), doubles(steps: [:own_rollaways(1)])]
  expect mended.flat_map(it => of(it)) == []
}

test "a rollaway doesn't count toward the advertised size" {
  expect about(doubles(steps: [:room(5, :advertise(3))]), :room(5)) == [
    "Double is advertised for 3, but sleeps 2",
    "There are beds for 2: 1 queen bed.",
    "Advertise for 2",
  ]
}

test "a room type that has just been added has no beds yet, and no fix" {
  expect said(after(blank, [:name("The Swan"), :add_room]))
    == ["Unnamed room is advertised for 2, but sleeps 0", "There are no beds yet."]
}

test "joinable twins can't be advertised for three" {
  expect said(small_inn([:zip_twins], limit: 3, advertised: 3)) == [
    "Attic is advertised for 3, but sleeps 2",
    "There are beds for 2: 1 pair of joinable twins. Joinable twins sleep two, whether joined or apart.",
    "Advertise for 2",
  ]
}

test "a top bunk that no band may use can't be advertised" {
  expect said(after(small_inn([:bunk]), [:band(3, :need(:low_bed))])) == [
    "Attic is advertised for 2, but sleeps 1",
    "Some of the beds suit only children, and no party that your age rules allow can fill them.",
    "Advertise for 1",
  ]
}

test "a band that lies inside another can only be dropped" {
  expect said(after(small_inn([:queen]), [:add_band, :band(10, :ages(8, 9))]))
    == ["Ages 8–9 are in 2 bands", "Children and Unnamed band overlap.", "Drop Unnamed band"]
}

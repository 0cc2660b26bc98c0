import ./example { heron }
import ./helpers { after }

const garden = 5
const harbor = 6
const hayloft = 7

fn challenged(id: Int, text: Str, house: Inn = heron) -> List<Challenge> {
  challenge(house, RoomType { ..(house.room(id) else panic("no such room")), description: text })
}

fn details(id: Int, text: Str) -> List<Text> { challenged(id, text).map(it => it.detail) }

test "a description may promise what the room sleeps, and no more" {
  expect details(hayloft, "Sleeps six").is_empty()
  expect details(hayloft, "Sleeps seven") == ["The room sleeps 6."]
  expect details(garden, "Sleeps four") == ["The room sleeps 3."]
}

test "adults can't be promised a top bunk" {
  expect details(hayloft, "Five adults and one child").is_empty()
  expect details(hayloft, "Three couples") == ["Some of the room's beds suit only children."]
}

test "a bed that's promised has to be there" {
  expect details(garden, "A double bed and a crib").is_empty()
  expect details(harbor, "A sofa bed") == ["The room has 1 pair of joinable twins."]
  expect details(garden, "Two queens").size == 1
}

test "joinable twins are a king or two singles" {
  expect details(harbor, "A king or two single beds").is_empty()
  expect challenged(harbor, "A king and two single beds").map(it => it.title)
    == ["The description of Harbor Twin counts its twins twice"]
}

test "a sentence about the connecting door may count the room next door" {
  expect details(harbor, "Sleeps five with the connecting room.").is_empty()
  expect details(harbor, "Sleeps six with the connecting room.").size == 1
  expect details(harbor, "Sleeps five. Has a connecting door.") == ["The room sleeps 2."]
  expect details(hayloft, "Has a connecting door.") == ["No connecting door opens on this room."]
}

test "a true promise that's more than is advertised can be settled either way" {
  modest = after(heron, [:room(hayloft, :advertise(4))])
  [found] = challenged(hayloft, "Airy. Sleeps five! Quiet.", house: modest) else panic("not one")
  expect found.detail == "You advertise it for only 4."
  expect found.fixes.map(fix => fix.change)
    == [:room(hayloft, :advertise(5)), :room(hayloft, :cut(" Sleeps five!"))]
  cut = after(modest, [
    :room(hayloft, :describe("Airy. Sleeps five! Quiet.")),
    found.fixes[1].change,
  ])
  expect cut.room(hayloft)?.description == "Airy. Quiet."
}

import ./changes { Change }
import ./helpers { after, mended_heron }

fn listed(steps: [Change]) -> Listing {
  listing.publish(after(mended_heron(), steps)) else panic("it was held back")
}

fn facts_of(at: Size, steps: [Change]) -> List<Text> {
  finished = listed(steps)
  facts(finished, finished.entries[at])
}

test "the Hayloft's sixth guest is a child, and a baby takes someone's place" {
  expect facts_of(2, []) == [
    "It has 1 king bed, 1 double sofa bed and 1 bunk bed, and a limit of 6 people.",
    "It takes up to 5 adults, or 3 if nobody shares a bed.",
    "A top bunk is only for ages 6–12.",
    "A crib is on request. One baby fits with up to 5 other guests.",
  ]
}

test "connecting rooms are described one by one" {
  expect facts_of(3, []) == [
    "Garden Room has 1 queen bed and 1 single bed, and a limit of 4 people.",
    "Harbor Twin has 1 pair of joinable twins, and a limit of 2 people.",
    "It takes up to 5 adults, or 4 if nobody shares a bed.",
    "Joinable twins are made up as one king or as two singles.",
    "A crib is guaranteed. One baby fits with up to 5 other guests.",
  ]
}

test "only the cribs that the limit leaves room for are offered" {
  steps: List<Change> = [:own_cribs(9), :room(6, :add_bed(:crib)), :room(6, :add_bed(:crib))]
  expect facts_of(1, steps).last()
    == "A crib is on request. One baby fits with up to 1 other guest."
  expect facts_of(1, steps + [:room(6, :limit(3))]).last()
    == "Up to 2 cribs are on request. One baby fits with up to 2 other guests."
}

test "a child's bed is for both of the bands that may use it" {
  expect facts_of(0, [:room(5, :add_bed(:child_bed))]).has("A child's bed is only for ages 2–12.")
}

test "the house's rules give every band, the spare cribs and the rule for next door" {
  expect house_rules(listed([])) == [
    "Ages 0–1 (Babies): a crib.",
    "Ages 2–5 (Little ones): any bed but a top bunk.",
    "Ages 6–12 (Children): any bed.",
    "Ages 13–17 (Teens): a full-size bed.",
    "Everyone counts toward a room's limit, babies included.",
    "Cribs on request go to whoever asks first. There's a stock of 1.",
    "In connecting rooms, a child under 10 sleeps in the same room as an adult.",
  ]
}

test "the text has an arrangement for each advertised size" {
  expect plain_text(listed([])).contains("""
    Harbor Twin: sleeps 2
    Twin beds that join into a king.
    - It has 1 pair of joinable twins, and a limit of 2 people.
    - It takes up to 2 adults.
    - Joinable twins are made up as one king or as two singles.
    - It doesn't take a crib.
    - For 1: Harbor Twin, left twin: 1 adult.
    - For 2: Harbor Twin, twins, joined: 2 adults.
    """)
}

test "a pair's cribs aren't called guaranteed if one of them is only on request" {
  expect facts_of(4, [:add_door(5, 7)]).last()
    == "Up to 2 cribs are on request. One baby fits with up to 9 other guests."
}

import ./description_helpers { attic, harbor, is_listed, marks, own_reasons, own_titles, subjects }
import ../beds { Bed }
import ../helpers { after, mixed_cribs, small_inn }

test "a description may guarantee a crib only if the form does" {
  house = after(small_inn([:queen, :crib], limit: 3), [:room(attic, :count(10))])
  text = "A crib is guaranteed in every room."
  expect own_titles(house, text) == ["promises “A crib is guaranteed”"]
  expect own_reasons(house, text) == ["Its cribs are set to On request, in the Children step."]
  expect own_reasons(house, "A crib is available on request, but not guaranteed.").is_empty()
  stocked = after(house, [:room(attic, :guarantee_cribs(true)), :own_cribs(10)])
  expect own_reasons(stocked, text).is_empty()
}

test "to guarantee a crib is the same as to call it guaranteed" {
  house = after(small_inn([:queen, :crib], limit: 3), [:room(attic, :count(10))])
  expect own_titles(house, "We guarantee a crib.") == ["promises “guarantee a crib”"]
}

test "a crib in every room is a guarantee, unless it's on request" {
  house = after(small_inn([:queen, :crib], limit: 3), [:room(attic, :count(10))])
  text = "A crib in every room."
  expect own_titles(house, text) == ["promises “A crib in every room”"]
  expect own_reasons(house, text) == ["Its cribs are set to On request, in the Children step."]
  expect is_listed(house, "A crib in every room, on request.")
  expect is_listed(after(house, [:room(attic, :guarantee_cribs(true)), :own_cribs(10)]), text)
}

test "whatever the stock, a listed guarantee has a crib for every room, and a denied one needs none" {
  (crib, cribs) = each(("a crib", 1), ("a travel cot", 1), ("two cribs", 2))
  (has, is_sure, owned) = (each(0..=2), each(false, true), each(2, 6))
  house = after(small_inn([Bed.queen] + List.filled(has, Bed.crib), limit: 4), [
    :room(attic, :count(3)),
    :room(attic, :guarantee_cribs(is_sure)),
    :own_cribs(owned),
  ])

  is_offered = is_listed(house, "We have {crib}.")
  for text in [
    "We have {crib}, guaranteed.",
    "GUARANTEED: {crib}!",
    "No pets, but you're guaranteed {crib}.",
    "Having {crib} at no cost is guaranteed.",
    "Have {crib} guaranteed, not just on request.",
    "We guarantee {crib}.",
    "Booking guarantees you {crib}.",
    "We guarantee to have {crib}.",
    "It comes with the guarantee of {crib}.",
    "There's {crib} in every room.",
    "We keep {crib} ready IN EACH ROOM!",
    "In all rooms, a kettle and {crib}.",
    "We have {crib}, a kettle, and a TV in every room.",
    "We have {crib} for you, free of charge, in each room.",
    "We have {crib}; yes, one in every room.",
    "Not only {crib} in every room, but a bath.",
    "No charge for {crib} in every room.",
    "We have {crib} in every room. Tea is on request.",
    "We guarantee {crib} in every room, on request.",
  ] {
    expect is_listed(house, text) == (is_offered and is_sure)
    if is_listed(house, text) { expect owned >= 3 * cribs }
  }

  for text in [
    "Ask for {crib} (not guaranteed).",
    "Ask for {crib}, which can’t always be guaranteed.",
    "Ask for {crib}, though it's never guaranteed.",
    "Ask for {crib}. A quiet night is guaranteed.",
    "Ask for {crib}, though we can’t guarantee {crib}.",
    "We are unable to guarantee {crib}.",
    "We guarantee sleep, and have {crib}.",
    "We have {crib}, and a best price guarantee.",
    "On request, {crib} in each room.",
    "We put {crib} in all rooms upon request.",
    "We aim for {crib} in every room, but it's not guaranteed.",
    "We aim for {crib} in every room, though we can’t guarantee it.",
    "We aim for {crib} in every room (no guarantee).",
    "We have {crib}, but not in every room.",
    "We have {crib}. There's a TV in every room.",
    "We have {crib}, and there's a TV in every room.",
    "There's a TV in every room, and we have {crib}.",
  ] {
    expect is_listed(house, text) == is_offered
  }
}

test "a pair backs no guarantee if one of its cribs is on request, though the other is guaranteed" {
  text = "A crib is guaranteed with the connecting room."
  expect is_listed(mixed_cribs(), text)
  expect own_reasons(mixed_cribs(), text, room: harbor)
    == ["Garden + Harbor: Its cribs are set to On request, in the Children step."]
}

test "a crib in every room may still be called not guaranteed, straight after a mark" {
  start = "A crib in every room{each(marks)}"
  expect subjects(start + each("not guaranteed.", "but not guaranteed.", "no guarantee."))
    == [:furniture(:crib, 1)]
  expect subjects("{start}no guarantee of parking.") == [:guaranteed_cribs(1)]
}

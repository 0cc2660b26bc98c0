// The form as it stands, which is saved in the browser at each change.
import storage
import ./rules/challenges
import ./rules/changes { Change }
import ./rules/example

live saved = storage.slot("inn", example.heron)

pub live house = @saved.value
pub live suites = @house.doors.filter_map(door => @house.door_offer(door))
pub live unsettled = challenges.of(@house)

pub fn make(change: Change) { @saved.change(it => change.apply(edit it)) }

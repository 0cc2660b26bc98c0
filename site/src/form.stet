// The form as it stands, which is saved in the browser at each change.
import storage
import extra/undo
import ./rules/challenges
import ./rules/changes { Change }
import ./rules/example
import ./rules/inn { Inn }

// Typing or sliding is one step to undo, for as long as it goes on with no longer pause than this.
const longest_pause = 2s

var history = undo.History<Inn>.new(max_steps: 200)
var last_stroke: (Text, Moment)? = none

// Undoing past another tab's change would erase it.
live saved = storage.slot("inn", example.heron, on.outside_change: forget_history())

pub live house = @saved.value
pub live is_unreadable = @saved.is_unreadable
pub live pairs = @house.doors.filter_map(door => @house.door_offer(door))
pub live unsettled = challenges.of(@house)
pub live can_undo = @history.can_undo()
pub live can_redo = @history.can_redo()

pub fn make(change: Change) {
  before = @saved.change(it => {
    was = copy it
    change.apply(edit it)
    was
  })

  if before == @house { return }

  now = Clock.now()
  goes_on =
    @last_stroke is some((field, at)) and change.field() == field and now - at <= longest_pause
  if not goes_on { @history.record(before) }
  @last_stroke = change.field().map(field => (field, now))
}

pub fn step_back() {
  var earlier = copy @house
  if @history.undo(edit earlier) { restore(earlier) }
}

pub fn step_forward() {
  var later = copy @house
  if @history.redo(edit later) { restore(later) }
}

fn restore(version: Inn) {
  @saved.set(version)
  @last_stroke = none
}

fn forget_history() {
  @history.clear()
  @last_stroke = none
}

// Which part of the form the innkeeper is looking at.
import ./form

pub table Step | label: Str {
  rooms        | "Rooms"
  children     | "Children"
  doors        | "Doors"
}

pub var step = Step.rooms
var room_id: Int? = none
var door_id: Int? = none

// The first room or door stands in for one that has been removed.
pub live room = form.house.rooms.first_where(it => it.id == @room_id) else form.house.rooms.first()
pub live suite = form.suites.first_where(it => it.id == @door_id) else form.suites.first()

pub fn show_step(chosen: Step) { @step = chosen }

pub fn show_room(id: Int) { @room_id = id }

pub fn show_door(id: Int) { @door_id = id }

// Which part of the form the innkeeper is looking at.
import ./form
import ./rules/challenges { Topic }

pub table Step | label: Str {
  rooms        | "Rooms"
  children     | "Children"
  doors        | "Doors"
  listing      | "Listing"
}

pub var step = Step.rooms
var room_id: Int? = none
var door_id: Int? = none

// The first room or door stands in for one that has been removed.
pub live room = form.house.rooms.first_where(it => it.id == @room_id) else form.house.rooms.first()
pub live pair = form.pairs.first_where(it => it.id == @door_id) else form.pairs.first()

pub fn show_step(chosen: Step) { @step = chosen }

// For a button that may be far down the page.
pub fn go_on_to(next: Step) {
  @step = next
  Window.scroll_into_view("top")
}

pub fn show_room(id: Int) { @room_id = id }

pub fn show_door(id: Int) { @door_id = id }

pub table step_for(topic: Topic) -> Step {
  :name or :rooms or :room(_) => :rooms
  :ages or :cribs             => :children
  :door(_)                    => :doors
}

pub fn show_topic(topic: Topic) {
  @step = step_for(topic)
  match topic {
    :name => return Window.focus("inn-name")
    :room(id) => @room_id = id
    :door(id) => @door_id = id
    else => {}
  }

  Window.scroll_into_view(if topic == :cribs { "cribs" } else { "top" })
}

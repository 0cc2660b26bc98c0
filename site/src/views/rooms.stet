// The step in which room types are added, ordered and described.
import icons { Icon }
import extra/sortable { Sortable }
import ../form
import ../place
import ./room_form { RoomForm }
import ./trial { Trial }

pub view RoomsStep() {
  if place.room is some(room) {
    <RoomPicker chosen={room.id}/>
    <div class="bench">
      <RoomForm key={room.id} room={room}/>
      <Trial stay={form.house.stay_with_rollaways(form.house.room_offer(room))}/>
    </div>
  } else {
    <div class="empty">
      <Icon name={icons.bed_double}/>
      <h2>"Start with a room"</h2>
      <p>"Say what beds it has, and you'll see which families can sleep in it."</p>
      <button class="primary" on.click={add_room()}>"Add a room type"</button>
    </div>
  }
}

view RoomPicker(chosen: Int) {
  <div class="picker">
    <Sortable
      items={form.house.rooms}
      id={room => room.id}
      name={room => room.title()}
      label="Room types"
      flow={:across}
      by_handle_only
      on.move={move_room(value)}
    >
      view row(room) {
        <button
          class="plain choice"
          aria-pressed={room.id == chosen}
          on.click={place.show_room(room.id)}
        >
          {room.title()}
        </button>
      }
    </Sortable>
    <button class="ghost" on.click={add_room()}><Icon name={icons.plus}/>"Add a room type"</button>
  </div>
}

fn add_room() {
  form.make(:add_room)
  if form.house.rooms.last() is some(added) { place.show_room(added.id) }
  Window.focus("room-name")
}

fn move_room(move: sortable.Move<Int>) {
  var ids = form.house.rooms.map(room => room.id)
  move.apply(edit ids, id => id)
  form.make(:order_rooms(ids))
}

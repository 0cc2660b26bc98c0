// The step for connecting doors, which let two rooms be booked as one.
import icons { Icon }
import ../form
import ../place
import ../rules/ages { adult_age }
import ../rules/capacity
import ../rules/changes { are_connected }
import ../rules/inn { Offer, PairGuests, max_guests, min_next_door_age }
import ./room_form { ReallySleeps }
import ./stepper { Stepper }
import ./trial { Trial }

pub view DoorsStep() {
  <div class="bench">
    <section class="card stack">
      <hgroup>
        <h2>"Connecting doors"</h2>
        <p>
          "Two rooms with a door between them are listed as a pair too. Each keeps its own limit."
        </p>
      </hgroup>
      for pair in form.pairs {
        <DoorRow pair={pair} is_shown={pair.id == place.pair?.id}/>
      }
      if form.house.rooms.is_empty() {
        <p class="muted">"Add a room type first."</p>
      } else {
        <NewDoor/>
      }
      <NextDoorRule/>
    </section>
    if place.pair is some(pair) {
      <Trial stay={form.house.stay_with_rollaways(pair)}/>
    } else {
      <div class="empty">
        <Icon name={icons.door_open}/>
        <h2>"No connecting doors"</h2>
        <p>"If the house has none, there's nothing to do here."</p>
      </div>
    }
  </div>
}

view DoorRow(pair: Offer, is_shown: Bool) {
  live sleeps = capacity.really_sleeps(form.house, pair)

  fn advertise(guests: PairGuests) {
    form.make(:advertise_door(pair.id, guests))
    place.show_door(pair.id)
  }

  <div class="door-row" class.shown={is_shown}>
    <header>
      <button class="plain choice" aria-pressed={is_shown} on.click={place.show_door(pair.id)}>
        {pair.name}
      </button>
      <button
        class="ghost icon small"
        aria-label="Remove the door of {pair.name}"
        on.click={form.make(:remove_door(pair.id))}
      >
        <Icon name={icons.trash_2}/>
      </button>
    </header>
    <Stepper
      label="Advertised for"
      number={pair.advertised}
      least={1}
      most={2 * max_guests}
      on.change={advertise(value)}
    >
      <ReallySleeps sleeps={@sleeps} advertised={pair.advertised}/>
    </Stepper>
  </div>
}

view NewDoor() {
  var picked: List<Int?> = [none, none]

  // A room that another tab has removed no longer counts as picked.
  live ends = @picked.filter_map(id => form.house.room(try id)?.id)
  live is_repeat = @ends is [a, b] and are_connected(form.house, a, b)

  fn add() {
    [first, second] = @ends else return
    form.make(:add_door(first, second))
    if form.house.doors.last() is some(added) { place.show_door(added.id) }
    @picked = [none, none]
  }

  <form class="pair new-door" on.submit={add()}>
    for end, label in ["A door from", "to"] key end {
      <label class="grow">
        {label}
        <select value={edit @picked[end]}>
          <option value="">"Choose a room"</option>
          for room in form.house.rooms { <option value="{room.id}">{room.title()}</option> }
        </select>
      </label>
    }
    <button disabled={@ends.size < 2 or @is_repeat}>
      if @is_repeat { "Already connected" } else { "Add the door" }
    </button>
  </form>
}

view NextDoorRule() {
  <label>
    "Children in one room, adults in the other"
    <select value={form.house.next_door_age} on.change={form.make(:next_door_age(value))}>
      for age in min_next_door_age..adult_age {
        <option value="{age}">"Allowed from age {age}"</option>
      }
      <option value="{adult_age}">"Never allowed"</option>
    </select>
  </label>
}

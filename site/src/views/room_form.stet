// The questions about one room type.
import icons { Icon }
import widgets/toasts
import ../form
import ../plan/furniture { Furniture }
import ../plan/layout { footprint }
import ../rules/beds { Bed, room_kinds }
import ../rules/capacity
import ../rules/changes { RoomChange }
import ../rules/inn { RoomType, max_beds, max_count, max_guests, max_rollaways }
import ./stepper { Stepper }

pub view RoomForm(room: RoomType) {
  live sleeps = capacity.really_sleeps(form.house, form.house.room_offer(room))

  fn set(change: RoomChange) { form.make(:room(room.id, change)) }

  <section class="card stack" aria-label="About this room type">
    <div class="pair">
      <label class="grow">
        "Room name"
        <input id="room-name" maxlength="40" value={room.name} on.input={set(:name(value))}/>
      </label>
      <Stepper
        label="Rooms like it"
        number={room.count}
        least={1}
        most={max_count}
        on.change={set(:count(value))}
      />
    </div>
    <ul class="bed-kinds" aria-label="Beds">
      for bed in room_kinds {
        <BedKind room={room} bed={bed} on.change={set(value)}/>
      }
    </ul>
    if room.beds.size == max_beds {
      <small class="muted">"A room can have up to {max_beds} beds and cribs."</small>
    }
    <Stepper
      label="Space for rollaways"
      number={room.rollaways}
      least={0}
      most={max_rollaways}
      on.change={set(:rollaways(value))}
    >
      <label>
        <input
          type="checkbox"
          checked={room.crib_or_rollaway}
          on.change={set(:crib_or_rollaway(checked))}
        />
        "Crib or rollaway, not both"
      </label>
    </Stepper>
    <div class="pair">
      <Stepper
        label="Room limit"
        number={room.limit}
        least={1}
        most={max_guests}
        on.change={set(:limit(value))}
      />
      <Stepper
        label="Advertised for"
        number={room.advertised}
        least={1}
        most={max_guests}
        on.change={set(:advertise(value))}
      >
        <ReallySleeps sleeps={@sleeps} advertised={room.advertised}/>
      </Stepper>
    </div>
    <small class="muted">"The limit is the most people you allow, babies included."</small>
    <label>
      "Description"
      <textarea
        rows="2"
        maxlength="1000"
        placeholder="What would you tell a guest about it?"
        value={room.description}
        on.input={set(:describe(value))}
      ></textarea>
    </label>
    <button class="ghost small remove" on.click={remove(room)}>
      <Icon name={icons.trash_2}/>"Remove this room type"
    </button>
  </section>
}

fn remove(room: RoomType) {
  form.make(:remove_room(room.id))
  toasts.show("Removed {room.title()}.")
}

pub view ReallySleeps(sleeps: Int, advertised: Int) {
  <span
    class="badge really"
    class.danger={sleeps < advertised}
    class.success={sleeps >= advertised}
  >
    "Really sleeps {sleeps}"
  </span>
}

table hint(bed: Bed) -> Str {
  :king or :queen or :double or :sofa_bed => "For two who will share"
  :single or :rollaway                    => "For one"
  :zip_twins                              => "Two singles that can be joined into a king"
  :bunk                                   => "For one below, and one child on top"
  :child_bed                              => "For one child, and too short for an adult"
  :crib                                   => "For one baby"
}

view BedKind(room: RoomType, bed: Bed, on.change: RoomChange) {
  count = room.beds.count(it => it == bed)
  (width, height) = footprint(bed)

  <li class.present={count > 0} data-tip={hint(bed)}>
    <svg viewBox="{(width - 124) / 2} {(height - 124) / 2} 124 124" aria-hidden="true">
      <Furniture bed={bed}/>
    </svg>
    <span>{bed.title}</span>
    <div class="tally">
      <button
        class="ghost icon small"
        aria-label="Remove a {bed.noun}"
        data-tip={hint(bed)}
        disabled={count == 0}
        on.click={on.change(:remove_bed(bed))}
      >
        <Icon name={icons.minus}/>
      </button>
      <b>"{count}"</b>
      <button
        class="ghost icon small"
        aria-label="Add a {bed.noun}"
        data-tip={hint(bed)}
        disabled={room.beds.size == max_beds}
        on.click={on.change(:add_bed(bed))}
      >
        <Icon name={icons.plus}/>
      </button>
    </div>
  </li>
}

import icons { Icon }
import ../form
import ../rules/inn { RoomType, max_count }
import ./stepper { Stepper }

// Past this many, a row of pictures says less than the numbers do.
const max_drawn = 40

// How many cribs the house owns, against how many its rooms promise.
pub view Cribs() {
  live owned = form.house.cribs
  live needed = form.house.cribs_needed()

  <section id="cribs" class="card stack">
    <hgroup>
      <h2>"Cribs"</h2>
      <p>
        "A guaranteed crib is kept for every room of its type. Rooms that offer one on request share what's left."
      </p>
    </hgroup>
    <div class="pair">
      <Stepper
        label="Cribs you own"
        number={@owned}
        least={0}
        most={max_count}
        on.change={form.make(:own_cribs(value))}
      />
      <div class="stock">
        if max(@owned, @needed) <= max_drawn {
          for at in 0..max(@owned, @needed) {
            <span class="crib" class.promised={at < @needed} class.missing={at >= @owned}>
              <Icon name={icons.baby}/>
            </span>
          }
        }
        <b class.danger={@needed > @owned}>"{@needed} promised, {@owned} owned"</b>
      </div>
    </div>
    if @needed == 0 {
      <p class="muted">"No room has a crib. You can add one beside a room's beds."</p>
    } else {
      <ul class="list crib-rooms">
        for room in form.house.rooms if room.cribs() > 0 { <CribRoom room={room}/> }
      </ul>
    }
  </section>
}

view CribRoom(room: RoomType) {
  <li>
    <div>
      {room.title()}
      <small>
        "{room.count.with_noun("room", "rooms")} × {room.cribs().with_noun("crib", "cribs")}"
      </small>
    </div>
    <div class="segmented">
      for is_sure in [false, true] {
        label = if is_sure { "Guaranteed" } else { "On request" }
        <button
          aria-label="{label} in {room.title()}"
          aria-pressed={room.guarantees_cribs == is_sure}
          on.click={form.make(:room(room.id, :guarantee_cribs(is_sure)))}
        >
          {label}
        </button>
      }
    </div>
  </li>
}

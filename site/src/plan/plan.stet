// The floor plan of a room, or of two that connect.
import ../rules/arrangement { Arrangement, Stay }
import ../rules/words
import ./furniture { Furniture, Occupant, caption }
import ./layout { BedBox, RoomBox, footprint }
import ./made_up

pub view Plan(arrangement: Arrangement) {
  <Floor stay={arrangement.stay} arrangement={arrangement}/>
}

pub view EmptyPlan(stay: Stay) {
  <Floor stay={stay} arrangement={none}/>
}

// The stay with only the beds at these positions in each room.
fn as_made_up(take stay: Stay, positions: [List<Size>]) -> Stay {
  for at, edit room in stay.rooms {
    room.beds = positions[at].map(position => room.beds[position])
  }

  stay
}

view Floor(stay: Stay, arrangement: read Arrangement?) {
  positions = List.filled_by(stay.rooms.size, at => {
    made_up.beds(stay.rooms[at], at, arrangement?.spots else [])
  })

  shown = as_made_up(stay, positions)
  drawn = layout.of(shown)

  <svg
    class="plan"
    viewBox="-4 -4 {drawn.width + 8} {drawn.height + 8}"
    style.--across={drawn.width + 8}
    style.--down={drawn.height + 8}
    role="img"
    aria-label={describe(shown, arrangement)}
  >
    for at, room in drawn.rooms key at {
      <g class="room room-{at}" transform="translate({room.x} 0)">
        <Boards room={room} height={drawn.height}/>
        for i, box in room.beds key i {
          <PlacedBed box={box} occupants={occupants(arrangement, at, positions[at][i])}/>
        }
        if stay.rooms.size > 1 {
          <text class="room-name" x={room.width / 2} y={drawn.height - 20}>
            {shortened(stay.rooms[at].name)}
          </text>
        }
      </g>
    }
    if drawn.rooms.get(1) is some(second) {
      <g transform="translate({second.x} {drawn.height - 10})">
        <rect class="floor" x="-4" y="-34" width="8" height="34"/>
        <path class="swing" d="M0 -34 a34 34 0 0 1 34 34"/>
        <path class="door" d="M0 0 h34"/>
      </g>
    }
  </svg>
}

view Boards(room: RoomBox, height: Int) {
  <rect class="floor" width={room.width} height={height}/>
  for y in 16..height by 16 { <path class="seam" d="M0 {y} h{room.width}"/> }
  <g transform="translate({room.width / 2} {height - 24})">
    <rect class="rug" x="-64" y="-14" width="128" height="28" rx="3"/>
    <rect class="stitch" x="-60" y="-10" width="120" height="20" rx="2"/>
  </g>
  <g transform="translate({room.width - 25} {height - 23})">
    for turn in 0..6 {
      <ellipse class="leaf" cy="-7" rx="4" ry="8" transform="rotate({turn * 60})"/>
    }
  </g>
  <rect class="wall" width={room.width} height={height} rx="2"/>
  <rect class="window" x={room.width / 2 - 40} y={height - 3} width="80" height="6"/>
}

view PlacedBed(box: BedBox, occupants: [Occupant]) {
  (width, height) = footprint(box.bed)

  <g class="bed bed-{box.bed.name}" transform="translate({box.x} {box.y})">
    if box.bed is :king | :queen | :double | :single | :zip_twins {
      <rect class="nightstand" x="-21" width="18" height="18" rx="3"/>
      <circle class="lamp" class.lit={not occupants.is_empty()} cx="-12" cy="9" r="5"/>
    }
    <Furniture bed={box.bed} occupants={occupants}/>
    <text class="caption" x={width / 2} y={height + 18}>{caption(box.bed, occupants)}</text>
  </g>
}

fn occupants(arrangement: read Arrangement?, room: Size, bed: Size) -> List<Occupant> {
  found = arrangement else return []
  var here = List<Occupant>()
  for at, spot in found.spots {
    if spot.is_in_bed(room, bed) {
      here.push(Occupant { guest: found.guests[at], part: spot.part, look: at })
    }
  }

  here
}

// A room's name has to fit on its rug.
fn shortened(name: Str) -> Text {
  if name.size > 18 { "{name.first_bytes(16)}…" } else { name }
}

fn describe(stay: Stay, arrangement: read Arrangement?) -> Text {
  if arrangement is some(found) { return words.whole_stay(found) }
  stay.rooms.map(room => "{room.name}, with {words.furniture(room.beds)}.").join(" ")
}

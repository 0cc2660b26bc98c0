// Beds as they look from above, with whoever is asleep in them.
import ../rules/arrangement { Guest }
import ../rules/beds { Bed, Part }
import ./layout { footprint }

const single_width = 52

// `look` picks a face, so that each guest keeps theirs from one bed to another.
pub data Occupant { guest: Guest, part: Part, look: Int }

// Joinable twins that nobody sleeps across are drawn apart.
fn is_joined(occupants: [Occupant]) -> Bool { occupants.any(it => it.part == :whole) }

pub fn caption(bed: Bed, occupants: [Occupant]) -> Text {
  match bed {
    :zip_twins => if is_joined(occupants) { "Twins, joined" } else { "Twins, apart" }
    :bunk => "Bottom and top bunks"
    else => bed.title
  }
}

pub view Furniture(bed: Bed, occupants: [Occupant] = []) {
  (width, height) = footprint(bed)

  match bed {
    :zip_twins if is_joined(occupants) => {
      <Mattress x={7} width={2 * single_width} height={height} occupants={occupants}/>
      <path class="zip" d="M{width / 2} 6 V{height - 3}"/>
    }
    :zip_twins => {
      <Mattress height={height} part={:left} occupants={occupants}/>
      <Mattress x={width - single_width} height={height} part={:right} occupants={occupants}/>
    }
    :bunk => {
      <Mattress height={height} part={:lower} occupants={occupants}/>
      <path class="rail" d="M44 80 h22 M44 100 h22 M48 80 v20 M54 80 v20 M60 80 v20"/>
      <rect class="shadow" x="68" y="5" width={single_width} height={height} rx="6"/>
      <Mattress x={width - single_width} height={height} part={:upper} occupants={occupants}/>
      <rect class="rail" x="65" y="1" width="50" height={height - 2} rx="4"/>
    }
    :sofa_bed => {
      <rect class="sofa" width={width} height="58" rx="11"/>
      <g transform="translate(0 10)">
        <Mattress x={10} width={width - 20} height={height - 10} occupants={occupants}/>
      </g>
    }
    :crib => {
      <g class="bare"><Mattress width={width} height={height} occupants={occupants}/></g>
      <rect class="bars" x="1.5" y="1.5" width={width - 3} height={height - 3} rx="4"/>
    }
    :rollaway => {
      for y in [14, height - 26] {
        <rect class="wheels" x="-4" y={y} width={width + 8} height="12" rx="3"/>
      }
      <g class="folding"><Mattress width={width} height={height} occupants={occupants}/></g>
    }
    else => <Mattress width={width} height={height} occupants={occupants}/>
  }
}

// Draws those of `occupants` who are in this part of the bed.
view Mattress(
  height: Int,
  occupants: [Occupant],
  x: Int = 0,
  width: Int = single_width,
  part: Part = :whole,
) {
  here = occupants.filter(it => it.part == part)

  <g class="mattress part-{part.name}" transform="translate({x} 0)">
    <rect class="shadow" x="1" y="2" width={width} height={height} rx="5"/>
    <rect class="frame" width={width} height={height} rx="5"/>
    <rect class="sheet" x="3" y="6" width={width - 6} height={height - 9} rx="4"/>
    <rect class="quilt" x="3" y="36" width={width - 6} height={height - 39} rx="4"/>
    pillows = if width > single_width { 2 } else { 1 }
    for at in 0..pillows {
      <g transform="translate({3 + (width - 6) * (2 * at + 1) / (2 * pillows)} 0)">
        <rect class="pillow" x="-16" y="10" width="32" height="21" rx="7"/>
        if here.get(at) is some(occupant) { <Sleeper guest={occupant.guest} look={occupant.look}/> }
      </g>
    }
  </g>
}

// A child is drawn to size, and wears their age.
view Sleeper(guest: Guest, look: Int) {
  years: Int = guest.age else 18
  length = match guest.need {
    :crib => 28
    :full_bed => 34 + 2 * years
    else => min(34 + 2 * years, 55)
  }

  half = 11 + years / 5

  <g class="sleeper look-{look % 5} need-{guest.need.name}" class.adult={guest.is_adult()}>
    <rect class="body" x={-half} y="31" width={2 * half} height={length} rx="11"/>
    <path class="fold" d="M{-half} 42 h{2 * half}"/>
    <circle class="face" cy="22" r="10.5"/>
    if guest.need == :crib {
      <path class="eyes" d="M0 12 q3 -4 -1 -4"/>
    } else {
      <path class="hair" d="M-11 23 a11 11.5 0 1 1 22 0 q-3 -5 -8 -7 q-5 5 -14 7"/>
    }
    <path class="eyes" d="M-6.5 24 q2 2.4 4 0 M2.5 24 q2 2.4 4 0"/>
    if guest.age is some(age) { <text y={40 + length / 2}>"{age}"</text> }
  </g>
}

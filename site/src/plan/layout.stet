// Where the furniture stands in a drawing. A unit is about two centimeters.
import ../rules/arrangement { Stay }
import ../rules/beds { Bed }

// The space beside each bed, which a nightstand fits in.
pub const gap = 28

const wall_gap = 8
const row_height = 146
const doorway_height = 40
const min_room_width = 250
const max_in_one_row = 4

pub table footprint(bed: Bed) -> (Int, Int) {
  :king      => (104, 116)
  :queen     => (94, 116)
  :double    => (86, 112)
  :single    => (52, 112)
  :zip_twins => (118, 116)
  :sofa_bed  => (104, 118)
  :bunk      => (116, 112)
  :child_bed => (46, 92)
  :crib      => (42, 68)
  :rollaway  => (48, 108)
}

// `x` and `y` are measured from the room's corner.
pub data BedBox { bed: Bed, x: Int, y: Int }

// `beds` are in the same order as the room's.
pub data RoomBox { x: Int, width: Int, beds: List<BedBox> }

pub data Layout { rooms: List<RoomBox>, width: Int, height: Int }

// Connecting rooms stand side by side, and share a wall.
pub fn of(stay: Stay) -> Layout {
  var rooms = List<RoomBox>(), x = 0, most_rows = 1
  for room in stay.rooms {
    rows = room.beds.chunks(max_in_one_row).map(row => row.list())
    width = max(rows.map(row => row_width(row)).max() else 0, min_room_width)
    rooms.push(RoomBox { x, width, beds: centered(rows, width) })
    x += width
    most_rows = max(most_rows, rows.size)
  }

  Layout { rooms, width: x, height: wall_gap + most_rows * row_height + doorway_height }
}

fn row_width(row: [Bed]) -> Int { gap + row.sum(bed => footprint(bed).0 + gap) }

fn centered(rows: [List<Bed>], width: Int) -> List<BedBox> {
  var boxes = List<BedBox>()
  for at, row in rows {
    var x = (width - row_width(row)) / 2 + gap
    for bed in row {
      boxes.push(BedBox { bed, x, y: wall_gap + at * row_height })
      x += footprint(bed).0 + gap
    }
  }

  boxes
}

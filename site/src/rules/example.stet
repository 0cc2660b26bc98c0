// The forms that someone can start from.
import ./ages { Band, usual_bands }
import ./inn { Door, Inn, RoomType }

pub const blank = Inn { bands: usual_bands }

// This has one of each of the commonest mistakes, so that a first visit shows what the page is for.
pub const heron = Inn {
  name: "The Heron Inn",
  cribs: 2,
  bands: usual_bands.map(band => if band.to == 12 { Band { ..band, to: 11 } } else { band }),
  rooms: [
    RoomType {
      id: 5,
      name: "Garden Room",
      count: 3,
      beds: [:queen, :single, :crib],
      guarantees_cribs: true,
      limit: 4,
      advertised: 4,
      description: "Opens onto the walled garden. A queen bed, a single under the window and a crib.",
    },
    RoomType {
      id: 6,
      name: "Harbor Twin",
      count: 4,
      beds: [:zip_twins],
      description: "Twin beds that join into a king, with a view of the boats. Ideal for a family of three.",
    },
    RoomType {
      id: 7,
      name: "The Hayloft",
      beds: [:king, :sofa_bed, :bunk, :crib],
      limit: 6,
      advertised: 6,
      description: "The whole top floor, under the old beams. Sleeps six, with bunks for the children.",
    },
  ],
  doors: [Door { id: 8, first: 5, second: 6, advertised: 5 }],
}

pub proof fn both_are_wired() { claim blank.is_wired() and heron.is_wired() }

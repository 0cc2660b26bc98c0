test "every bed is drawn once, inside its room and clear of the others" (stay: Stay) {
  drawn = of(stay)
  expect drawn.width == drawn.rooms.sum(room => room.width)
  for at, room in drawn.rooms {
    expect room.beds.map(box => box.bed) == stay.rooms[at].beds
    for i, box in room.beds {
      (width, height) = footprint(box.bed)
      expect 0 < box.x and box.x + width < room.width and box.y + height < drawn.height
      expect room.beds[i + 1..].all(later => later.x > box.x + width or later.y > box.y + height)
    }
  }
}

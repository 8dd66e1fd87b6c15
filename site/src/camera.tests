import ./sketch { town_of }
import ./terrain { doorstep }

test "a block and its reflection are the same cell" {
  camera = Camera(town_of("... ... ___"), 1000.0, 360.0, clearance: 0.0)
  expect camera.zoom == 1.0 and camera.origin == Point { x: 410.0, y: 180.0 }
  expect camera.cell_at(531.0, each(109.0, 251.0)) == Cell { column: 2, story: 1 }
  expect camera.cell_at(529.0, each(111.0, 249.0)) == Cell { column: 1, story: 0 }
  expect camera.cell_at(409.0, 185.0) == Cell { column: -1, story: -1 }
}

test "people stand on a room's floor above, and on its ceiling below" {
  town = town_of(". R _")
  room = Cell { column: 0, story: 0 }
  expect feet_at(town, :above, doorstep(town, :above, room)) == Point { x: 35.0, y: -10.0 }
  expect feet_at(town, :below, doorstep(town, :below, room)) == Point { x: 35.0, y: 60.0 }
}

import test_tabs { wait }
import ../harbor { harbor }
import ../player { open_town_close_up }
import ../puzzles { puzzles }
import ../sketch { town_of }

test "the boat stays in view and clear of the quay, in every level" {
  town = town_of((puzzles + [harbor])[each(0..=puzzles.size)].given)
  (width, height) = each((320.0, 416.0), (928.0, 680.0), (1568.0, 880.0))
  camera = Camera(town, width, height)
  for second in 0..400 {
    x = boat_x(camera, town, F64(second)) else break
    for end in [x - 15.0, x + 15.0] {
      expect camera.left() < end < across(camera, 1.0)
      expect town.quay.get((end / cell_units).floor().to_int_clamped()) != true
    }
  }
}

test "the boat sails in the harbor's gap, and stays away where the quay fills the window" {
  (open, paved) = (town_of(harbor.given), town_of(puzzles[0].given))
  expect [0.0, 10.0, 20.0].map(at => boat_x(Camera(open, 320.0, 416.0), open, at))
    == [270.0, 320.0, 312.0]
  expect boat_x(Camera(paved, 320.0, 416.0), paved, 0.0) is none
}

test "on any of the harbor's shores, the boat sails if a column is water, and clear of the quay" {
  var town = town_of(harbor.given)
  camera = Camera(town, 320.0, 416.0)
  for shore in 0..4096 {
    town.quay = List.filled_by(12, column => (shore >> column) % 2 == 1)
    for second in 0..300 by 13 {
      x = boat_x(camera, town, F64(second))
      expect (x is not none) == town.quay.has(false)
      if x is not some(middle) { continue }
      for end in [middle - 15.0, middle + 15.0] {
        expect town.quay.get((end / cell_units).floor().to_int_clamped()) != true
      }
    }
  }
}

test "the boat has a red hull under its sail, and moves to the water that's left" with test_tabs {
  set_time_limit(120s)
  player = open_town_close_up("............ ............")

  // It rests in the middle of the gap. That's columns 4 to 6, and then 3 to 6.
  for middle in [270.0, 240.0] {
    (hull, sail) = (player.color_at(middle + 4.0, -4.0), player.color_at(middle + 4.0, -15.0))
    expect (hull.r, hull.g, hull.b) == (200, 55, 45) and (sail.r, sail.g, sail.b) == (255, 255, 255)
    expect player.color_at(middle + 4.0, 15.0).r < 100
    player.change_shore([2])
    wait(1s)
  }
}

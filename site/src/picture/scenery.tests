import ../harbor { harbor }
import ../puzzles { puzzles }
import ../sketch { town_of }

test "the boat stays in view and clear of the quay, in every level" {
  town = town_of((puzzles + [harbor])[each(0..=puzzles.size)].given)
  (width, height) = each((320.0, 416.0), (928.0, 680.0), (1568.0, 880.0))
  camera = Camera(town, width, height)
  for second in 0..400 {
    x = boat_x(camera, town, F64(second)) else break
    for end in [x - 15.0, x + 15.0] {
      expect camera.left() < end < across(camera, 1.0)
      expect town.quay.get((end / cell_units).floor().to_int_clamped()) != true
    }
  }
}

test "the boat sails in the harbor's gap, and stays away where the quay fills the window" {
  (open, paved) = (town_of(harbor.given), town_of(puzzles[0].given))
  expect [0.0, 10.0, 20.0].map(at => boat_x(Camera(open, 320.0, 416.0), open, at))
    == [270.0, 320.0, 312.0]
  expect boat_x(Camera(paved, 320.0, 416.0), paved, 0.0) is none
}

import ./puzzles { puzzles }

test "a saved town that's damaged, or is another level's, is passed over" {
  var progress = Progress {}
  progress.sketches["underside"] = each("", "nonsense", ".^..^.. .R()R^. T1..2tT _______")
  expect progress.resume(puzzles[0]) == puzzles[0].begin()
}

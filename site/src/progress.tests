import ./builder { build_at_random }
import ./puzzles { puzzles }

test "a saved town that's damaged, or is another level's, is passed over" {
  var progress = Progress {}
  progress.sketches["underside"] = each("", "nonsense", ".^..^.. .R()R^. T1..2tT _______")
  expect progress.resume(puzzles[0]) == puzzles[0].begin()
}

test "whatever is built is there on the next visit, beside another level's town" (
  first: u16,
  second: u16,
) {
  (level, project) = build_at_random(first)
  (later_level, later_project) = build_at_random(second)
  var progress = Progress {}
  progress.record(level, project.town, 0)
  progress.record(later_level, later_project.town, 0)
  saved = json.decode<Progress>(json.encode(progress))
  expect saved.resume(later_level) == later_project
  expect saved.resume(level) == if level == later_level { later_project } else { project }
}

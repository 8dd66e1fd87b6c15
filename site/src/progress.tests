import ./builder { build_at_random }
import ./harbor { harbor }
import ./player { old_save }
import ./puzzles { puzzles }

test "a saved town that's damaged, or is another level's, is passed over" {
  var progress = Progress {}
  progress.sketches["underside"] = each("", "nonsense", ".^..^.. .R()R^. T1..2tT _______")
  expect progress.resume(puzzles[0]) == puzzles[0].begin()
}

test "whatever is built is there on the next visit, beside another level's town" (
  first: u16,
  second: u16,
) {
  (level, project) = build_at_random(first)
  (later_level, later_project) = build_at_random(second)
  var progress = Progress {}
  progress.record(level, project.town, 0)
  progress.record(later_level, later_project.town, 0)
  saved = json.decode<Progress>(json.encode(progress))
  expect saved.resume(later_level) == later_project
  expect saved.resume(level) == if level == later_level { later_project } else { project }
}

test "every town in an old save still fits its level" {
  saved = json.decode<Progress>(old_save)
  for name, drawn in saved.sketches {
    level = (puzzles + [harbor]).first_where(it => it.name == name) else panic("a level has gone")
    expect sketch.sketch_of(saved.resume(level).town) == drawn
  }
}

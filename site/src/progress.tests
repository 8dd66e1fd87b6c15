import ./builder { build_at_random, harbor_sketch }
import ./harbor { harbor }
import ./player { old_save }
import ./puzzles { puzzles }

test "a saved town that's damaged, or is another level's, is passed over" {
  var progress = Progress {}
  progress.sketches["underside"] = each("", "nonsense", ".^..^.. .R()R^. T1..2tT _______")
  expect progress.resume(puzzles[0]) == puzzles[0].begin()
}

test "a puzzle's saved town is passed over if it has another shore" {
  puzzle = puzzles[each(0..puzzles.size)]
  given = puzzle.begin().town
  var progress = Progress {}
  for column in 0..given.columns() {
    var town = copy given
    town.quay[column] = not town.quay[column]
    progress.record(puzzle, town, 0)
    expect progress.resume(puzzle) == puzzle.begin()
  }
}

test "the harbor's saved town may have any shore that it stands on, of the harbor's size" {
  var progress = Progress {}
  drawn = harbor_sketch("....R.......", shore: each("~~~~_~~~~~~~", "____________"))
  progress.sketches["harbor"] = drawn
  expect sketch.sketch_of(progress.resume(harbor).town) == drawn
  for misfit in [
    harbor_sketch("R...........", shore: "~___________"),
    "............ ____________",
    ". . . . . _",
    "............. ".repeat(5) + "_____________",
  ] {
    progress.sketches["harbor"] = misfit
    expect progress.resume(harbor) == harbor.begin()
  }
}

test "whatever is built is there on the next visit, beside another level's town" (
  first: u16,
  second: u16,
) {
  (level, project) = build_at_random(first)
  (later_level, later_project) = build_at_random(second)
  var progress = Progress {}
  progress.record(level, project.town, 0)
  progress.record(later_level, later_project.town, 0)
  saved = json.decode<Progress>(json.encode(progress))
  expect saved.resume(later_level) == later_project
  expect saved.resume(level) == if level == later_level { later_project } else { project }
}

test "every town in an old save still fits its level" {
  saved = json.decode<Progress>(old_save)
  for name, drawn in saved.sketches {
    level = (puzzles + [harbor]).first_where(it => it.name == name) else panic("a level has gone")
    expect sketch.sketch_of(saved.resume(level).town) == drawn
  }
}

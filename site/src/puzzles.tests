import ./level { LevelKind, count_stars }
import ./sketch { town_of }
import ./survey { Survey }

test "each puzzle starts with no stars, and its answer earns three from its stock" {
  puzzle = puzzles[each(0..puzzles.size)]
  par = puzzle.par() else panic("a puzzle has a par")
  var project = puzzle.begin()
  expect count_stars(Survey(project.town), 0, par) == 0
  expect project.adopt(town_of(puzzle.answer else ""))
  expect count_stars(Survey(project.town), project.blocks_used(), par) == 3
}

expect puzzles.filter_map(puzzle => puzzle.par()) == [3, 2, 3, 4, 4, 4, 5, 6, 6, 7, 8, 8]
expect puzzles.map(puzzle => puzzle.kind) == List.filled_by(12, i => LevelKind.numbered(i + 1))
expect Set.of(puzzles.map(puzzle => puzzle.name)).size == puzzles.size

test "no answer has a block to spare" {
  puzzle = puzzles[each(0..puzzles.size)]
  answer = town_of(puzzle.answer else "")
  for cell, _ in answer.blocks {
    var project = puzzle.begin()
    expect project.adopt(answer)
    project.remove(cell) catch :given { continue }
    survey = Survey(project.town)
    expect survey.score() < survey.highest_score()
  }
}

expect puzzles.all(puzzle => puzzle.begin().has_fixed_shore())

test "each puzzle has friends and a shop, so that no star is free" {
  survey = Survey(puzzles[each(0..puzzles.size)].begin().town)
  expect survey.friendships.size > 0 and survey.shops.size > 0
}

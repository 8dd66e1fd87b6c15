import random
import test_tabs { css, wait }
import ./player { arrive }
import ./puzzles { puzzles }
import ./sketch { town_of }

test "hints lead to the answer, whatever was built before" (seed: u16) {
  var rng = random.new(seed)
  puzzle = puzzles[rng.below(puzzles.size)]
  answer = town_of(puzzle.answer else "")
  var project = puzzle.begin()
  for _ in 0..rng.below(30) {
    cell = Cell { column: rng.below(answer.columns()), story: rng.below(answer.stories) }
    (kind, _) = puzzle.stock[rng.below(puzzle.stock.size)]
    Tool.build(kind).apply(edit project, cell) catch _ { continue }
  }

  for _ in 0..40 {
    hint = next_hint(project, answer) else break
    hint.tool.apply(edit project, hint.cell)
  }

  expect project.town == answer
}

test "a hint picks its tool and marks its cell, until the town changes" with test_tabs {
  set_time_limit(120s)
  player = arrive()
  player.click(3, 1)
  player.tab.click("Hint")
  wait(1s)
  expect player.tab.is_visible("Hint: take back the marked block.")
  mark = player.color_at(182.0, -100.0)
  expect (mark.r, mark.g, mark.b) == (224, 36, 94)
  player.click(3, 1)
  expect player.stock() == [3] and not player.tab.has_text(css(".advice"), "Hint")
  player.tab.click("Hint")
  expect player.tab.is_visible("Hint: build the balcony in the marked place.")
}

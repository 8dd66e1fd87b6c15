import random
import test_tabs { css, wait }
import ./blocks { Kind }
import ./builder { draft_at_random, tinker }
import ./level { count_stars }
import ./parcel { Parcel, spare_kinds }
import ./player { open_game }
import ./puzzles { puzzles }
import ./sketch { sketch_of, town_of }
import ./survey { Survey }
import ./tools { blocks_of }

fn follow_hints(edit project: Project, answer: Town, most_hints: Int) {
  for _ in 0..most_hints {
    hint = next_hint(project, answer) else break
    hint.tool.apply(edit project, hint.cell)
  }
}

// No cell should need more than to be emptied, built in and turned, and that twice over.
fn enough_hints(answer: Town) -> Int { 6 * answer.columns() * answer.stories }

test "hints lead to the answer, whatever was built before" (seed: u16) {
  var rng = random.new(seed)
  puzzle = puzzles[rng.below(puzzles.size)]
  answer = town_of(puzzle.answer else "")
  var project = puzzle.begin()
  tinker(edit project, puzzle.stock.map(entry => entry.0), rng.below(30), edit rng, _ => true)
  follow_hints(edit project, answer, 40)
  expect project.town == answer
}

test "hints lead to three stars in a friend's puzzle, whatever was built before" (seed: u16) {
  set_time_limit(120s)
  var rng = random.new(seed)
  made = draft_at_random(edit rng)
  level = Parcel(made, "", spare_kinds.map(_ => rng.below(4))).unpack() catch :too_easy { return }
  var project = level.begin()
  tinker(edit project, level.stock.map(entry => entry.0), rng.below(200), edit rng, _ => true)
  answer = town_of(level.answer else "")
  follow_hints(edit project, answer, enough_hints(answer))
  expect count_stars(Survey(project.town), project.blocks_used(), made.par()) == 3
}

// A hint is likeliest to go round in circles where blocks of the right kinds face the wrong way,
// and hold each other up. So these towns are small and crowded, and are played with the answer's
// kinds.
test "hints rebuild any town from any part of it, with no spares, however its blocks face" (
  seed: u32,
) {
  set_time_limit(120s)
  var rng = random.new(seed)
  kinds: List<Kind> = [:room, :balcony, :stairs, :arch, :ladder]
  for _ in 0..10 {
    bare = Town { quay: List.filled_by(5, _ => rng.below(3) > 0), stories: 3 }
    var built = Project(bare, Map.of(kinds, kind => (kind, 15)))
    tinker(edit built, kinds, 90, edit rng, _ => true)
    answer = town_of(sketch_of(built.town))
    cells = answer.blocks.keys()
    for cell in cells {
      if rng.below(3) > 0 {
        built.remove(cell) catch :vacant { continue }
      }
    }

    given = built.town
    var project = Project(given, Map.of(kinds, it => (it, answer.count(it) - given.count(it))))
    for _ in 0..rng.below(4 * cells.size + 1) {
      cell = cells[rng.below(cells.size)]
      choices = blocks_of(answer.blocks[cell].kind())
      project.place(cell, choices[rng.below(choices.size)]) catch _ { continue }
    }

    follow_hints(edit project, answer, enough_hints(answer))
    expect project.town == answer
  }
}

test "a hint picks its tool and marks its cell, until the town changes" with test_tabs {
  set_time_limit(120s)
  player = open_game()
  player.click(3, 1)
  player.tab.click("Hint")
  wait(1s)
  expect player.tab.is_visible("Hint: take back the marked block.")
  mark = player.color_at(182.0, -100.0)
  expect (mark.r, mark.g, mark.b) == (224, 36, 94)
  player.click(3, 1)
  expect player.stock() == [3] and not player.tab.has_text(css(".advice"), "Hint")
  player.tab.click("Hint")
  expect player.tab.is_visible("Hint: build the balcony in the marked place.")
}

test "a hint goes while another tool is picked, and comes back with its own" with test_tabs {
  set_time_limit(120s)
  tab = open_game().tab
  hint = "Hint: build the balcony in the marked place."
  tab.click("Hint")
  expect tab.texts(css(".advice")) == [hint]
  tab.press("x")
  expect not tab.has_text(css(".advice"), "Hint")
  tab.press("1")
  expect tab.texts(css(".advice")) == [hint]
}

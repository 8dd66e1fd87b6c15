import test_tabs { css }
import ./hints { next_hint }
import ./player { open_game }
import ./puzzles { puzzles }
import ./sketch { town_of }

with test_tabs

test "the keys in README.md solve puzzle 1, with the scores and the banners that it gives" {
  set_time_limit(120s)
  player = open_game()
  player.tab.focus(css("#town"))
  for (keys, score, banner) in [
    ("right right right enter", "Score 7 of 14", ""),
    ("right enter", "Score 9 of 14", "★ All friends can meet. Now the shops!"),
    ("right right enter", "Score 14 of 14", "★★★ Both towns are delighted."),
  ] {
    for key in keys.words() { player.tab.press(key) }
    expect player.score() == score and player.tab.texts(css(".banner span")).join(" ") == banner
  }
}

test "each puzzle can be played to three stars, and leads on to the next" {
  set_time_limit(10m)
  player = open_game()
  tab = player.tab
  for index, puzzle in puzzles {
    expect tab.texts(css("#level")) == ["{index + 1}. {puzzle.title}"]
    var project = puzzle.begin()
    while next_hint(project, town_of(puzzle.answer else "")) is some(hint) {
      player.pick(hint.tool.label())
      player.click(hint.cell.column, hint.cell.story)
      hint.tool.apply(edit project, hint.cell)
    }

    expect player.stars() == 3
    tab.click("Next")
  }

  expect tab.texts(css("#level")) == ["The Open Harbor"]
}

test "the page fits a phone, and is played there" {
  set_time_limit(120s)
  player = open_game()
  player.tab.resize(390, 800, pixel_ratio: 2.0)
  for column in [2, 3] { player.click(column, 0) }
  expect player.stars() == 1 and not player.tab.overflows_horizontally(css("html"))
  player.tab.click("Free build")
  expect not player.tab.overflows_horizontally(css("html"))
}

test "random clicks and keys break nothing" {
  set_time_limit(5m)
  open_game().tab.run_random_steps(60)
}

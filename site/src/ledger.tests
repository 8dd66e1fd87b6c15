import test_tabs { css }
import ./builder { street_puzzle }
import ./player { Player, open_game, open_link, open_town_close_up, puzzle_address }
import ./puzzles { puzzles }

test "the table, the score and the stars follow each block" with test_tabs {
  set_time_limit(120s)
  player = open_game()
  expect player.lines() == ["Nora & Leon Aron & Noel yes no 2", "Bread yes no 5"]
  expect player.score() == "Score 7 of 14" and player.stars() == 0
  player.click(2, 0)
  player.click(3, 0)
  expect player.lines() == ["Nora & Leon Aron & Noel yes yes 4", "Bread yes no 5"]
  expect player.score() == "Score 9 of 14" and player.stars() == 1
  expect player.tab.is_visible("(2 used)")
  player.click(5, 0)
  expect player.score() == "Score 14 of 14" and player.stars() == 3
  player.pick("Remove")
  player.click(2, 0)
  expect player.lines() == ["Nora & Leon Aron & Noel yes no 2", "Bread yes yes 10"]
  expect player.score() == "Score 12 of 14" and player.stars() == 0
}

test "one block too many costs the third star, until it's taken back" with test_tabs {
  set_time_limit(120s)
  player = open_game()
  player.tab.click("Puzzles")
  player.tab.click(css(".cards button", showing: "Upstairs, Downstairs"))
  for story in [0, 1] { player.click(3, story) }
  player.pick("Ladder")
  for story in [0, 1] { player.click(1, story) }
  expect player.tab.has_text(css(".goals"), "at most 3 blocks (4 used)")
  expect player.score() == "Score 14 of 14" and player.stars() == 2
  player.pick("Remove")
  player.click(3, 1)
  expect player.stars() == 3
}

test "the table has a line for each of a full town's friendships and shops" with test_tabs {
  set_time_limit(120s)
  player = open_town_close_up("4=m...jf.h.b #.#...12.t.3")
  expect player.lines() == [
    "Nora & Leon Aron & Noel yes yes 4",
    "Nora & Amir Aron & Rima yes no 2",
    "Nora & Iris Aron & Siri no no 0",
    "Leon & Amir Noel & Rima yes no 2",
    "Leon & Iris Noel & Siri no no 0",
    "Amir & Iris Rima & Siri no no 0",
    "Bread no no 0",
    "Tea yes no 5",
    "Fish no no 0",
    "Hats no no 0",
    "Maps no yes 5",
    "Jam no no 0",
  ]
  expect player.score() == "Score 18 of 84"
}

test "the table's last column isn't cut off" with test_tabs {
  set_time_limit(120s)
  tab = open_game().tab
  (table, ledger) = (tab.bounding_box(css("table")), tab.bounding_box(css(".ledger")))
  expect table.x + table.width <= ledger.x + ledger.width
}

// Every star on the page, in order, wherever it's shown.
fn stars_shown(player: Player) -> Text {
  var stars = ""
  for letter in player.tab.screen().chars {
    if letter is '★' | '☆' { stars.push_char(letter) }
  }

  stars
}

test "wherever stars are shown, just the earned ones are solid" with test_tabs {
  set_time_limit(120s)
  player = open_link(puzzle_address(street_puzzle()))
  moves: List<List<Int>> = [[], [7, 8], [5, 10], [5]]
  for earned, columns in moves {
    if earned == 3 { player.pick("Remove") }
    for column in columns { player.click(column, 0) }
    (banner, three) = ("★".repeat(earned), "★".repeat(earned) + "☆".repeat(3 - earned))
    expect stars_shown(player) == banner + three
    player.tab.click("Puzzles")
    expect stars_shown(player) == "☆☆☆".repeat(puzzles.size) + three + banner + three
    player.tab.click("Close")
  }
}

import test_tabs { css }
import ./player { open_game, open_harbor, open_town }

with test_tabs

// The page goes by a level's kind, and the building rules by whether it gives any block.
expect harbor.kind == :harbor and not harbor.begin().has_fixed_shore()

test "the harbor opens with a town, which can be cleared and built again" {
  set_time_limit(120s)
  player = open_harbor()
  expect player.lines().size == 11
  player.clear_harbor()
  player.tab.reload()
  expect player.tab.is_visible("Build a home and a shop.") and player.score() == "Score 0 of 0"
  for (tool, column) in [("Home", 0), ("Shop", 1), ("Shop", 7)] {
    player.pick(tool)
    player.click(column, 0)
  }

  expect player.lines() == ["Bread yes yes 10", "Tea no no 0"]
}

test "Clear asks first in the harbor, and both Keep it and Escape keep the town" {
  set_time_limit(120s)
  player = open_harbor()
  tab = player.tab
  for is_by_key in [false, true] {
    tab.click("Clear")
    expect tab.is_visible("Clear your harbor?") and player.score() == "Score 34 of 74"
    expect tab.is_focused("Keep it")
    if is_by_key { tab.press("escape") } else { tab.click("Keep it") }
    expect not tab.is_visible("Clear your harbor?")
    expect player.score() == "Score 34 of 74" and tab.is_disabled("Undo")
  }
}

test "keeping the harbor leaves Undo, Redo and the save alone" {
  set_time_limit(120s)
  player = open_harbor()
  tab = player.tab
  player.pick("Remove")
  for column in [0, 1] { player.click(column, 0) }
  tab.click("Undo")
  saved = player.saved()
  tab.click("Clear")
  for key in ["ctrl+z", each("enter", "escape")] { tab.press(key) }
  expect player.score() == "Score 29 of 74" and player.saved() == saved
  for target in ["Redo", "Undo", "Undo"] { tab.click(target) }
  expect player.score() == "Score 34 of 74" and tab.is_disabled("Undo")
}

test "clearing the harbor is one step of Undo" {
  set_time_limit(120s)
  player = open_harbor()
  player.clear_harbor()
  expect player.score() == "Score 0 of 0"
  if each(false, true) { player.tab.press("ctrl+z") } else { player.tab.click("Undo") }
  expect player.score() == "Score 34 of 74" and player.tab.is_disabled("Undo")
}

test "Clear asks nothing in a puzzle" {
  set_time_limit(120s)
  player = open_game()
  player.click(2, 0)
  player.tab.click("Clear")
  expect player.tab.count(css("dialog")) == 0 and player.stock() == [3]
}

test "Clear takes the blocks, and leaves the shore that came in a link" {
  set_time_limit(120s)
  player = open_town("1b..R.......", shore: "__~~_~~~~~~_")
  expect player.shore() == "__~~_~~~~~~_" and player.score() == "Score 10 of 10"
  player.clear_harbor()
  expect player.shore() == "__~~_~~~~~~_" and player.tab.is_disabled("Clear")
  player.tab.reload()
  expect player.shore() == "__~~_~~~~~~_" and player.score() == "Score 0 of 0"
}

test "the harbor only counts homes and shops, which 9 and 0 pick, and it has no hints" {
  set_time_limit(120s)
  player = open_harbor()
  tab = player.tab
  expect tab.texts(css(".tool:has(.stock) .name")) == ["Home", "Shop"] and player.stock() == [0, 1]
  player.clear_harbor()
  expect player.stock() == [4, 6] and not tab.is_visible("Hint")
  for (key, picked) in [("9", "Home"), ("0", "Shop"), ("h", "Shop")] {
    tab.press_in(css("#town"), key)
    expect tab.texts(css(".tool[aria-pressed=true] .name")) == [picked]
  }
}

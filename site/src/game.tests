import test_tabs { css, open_blank_tab, wait }
import ./player { old_save, open_game, open_harbor }

with test_tabs

test "undo and redo step through building and clearing, and skip what changed nothing" {
  set_time_limit(120s)
  player = open_game()
  expect player.tab.is_disabled("Undo") and player.tab.is_disabled("Clear")
  for column in [2, 3, 3, 1] { player.click(column, 0) }
  player.tab.click("Clear")
  expect player.stock() == [3]
  player.tab.click("Undo")
  expect player.stock() == [1]
  player.tab.click("Undo")
  expect player.stock() == [2]
  player.tab.click("Redo")
  player.tab.reload()
  expect player.stock() == [1]
}

test "each puzzle keeps its town and its best stars" {
  set_time_limit(120s)
  player = open_game()
  tab = player.tab
  expect not tab.is_visible("Next")
  for column in [2, 3, 5] { player.click(column, 0) }
  tab.click("Undo")
  tab.click("Next")
  expect tab.is_disabled("Undo")
  tab.reload()
  expect tab.texts(css("#level")) == ["2. The Bowl"] and player.stock() == [2]
  tab.click("Puzzles")
  expect tab.texts(css(".cards .earned"))[..2] == ["★★★", "☆☆☆"]
  tab.click(css(".cards button", showing: "The Underside"))
  expect player.stock() == [1] and player.stars() == 1
}

test "two tabs build one town, and neither can undo the other's work" {
  set_time_limit(120s)
  (first, second) = (open_game(), open_game())
  first.click(2, 0)
  wait(100ms)
  second.click(3, 0)
  wait(100ms)
  expect first.stock() == [1] and second.stock() == [1]
  expect first.tab.is_disabled("Undo")
}

test "the game goes on when nothing can be saved" {
  set_time_limit(120s)
  player = open_game()
  player.tab.set_storage_full(true)
  for column in [2, 3] { player.click(column, 0) }
  expect player.stars() == 1
  warning = "Your changes couldn't be saved on this device."
  wait(30s)
  expect player.tab.is_visible(warning) and player.tab.count(css(".toast")) == 1
  player.tab.set_storage_full(false)
  player.click(5, 0)
  wait(1s)
  expect not player.tab.is_visible(warning)
}

test "no change to a town is kept only where a crash can take it" {
  set_time_limit(5m)
  player = open_game()
  tab = player.tab
  for column in [2, 3, 5] { player.click(column, 0) }
  for key in each("", "delete", "ctrl+z", "ctrl+z ctrl+shift+z").words() { tab.press(key) }
  before = (player.stock(), player.lines())
  for key in tab.stored_keys(:local) { tab.store(:local, key, none, is_heard: false) }
  tab.reload()
  expect (player.stock(), player.lines()) == before
  tab.click("Puzzles")
  expect tab.texts(css(".cards .earned"))[0] == "★★★"
}

test "a save in :local is carried on, and never comes back over a newer one" {
  set_time_limit(120s)
  open_blank_tab(browser: "own").store(:local, "progress", old_save)
  player = open_game()
  tab = player.tab
  expect tab.texts(css("#level")) == ["2. The Bowl"] and player.stars() == 3
  tab.click("Clear")
  tab.reload()
  expect player.stock() == [2] and tab.browser_messages() == []
  tab.click("Puzzles")
  expect tab.texts(css(".cards .earned"))[..3] == ["★★★", "★★★", "☆☆☆"]
  tab.click(css(".cards button", showing: "The Underside"))
  expect player.stars() == 3
}

test "a cleared town can be brought back after its own card is picked in the gallery" {
  set_time_limit(120s)
  player = open_game()
  for column in [2, 3] { player.click(column, 0) }
  for target in ["Clear", "Puzzles"] { player.tab.click(target) }
  player.tab.click(css(".cards button", showing: "The Underside"))
  player.tab.press("ctrl+z")
  expect player.stock() == [1]
}

test "Undo and Redo last for as long as the level stays open, and nobody else builds in it" {
  set_time_limit(5m)
  (player, other) = (open_game(), open_game())
  tab = player.tab
  for column in [2, 3] { player.click(column, 0) }
  tab.click("Undo")
  detours: List<Text> = [
    "Help",
    "Close",
    "Hint",
    "Mute",
    css(".tool", showing: "Remove"),
    "Puzzles",
    "Close",
    "Puzzles",
    css(".cards [aria-current=true]"),
  ]
  for target in detours {
    tab.click(target)
    expect tab.is_enabled("Undo") and tab.is_enabled("Redo")
  }

  // One of these clicks is refused, and the other changes nothing.
  player.pick("Balcony")
  for column in [1, 2] { player.click(column, 0) }
  other.tab.click("Free build")
  other.clear_harbor()
  wait(100ms)
  tab.click("Redo")
  expect player.stock() == [1]
  for _ in 0..2 { tab.click("Undo") }
  expect player.stock() == [3]
}

// Players' browsers hold entries like this one, so it mustn't be edited to suit a change.
test "an entry that was stored long ago still opens, beside one that's damaged" {
  set_time_limit(120s)
  digest = "c1d64b2d4cb30f1be788cc4d246ddd9fc1fe85a3eb3a85a3de33829dfaf6ce7d"
  entry = `{"key":{"digest":"`
    + digest
    + `","part":"town"},"stamp":1799423075348,"fact":{"town":`
    + `["harbor","............ ............ ............ ............ 12b......... ___~~~______"]}}`
  tab = open_blank_tab(browser: "own")
  tab.store(:local, "entry/town/{digest}", entry)
  tab.store(:local, "entry/last_level/", entry[..100])
  player = open_harbor()
  expect player.score() == "Score 14 of 14"
  player.clear_harbor()
  expect not (player.tab.stored(:local, "entry/town/{digest}") else "12b").contains("12b")
}

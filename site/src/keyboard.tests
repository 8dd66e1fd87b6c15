import test_tabs { css }
import ./player { open_game }

with test_tabs

test "a puzzle can be played by the keyboard alone" {
  set_time_limit(120s)
  player = open_game()
  tab = player.tab
  tab.focus(css("#town"))
  for key in ["right", "left", "down", "right", "right", "enter", "right", "space"] {
    tab.press(key)
  }

  expect player.stars() == 1 and tab.texts(css("#cursor")) == ["Column 4, story 1: Balcony"]
  tab.press("delete")
  expect player.stock() == [2]
  tab.press("ctrl+z")
  expect player.stock() == [1]
  for key in ["x", "enter", "1", "up", "enter"] { tab.press(key) }
  expect player.stock() == [1] and player.stars() == 0
}

test "no key changes the town while the help is open" {
  set_time_limit(120s)
  player = open_game()
  player.click(2, 0)
  player.tab.click("Help")
  expect player.tab.has_text(css(".help"), "scores 5, or 10 if it has them in both towns")
  for key in ["ctrl+z", "escape"] { player.tab.press(key) }
  expect player.stock() == [2]
}

test "the Menu key and Shift+F10 keep the cursor's place, and a right click still removes" {
  set_time_limit(120s)
  player = open_game()
  tab = player.tab
  tab.focus(css("#town"))
  for key in ["right", "right", "right", "enter", "ContextMenu", "shift+f10"] { tab.press(key) }
  expect tab.texts(css("#cursor")) == ["Column 3, story 1: Balcony"] and player.stock() == [2]
  tab.press("right")
  expect tab.texts(css("#cursor")) == ["Column 4, story 1: Empty"]
  player.point(2, 0)
  tab.right_click(css("#town"))
  expect player.stock() == [3]
}

test "no key that has no job moves the cursor or changes the town, wherever the pointer rests" {
  set_time_limit(5m)
  player = open_game()
  tab = player.tab
  player.click(2, 0)
  if each(false, true) {
    tab.hover("Help")
    for _ in 0..3 { tab.press("right") }
  }

  for key in ["right", "enter"] { tab.press(key) }
  var faults = List<Text>()
  for key in "ContextMenu f2 f10 escape home end pageup pagedown insert q".words() {
    for held in ["", "shift+", "ctrl+"] {
      before = (tab.texts(css("#cursor")), player.stock())
      tab.press("{held}{key}")
      if (tab.texts(css("#cursor")), player.stock()) != before { faults.push("{held}{key}") }
    }
  }

  expect faults == []
  expect tab.texts(css("#cursor")) == ["Column 4, story 1: Balcony"] and player.stock() == [1]
}

import test_tabs { css }
import ./player { Player, arrive }

test "the harbor opens with a town, which can be cleared and built again" with test_tabs {
  set_time_limit(120s)
  player = Player { ..arrive(), given: harbor.given }
  player.tab.click("Free build")
  expect player.lines().size == 11
  player.tab.click("Clear")
  player.tab.reload()
  expect player.tab.is_visible("Build a home and a shop.") and player.score() == "Score 0 of 0"
  for (tool, column) in [("Home", 0), ("Shop", 1), ("Shop", 7)] {
    player.pick(tool)
    player.click(column, 0)
  }

  expect player.lines() == ["Bread yes yes 10", "Tea no no 0"]
}

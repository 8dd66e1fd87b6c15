import test_tabs { css }
import ./player { arrive }

test "the table, the score and the stars follow each block" with test_tabs {
  set_time_limit(120s)
  player = arrive()
  expect player.lines() == ["Nora & Leon Aron & Noel yes no 2", "Bread yes no 5"]
  expect player.score() == "Score 7 of 14" and player.stars() == 0
  player.click(2, 0)
  player.click(3, 0)
  expect player.lines() == ["Nora & Leon Aron & Noel yes yes 4", "Bread yes no 5"]
  expect player.score() == "Score 9 of 14" and player.stars() == 1
  expect player.tab.is_visible("(2 used)")
  player.click(5, 0)
  expect player.score() == "Score 14 of 14" and player.stars() == 3
  player.pick("Remove")
  player.click(2, 0)
  expect player.lines() == ["Nora & Leon Aron & Noel yes no 2", "Bread yes yes 10"]
  expect player.score() == "Score 12 of 14" and player.stars() == 0
}

test "the table's last column isn't cut off" with test_tabs {
  set_time_limit(120s)
  tab = arrive().tab
  (table, ledger) = (tab.bounding_box(css("table")), tab.bounding_box(css(".ledger")))
  expect table.x + table.width <= ledger.x + ledger.width
}

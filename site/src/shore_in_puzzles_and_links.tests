// Where the harbor's shore goes, and where it doesn't: puzzles, the maker and links.
import test_tabs { css }
import ./builder { first_shore, street, street_puzzle }
import ./player { Player, open_harbor, open_link, open_town, puzzle_address, town_address }

with test_tabs

fn expect_no_shore_tool(player: Player) {
  tab = player.tab
  expect not tab.texts(css(".tool .name")).has("Shore")
  before = tab.screen()
  tab.press_in(css("#town"), "s")
  expect tab.screen() == before
}

test "filling the harbor leaves a friend's puzzle its water, its town and its star" {
  set_time_limit(5m)
  player = open_link(puzzle_address(street_puzzle()))
  tab = player.tab
  for column in [7, 8] { player.click(column, 0) }
  expect player.stars() == 1
  tab.click("Free build")
  player.change_shore([3, 4, 5])
  expect player.score() == "Score 38 of 74"
  if each(false, true) { tab.reload() }
  tab.click("Puzzles")
  expect tab.texts(css(".friends .earned")) == ["★☆☆"]
  tab.click(css(".received > .plain"))
  expect player.shore() == first_shore and player.stars() == 1 and player.stock() == [2]
  expect_no_shore_tool(player)

  tab.click("Puzzles")
  tab.click(css(".cards button", showing: "The Underside"))
  expect_no_shore_tool(player)
  player.click(2, 0)
  expect player.shore() == "________" and player.stock() == [2]
}

test "the maker has no Shore tool, even if that was picked in the harbor" {
  set_time_limit(120s)
  player = open_town(street)
  tab = player.tab
  player.pick("Shore")
  tab.click("Make a puzzle")
  expect_no_shore_tool(player)
  player.click(0, 0)
  player.click_at(450.0, 0.0)
  expect tab.is_disabled("Undo") and player.shore() == first_shore
  player.click(7, 0)
  expect tab.texts(css("#cursor")) == ["Column 8, story 1: Empty"]
  tab.click("Back to the harbor")
  player.click(0, 0)
  expect player.shore() == "~__~~~______" and player.score() == "Score 14 of 14"
}

test "a puzzle keeps the shore that it was made on, for its maker and for a friend" {
  set_time_limit(5m)
  maker = open_town(street)
  maker.change_shore([0, 4])
  maker.tab.click("Make a puzzle")
  maker.click(7, 0)
  maker.tab.click("Send puzzle")
  address = maker.copied_address()
  maker.tab.click("Back to the harbor")
  maker.change_shore([1])

  player = open_link(address, device: each("own", "friend"))
  expect player.shore() == "~__~_~______" and player.stars() == 0
  player.click(7, 0)
  player.tab.reload()
  expect player.shore() == "~__~_~______" and player.stars() == 3

  // That was another level's work, so the harbor's Undo is still there.
  expect maker.shore() == "~~_~_~______"
  maker.tab.click("Undo")
  expect maker.shore() == "~__~_~______"
}

test "a town's link carries its shore, and asks before it replaces a shore that was changed" {
  set_time_limit(5m)
  sender = open_town(street)
  sender.change_shore([0, 4])
  sender.tab.click("Share")

  friend = open_harbor(device: "friend")
  friend.change_shore([3])
  friend.tab.visit(sender.copied_address())
  friend.tab.click("Keep mine")
  expect friend.shore() == "____~~______"
  friend.tab.visit(sender.copied_address())
  friend.tab.click("Open it")
  expect friend.shore() == "~__~_~______" and friend.score() == "Score 14 of 14"
  friend.tab.click("Undo")
  expect friend.shore() == "____~~______" and friend.score() == "Score 34 of 74"

  friend.tab.visit(town_address(street))
  friend.tab.click("Open it")
  expect friend.shore() == first_shore
}

import test_tabs { css }
import ./builder { small_town }
import ./player { open_harbor, open_link, town_address }

with test_tabs

test "a link carries a town to a friend, and asks before it replaces one" {
  set_time_limit(120s)
  sender = open_harbor()
  sender.clear_harbor()
  sender.pick("Shop")
  sender.click(0, 0)
  sender.tab.click("Share")
  address = sender.copied_address()

  friend = open_link(address, device: "friend")
  expect friend.lines() == ["Bread no no 0"] and not friend.tab.address().contains("town")

  sender.click(1, 0)
  sender.tab.visit(address)
  sender.tab.click("Keep mine")
  expect sender.lines().size == 2
  sender.tab.visit(address)
  sender.tab.click("Open it")
  expect sender.lines().size == 1
  sender.tab.click("Undo")
  expect sender.lines().size == 2
}

test "a link that's copied isn't shown" {
  set_time_limit(120s)
  address = town_address(small_town)
  tab = open_link(address).tab
  tab.click("Share")
  expect tab.is_visible("A link to this town is copied.") and tab.count(css("dialog")) == 0
  expect (tab.copied() else "").ends_with(address)
}

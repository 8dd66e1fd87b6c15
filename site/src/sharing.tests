import codec
import test_tabs { css }
import ./harbor { harbor }
import ./player { Player, arrive }

with test_tabs

test "a link carries a town to a friend, and asks before it replaces one" {
  set_time_limit(120s)
  sender = Player { ..arrive(), given: harbor.given }
  for target in ["Free build", "Clear", "Clear it"] { sender.tab.click(target) }
  sender.pick("Shop")
  sender.click(0, 0)
  sender.tab.click("Share")
  link = sender.tab.copied() else ""
  address = "/?{link.cut('?').1 else ""}"

  friend = arrive(address: address, device: "friend")
  expect friend.lines() == ["Bread no no 0"] and not friend.tab.address().contains("town")

  sender.click(1, 0)
  sender.tab.visit(address)
  sender.tab.click("Keep mine")
  expect sender.lines().size == 2
  sender.tab.visit(address)
  sender.tab.click("Open it")
  expect sender.lines().size == 1
  sender.tab.click("Undo")
  expect sender.lines().size == 2
}

test "a link that's copied isn't shown" {
  set_time_limit(120s)
  address = "/?town=" + codec.base64_url("............ ".repeat(4) + "12b......... ___~~~______")
  tab = arrive(address: address).tab
  tab.click("Share")
  expect tab.is_visible("A link to this town is copied.") and tab.count(css("dialog")) == 0
  expect (tab.copied() else "").ends_with(address)
}

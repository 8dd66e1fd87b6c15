import test_tabs { css, wait }
import ./builder { small_town, street_puzzle }
import ./parcel { Parcel }
import ./player { open_game, open_harbor, open_link, puzzle_address, town_address }

with test_tabs

test "a damaged link says so, and opens the game as usual" {
  set_time_limit(120s)
  tab = open_link("/?town=Li4u").tab
  expect tab.is_visible("The town in that link couldn't be read.")
  expect tab.texts(css("#level")) == ["1. The Underside"]
}

test "a link that was sent long ago still opens" {
  set_time_limit(120s)
  code = "Li4uLi4uLi4uLi4uIC4uLi4uLi4uLi4uLiAuLi4uLi4uLi4uLi4g"
    + "Li4uLi4uLi4uLi4uIDE9Yi4uLi4uLi4uLiBfX19-fn5fX19fX18"
  expect open_link("/?town={code}").lines() == ["Bread yes yes 10"]
}

test "a link that's cut short in a background tab says so later, until that's closed" {
  set_time_limit(120s)
  player = open_link(puzzle_address(Parcel { ..street_puzzle(), title: "Old one" }))
  (subject, whole) =
    each(("puzzle", puzzle_address(street_puzzle())), ("town", town_address(small_town)))
  notice = "The {subject} in that link couldn't be read."
  tab = player.tab
  tab.hide()
  tab.visit(whole[..whole.size - 9])
  wait(30s)
  tab.show()
  expect tab.is_visible(notice)
  wait(30s)
  expect tab.is_visible(notice)
  tab.click("Dismiss")
  wait(1s)
  expect not tab.is_visible(notice)
  tab.click("Puzzles")
  expect tab.texts(css(".friends bdi")) == ["Old one"]
  for target in ["Close", "Free build"] { tab.click(target) }
  expect player.score() == "Score 34 of 74"
}

test "nothing but closing it ends or hides the notice of a link that couldn't be read" {
  set_time_limit(5m)
  subject = each(Subject.town, Subject.puzzle)
  tab = open_link("/?{subject.name}{each("=Li4u", "")}").tab
  notice = "The {subject.name} in that link couldn't be read."
  always(
    () => tab.is_visible(notice),
    () => {
      for width in [1200, 320] {
        tab.resize(width, 700)

        // Each Delete is refused, with a notice of its own.
        for key in ["up", "delete", "delete", "delete", "delete", "escape"] {
          tab.press_in(css("#town"), key)
        }

        tab.press_in("Help", "enter")
        tab.press("escape")
      }

      tab.press_in("Free build", "enter")
      tab.hide()
      wait(10m)
      tab.show()
    },
  )
}

test "an address that has both a puzzle and a town opens just the town" {
  set_time_limit(120s)
  player = open_link(puzzle_address(street_puzzle()) + town_address(small_town).replace("/?", "&"))
  tab = player.tab
  expect player.title() == "The Open Harbor" and player.score() == "Score 14 of 14"
  expect tab.count(css("dialog")) == 0 and not tab.address().contains("=")
  tab.click("Puzzles")
  expect tab.texts(css(".friends bdi")) == []
}

test "a reload opens the level that any tab opened last, and drops a town's link that's asking" {
  set_time_limit(120s)
  player = open_harbor()
  tab = player.tab
  player.remove_first_ladder()
  other = open_game().tab
  for target in ["Puzzles", css(".cards button", showing: "The Bowl")] { other.click(target) }
  wait(100ms)
  expect player.title() == "The Open Harbor" and player.score() == "Score 29 of 74"
  tab.reload()
  expect player.title() == "2. The Bowl"

  tab.visit(town_address(small_town))
  expect tab.is_visible("Open the town from this link?")
  tab.reload()
  expect player.title() == "2. The Bowl" and tab.count(css("dialog")) == 0
  tab.click("Free build")
  expect player.score() == "Score 29 of 74"
}

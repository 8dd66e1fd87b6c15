// Playing the puzzles that friends send.
import test_tabs { css, wait }
import ./builder { harbor_sketch, street_puzzle }
import ./parcel { Parcel }
import ./player { Player, address_of, follow }

with test_tabs

const title = "Café <b>水</b> & 1+1"

// Leaves 29 of 74 in the harbor.
fn remove_first_ladder() -> Player {
  player = follow("/")
  player.tab.click("Free build")
  player.pick("Remove")
  player.click(0, 0)
  player
}

test "a link opens its puzzle with no question, and the harbor is left alone" {
  set_time_limit(120s)
  player = remove_first_ladder()
  tab = player.tab
  tab.visit(address_of(street_puzzle()))
  expect player.title() == title and tab.count(css("dialog, #level b")) == 0
  expect player.score() == "Score 7 of 14" and player.stars() == 0 and player.stock() == [4]
  expect player.goal().contains("at most 3 blocks") and not tab.address().contains("puzzle")
  player.pick("Remove")
  player.click(6, 0)
  expect tab.is_visible("That was here before you, and it stays.")

  player.pick("Balcony")
  for column in [5, 7, 8, 10] { player.click(column, 0) }
  expect player.score() == "Score 14 of 14" and player.stars() == 2
  player.pick("Remove")
  player.click(5, 0)
  expect player.stars() == 3 and tab.is_visible(css(".banner")) and not tab.is_visible("Next")

  tab.reload()
  expect player.title() == title and player.stars() == 3
  tab.click("Free build")
  expect player.score() == "Score 29 of 74"
}

test "a link that's cut short or forged gives a notice, and changes nothing" {
  set_time_limit(120s)
  sent = street_puzzle()
  whole = address_of(sent)
  player = remove_first_ladder()
  saved = player.tab.stored(:unsent, "progress")
  for address in [
    whole[..whole.size - 1],
    whole[..whole.size - 20],
    "/?puzzle=",
    address_of(Parcel { ..sent, answer: harbor_sketch("......1==2.b") }),
    address_of(Parcel { ..sent, given: harbor_sketch("......1==2.b") }),
  ] {
    player.tab.visit(address)
    expect player.tab.is_visible("The puzzle in that link couldn't be read.")
    expect player.score() == "Score 29 of 74" and player.tab.stored(:unsent, "progress") == saved
  }
}

test "every count shows, even above 9, and a town that isn't the maker's earns its stars" {
  set_time_limit(120s)
  player = follow(address_of(Parcel {
    ..street_puzzle(),
    answer: harbor_sketch("RRR...R..R.R RRR...1==2=b"),
    spares: [3, 0, 0, 0, 0, 0, 0, 0],
  }))

  expect player.stock() == [12, 3] and player.goal().contains("at most 12 blocks")
  for column in [7, 8, 10] { player.click(column, 0) }
  expect player.stock() == [9, 3] and player.stars() == 3
}

test "Share gives the puzzle's link, without the player's moves" {
  set_time_limit(120s)
  player = follow(address_of(street_puzzle()))
  player.click(10, 0)
  player.tab.click("Share")
  expect player.tab.is_visible("A link to this puzzle is copied.")
  expect player.copied_address() == address_of(street_puzzle())
}

test "two tabs build in one friend's puzzle, and neither can undo the other's work" {
  set_time_limit(120s)
  (first, second) = (follow(address_of(street_puzzle())), follow("/"))
  first.click(7, 0)
  wait(100ms)
  second.click(8, 0)
  wait(100ms)
  expect first.stock() == [2] and second.stock() == [2] and first.tab.is_disabled("Undo")
}

test "a friend's puzzle can be played when nothing can be saved" {
  set_time_limit(120s)
  player = follow("/")
  player.tab.set_storage_full(true)
  player.tab.visit(address_of(street_puzzle()))
  for column in [7, 8, 10] { player.click(column, 0) }
  expect player.title() == title and player.stars() == 3
}

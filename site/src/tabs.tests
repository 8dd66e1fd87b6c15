// Tabs that save at the same moment. Each plays in a browser of its own, so that it hears nothing
// of the others, and then all of their writes land together.
import test_tabs { css, wait }
import ./builder { small_town, street_puzzle }
import ./parcel { Parcel }
import ./player {
  Player, open_game, open_saved_game, puzzle_address, save_with_friends, town_address,
}

with test_tabs

// Every way to change the save, each in a level of its own, and the score that it leaves there.
table Deed        | title: Str         | score: Str {
  take_town       | "The Open Harbor"  | "Score 14 of 14"
  clear_puzzle    | "1. The Underside" | "Score 7 of 14"
  earn_stars      | "Unplayed"         | "Score 14 of 14"
  play_on         | "Played"           | "Score 14 of 14"
  open_link       | "Sent"             | "Score 7 of 14"
  open_other_link | "Mailed"           | "Score 7 of 14"
  look_and_forget | "2. The Bowl"      | "Score 12 of 14"
}

fn link_to(title: Str) -> Text { puzzle_address(Parcel { ..street_puzzle(), title }) }

fn choose(player: Player, title: Str) {
  if title == "The Open Harbor" { return player.tab.click("Free build") }
  player.tab.click("Puzzles")
  player.tab.click(css(".cards .plain:has(bdi)", showing: title))
}

fn carry_out(deed: Deed, player: Player) {
  tab = player.tab
  match deed {
    :take_town => {
      tab.visit(town_address(small_town))
      tab.click("Open it")
    }
    :clear_puzzle => {
      choose(player, deed.title)
      tab.click("Clear")
    }
    :earn_stars => for column in [7, 8, 10] { player.click(column, 0) }
    :play_on => {
      choose(player, deed.title)
      for column in [7, 8] { player.click(column, 0) }
    }
    :open_link | :open_other_link => tab.visit(link_to(deed.title))
    :look_and_forget => {
      choose(player, deed.title)
      for target in ["Puzzles", "Forget Dropped", "Forget it", "Close"] { tab.click(target) }
    }
  }
}

fn expect_every_deed(player: Player) {
  tab = player.tab
  tab.click("Puzzles")
  expect tab.texts(css(".friends .plain")).sorted()
    == ["Mailed ☆☆☆", "Played ★★★", "Sent ☆☆☆", "Unplayed ★★★"]
  expect tab.texts(css(".cards .earned"))[0] == "★★★"
  tab.click("Close")
  for deed in Deed.all {
    if player.title() != deed.title { choose(player, deed.title) }
    expect (player.title(), player.score()) == (deed.title, deed.score)
  }
}

test "whatever tabs do in different levels at the same moment, all of it is kept" {
  set_time_limit(10m)
  first = open_game()
  first.tab.store(:unsent, "progress", save_with_friends)
  first.tab.visit(link_to("Unplayed"))
  before = first.saved()
  players = Deed.all.map(deed => open_saved_game(before, deed.name))
  for index, deed in Deed.all { carry_out(deed, players[index]) }
  saves = players.map(player => player.saved())

  // Between them, the two orders have each tab's writes land both before and after each other's.
  order = if each(false, true) { saves.reversed() } else { saves }
  for after in order { first.land(before, after) }
  first.tab.reload()
  expect_every_deed(first)

  // Each tab goes on showing its own work, and can still undo it.
  for index, deed in Deed.all {
    player = players[index]
    could_undo = player.tab.is_enabled("Undo")
    for after in order {
      if after != saves[index] { player.land(before, after) }
    }

    wait(100ms)
    expect (player.title(), player.score()) == (deed.title, deed.score)
    expect player.tab.is_enabled("Undo") == could_undo
  }
}

test "work that couldn't be saved outlasts another tab's saves, and is saved with the next move" {
  set_time_limit(5m)
  other = open_game(device: "other")
  other.tab.visit(link_to("a"))
  player = open_game()
  player.tab.set_storage_full(true)
  for column in [2, 3, 5] { player.click(column, 0) }
  player.tab.set_storage_full(false)
  player.land(Map(), other.saved())
  wait(100ms)
  expect player.stars() == 3
  player.tab.click("Free build")
  player.tab.reload()
  player.tab.click("Puzzles")
  expect player.tab.texts(css(".cards .earned"))[0] == "★★★"
  expect player.tab.texts(css(".friends bdi")) == ["a"]
}

// Playing the puzzles that friends send.
import test_tabs { css, wait }
import ./builder { harbor_sketch, street_puzzle }
import ./parcel { Parcel }
import ./player {
  Player, old_save, open_game, open_harbor, open_link, open_saved_game, puzzle_address,
  save_with_friends,
}

with test_tabs

const title = "Café <b>水</b> & 1+1"

// The stars on each card under "From friends".
fn cards(player: Player) -> List<Text> { player.tab.texts(css(".friends .earned")) }

fn solve_street() -> Player {
  player = open_link(puzzle_address(street_puzzle()))
  for column in [7, 8, 10] { player.click(column, 0) }
  expect player.stars() == 3
  player
}

fn without_spare() -> Text { puzzle_address(Parcel { ..street_puzzle(), spares: [0; 8] }) }

fn has_saved_a_puzzle(player: Player) -> Bool {
  player.saved().any((place, text) => place.1.contains("friend/") or text.contains("friend/"))
}

fn forget(player: Player, card: Int, answer: Str) {
  player.tab.click(css(".received:nth-child({card}) > .small"))
  player.tab.click(answer)
}

test "a link opens its puzzle with no question, and the harbor is left alone" {
  set_time_limit(120s)
  player = open_harbor()
  player.remove_first_ladder()
  tab = player.tab
  tab.visit(puzzle_address(street_puzzle()))
  expect player.title() == title and tab.count(css("dialog, #level b")) == 0
  expect player.score() == "Score 7 of 14" and player.stars() == 0 and player.stock() == [4]
  expect player.goal().contains("at most 3 blocks") and not tab.address().contains("puzzle")
  player.pick("Remove")
  player.click(6, 0)
  expect tab.is_visible("That was here before you, and it stays.")

  player.pick("Balcony")
  for column in [5, 7, 8, 10] { player.click(column, 0) }
  expect player.score() == "Score 14 of 14" and player.stars() == 2
  player.pick("Remove")
  player.click(5, 0)
  expect player.stars() == 3 and tab.is_visible(css(".banner")) and not tab.is_visible("Next")

  tab.reload()
  expect player.title() == title and player.stars() == 3
  tab.click("Free build")
  expect player.score() == "Score 29 of 74"
}

test "a link that's cut short or forged gives a notice, and changes nothing" {
  set_time_limit(120s)
  sent = street_puzzle()
  whole = puzzle_address(sent)
  player = open_harbor()
  player.remove_first_ladder()
  saved = player.saved()
  for address in [
    whole[..whole.size - 1],
    whole[..whole.size - 20],
    "/?puzzle=",
    puzzle_address(Parcel { ..sent, answer: harbor_sketch("......1==2.b") }),
    puzzle_address(Parcel { ..sent, given: harbor_sketch("......1==2.b") }),
  ] {
    player.tab.visit(address)
    expect player.tab.is_visible("The puzzle in that link couldn't be read.")
    expect player.score() == "Score 29 of 74" and player.saved() == saved
  }

  player.tab.click("Puzzles")
  expect cards(player) == []
  expect player.tab.is_visible("A puzzle that you open from a link is kept here.")
}

test "a puzzle is kept beside those of an older page, which writes its save all in one" {
  set_time_limit(120s)
  player = open_link(puzzle_address(street_puzzle()))
  player.tab.store(:unsent, "progress", save_with_friends)
  player.tab.reload()
  player.tab.click("Puzzles")
  expect player.stock() == [4]
  expect player.tab.texts(css(".friends bdi")) == [title, "Played", "Dropped"]
}

test "a hint doesn't show in another puzzle that starts the same, but has another answer" {
  set_time_limit(120s)
  answer = harbor_sketch(".....=1==2=b")
  player = open_link(puzzle_address(Parcel { ..street_puzzle(), answer, spares: [0; 8] }))
  player.tab.visit(puzzle_address(street_puzzle()))
  player.tab.click("Hint")
  expect player.tab.has_text(css(".advice"), "Hint")
  for target in ["Puzzles", css(".received:nth-child(2) > .plain")] { player.tab.click(target) }
  expect player.stock() == [4] and not player.tab.has_text(css(".advice"), "Hint")
}

test "every count shows, even above 9, and a town that isn't the maker's earns its stars" {
  set_time_limit(120s)
  player = open_link(puzzle_address(Parcel {
    ..street_puzzle(),
    answer: harbor_sketch("RRR...R..R.R RRR...1==2=b"),
    spares: [3, 0, 0, 0, 0, 0, 0, 0],
  }))

  expect player.stock() == [12, 3] and player.goal().contains("at most 12 blocks")
  for column in [7, 8, 10] { player.click(column, 0) }
  expect player.stock() == [9, 3] and player.stars() == 3
}

test "the same link resumes a puzzle, and Share gives that link without the player's moves" {
  set_time_limit(120s)
  player = solve_street()
  player.tab.click("Clear")
  player.click(10, 0)
  player.tab.visit(puzzle_address(street_puzzle()))
  expect player.score() == "Score 12 of 14" and player.stock() == [3]
  player.tab.click("Puzzles")
  expect cards(player) == ["★★★"] and player.tab.texts(css(".friends bdi")) == [title]
  player.tab.click("Close")
  player.tab.click("Share")
  expect player.tab.is_visible("A link to this puzzle is copied.")
  expect player.copied_address() == puzzle_address(street_puzzle())
  friend = open_link(player.copied_address(), device: "friend")
  expect friend.score() == "Score 7 of 14" and friend.stock() == [4]
}

test "a puzzle that differs is a separate one, and each can be forgotten after a yes" {
  set_time_limit(120s)
  player = solve_street()
  tab = player.tab
  tab.visit(without_spare())
  expect player.score() == "Score 7 of 14" and player.stock() == [3]
  tab.click("Puzzles")
  expect cards(player) == ["☆☆☆", "★★★"]
  forget(player, 2, "Keep it")
  expect cards(player) == ["☆☆☆", "★★★"]
  forget(player, 2, "Forget it")
  expect cards(player) == ["☆☆☆"] and player.title() == title
  expect tab.is_focused(css(".friends"))
  tab.reload()
  tab.click("Puzzles")
  expect cards(player) == ["☆☆☆"]
  tab.visit(puzzle_address(street_puzzle()))
  expect player.score() == "Score 7 of 14" and player.stars() == 0
  tab.click("Puzzles")
  expect cards(player) == ["☆☆☆", "☆☆☆"]
}

test "neither a link nor a card moves a puzzle in the list" {
  set_time_limit(120s)
  player = solve_street()
  for address in [without_spare(), puzzle_address(street_puzzle())] { player.tab.visit(address) }
  for (card, stock) in [(1, 3), (2, 1)] {
    player.tab.click("Puzzles")
    expect cards(player) == ["☆☆☆", "★★★"]
    player.tab.click(css(".received:nth-child({card}) > .plain"))
    expect player.stock() == [stock]
  }
}

test "forgetting a puzzle opens puzzle 1 in each tab that had it open, and nothing is left of it" {
  set_time_limit(120s)
  player = solve_street()
  other = open_game()
  expect other.title() == title
  player.tab.click("Puzzles")
  forget(player, 1, "Forget it")
  wait(100ms)
  expect player.title() == "1. The Underside" and other.title() == "1. The Underside"
  expect other.tab.is_disabled("Undo") and player.tab.is_disabled("Undo")
  expect not has_saved_a_puzzle(player)
  player.tab.reload()
  expect player.title() == "1. The Underside"
}

test "a move in a tab that hasn't yet heard of a Forget doesn't bring the stars back" {
  set_time_limit(120s)
  player = solve_street()
  expect has_saved_a_puzzle(player)
  other = open_saved_game(player.saved(), "other")
  other.tab.click("Puzzles")
  forget(other, 1, "Forget it")
  player.land(player.saved(), other.saved(), is_heard: false)
  player.tab.click("Undo")
  expect not has_saved_a_puzzle(player)
  expect player.title() == "1. The Underside"
}

test "two tabs build in one friend's puzzle, and neither can undo the other's work" {
  set_time_limit(120s)
  (first, second) = (open_link(puzzle_address(street_puzzle())), open_game())
  first.click(7, 0)
  wait(100ms)
  second.click(8, 0)
  wait(100ms)
  expect first.stock() == [2] and second.stock() == [2] and first.tab.is_disabled("Undo")
}

test "a friend's puzzle can be played when nothing can be saved" {
  set_time_limit(120s)
  player = open_game()
  player.tab.set_storage_full(true)
  player.tab.visit(puzzle_address(street_puzzle()))
  for column in [7, 8, 10] { player.click(column, 0) }
  expect player.title() == title and player.stars() == 3
}

test "the banner has words for each number of stars, and there are no hints at three" {
  set_time_limit(120s)
  player = open_link(puzzle_address(street_puzzle()))
  tab = player.tab
  expect not tab.is_visible(css(".banner"))
  for column in [7, 8] { player.click(column, 0) }
  expect tab.texts(css(".banner span")) == ["★", "All friends can meet. Now the shops!"]
  for column in [5, 10] { player.click(column, 0) }
  expect tab.texts(css(".banner span")) == ["★★", "Can you do it with fewer blocks?"]
  expect tab.is_enabled("Hint")
  player.pick("Remove")
  player.click(5, 0)
  expect tab.texts(css(".banner span")) == ["★★★", "Both towns are delighted."]
  expect tab.is_disabled("Hint")
  tab.press("h")
  expect not tab.has_text(css(".advice"), "Hint")
}

test "of two all-in-one saves, only the one in :unsent counts, and its puzzles can be forgotten" {
  set_time_limit(120s)
  player = open_game()
  tab = player.tab
  tab.store(:local, "progress", old_save, is_heard: false)
  tab.store(:unsent, "progress", save_with_friends, is_heard: false)
  tab.reload()
  expect player.title() == "Played" and player.score() == "Score 12 of 14"
  tab.click("Puzzles")
  expect tab.texts(css(".cards .earned"))[..2] == ["★★★", "☆☆☆"]
  for target in ["Forget Dropped", "Forget it"] { tab.click(target) }
  tab.reload()
  tab.click("Puzzles")
  expect tab.texts(css(".friends bdi")) == ["Played"]
  tab.visit(puzzle_address(Parcel { ..street_puzzle(), title: "Dropped" }))
  expect player.title() == "Dropped" and player.score() == "Score 7 of 14"
  tab.click("Puzzles")
  expect tab.texts(css(".friends bdi")) == ["Dropped", "Played"]
}

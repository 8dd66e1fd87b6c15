import test_tabs { css, wait }
import ./builder { hatters, street, street_puzzle }
import ./camera { Point }
import ./player { Player, open_game, open_link, open_town, puzzle_address }

with test_tabs

fn make(stories: Str) -> Player {
  player = open_town(stories)
  player.tab.click("Make a puzzle")
  expect player.title() == "The Puzzle Maker"
  player
}

// How many rooms, balconies, stairs, arches, ladders, stones, roofs and trees are in the tray.
fn lifted(player: Player) -> List<Int> {
  player.tab.texts(css(".stock")).filter_map(text => text.replace("lifted", "").trim().to_int())
}

test "a town that isn't ready gets a notice of what's missing, and the harbor stays open" {
  set_time_limit(120s)
  player = open_game()
  expect not player.tab.is_visible("Make a puzzle")
  for target in ["Free build", "Make a puzzle"] { player.tab.click(target) }
  expect player.tab.has_text(css(".toast"), "Not everyone is reached")
  expect player.title() == "The Open Harbor" and player.score() == "Score 34 of 74"

  alone = open_town("......1b....")
  alone.tab.click("Make a puzzle")
  expect alone.tab.is_visible("A puzzle needs a second home.")
  expect alone.title() == "The Open Harbor" and alone.score() == "Score 10 of 10"
}

test "a lift takes what the block alone held up, but never a home or a shop" {
  set_time_limit(120s)
  player = make(hatters)
  player.click(10, 0)
  expect player.tab.is_visible("That holds up a home or a shop, so it stays.")
  player.click(8, 0)
  expect player.tab.is_visible("Homes and shops stay where they are.")
  player.click(0, 0)
  expect player.tab.is_visible("There's nothing there to lift.")
  expect player.score() == "Score 14 of 14" and player.tab.is_disabled("Undo")
  player.click(8, 1, in_water: true)
  expect player.score() == "Score 12 of 14" and lifted(player) == [1, 0, 0, 1, 0, 0, 0, 0]
  expect player.lines() == ["Nora & Leon Aron & Noel yes no 2", "Hats yes yes 10"]
  player.tab.click("Undo")
  expect lifted(player) == [0; 8] and player.tab.is_disabled("Undo")
}

test "no move in the maker reaches the harbor, its Undo or the save" {
  set_time_limit(120s)
  player = open_town(street)
  tab = player.tab
  player.pick("Tree")
  player.click(0, 0)
  saved = player.saved()
  tab.click("Make a puzzle")
  expect tab.is_disabled("Undo") and tab.is_disabled("Clear")
  player.click(1, 0)
  player.click(7, 0)
  player.point(8, 0)
  tab.right_click(css("#town"))
  for key in ["1", "x", "h", "right", "right", "delete"] { tab.press(key) }
  expect lifted(player) == [0, 3, 0, 0, 0, 0, 0, 0] and player.score() == "Score 7 of 14"
  tab.click("Clear")
  expect tab.count(css("dialog")) == 0 and lifted(player) == [0; 8]
  for key in ["ctrl+z", "ctrl+z", "ctrl+z", "ctrl+shift+z"] { tab.press(key) }
  expect lifted(player)[1] == 2 and player.saved() == saved

  tab.click("Back to the harbor")
  expect player.score() == "Score 14 of 14" and tab.is_disabled("Redo")
  tab.click("Undo")
  player.point(0, 0)
  expect tab.texts(css("#cursor")) == ["Column 1, story 1: Empty"]
  expect player.score() == "Score 14 of 14"
}

test "going back, a change of level and a reload each drop the draft" {
  set_time_limit(5m)
  player = make(street)
  tab = player.tab
  ways_out: List<List<Text>> = [
    ["Back to the harbor"],
    ["Puzzles", css(".cards button", showing: "The Bowl"), "Free build"],
    [],
  ]
  for targets in ways_out {
    player.click(7, 0)
    tab.type("Title", "Mine")
    tab.type("Tree spares", "2 spares")
    for target in targets { tab.click(target) }
    if targets.is_empty() { tab.reload() }
    expect player.title() == "The Open Harbor" and player.score() == "Score 14 of 14"
    tab.click("Make a puzzle")
    expect lifted(player) == [0; 8] and tab.is_disabled("Undo")
    expect tab.value("Title") == "" and tab.value("Tree spares") == "0"
  }
}

test "another tab's work in the harbor leaves the draft alone, and is there afterward" {
  set_time_limit(120s)
  (player, other) = (make(street), open_game())
  player.click(10, 0)
  other.clear_harbor()
  wait(100ms)
  expect player.score() == "Score 9 of 14"
  player.tab.click("Undo")
  expect player.score() == "Score 14 of 14"
  player.tab.click("Back to the harbor")
  expect player.score() == "Score 0 of 0" and other.score() == "Score 0 of 0"
}

const too_easy = "All friends can still meet, which earns a star. Lift more blocks."

test "a puzzle is only sent once what's left would earn no star" {
  set_time_limit(120s)
  player = make(street)
  tab = player.tab
  tab.click("Send puzzle")
  expect tab.is_visible(too_easy)
  player.click(10, 0)
  tab.click("Send puzzle")
  expect player.score() == "Score 9 of 14" and tab.copied() is none
  player.click(7, 0)
  tab.click("Send puzzle")
  expect player.score() == "Score 7 of 14" and tab.is_visible("A link to this puzzle is copied.")
  expect open_link(player.copied_address(), device: "friend").stock() == [2]
  tab.click("Undo")
  expect player.score() == "Score 9 of 14"
  tab.click("Back to the harbor")
  expect player.score() == "Score 14 of 14"
  tab.reload()
  expect player.score() == "Score 14 of 14"
}

test "a puzzle with a blank title opens as A friend's puzzle, and its hints give three stars" {
  set_time_limit(120s)
  maker = make(hatters)
  maker.click(8, 1)
  maker.tab.click("Send puzzle")
  friend = open_link(maker.copied_address(), device: "friend")
  expect friend.title() == "A friend's puzzle" and friend.goal().contains("at most 2 blocks")
  expect friend.tab.texts(css(".tool .name")) == ["Room", "Arch", "Remove"]
  expect friend.stock() == [1, 1]
  for (column, hint) in [
    (8, "Hint: build the room in the marked place."),
    (9, "Hint: build the arch in the marked place."),
    (9, "Hint: click the marked block to turn it."),
  ] {
    friend.tab.click("Hint")
    expect friend.tab.is_visible(hint)
    friend.click(column, 1)
  }

  expect friend.stars() == 3
}

test "the street puzzle is made by the keyboard, and neither Clear nor Undo touches its title" {
  set_time_limit(120s)
  player = open_town(street)
  tab = player.tab
  tab.press_in("Make a puzzle", "enter")
  expect tab.is_focused(css("#town"))
  for _ in 0..8 { tab.press("right") }
  for key in "enter right space right right enter".words() { tab.press(key) }
  tab.press_in("Balcony spares", "down")
  tab.type("Title", street_puzzle().title)
  for target in ["Clear", "Undo", "Send puzzle"] { tab.press_in(target, "enter") }
  expect player.copied_address() == puzzle_address(street_puzzle())
  tab.press_in("Back to the harbor", "enter")
  expect tab.is_focused("Make a puzzle")
}

test "Help explains the maker, and lists no tools while it's open" {
  set_time_limit(120s)
  tab = make(street).tab
  tab.click("Help")
  expect tab.has_text(css(".help"), "Add up to 3 spares")
  expect tab.has_text(css(".shortcuts"), "Undo") and not tab.has_text(css(".shortcuts"), "Room")
}

test "a title that's too long says so, and isn't sent" {
  set_time_limit(120s)
  player = make(street)
  tab = player.tab
  player.click(7, 0)
  tab.type("Title", "𠮷".repeat(41))
  expect tab.is_visible("A title can have up to 40 characters.")
  tab.click("Send puzzle")
  expect tab.has_text(css(".toast"), "too long") and tab.copied() is none
  tab.type("Title", "𠮷".repeat(40))
  tab.click("Send puzzle")
  expect open_link(player.copied_address(), device: "friend").title() == "𠮷".repeat(40)
}

// How much the green varies along the lower edge of a balcony in column 9, in each town. A dashed
// line makes it vary, and neither sky does.
fn dashes(player: Player) -> List<Int> {
  player.tab.set_reduced_motion(true)
  player.tab.hover("Help")
  wait(1s)
  [-60.0, 60.0].map(y => {
    points = List.filled_by(20, i => Point { x: 505.0 + F64(i), y })
    greens = player.colors_at(points).map(color => Int(color.g))
    (greens.max() else 0) - (greens.min() else 0)
  })
}

test "a lifted block is outlined in both towns for the maker, and in neither for the friend" {
  set_time_limit(120s)
  maker = make(street)
  for column in [7, 8] { maker.click(column, 0) }
  expect dashes(maker).all(contrast => contrast > 40)
  maker.tab.click("Send puzzle")
  friend = open_link(maker.copied_address(), device: "friend")
  friend.pick("Remove")
  expect dashes(friend).all(contrast => contrast < 20)
}

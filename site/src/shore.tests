// Digging and filling the harbor's shore.
import test_tabs { TestColor, css, wait }
import ./builder { first_shore, street }
import ./camera { Point }
import ./player { Player, open_game, open_harbor, open_town, open_town_close_up }

with test_tabs

const all_quay = "____________"

// The cells, above the water, that are marked with a cross as open.
fn marked_cells(player: Player) -> List<(Int, Int)> {
  wait(1s)
  cells = List.filled_by(60, i => (i % 12, i / 12))
  colors = player.colors_at(cells.map(((column, story)) => {
    Point { x: 30.0 + 60.0 * F64(column), y: -40.0 - 60.0 * F64(story) }
  }))

  var marked = List<(Int, Int)>()
  for i, color in colors {
    if color.g < 100 { marked.push(cells[i]) }
  }

  marked
}

test "filling the gap lets Nora cross, in one step of Undo, and outlasts a reload" {
  set_time_limit(120s)
  player = open_harbor()
  tab = player.tab
  expect tab.texts(css(".tool .name"))[9..] == ["Shop", "Shore", "Remove"]
  expect player.shore() == first_shore and player.score() == "Score 34 of 74"
  player.pick("Shore")
  player.click(3, 0)
  player.click(4, 4)
  expect player.score() == "Score 34 of 74"
  player.click(5, 2)
  expect player.score() == "Score 38 of 74"
  expect player.lines()[..3] == [
    "Nora & Leon Aron & Noel yes yes 4",
    "Nora & Amir Aron & Rima no no 0",
    "Nora & Iris Aron & Siri yes no 2",
  ]
  tab.click("Undo")
  expect player.score() == "Score 34 of 74" and player.shore() == "_____~______"
  tab.click("Redo")
  expect player.score() == "Score 38 of 74"
  tab.reload()
  expect player.score() == "Score 38 of 74" and player.shore() == all_quay
}

test "a column is filled from its reflection, and the new quay only joins the town above" {
  set_time_limit(120s)
  player = open_town("..1...2b....")
  expect player.score() == "Score 10 of 14"
  player.pick("Shore")
  for column in [3, 4, 5] { player.click(column, column - 3, in_water: true) }
  expect player.score() == "Score 12 of 14"
  expect player.lines() == ["Nora & Leon Aron & Noel yes no 2", "Bread yes yes 10"]
  player.click(4, 0)
  expect player.score() == "Score 10 of 14"
}

test "a room stands on a column that was filled, and not on one that was dug" {
  set_time_limit(120s)
  refusal = "That has to stand on the quay, a flat roof or an arch."
  player = open_harbor()
  tab = player.tab
  player.clear_harbor()
  player.click(4, 0)
  expect tab.is_visible(refusal) and tab.texts(css("#cursor")) == ["Column 5, story 1: Empty"]
  wait(20s)
  for (column, contents) in [(4, "Room"), (11, "Empty")] {
    for tool in ["Shore", "Room"] {
      player.pick(tool)
      player.click(column, 0)
    }

    expect tab.texts(css("#cursor")) == ["Column {column + 1}, story 1: {contents}"]
    expect tab.is_visible(refusal) == (contents == "Empty")
  }
}

test "Clear leaves a column that was filled" {
  set_time_limit(120s)
  player = open_harbor()
  player.change_shore([4])
  player.clear_harbor()
  expect player.shore() == "___~_~______" and player.tab.is_disabled("Clear")
  player.tab.reload()
  expect player.shore() == "___~_~______" and player.tab.is_disabled("Clear")
}

test "by the keyboard alone, the whole quay is dug away, and Undo brings it back" {
  set_time_limit(5m)
  player = open_harbor()
  tab = player.tab
  player.clear_harbor()
  tab.focus(css("#town"))
  tab.press("s")
  for letter in first_shore.bytes {
    tab.press("right")
    if letter == '_' { tab.press("enter") }
  }

  tab.press("1")
  expect marked_cells(player) == []
  tab.press("s")
  for _ in 0..11 { tab.press("left") }
  for key in ["enter", "1", "right"] { tab.press(key) }
  expect marked_cells(player) == [(0, 0)] and player.shore() == "_~~~~~~~~~~~"
  for _ in 0..10 { tab.press("ctrl+z") }
  expect player.shore() == first_shore and player.score() == "Score 0 of 0"
}

test "digging takes the blocks that stood there, and one Undo gives back just what there was" {
  set_time_limit(5m)
  player = open_harbor()
  tab = player.tab
  tab.click("Share")
  before = player.copied_address()
  player.change_shore([1])

  // The bread shop goes, and Nora's home over it. She was the only customer for tea and for maps.
  expect player.shore() == "_~_~~~______" and player.score() == "Score 12 of 52"
  tab.click("Undo")
  expect tab.is_disabled("Undo")
  for column in 0..12 {
    player.click(column, 0)
    for target in ["Undo", "Share"] { tab.click(target) }
    expect player.copied_address() == before
  }
}

test "the waterline takes a click with Shore, within the harbor, and nothing else does anything" {
  set_time_limit(120s)
  player = open_town("1b..........")
  tab = player.tab
  player.pick("Remove")
  player.click_at(30.0, 0.0)
  player.pick("Shore")
  for (x, y) in [(-5.0, 0.0), (725.0, 0.0), (30.0, -315.0)] { player.click_at(x, y) }
  player.point_at(30.0, 0.0)
  tab.right_click(css("#town"))
  tab.press_in(css("#town"), "delete")
  expect player.shore() == first_shore and player.score() == "Score 10 of 10"
  for (x, y) in [(182.0, -8.0), (298.0, 8.0), (718.0, 0.0)] { player.click_at(x, y) }
  expect player.shore() == "_____~_____~" and tab.count(css(".toast")) == 0
}

test "on the narrowest phone, a tap changes a column, from a cell or the waterline" {
  set_time_limit(120s)
  player = open_game(has_touch_screen: true)
  tab = player.tab
  tab.resize(320, 568, pixel_ratio: 2.0)
  for target in ["Free build", css(".tool", showing: "Shore")] { tab.tap(target) }
  box = tab.bounding_box(css(".tool", showing: "Shore"))
  expect box.x >= 0.0 and box.x + box.width <= 320.0
  tab.focus(css("#town"))
  for (x, y) in [(210.0, -100.0), (270.0, 0.0), (330.0, 280.0)] { player.tap_at(x, y) }
  expect player.score() == "Score 38 of 74" and tab.texts(css("#cursor")) == [""]
}

fn differences(now: [TestColor], before: [TestColor]) -> List<Int> {
  List.filled_by(now.size, i => i).filter(i => now[i] != before[i])
}

test "pointing at a column shows what it will become, and which blocks will go, in both towns" {
  set_time_limit(120s)
  player = open_town_close_up("............ #=#=........")
  tab = player.tab
  player.pick("Shore")
  for downward in [-1.0, 1.0] {
    // The shore of columns 3 and 5, and the stones and balconies of columns 1 to 4.
    points = [
      (123.0, 4.0), (243.0, 4.0), (10.0, 40.0), (70.0, 40.0), (130.0, 40.0), (190.0, 40.0),
    ].map(((x, y)) => Point { x, y: downward * y })
    tab.hover("Help")
    wait(1s)
    plain = player.colors_at(points)

    player.point(2, 3, in_water: downward > 0.0)
    wait(1s)
    digging = player.colors_at(points)
    expect differences(digging, plain) == [0, 4, 5]
    expect digging[0].b > plain[0].b and player.color_at(125.0, -305.0).b == 176
    expect tab.texts(css("#cursor"))
      == ["Column 3: Quay, to become water and take 2 blocks with it"]

    player.point(4, 1, in_water: downward > 0.0)
    wait(1s)
    filling = player.colors_at(points)
    expect differences(filling, plain) == [1]

    // The quay's stone is less red than the sky, and redder than the water.
    expect (filling[1].r > plain[1].r) == (downward > 0.0)
    expect player.color_at(245.0, -305.0).b == 53
    expect tab.texts(css("#cursor")) == ["Column 5: Water, to become quay"]
  }

  player.point(11, 0)
  expect tab.texts(css("#cursor")) == ["Column 12: Quay, to become water"]
}

test "Help explains the shore, and lists its key only in the harbor" {
  set_time_limit(120s)
  tab = open_game().tab
  for is_in_harbor in [false, true] {
    if is_in_harbor { tab.click("Free build") }
    tab.click("Help")
    expect tab.has_text(css(".help"), "pick Shore or press S")
    expect tab.is_visible(css(".help :not(p)", text: "Shore")) == is_in_harbor
    tab.click("Close")
  }
}

test "two tabs share one shore, and Clear leaves what the other dug while it was asking" {
  set_time_limit(120s)
  first = open_town(street)
  second = open_game()
  first.change_shore([3])
  first.tab.click("Clear")
  wait(100ms)
  second.change_shore([0])
  wait(100ms)
  first.tab.click("Clear it")
  expect first.shore() == "~___~~______" and second.shore() == "~___~~______"
  expect second.score() == "Score 0 of 0" and second.tab.is_disabled("Undo")
}

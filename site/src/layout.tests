// What lies where, in windows of each shape.
import test_tabs { BoundingBox, css }
import ./builder { street, street_puzzle }
import ./harbor { harbor }
import ./parcel { Parcel }
import ./player { Player, old_save, open_game, open_town, puzzle_address }
import ./puzzles { puzzles }

with test_tabs

test "on a phone that's on its side, a tap on the top story doesn't clear the harbor" {
  set_time_limit(120s)
  player = open_game(has_touch_screen: true)
  player.tab.resize(844, 390)
  player.tab.click("Free build")
  player.tap_at(570.0, -300.0)
  expect player.tab.is_visible("That has to stand on the quay, a flat roof or an arch.")
}

// All the cells, above the water and in it.
fn building_site(player: Player) -> BoundingBox {
  town = player.site()
  height = 10.0 + 60.0 * F64(town.stories)
  (from, to) = (player.pixel(0.0, -height), player.pixel(60.0 * F64(town.columns()), height))
  canvas = player.tab.bounding_box(css("#town"))
  BoundingBox {
    x: canvas.x + from.x,
    y: canvas.y + from.y,
    width: to.x - from.x,
    height: to.y - from.y,
  }
}

// Tries three times to remove the top left block, which isn't there, and scrolls to the top.
fn make_mistakes(player: Player) {
  player.tab.focus(css("#town"))
  for _ in 0..5 { player.tab.press("up") }
  for _ in 0..3 { player.tab.press("delete") }
  player.tab.focus("Puzzles")
}

test "on a phone, a few mistakes don't hide the puddle" {
  set_time_limit(120s)
  player = open_game(has_touch_screen: true)
  player.tab.resize(375, 600)
  make_mistakes(player)
  site = building_site(player)
  expect not player.tab.bounding_boxes(css(".toast")).any(toast => toast.overlaps(site))
}

test "the narrowest phone shows all of the points" {
  set_time_limit(120s)
  tab = open_game().tab
  tab.resize(320, 568)
  expect not tab.overflows_horizontally(css(".ledger div:has(> table)"))
}

const windows = [
  (320, 568), (375, 600), (412, 840), (667, 375), (844, 390), (820, 1100), (900, 600), (1366, 620),
  (1920, 1000),
]

test "in any window, nothing lies over a cell or a tool, and the table is whole" {
  set_time_limit(5m)
  level = each(puzzles[0], puzzles[puzzles.size - 1], harbor)
  player = open_game(has_touch_screen: true)
  tab = player.tab
  tab.store(:unsent, "progress", old_save.replace(`: "bowl"`, `: "` + level.name + `"`))
  tab.reload()
  expect tab.is_visible(css(".banner")) == (level != harbor)
  expect faults_in_each_window(player) == []
}

fn faults_in_each_window(player: Player) -> List<Text> {
  tab = player.tab
  var faults = List<Text>()
  for (width, height) in windows {
    tab.resize(width, height)
    make_mistakes(player)
    needed = tab.bounding_boxes(css(".tool")) + [building_site(player)]
    for floating in [".stage > :not(.viewport, .sr-only)", ".toast"] {
      if tab.bounding_boxes(css(floating)).any(box => needed.any(it => it.overlaps(box))) {
        faults.push("{width}x{height} {floating}")
      }
    }

    if tab.overflows_horizontally(css("html, .ledger div:has(> table)")) {
      faults.push("{width}x{height} overflows")
    }

    (tray, page) = (tab.bounding_box(css(".tray")), tab.bounding_box(css(".game")))
    if tray.y + tray.height > page.y + page.height + 1.0 {
      faults.push("{width}x{height} has no room for the tray")
    }

    stage = tab.bounding_box(css(".stage"))
    if tab.bounding_boxes(css(".controls button")).any(box => box.x < stage.x or box.width < 30.0) {
      faults.push("{width}x{height} has no room for a button")
    }
  }

  faults
}

test "in any window, the maker fits, and so does a friend's puzzle with the widest title" {
  set_time_limit(5m)
  player = open_town(street, has_touch_screen: true)
  if each(false, true) {
    player.tab.click("Make a puzzle")
  } else {
    player.tab.visit(puzzle_address(Parcel {
      ..street_puzzle(),
      title: "W".repeat(40),
      spares: [3; 8],
    }))
  }

  expect faults_in_each_window(player) == []
}

test "by touch, on the narrowest phone, a puzzle is made, sent, solved and forgotten" {
  set_time_limit(5m)
  player = open_town(street, has_touch_screen: true)
  tab = player.tab
  tab.resize(320, 568)
  tab.tap("Make a puzzle")
  player.tap(7, 0, in_water: true)
  tab.type("Title", "W".repeat(40))
  tab.type("Stone spares", "3 spares")
  tab.tap("Send puzzle")
  tab.visit(player.copied_address())
  expect player.stock() == [1, 3] and player.goal().contains("at most 1 block ")
  player.tap(7, 0, in_water: true)
  expect player.stars() == 3
  tab.tap("Puzzles")
  tab.tap(css(".received > .small"))
  expect not tab.overflows_horizontally(css("html, dialog, .received"))
  tab.tap("Forget it")
  expect player.title() == "1. The Underside"
}

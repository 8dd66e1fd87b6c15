import test_tabs { TestColor, css, wait }
import ./player { open_game }

with test_tabs

test "it's evening above the water, and night in it" {
  set_time_limit(120s)
  tab = open_game().tab
  wait(1s)
  height = tab.bounding_box(css("#town")).height
  expect tab.color_at(css("#town"), 5.0, height * 0.4).r > 200
  night = tab.color_at(css("#town"), 5.0, height * 0.6)
  expect night.r < 70 and night.a == 255
}

test "a block that's placed in either town appears in both, upside down in the water" {
  set_time_limit(120s)
  player = open_game()
  wait(1s)

  // The balcony's slab will lie from 60 to 70 units from the waterline. Masonry is less blue than
  // the sky, and redder than the water.
  expect player.color_at(150.0, -65.0).b > 140 and player.color_at(150.0, 65.0).r < 50
  player.click(2, 0, in_water: each(false, true))
  wait(1s)
  expect player.stock() == [2]
  expect player.color_at(150.0, -65.0).b < 120 and player.color_at(150.0, 65.0).r > 70
  expect player.color_at(150.0, 25.0).r < 50
}

test "a block is taken back by the eraser, or by a right click" {
  set_time_limit(120s)
  player = open_game()
  player.click(2, 0)
  player.click(3, 0)
  player.point(3, 0)
  player.tab.right_click(css("#town"))
  expect player.stock() == [2]
  player.pick("Remove")
  player.click(2, 0)
  expect player.stock() == [3]
}

test "a mistake is explained, and costs nothing" {
  set_time_limit(120s)
  player = open_game()
  player.click(1, 0)
  expect player.tab.is_visible("That was here before you, and it stays.")
  player.click(0, 2)
  expect player.tab.is_visible("A balcony needs a wall, an arch or the top step beside it.")
  player.click(2, 3)
  expect player.stock() == [3]
  for column in [2, 2, 3, 5] { player.click(column, 0) }
  player.click(3, 1)
  expect player.tab.is_visible("There are none of those left. Remove one to use it again.")
  expect player.stock() == [0]
}

test "a finger builds, but not if its touch is interrupted" {
  set_time_limit(120s)
  player = open_game()
  pixel = player.pixel(150.0, -40.0)
  player.tab.finger_down(css("#town"), pixel.x, pixel.y)
  player.tab.cancel_touch()
  expect player.stock() == [3]
  player.tap_at(150.0, -40.0)
  expect player.stock() == [2]
}

test "lights mark the floors that can be reached, and no others" {
  set_time_limit(120s)
  player = open_game()
  player.click(2, 0)
  player.click(3, 1)
  wait(1s)
  expect player.color_at(145.0, 60.0).g > 230
  expect player.color_at(205.0, 120.0).g < 180
  expect player.color_at(145.0, -70.0).g < 200
}

test "Aron's red coat is seen crossing a balcony's underside, even with reduced motion" {
  set_time_limit(120s)
  player = open_game()
  player.tab.set_reduced_motion(each(false, true))
  player.click(2, 0)

  // He's past in a second, so this looks at every frame.
  var colors = List<TestColor>()
  for _ in 0..12 {
    wait(334ms)
    colors.push(player.color_at(150.0, 52.0))
  }

  expect colors.any(color => color.r > 200 and color.g < 140)
}

test "an open cell is marked clearly in both towns, and no other cell is" {
  set_time_limit(120s)
  player = open_game()
  player.tab.set_reduced_motion(true)
  wait(1s)
  for y in [-100.0, 100.0] {
    // How much a cell's middle stands out, in columns 3 and 4. Only the second has a wall beside
    // it.
    [closed, open] = [150.0, 210.0].map(x => {
      (Int(player.color_at(x, y).g) - player.color_at(x + 14.0, y).g).abs()
    }) else panic("there are two")

    expect closed < 20 and open > 100
  }
}

import test_tabs { css }
import ./player { open_game }

test "the balcony's railing is pale, against the dark tray" with test_tabs {
  set_time_limit(120s)
  tab = open_game().tab
  sample = css(".tool canvas")
  pixels_a_unit = tab.bounding_box(sample).width / 60.0
  for (x, y) in [(30.0, 19.0), (26.25, 25.0)] {
    color = tab.color_at(sample, x * pixels_a_unit, y * pixels_a_unit)
    expect (color.r, color.g, color.b, color.a) == (255, 246, 224, 255)
  }
}

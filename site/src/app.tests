import test_tabs { css, open_tab, wait }

test "it's evening above the water, and night in it" with test_tabs {
  tab = open_tab("/")
  wait(100ms)
  height = tab.bounding_box(css("#town")).height
  expect tab.color_at(css("#town"), 5.0, height * 0.4).r > 200
  night = tab.color_at(css("#town"), 5.0, height * 0.6)
  expect night.r < 70 and night.a == 255
}

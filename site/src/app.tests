import test_tabs { css, open_tab, wait }

test "the town is drawn above the water and in it" with test_tabs {
  tab = open_tab("/")
  wait(100ms)
  expect tab.color_at(css("#town"), 640.0, 350.0).a == 255
  expect tab.color_at(css("#town"), 640.0, 450.0).a == 255
}

import test_tabs
import ./player { open_game }

test "the page stays muted after a reload" with test_tabs {
  set_time_limit(120s)
  tab = open_game().tab
  tab.click("Mute")
  tab.reload()
  tab.click("Unmute")
  expect tab.is_visible("Mute")
}

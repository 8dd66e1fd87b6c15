import test_tabs
import ./player { arrive }

test "the page stays muted after a reload" with test_tabs {
  set_time_limit(120s)
  tab = arrive().tab
  tab.click("Mute")
  tab.reload()
  tab.click("Unmute")
  expect tab.is_visible("Mute")
}

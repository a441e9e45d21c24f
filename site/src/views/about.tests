// What About says.
import test_tabs { css }
import ../helpers/page { open_paused, open_running }

with test_tabs

test "About says that nothing is saved" {
  set_time_limit(120s)
  tab = open_running()
  tab.click("About")
  expect tab.has_text(css("dialog"), "Nothing is saved.")
}

test "About tells of looking back, and still opens at its top on a phone" {
  set_time_limit(120s)
  tab = open_running()
  tab.resize(390, 600)
  tab.click("About")
  expect tab.has_text(css("dialog"), "Slide “Look back” to see a buried ring")
  expect tab.bounding_box(css("dialog h2")).y > 0
}

test "About tells of removing, and of its keys" {
  set_time_limit(120s)
  tab = open_paused()
  tab.click("About")
  expect tab.has_text(css("dialog"), "“Remove” takes away the selected vent")
  expect tab.has_text(css("dialog"), "Delete or Backspace removes the selected vent.")
}

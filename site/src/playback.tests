// Pause, fast forward and the clock.
import test_tabs { wait }
import ./helpers/page { clock, numbers, open_paused, open_running, press, start_again }

with test_tabs

test "time can be stopped and hurried" {
  set_time_limit(120s)
  tab = open_running()
  tab.click("Pause")
  tab.click("Frost cap")
  tab.type("Speed", "1000")
  tab.type("Grit", "0")
  press(tab, (40, 470))
  wait(1s)
  expect tab.is_visible("Edge on · paused") and numbers(tab, "tr:has(.of-frost) > *")[1] == 0

  tab.click("Fast forward")
  wait(500ms)
  expect tab.is_visible("Edge on · 600× time lapse")
  expect 6995 <= numbers(tab, "tr:has(.of-frost) > *")[1] <= 7005
}

test "the clock opens at 0:50, keeps to the pace, rounds down, and starts again from 0:00" {
  set_time_limit(120s)
  tab = open_paused()
  wait(3s)
  expect clock(tab) == "0:50"

  tab.click("Pause")
  wait(2.8s)
  expect clock(tab) == "0:52"
  tab.click("Fast forward")
  wait(2.5s)
  expect clock(tab) == "1:02"

  // The part of a second that had passed goes too.
  tab.click("Fast forward")
  tab.click("Pause")
  start_again(tab)
  tab.click("Pause")
  wait(800ms)
  expect clock(tab) == "0:00"
  wait(300ms)
  expect clock(tab) == "0:01"
}

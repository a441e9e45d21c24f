// "Start again" asks first, and a yes leaves bare ground.
import test_tabs { css, wait }
import ./helpers/page { open_running, start_again }

with test_tabs

test "bare ground stays bare until Io is allowed to be restless again" {
  set_time_limit(120s)
  tab = open_running()
  expect tab.is_checked("Restless Io")
  start_again(tab)
  wait(1s)
  expect tab.count(css(".vent")) == 0
  tab.click("Restless Io")
  wait(200ms)
  expect tab.texts(css(".vent text")) == ["Amirani"]
}

test "nothing is cleared while the question is open, or if the answer is no" {
  set_time_limit(120s)
  tab = open_running()
  tab.click("Start again")
  wait(300ms)
  expect tab.is_visible("Start again on bare ground?")
  if each(true, false) { tab.click("Cancel") } else { tab.press("escape") }
  wait(300ms)
  expect tab.count(css(".vent")) == 3 and tab.is_checked("Restless Io")
  expect tab.texts(css(".eruption")).last() == "1. Amirani"
}

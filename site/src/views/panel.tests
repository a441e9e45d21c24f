// The whole panel, on a crowded moon.
import test_tabs { css, wait }
import ../helpers/page { numbers, open_running, open_vents, press }

with test_tabs

test "with seventy vents, each is on the map, and a spot lists all of the many that reached it" {
  set_time_limit(240s)
  tab = open_running()
  tab.click("Pause")
  open_vents(tab, 67)
  tab.click("Fast forward")
  wait(10s)
  tab.click("Pause")
  expect tab.count(css(".vent")) == 70 and tab.count(css("option")) == 71
  expect tab.value("Vent") == "69" and numbers(tab, "tr:has(.of-frost) > *")[2] > 1000

  tab.click("Read the ground")
  press(tab, (70, 355))
  (rows, grains) = (tab.texts(css(".eruption")), numbers(tab, ".grains"))
  expect rows.size > 15 and rows.last() == "1. Pele" and rows[0].starts_with("{rows.size}. ")
  expect grains.size == rows.size and tab.is_visible("{grains.sum()} grains")
}

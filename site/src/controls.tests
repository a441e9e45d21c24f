import test_tabs { css, wait }
import ./looking { open_unseen }

with test_tabs

test "each vent keeps its own recipe, and a press on one selects it" {
  set_time_limit(120s)
  tab = open_unseen()
  tab.click("Gold halo")
  looking.press(tab, 100, 300)
  tab.type("Speed", "600")
  tab.type("Frost", "88")
  wait(100ms)

  looking.press(tab, 210, 360)
  expect tab.texts(css(".reading")) == ["1100 m/s", "0°", "90° E", "77%", "0%", "14%", "9%"]
  looking.press(tab, 100, 300)
  expect tab.texts(css(".reading")) == ["600 m/s", "0°", "90° E", "0%", "50%", "44%", "6%"]
  expect tab.count(css(".vent")) == 4
}

test "a preset leaves the selected vent as it was" {
  set_time_limit(120s)
  tab = open_unseen()
  looking.press(tab, 203, 355)
  tab.click("Frost cap")
  wait(100ms)
  expect tab.value("Speed") == "680"
  tab.type("Vent", "Pele · Erupting")
  expect tab.value("Speed") == "1100"
}

test "a drag tilts a vent toward the pointer, but a shaky press doesn't" {
  set_time_limit(120s)
  tab = open_unseen()
  tab.point_at(css("canvas"), 100, 300)
  tab.pointer_down()
  tab.point_at(css("canvas"), 106, 303)
  expect tab.value("Tilt") == "0"

  tab.point_at(css("canvas"), 64, 348)
  tab.pointer_up()
  tab.point_at(css("canvas"), 300, 300)
  wait(100ms)
  expect tab.texts(css(".reading"))[1..3] == ["20°", "217° SW"]
}

test "a sealed vent can't be steered" {
  set_time_limit(120s)
  tab = open_unseen()
  tab.type("Vent", "Amirani · Sealed")
  expect tab.is_disabled("Speed")
}

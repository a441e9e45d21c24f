// No claim says what a view draws, so these read the panel back, and compare it with a World.
import test_tabs { css, wait }
import ../helpers/page { expect_books, numbers, open_paused, open_running, open_vents, press }
import ../world { World }

with test_tabs

// A little over one frame, which is much less than the time between readings.
const frame = 20ms

test "from the first frame after a vent is chosen, every figure is that vent's own" {
  set_time_limit(120s)
  (tab, world) = (open_paused(frame_rate: 60), World(0))
  for number, choice in ["Amirani · Sealed", "Pele · Erupting", "Prometheus · Erupting"] {
    tab.type("Vent", choice)
    wait(frame)
    expect_books(tab, world.books(number))
  }
}

test "in every frame, the gauge says that a vent is sealed just if its figures show why" {
  set_time_limit(240s)
  tab = open_paused(frame_rate: 60)
  tab.click("Cinders")
  tab.type("Speed", "400")
  press(tab, (40, 470))

  // Of two runs that are a frame apart, at most one can seal just when a reading is due.
  wait(each(0ms, frame))
  tab.click("Fast forward")
  var is_sealed = false
  for _ in 0..200 {
    wait(frame)
    is_sealed = tab.is_visible("It's sealed for good, under the grains that lie on it.")
    figures = numbers(tab, ".gauge b")
    expect is_sealed == (figures[0] > figures[1])
    if is_sealed { break }
  }

  expect is_sealed
}

test "a vent with an empty mixture is called quiet, and a new mixture wakes it" {
  set_time_limit(120s)
  tab = open_paused(frame_rate: 60)
  tab.type("Vent", "Pele · Erupting")
  for material in ["Red sulfur", "Frost", "Grit"] { tab.type(material, "0") }
  wait(frame)
  expect tab.texts(css("option"))[1..]
    == ["Amirani · Sealed", "Pele · Quiet", "Prometheus · Erupting"]
  expect tab.is_visible("It has nothing to throw. Change its mixture to wake it.")

  tab.type("Yellow sulfur", "1")
  wait(frame)
  expect tab.is_visible("It will seal when the weight passes its pressure.")
}

test "with seventy vents, each is on the map, and a spot lists all of the many that reached it" {
  set_time_limit(240s)
  tab = open_running()
  tab.click("Pause")
  open_vents(tab, 67)
  tab.click("Fast forward")
  wait(10s)
  tab.click("Pause")
  expect tab.count(css(".vent")) == 70 and tab.count(css("option")) == 71
  expect tab.value("Vent") == "69" and numbers(tab, "tr:has(.of-frost) > *")[2] > 1000

  tab.click("Read the ground")
  press(tab, (70, 355))
  (rows, grains) = (tab.texts(css(".eruption")), numbers(tab, ".grains"))
  expect rows.size > 15 and rows.last() == "1. Pele" and rows[0].starts_with("{rows.size}. ")
  expect grains.size == rows.size and tab.is_visible("{grains.sum()} grains")
}

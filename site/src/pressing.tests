// Presses and drags in the picture, on the whole page. pointing.tests tries many more without it.
import test_tabs { css, wait }
import ./helpers/page {
  amirani, asks_at_reload, choices, clear_ground_on_laptop, drag, hold, laptop, move_mouse,
  open_paused, open_running, pele, pele_edge_on, pele_on_laptop, press,
}

with test_tabs

test "each vent keeps its own recipe, and a press on one selects it" {
  set_time_limit(120s)
  tab = open_running()
  tab.click("Gold halo")
  press(tab, (100, 300))
  tab.type("Speed", "600")
  tab.type("Frost", "88")
  wait(100ms)

  press(tab, (210, 360))
  expect tab.texts(css(".reading")) == ["1100 m/s", "0°", "90° E", "77%", "0%", "14%", "9%"]
  press(tab, (100, 300))
  expect tab.texts(css(".reading")) == ["600 m/s", "0°", "90° E", "0%", "50%", "44%", "6%"]
  expect tab.count(css(".vent")) == 4
}

test "a press on a vent's glow in the edge-on view selects it" {
  set_time_limit(120s)
  tab = open_running()
  press(tab, pele_edge_on)
  expect tab.count(css(".vent")) == 3 and tab.value("Vent") == "1"
}

test "a drag tilts a vent toward the pointer, but a shaky press doesn't" {
  set_time_limit(120s)
  tab = open_running()
  hold(tab, (100, 300))
  move_mouse(tab, (106, 303))
  expect tab.value("Tilt") == "0"

  move_mouse(tab, (64, 348))
  tab.pointer_up()
  move_mouse(tab, (300, 300))
  wait(100ms)
  expect tab.texts(css(".reading"))[1..3] == ["20°", "217° SW"]

  // The handle's tip is now where the drag ended, and can be taken up again.
  drag(tab, (64, 348), (130, 300))
  expect tab.texts(css(".reading"))[1..3] == ["10°", "90° E"] and tab.count(css(".vent")) == 4
}

test "a shaky press on a vent that leans a little leaves its aim alone" {
  set_time_limit(120s)
  tab = open_running()
  press(tab, pele)
  tab.type("Tilt", "5")
  drag(tab, pele, (200, 360))
  expect tab.texts(css(".reading"))[1..3] == ["5°", "90° E"]
}

test "two fingers open two vents, and one doesn't tilt the other's" {
  set_time_limit(120s)
  tab = open_running()
  tab.finger_down(css("canvas"), 100, 300, finger: 1)
  tab.finger_down(css("canvas"), 500, 450, finger: 2)
  tab.finger_move(css("canvas"), 101, 300, finger: 1)
  wait(100ms)
  expect tab.count(css(".vent")) == 5 and tab.value("Tilt") == "0"

  tab.finger_up(finger: 1)
  tab.finger_move(css("canvas"), 500, 420, finger: 2)
  expect tab.texts(css(".reading"))[1..3] == ["10°", "0° N"]
}

test "a sealed vent can't be steered" {
  set_time_limit(120s)
  tab = open_running()
  tab.type("Vent", "Amirani · Sealed")
  expect tab.is_disabled("Speed")
  drag(tab, amirani, (300, 408))
  expect tab.value("Tilt") == "0"
}

test "a long drag tilts a vent by just 30°, and can still come back" {
  set_time_limit(120s)
  tab = open_paused(laptop)
  hold(tab, (120, 720))
  move_mouse(tab, (420, 720))
  expect tab.texts(css("option:checked")) == ["Loki · Erupting"]
  expect tab.texts(css(".reading"))[1..3] == ["30°", "90° E"]
  move_mouse(tab, (120, 675))
  expect tab.texts(css(".reading"))[1..3] == ["15°", "0° N"]
}

// A page test has no middle button, so test/other_buttons.mjs tries that.
test "the right button opens no vent, selects none, and isn't work" {
  set_time_limit(120s)
  tab = open_paused(laptop)
  for spot in [clear_ground_on_laptop, pele_on_laptop] {
    move_mouse(tab, spot)
    tab.right_click(css("canvas"))
    wait(100ms)
    expect choices(tab).size == 3 and tab.texts(css("option:checked")) == ["The next vent"]
  }

  expect not asks_at_reload(tab)
}

import test_tabs { css, wait }
import ./helpers/page { drag, laptop, move_mouse, open_paused, open_running, pele_on_laptop, press }

with test_tabs

test "the keyboard alone can open a vent, and read the ground without opening one" {
  set_time_limit(120s)
  tab = open_running()
  for key in ["left", "left", "up", "enter"] { tab.press_in(css("canvas"), key) }
  wait(100ms)
  expect tab.attribute(css(".vent:has(.handle)"), "transform") == "translate(15 -37)"

  for key in ["r", "down", "down", "down", "right", "enter"] { tab.press_in(css("canvas"), key) }
  wait(100ms)
  expect tab.count(css(".vent")) == 4
}

test "the keyboard can open a vent on the very next spot" {
  set_time_limit(120s)
  tab = open_running()
  for key in ["shift+right", "enter"] { tab.press_in(css("canvas"), key) }
  expect tab.attribute(css(".vent:has(.handle)"), "transform") == "translate(37 -27)"
}

test "the keyboard can find out what Restless Io means" {
  set_time_limit(120s)
  tab = open_running()
  tab.press_in("About", "tab")
  wait(1s)
  expect tab.texts(css("[role=tooltip]")) == ["Io opens vents by itself when it goes quiet"]
}

test "the keyboard reads what the mouse does, at every spot between two of its strides" {
  set_time_limit(360s)
  tab = open_running()
  tab.click("Pause")
  var by_keys = Map<(Int, Int), List<Text>>()
  for south in 0..5 {
    for east in 0..5 {
      wait(100ms)
      by_keys[(east, south)] = tab.texts(css("section li"))
      tab.press_in(css("canvas"), "shift+right")
    }

    for key in ["left", "shift+down"] { tab.press(key) }
  }

  for offset, read in by_keys {
    move_mouse(tab, (335 + 2 * offset.0, 328 + 2 * offset.1))
    wait(100ms)
    expect tab.texts(css("section li")) == read
  }

  expect Set.of(by_keys.values()).size > 20
}

test "every tooltip is on a control that can have the focus" {
  set_time_limit(120s)
  tab = open_running()
  tab.type("Vent", "Pele · Erupting")
  reachable = css(":is(button, input)[data-tip], [data-tip]:has(input[data-tip])")
  expect tab.count(css("[data-tip]")) == tab.count(reachable) and tab.count(reachable) > 0
}

test "after a drag out of the picture, Enter still opens a vent in sight" {
  set_time_limit(120s)
  tab = open_running()
  tab.click("Read the ground")
  drag(tab, (500, 355), (800, 355), then_wait: 0s)
  tab.click("Open vents")
  tab.press_in(css("canvas"), "enter")
  expect tab.bounding_box(css(".handle")).overlaps(tab.bounding_box(css("canvas")))
}

test "keys stop time, hurry it, and explain the world" {
  set_time_limit(120s)
  tab = open_running()
  tab.press("p")
  expect tab.is_visible("Edge on · paused")
  tab.press("f")
  expect tab.is_visible("Edge on · 600× time lapse")
  tab.press("?")
  expect tab.is_visible("Why umbrellas?")
  tab.click("Back to Io")
  expect not tab.is_visible("Why umbrellas?")
}

test "after Remove, P pauses and chooses no vent, though the arrow keys still do" {
  set_time_limit(120s)
  tab = open_running()
  tab.click("Frost cap")
  press(tab, (100, 300))
  tab.click("Remove")
  tab.press("p")
  expect tab.is_visible("Edge on · paused") and tab.is_focused("Vent")
  expect tab.texts(css("option:checked")) == ["The next vent"] and tab.value("Speed") == "680"

  for key in ["down", "down", "p"] { tab.press(key) }
  expect tab.is_visible("Edge on · 150× time lapse")
  expect tab.texts(css("option:checked")) == ["Pele · Erupting"]
  tab.press("?")
  expect tab.is_visible("Why umbrellas?")
}

test "wherever the focus is, each shortcut does what About says, and chooses no vent" {
  set_time_limit(240s)
  tab = open_paused()
  tab.type("Vent", "Pele · Erupting")
  wait(100ms)

  // There's one of each kind of control here, and the page has no other kind of field.
  control = each(
    css("canvas"),
    css("#look-back"),
    css("[role=tab]:first-child"),
    css(".presets > :first-child"),
    css("select"),
    css(".data-table"),
    css("[type=checkbox]"),
  )
  expect tab.count(css("textarea, input:not([type=range], [type=checkbox])")) == 0

  for (key, words) in [
    ("p", "Edge on · 150× time lapse"),
    ("f", "Edge on · 600× time lapse"),
    ("p", "Edge on · paused"),
    ("shift+p", "Edge on · paused"),
    ("o", "Press the map to open a vent, and drag to tilt it."),
    ("r", "Touch the map to see which eruptions covered a spot, in order."),
    ("?", "Why umbrellas?"),
  ] {
    tab.press_in(control, key)
    expect tab.is_visible(words)
    if key == "r" { tab.press("o") }
    wait(100ms)
    expect tab.texts(css("option:checked")) == ["Pele · Erupting"] and tab.value("Speed") == "1100"
  }
}

test "the picture's keys do nothing with Ctrl or Alt" {
  set_time_limit(120s)
  tab = open_paused(laptop)
  press(tab, pele_on_laptop)
  mark = tab.bounding_box(css(".probe"))
  for key in ["ctrl+delete", "ctrl+up", "alt+delete", "alt+up"] {
    tab.press(key)
    wait(100ms)
    expect tab.texts(css("option:checked")) == ["Pele · Erupting"]
    expect tab.bounding_box(css(".probe")) == mark
  }

  tab.press("up")
  moved = tab.bounding_box(css(".probe"))
  expect moved.x == mark.x and (mark.y - moved.y - 16).abs() < 0.01
  tab.press("delete")
  expect tab.is_visible("Pele removed.")
}

// Removing a vent, as the viewer does it.
import test_tabs { BrowserTab, css, wait }
import ./helpers/page {
  asks_at_reload, choices, hold, look_back, move_mouse, numbers, open_bare, open_paused, open_vents,
  pele, pele_edge_on, press, prometheus, run_to, start_again,
}

with test_tabs

fn markers(tab: BrowserTab) -> List<Text?> {
  List.filled_by(
    tab.count(css(".vent")),
    at => tab.attribute(css(".vent:nth-of-type({at + 1})"), "transform"),
  )
}

test "a removed vent goes at once, and leaves its recipe on the sliders and the focus on the chooser" {
  set_time_limit(120s)
  tab = open_bare()
  tab.click("Frost cap")
  expect tab.is_disabled("Remove")
  press(tab, (300, 355))
  tab.click("Remove")
  expect tab.is_visible("Amirani removed.") and tab.count(css(".vent, .ledger, dialog")) == 0
  expect tab.texts(css("option")) == ["The next vent"] and tab.is_focused("Vent")
  expect tab.texts(css(".reading"))[0] == "680 m/s" and tab.is_disabled("Remove")

  // Its ring would have been here.
  run_to(tab, "0:20")
  tab.click("Read the ground")
  press(tab, (365, 355))
  expect tab.is_visible("No eruption has reached this spot yet.") and tab.count(css(".vent")) == 0
}

test "the other vents keep their names, places and recipes, and a new one takes the next name" {
  set_time_limit(120s)
  tab = open_bare()
  for at, preset in ["Red giant", "Frost cap", "Gold halo"] {
    tab.click(preset)
    press(tab, (200 + at * 100, 355))
  }

  stood = markers(tab)
  tab.type("Vent", "Pele · Erupting")
  tab.click("Remove")
  wait(100ms)
  expect choices(tab) == ["Amirani · Erupting", "Prometheus · Erupting"]
  expect markers(tab) == [stood[0], stood[2]]

  press(tab, (300, 355))
  expect tab.texts(css("option:checked")) == ["Loki · Erupting"] and tab.value("Speed") == "680"
  expect markers(tab) == [stood[0], stood[2], stood[1]]
  tab.type("Vent", "Amirani · Erupting")
  expect tab.value("Speed") == "1100"
  tab.type("Vent", "Prometheus · Erupting")
  expect tab.value("Speed") == "1050"

  tab.type("Speed", "900")
  wait(100ms)
  for (name, speed) in [("Amirani", 1100), ("Loki", 680), ("Prometheus", 900)] {
    tab.type("Vent", "{name} · Erupting")
    expect tab.texts(css(".reading"))[0] == "{speed} m/s"
  }
}

test "Io's own vents can be removed, sealed, quiet or erupting, which is work and keeps their rings" {
  set_time_limit(120s)
  (name, state, speed) =
    each(("Amirani", "Sealed", "1050"), ("Pele", "Erupting", "1100"), ("Pele", "Quiet", "1100"))
  tab = open_paused()
  (rows, grains) = (tab.texts(css(".eruption")), numbers(tab, ".grains"))
  if state == "Quiet" {
    tab.type("Vent", "Pele · Erupting")
    for material in ["Red sulfur", "Frost", "Grit"] { tab.type(material, "0") }
    wait(100ms)
  }

  tab.type("Vent", "{name} · {state}")
  tab.click("Remove")
  wait(300ms)
  expect tab.is_visible("{name} removed.") and not choices(tab).any(text => text.starts_with(name))
  expect markers(tab).size == 2 and tab.value("Speed") == speed and tab.is_enabled("Speed")
  expect rows.size > 1 and tab.texts(css(".eruption")) == rows and numbers(tab, ".grains") == grains
  expect asks_at_reload(tab)
}

test "a press where a removed vent glowed edge on opens a new one" {
  set_time_limit(120s)
  tab = open_paused()
  press(tab, pele_edge_on)
  tab.click("Remove")
  press(tab, pele_edge_on)
  expect choices(tab) == ["Amirani · Sealed", "Prometheus · Erupting", "Loki · Erupting"]
}

test "opening a vent and removing it leaves the first three as they were, and is still work" {
  set_time_limit(120s)
  tab = open_paused()
  (listed, stood) = (choices(tab), markers(tab))
  press(tab, (100, 300))
  tab.click("Remove")
  wait(100ms)
  expect tab.is_visible("Loki removed.") and choices(tab) == listed and markers(tab) == stood
  for at, speed in ["1050", "1100", "800"] {
    tab.type("Vent", listed[at])
    expect tab.value("Speed") == speed
  }

  expect asks_at_reload(tab)
}

test "a removed vent still counts toward sixty, and the button fits beside a long name on a phone" {
  set_time_limit(360s)
  tab = open_bare()
  open_vents(tab, 60)
  tab.click("Restless Io")
  tab.click("Remove")
  wait(100ms)
  expect tab.is_visible("Surt 3 removed.") and choices(tab).size == 59
  expect tab.is_visible("Io rests after 60 vents. You can still open your own.")

  tab.resize(390, 844)
  tab.type("Vent", "Kanehekili 2 · Erupting")
  (chooser, button) = (tab.bounding_box("Vent"), tab.bounding_box("Remove"))
  expect chooser.x >= 0 and chooser.width > 220 and chooser.y == button.y
  expect chooser.x + chooser.width <= button.x and button.x + button.width <= 390
  expect not tab.overflows_horizontally(css("html"))
    and not tab.overflows_horizontally(css("aside"))
}

test "Delete and Backspace remove only under Open vents, and starting again frees the names" {
  set_time_limit(120s)
  tab = open_bare()
  for x in [200, 300] { press(tab, (x, 355)) }
  expect tab.is_focused(css("canvas"))
  for key in ["r", "delete", "backspace"] { tab.press(key) }
  expect markers(tab).size == 2 and tab.count(css(".toast")) == 0

  for key in ["o", "delete", "delete"] { tab.press(key) }
  wait(100ms)
  expect tab.texts(css(".toast > :first-child")) == ["Pele removed."]
  expect choices(tab) == ["Amirani · Erupting"] and tab.is_focused(css("canvas"))

  // They're the picture's keys, and do nothing in the panel.
  tab.type("Vent", "Amirani · Erupting")
  tab.press_in("Speed", "delete")
  expect markers(tab).size == 1
  tab.press_in(css("canvas"), "backspace")
  expect tab.is_visible("Amirani removed.") and choices(tab).is_empty()

  start_again(tab)
  press(tab, (200, 355))
  expect choices(tab) == ["Amirani · Erupting"]
}

test "with no vent selected, those keys do nothing, and aren't work" {
  set_time_limit(120s)
  tab = open_paused()
  for key in ["delete", "backspace"] { tab.press_in(css("canvas"), key) }
  wait(100ms)
  expect choices(tab).size == 3 and tab.count(css(".toast")) == 0 and not asks_at_reload(tab)
}

test "a drag ends when its vent is removed" {
  set_time_limit(120s)
  tab = open_bare()
  hold(tab, (100, 300))
  move_mouse(tab, (130, 300))
  tab.press("delete")
  move_mouse(tab, (100, 360))
  tab.pointer_up()
  wait(100ms)
  expect choices(tab).is_empty() and tab.texts(css(".reading"))[1..3] == ["10°", "90° E"]
}

test "nothing can be removed at a stop" {
  set_time_limit(120s)
  tab = open_paused()
  tab.type("Vent", "Pele · Erupting")
  look_back(tab, 40)
  expect tab.is_disabled("Remove")
  for key in ["delete", "backspace"] { tab.press_in(css("canvas"), key) }
  expect choices(tab).size == 3 and tab.count(css(".toast")) == 0

  tab.click("Back to now")
  wait(100ms)
  expect choices(tab).size == 3 and tab.is_enabled("Remove") and not asks_at_reload(tab)
}

test "a removed vent is at the stops from before it went, and later ones say that it had gone" {
  set_time_limit(120s)
  tab = open_paused()
  tab.type("Vent", "Pele · Erupting")
  tab.click("Remove")

  // With just one vent erupting, a restless Io would open another.
  tab.click("Restless Io")
  run_to(tab, "0:52")

  look_back(tab, 50)
  press(tab, pele)
  expect tab.texts(css("option:checked")) == ["Pele · Erupting"] and markers(tab).size == 3
  expect tab.count(css(".ledger, .gauge")) == 2

  look_back(tab, 51)
  expect choices(tab) == ["Amirani · Sealed", "Prometheus · Erupting"] and markers(tab).size == 2
  expect tab.is_visible("Pele had been removed.") and tab.count(css(".ledger, .gauge")) == 0
  expect tab.texts(css(".reading")) == List.filled(7, Text("–"))

  // A vent with a later number is still itself.
  press(tab, prometheus)
  expect tab.texts(css("option:checked")) == ["Prometheus · Erupting"]
    and tab.value("Speed") == "800"

  look_back(tab, 50)
  press(tab, pele)
  tab.click("Back to now")
  wait(100ms)
  expect tab.texts(css("option:checked")) == ["The next vent"] and markers(tab).size == 2
}

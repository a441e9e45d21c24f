// Looking back, as the viewer does it.
import test_tabs { BrowserTab, css, wait }
import ../helpers/page {
  amirani, asks_at_reload, choices, clock, drag, first_mark, look_back, numbers, open_bare,
  open_paused, open_running, pele, press, run_to, start_again,
}

with test_tabs

const why_disabled = "You're looking back. The past can't be changed."

fn heard(tab: BrowserTab) -> Text? { tab.attribute("Look back", "aria-valuetext") }

test "a new visit can be looked back at, all the way to bare ground" {
  set_time_limit(120s)
  tab = open_paused()
  expect clock(tab) == "0:50" and heard(tab) == "Now" and tab.value("Look back") == "51"
  expect not tab.is_visible("Back to now") and not tab.is_visible(why_disabled)

  look_back(tab, 30)
  expect tab.is_visible("Looking back at 0:30") and heard(tab) == "0:30" and clock(tab) == "0:50"
  expect choices(tab) == ["Amirani · Erupting", "Pele · Erupting", "Prometheus · Erupting"]
  expect tab.count(css(".vent")) == 3 and tab.count(css(".plug")) == 0

  look_back(tab, 20)
  expect choices(tab) == ["Amirani · Erupting"] and tab.texts(css(".vent text")) == ["Amirani"]
  expect tab.texts(css(".eruption")) == ["1. Amirani"]

  look_back(tab, 0)
  expect choices(tab).is_empty() and tab.count(css(".vent")) == 0
  for spot in [first_mark, amirani, (70, 355)] {
    press(tab, spot)
    expect tab.is_visible("No eruption has reached this spot yet.")
  }
}

test "at a stop, vents are selected but never opened or tilted, and the present's choice is kept" {
  set_time_limit(120s)
  tab = open_running()
  tab.type("Vent", "Pele · Erupting")
  look_back(tab, 20)
  expect tab.is_visible("Pele hadn't opened yet.") and tab.count(css(".ledger, .gauge")) == 0
  expect tab.texts(css(".reading")) == List.filled(7, Text("–"))

  // The selection lasts from stop to stop.
  look_back(tab, 26)
  expect tab.texts(css("option:checked")) == ["Pele · Erupting"] and tab.value("Speed") == "1100"
  expect not tab.is_visible("Pele hadn't opened yet.") and tab.count(css(".ledger, .gauge")) == 2
  look_back(tab, 20)
  expect tab.texts(css("option:checked")) == ["Choose a vent"]

  // The first drag is on Amirani, and the second is on bare ground, where Pele will be.
  for start in [amirani, pele] {
    drag(tab, start, (start.0 - 60, start.1), then_wait: 0s)
    tab.press_in(css("canvas"), "enter")
    wait(100ms)
    expect tab.texts(css("option:checked")) == ["Amirani · Erupting"]
    expect tab.texts(css(".reading"))[..2] == ["1050 m/s", "0°"] and tab.count(css(".vent")) == 1
  }

  expect tab.count(css(".ledger, .gauge")) == 2 and tab.is_visible(why_disabled)
  expect tab.count(css(".presets button:disabled")) == 6
  expect tab.count(css("fieldset input:disabled")) == 7

  tab.click("Back to now")
  wait(100ms)
  expect tab.is_focused("Look back") and heard(tab) == "Now" and tab.count(css(".vent")) == 3
  expect tab.texts(css("option:checked")) == ["Pele · Erupting"]
  expect tab.texts(css(".reading")) == ["1100 m/s", "0°", "90° E", "77%", "0%", "14%", "9%"]
  expect not asks_at_reload(tab)
}

test "a vent that has sealed is seen erupting, and its sealing isn't announced again" {
  set_time_limit(240s)
  tab = open_bare()
  tab.click("Cinders")
  press(tab, (300, 355))
  run_to(tab, "0:15")
  expect tab.is_visible("Amirani has sealed.")
  run_to(tab, "0:30")
  expect choices(tab) == ["Amirani · Sealed"] and numbers(tab, "tr:has(.of-grit) > *")[1] == 0
  wait(15s)

  look_back(tab, 5)
  (gauge, grit) = (numbers(tab, ".gauge b"), numbers(tab, "tr:has(.of-grit) > *"))
  expect choices(tab) == ["Amirani · Erupting"] and gauge[0] < gauge[1]
  expect 9400 < grit[1] < 10_000 and grit[..3].sum() == 60_000 and grit[3] == 60_000

  // The second pass jumps from a stop where it erupts straight to the present.
  for stop in List.filled_by(32, stop => stop) + [5, 31] {
    look_back(tab, stop)
    expect not tab.is_visible("Amirani has sealed.")
  }

  expect heard(tab) == "Now" and choices(tab) == ["Amirani · Sealed"]
}

test "a stop has the aim of its own time, which can't be moved" {
  set_time_limit(240s)
  tab = open_bare()
  tab.click("Frost cap")
  press(tab, (300, 355))
  run_to(tab, "0:10")
  tab.type("Speed", "1000")
  tab.type("Tilt", "10")
  run_to(tab, "0:20")
  for (stop, speed, leans) in [(5, "680", 0), (10, "680", 0), (15, "1000", 1)] {
    look_back(tab, stop)
    expect tab.texts(css(".reading"))[0] == "{speed} m/s" and tab.value("Speed") == speed
    expect tab.is_disabled("Speed") and tab.count(css(".handle line")) == leans
  }

  tab.click("Back to now")
  expect tab.texts(css(".reading"))[0] == "1000 m/s" and not tab.is_disabled("Speed")
}

test "the present waits, and what's set meanwhile applies on return" {
  set_time_limit(120s)
  tab = open_bare()
  look_back(tab, 0)
  tab.click("Restless Io")
  tab.click("Fast forward")
  wait(5s)
  expect clock(tab) == "0:00" and tab.is_visible("Looking back at 0:00")

  tab.click("Pause")
  tab.click("Back to now")
  wait(1s)
  expect clock(tab) == "0:00" and tab.count(css(".vent")) == 0

  look_back(tab, 0)
  tab.click("Pause")
  tab.press_in(css("canvas"), "escape")
  wait(1.1s)
  expect clock(tab) == "0:04" and tab.count(css(".vent")) == 1
  expect heard(tab) == "Now" and tab.value("Look back") == "5"
}

test "a no to starting again stays at the stop, and a yes forgets every stop" {
  set_time_limit(120s)
  tab = open_running()
  press(tab, (100, 300))
  wait(10s)
  look_back(tab, 55)
  if each(true, false) {
    tab.click("Start again")
    if each(true, false) { tab.click("Cancel") } else { tab.press("escape") }
    wait(100ms)
    expect tab.is_visible("Looking back at 0:55") and asks_at_reload(tab)
    return
  }

  tab.click("Pause")
  start_again(tab)
  wait(100ms)
  expect clock(tab) == "0:00" and heard(tab) == "Now"
  expect tab.attribute("Look back", "max") == "1" and tab.value("Look back") == "1"
  press(tab, (100, 300))
  expect choices(tab) == ["Amirani · Erupting"]
}

test "the arrow keys move one position at a time, and the last is the present" {
  set_time_limit(120s)
  tab = open_paused()
  for (key, reading) in [
    ("left", "0:50"), ("left", "0:49"), ("right", "0:50"), ("right", "Now"),
    ("home", "0:00"), ("end", "Now"), ("left", "0:50"), ("escape", "Now"),
  ] {
    tab.press_in("Look back", key)
    expect heard(tab) == reading and tab.is_visible("Back to now") == (reading != "Now")
  }

  // The shortcuts still work from the slider.
  tab.press("p")
  expect tab.is_visible("Edge on · 150× time lapse")
}

test "the page follows a drag of the slider before it's let go" {
  set_time_limit(120s)
  tab = open_running()
  width = tab.bounding_box("Look back").width
  tab.point_at("Look back", width - 5, 10)
  tab.pointer_down()
  for (share, vents) in [(0.8, 3), (0.3, 1), (0.0, 0), (1.0, 3)] {
    tab.point_at("Look back", width * share, 10)
    wait(100ms)
    expect tab.count(css(".vent")) == vents and (heard(tab) == "Now") == (share == 1.0)
  }
}

test "on a phone, the slider is in sight with the map, under either tool and however far it's scrolled" {
  set_time_limit(240s)
  tab = open_running()
  tab.type("Vent", "Pele · Erupting")
  look_back(tab, 45)
  for height in [844, 600, 380] {
    tab.resize(390, height)
    for tool in ["o", "r"] {
      tab.press_in(css("canvas"), tool)
      for scroll in [1000.0, -1000.0] {
        // A window that's wider than it's high scrolls as a whole.
        if height > 390 { tab.scroll_by(css("aside"), 0, scroll) }
        (map, slider) = (tab.bounding_box(css("canvas")), tab.bounding_box("Look back"))
        expect map.y >= 0 and slider.y >= map.y + map.height and slider.width > 180
        expect slider.y + slider.height <= min(F64(height), tab.bounding_box(css("aside footer")).y)
        expect not tab.overflows_horizontally(css("aside"))
      }
    }
  }
}

test "a control that the keyboard scrolls back to comes out below the slider" {
  set_time_limit(120s)
  tab = open_running()
  tab.resize(390, 600)
  tab.focus("Grit")
  slider = tab.bounding_box("Look back")
  for _ in 0..13 {
    tab.press("shift+tab")
    expect tab.bounding_box(css(":focus")).y >= slider.y + slider.height
  }

  expect tab.is_focused("Red giant")
}

import test_tabs { becomes_true, css, wait }
import ./helpers/page {
  amirani, clock, drag, hold, move_mouse, numbers, open_paused, open_running, pele, pele_edge_on,
  start_again,
}

with test_tabs

test "each vent keeps its own recipe, and a press on one selects it" {
  set_time_limit(120s)
  tab = open_running()
  tab.click("Gold halo")
  page.press(tab, (100, 300))
  tab.type("Speed", "600")
  tab.type("Frost", "88")
  wait(100ms)

  page.press(tab, (210, 360))
  expect tab.texts(css(".reading")) == ["1100 m/s", "0°", "90° E", "77%", "0%", "14%", "9%"]
  page.press(tab, (100, 300))
  expect tab.texts(css(".reading")) == ["600 m/s", "0°", "90° E", "0%", "50%", "44%", "6%"]
  expect tab.count(css(".vent")) == 4
}

test "a press on a vent's glow in the edge-on view selects it" {
  set_time_limit(120s)
  tab = open_running()
  page.press(tab, pele_edge_on)
  expect tab.count(css(".vent")) == 3 and tab.value("Vent") == "1"
}

test "a preset leaves the selected vent as it was" {
  set_time_limit(120s)
  tab = open_running()
  page.press(tab, pele)
  tab.click("Frost cap")
  wait(100ms)
  expect tab.value("Speed") == "680"
  tab.type("Vent", "Pele · Erupting")
  expect tab.value("Speed") == "1100"
}

test "a drag tilts a vent toward the pointer, but a shaky press doesn't" {
  set_time_limit(120s)
  tab = open_running()
  hold(tab, (100, 300))
  move_mouse(tab, (106, 303))
  expect tab.value("Tilt") == "0"

  move_mouse(tab, (64, 348))
  tab.pointer_up()
  move_mouse(tab, (300, 300))
  wait(100ms)
  expect tab.texts(css(".reading"))[1..3] == ["20°", "217° SW"]

  // The handle's tip is now where the drag ended, and can be taken up again.
  drag(tab, (64, 348), (130, 300))
  expect tab.texts(css(".reading"))[1..3] == ["10°", "90° E"] and tab.count(css(".vent")) == 4
}

test "a shaky press on a vent that leans a little leaves its aim alone" {
  set_time_limit(120s)
  tab = open_running()
  page.press(tab, pele)
  tab.type("Tilt", "5")
  drag(tab, pele, (200, 360))
  expect tab.texts(css(".reading"))[1..3] == ["5°", "90° E"]
}

test "two fingers open two vents, and one doesn't tilt the other's" {
  set_time_limit(120s)
  tab = open_running()
  tab.finger_down(css("canvas"), 100, 300, finger: 1)
  tab.finger_down(css("canvas"), 500, 450, finger: 2)
  tab.finger_move(css("canvas"), 101, 300, finger: 1)
  wait(100ms)
  expect tab.count(css(".vent")) == 5 and tab.value("Tilt") == "0"

  tab.finger_up(finger: 1)
  tab.finger_move(css("canvas"), 500, 420, finger: 2)
  expect tab.texts(css(".reading"))[1..3] == ["10°", "0° N"]
}

test "a sealed vent can't be steered" {
  set_time_limit(120s)
  tab = open_running()
  tab.type("Vent", "Amirani · Sealed")
  expect tab.is_disabled("Speed")
  drag(tab, amirani, (300, 408))
  expect tab.value("Tilt") == "0"
}

test "the ledger follows a new vent's grains from below, through the sky, to the ground" {
  set_time_limit(120s)
  tab = open_running()
  tab.click("Frost cap")
  tab.type("Speed", "1000")
  tab.type("Grit", "0")
  page.press(tab, (40, 470))
  wait(900ms)

  // At this speed it throws 3,500 grains a second, and none can have landed yet.
  early = numbers(tab, "tr:has(.of-frost) > *")
  expect 3495 <= early[1] <= 3505 and early == [200_000 - early[1], early[1], 0, 200_000]
  expect numbers(tab, "tr:has(.of-grit) > *") == [60_000, 0, 0, 60_000]
  expect numbers(tab, ".gauge b") == [0, 3282]

  wait(9s)
  late = numbers(tab, "tr:has(.of-frost) > *")
  expect late[2] > 3000 and late[..3].sum() == 200_000 and late[3] == 200_000
}

test "the viewer is told when the selected vent seals, and sees why" {
  set_time_limit(120s)
  tab = open_running()
  tab.click("Cinders")
  tab.type("Speed", "400")
  page.press(tab, (40, 470))
  expect becomes_true(20s, () => tab.is_visible("Loki has sealed."))
  figures = numbers(tab, ".gauge b")
  expect figures[0] > figures[1] > 3200
  expect tab.is_visible("It's sealed for good, under the grains that lie on it.")
}

test "touching a spot lists the eruptions that covered it, with the latest on top" {
  set_time_limit(120s)
  tab = open_running()
  tab.click("Read the ground")
  page.press(tab, (293, 454))
  expect tab.texts(css(".eruption")) == ["2. Pele", "1. Amirani"]
  probe = tab.bounding_box(css(".probe"))
  expect (probe.x + probe.width / 2 - 293).abs() < 1
    and (probe.y + probe.height / 2 - 454).abs() < 1
  grains = numbers(tab, ".grains")
  expect tab.is_visible("{grains.sum()} grains")

  // Pele's red lies on top, and Amirani's yellow at the bottom.
  top_band = min(grains.sum(), 48) - 1
  expect tab.count(css("li:first-child rect[x='{top_band}']")) == 1
  expect tab.count(css("li:last-child rect.of-yellow_sulfur[x='0']")) == 1
  expect tab.count(css("li:last-child rect:not(.of-yellow_sulfur)")) == 0

  page.press(tab, (531, 315))
  expect tab.texts(css(".eruption")) == ["1. Prometheus"]

  // The mouse reads wherever it passes, and the touched spot comes back when it leaves.
  move_mouse(tab, (580, 490))
  wait(100ms)
  expect tab.is_visible("No eruption has reached this spot yet.")
  tab.hover("Open vents")
  wait(100ms)
  expect tab.texts(css(".eruption")) == ["1. Prometheus"]
  expect tab.count(css(".vent")) == 3
}

test "the controls fit on a laptop's screen and across a phone's" {
  set_time_limit(120s)
  tab = open_running()
  tab.resize(1366, 768)
  tab.type("Vent", "Pele · Erupting")
  wait(100ms)
  last_row = tab.bounding_box(css(".ends"))
  expect last_row.y + last_row.height < tab.bounding_box(css("aside footer")).y

  tab.resize(340, 700)
  wait(100ms)
  supply = tab.bounding_box(css("th", text: "Supply"))
  expect supply.x + supply.width <= 340 and not tab.overflows_horizontally(css("aside"))
}

test "the picture is still there on a laptop that's zoomed to 400%" {
  set_time_limit(120s)
  tab = open_running()
  tab.resize(340, 170)
  panel = tab.bounding_box(css("aside"))
  expect panel.x > 100 or panel.y > 100
}

test "in a window of any shape, the picture has room and the controls fit across" {
  set_time_limit(240s)
  tab = open_running()
  for width in [340, 450, 560, 561, 900, 901, 2000] {
    for height in [170, 320, 700, 1400] {
      tab.resize(width, height)
      (picture, panel) = (tab.bounding_box(css("canvas")), tab.bounding_box(css("aside")))
      expect picture.width > 200 and picture.height > 120 and panel.height > 120
      expect not picture.overlaps(panel) and not tab.overflows_horizontally(css("html"))
    }
  }
}

test "time can be stopped and hurried" {
  set_time_limit(120s)
  tab = open_running()
  tab.click("Pause")
  tab.click("Frost cap")
  tab.type("Speed", "1000")
  tab.type("Grit", "0")
  page.press(tab, (40, 470))
  wait(1s)
  expect tab.is_visible("Edge on · paused") and numbers(tab, "tr:has(.of-frost) > *")[1] == 0

  tab.click("Fast forward")
  wait(500ms)
  expect tab.is_visible("Edge on · 600× time lapse")
  expect 6995 <= numbers(tab, "tr:has(.of-frost) > *")[1] <= 7005
}

test "bare ground stays bare until Io is allowed to be restless again" {
  set_time_limit(120s)
  tab = open_running()
  expect tab.is_checked("Restless Io")
  start_again(tab)
  wait(1s)
  expect tab.count(css(".vent")) == 0
  tab.click("Restless Io")
  wait(200ms)
  expect tab.texts(css(".vent text")) == ["Amirani"]
}

test "nothing is cleared while the question is open, or if the answer is no" {
  set_time_limit(120s)
  tab = open_running()
  tab.click("Start again")
  wait(300ms)
  expect tab.is_visible("Start again on bare ground?")
  if each(true, false) { tab.click("Cancel") } else { tab.press("escape") }
  wait(300ms)
  expect tab.count(css(".vent")) == 3 and tab.is_checked("Restless Io")
  expect tab.texts(css(".eruption")).last() == "1. Amirani"
}

test "the clock opens at 0:50, keeps to the pace, rounds down, and starts again from 0:00" {
  set_time_limit(120s)
  tab = open_paused()
  wait(3s)
  expect clock(tab) == "0:50"

  tab.click("Pause")
  wait(2.8s)
  expect clock(tab) == "0:52"
  tab.click("Fast forward")
  wait(2.5s)
  expect clock(tab) == "1:02"

  // The part of a second that had passed goes too.
  tab.click("Fast forward")
  tab.click("Pause")
  start_again(tab)
  tab.click("Pause")
  wait(800ms)
  expect clock(tab) == "0:00"
  wait(300ms)
  expect clock(tab) == "0:01"
}

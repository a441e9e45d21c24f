import test_tabs { BrowserTab, becomes_true, css, wait }
import ./looking { open_unseen }

with test_tabs

test "each vent keeps its own recipe, and a press on one selects it" {
  set_time_limit(120s)
  tab = open_unseen()
  tab.click("Gold halo")
  looking.press(tab, 100, 300)
  tab.type("Speed", "600")
  tab.type("Frost", "88")
  wait(100ms)

  looking.press(tab, 210, 360)
  expect tab.texts(css(".reading")) == ["1100 m/s", "0°", "90° E", "77%", "0%", "14%", "9%"]
  looking.press(tab, 100, 300)
  expect tab.texts(css(".reading")) == ["600 m/s", "0°", "90° E", "0%", "50%", "44%", "6%"]
  expect tab.count(css(".vent")) == 4
}

test "a preset leaves the selected vent as it was" {
  set_time_limit(120s)
  tab = open_unseen()
  looking.press(tab, 203, 355)
  tab.click("Frost cap")
  wait(100ms)
  expect tab.value("Speed") == "680"
  tab.type("Vent", "Pele · Erupting")
  expect tab.value("Speed") == "1100"
}

test "a drag tilts a vent toward the pointer, but a shaky press doesn't" {
  set_time_limit(120s)
  tab = open_unseen()
  tab.point_at(css("canvas"), 100, 300)
  tab.pointer_down()
  tab.point_at(css("canvas"), 106, 303)
  expect tab.value("Tilt") == "0"

  tab.point_at(css("canvas"), 64, 348)
  tab.pointer_up()
  tab.point_at(css("canvas"), 300, 300)
  wait(100ms)
  expect tab.texts(css(".reading"))[1..3] == ["20°", "217° SW"]
}

test "a sealed vent can't be steered" {
  set_time_limit(120s)
  tab = open_unseen()
  tab.type("Vent", "Amirani · Sealed")
  expect tab.is_disabled("Speed")
}

fn numbers(tab: BrowserTab, selector: Str) -> List<Int> {
  tab.texts(css(selector)).filter_map(text => text.replace(",", "").to_int())
}

test "the ledger follows a new vent's grains from below, through the sky, to the ground" {
  set_time_limit(120s)
  tab = open_unseen()
  tab.click("Frost cap")
  tab.type("Speed", "1000")
  tab.type("Grit", "0")
  looking.press(tab, 40, 470)
  wait(900ms)

  // At this speed it throws 1,400 grains a second, and none can have landed yet.
  early = numbers(tab, "tr:has(.of-frost) > *")
  expect 1395 <= early[1] <= 1405 and early == [100_000 - early[1], early[1], 0, 100_000]
  expect numbers(tab, "tr:has(.of-grit) > *") == [30_000, 0, 0, 30_000]
  expect numbers(tab, ".gauge b") == [0, 2190]

  wait(9s)
  late = numbers(tab, "tr:has(.of-frost) > *")
  expect late[2] > 3000 and late[..3].sum() == 100_000 and late[3] == 100_000
}

test "the viewer is told when the selected vent seals, and sees why" {
  set_time_limit(120s)
  tab = open_unseen()
  tab.click("Cinders")
  tab.type("Speed", "400")
  looking.press(tab, 40, 470)
  expect becomes_true(20s, () => tab.is_visible("Loki has sealed."))
  figures = numbers(tab, ".gauge b")
  expect figures[0] > figures[1] > 2100
  expect tab.is_visible("It's sealed for good, under the grains that lie on it.")
}

test "touching a spot lists the eruptions that covered it, with the latest on top" {
  set_time_limit(120s)
  tab = open_unseen()
  tab.click("Read the ground")
  looking.press(tab, 328, 356)
  expect tab.texts(css(".eruption")) == ["2. Pele", "1. Amirani"]
  expect tab.count(css("li:last-child rect.of-yellow_sulfur")) == numbers(tab, ".grains")[1]
  expect tab.is_visible("{numbers(tab, ".grains").sum()} grains")

  looking.press(tab, 527, 315)
  expect tab.texts(css(".eruption")) == ["1. Prometheus"]

  // The mouse reads wherever it passes, and the touched spot comes back when it leaves.
  tab.point_at(css("canvas"), 580, 490)
  wait(100ms)
  expect tab.is_visible("No eruption has reached this spot yet.")
  tab.hover("Open vents")
  wait(100ms)
  expect tab.texts(css(".eruption")) == ["1. Prometheus"]
  expect tab.count(css(".vent")) == 3
}

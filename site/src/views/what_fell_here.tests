// "What fell here", read back from the page: its rows, their times, and the mark on the one that's
// at the surface.
import test_tabs { BrowserTab, becomes_true, css, wait }
import ../helpers/page {
  move_mouse, numbers, open_bare, open_running, open_vents, press, resume, run_to, start_again,
}
import ../helpers/pixels { draw, is_white, is_yellow, open_drawn, pixel }

with test_tabs

const order_words = "In the order they first arrived"
const bare_words = "No eruption has reached this spot yet."

// The rows that have the mark. It's within its row, and not hidden from a screen reader.
fn marked(tab: BrowserTab) -> List<Text> {
  marks = tab.texts(css("li > .surface:not([aria-hidden], [aria-hidden] *)"))
  rows = tab.texts(css("li:has(.surface) .eruption"))
  expect marks == List.filled(rows.size, Text("at the surface"))
  rows
}

test "touching a spot lists the eruptions that covered it, with the latest on top" {
  set_time_limit(120s)
  tab = open_running()
  tab.click("Read the ground")
  press(tab, (293, 454))
  expect tab.texts(css(".eruption")) == ["2. Pele", "1. Amirani"]
  probe = tab.bounding_box(css(".probe"))
  expect (probe.x + probe.width / 2 - 293).abs() < 1
    and (probe.y + probe.height / 2 - 454).abs() < 1
  grains = numbers(tab, ".grains")
  expect tab.is_visible("{grains.sum()} grains")

  // Pele's red lies on top, and Amirani's yellow at the bottom.
  top_band = min(grains.sum(), 48) - 1
  expect tab.count(css("li:first-child rect[x='{top_band}']")) == 1
  expect tab.count(css("li:last-child rect.of-yellow_sulfur[x='0']")) == 1
  expect tab.count(css("li:last-child rect:not(.of-yellow_sulfur)")) == 0

  press(tab, (531, 315))
  expect tab.texts(css(".eruption")) == ["1. Prometheus"]

  // The mouse reads wherever it passes, and the touched spot comes back when it leaves.
  move_mouse(tab, (580, 490))
  wait(100ms)
  expect tab.is_visible("No eruption has reached this spot yet.")
  tab.hover("Open vents")
  wait(100ms)
  expect tab.texts(css(".eruption")) == ["1. Prometheus"]
  expect tab.count(css(".vent")) == 3
}

test "a bare spot has no mark and no words about order, and a lone eruption has both" {
  set_time_limit(120s)
  tab = open_bare()
  resume(tab)
  wait(200ms)
  expect tab.is_visible(bare_words)
  expect not tab.is_visible(order_words) and not tab.is_visible("at the surface")

  tab.click("Gold halo")
  press(tab, (200, 355))
  tab.click("Read the ground")
  press(tab, (282, 355))
  tab.click("Fast forward")
  expect becomes_true(10s, () => tab.count(css(".eruption")) > 0)
  expect tab.texts(css(".eruption")) == ["1. Amirani"] and marked(tab) == ["1. Amirani"]
  expect tab.is_visible(order_words) and tab.is_visible("at the surface")
}

// A pixel is 3 km.
test "an older eruption that has buried a newer one is listed below it, and has the mark" {
  set_time_limit(360s)
  tab = open_bare()
  resume(tab)
  tab.click("Gold halo")
  press(tab, (201, 356))
  wait(10s)
  tab.click("Cinders")
  press(tab, (261, 356))
  tab.click("Fast forward")
  wait(30s)
  tab.click("Read the ground")
  press(tab, (283, 356))
  expect tab.texts(css(".eruption")) == ["2. Pele", "1. Amirani"]
  expect marked(tab) == ["1. Amirani"]
}

// Two like vents, on either side of the spot that's read.
fn open_between_twins() -> BrowserTab {
  tab = open_bare()
  resume(tab)
  tab.click("Gold halo")
  for x in [218, 382] { press(tab, (x, 355)) }
  tab.click("Read the ground")
  press(tab, (300, 355))
  tab.resize(390, 1000)
  expect becomes_true(60s, () => tab.count(css(".eruption")) == 2)
  tab
}

test "while two plumes fall together, the mark keeps up with the counts, and nothing else shifts" {
  set_time_limit(360s)
  tab = open_between_twins()
  others = css("section, section p, li, li > :not(.surface), aside footer")
  (rows, layout) = (tab.texts(css(".eruption")), tab.bounding_boxes(others))
  var counts = numbers(tab, ".grains"), mark = marked(tab), moves = 0
  for _ in 0..600 {
    wait(100ms)
    (new_counts, new_mark) = (numbers(tab, ".grains"), marked(tab))
    gainers = [0, 1].filter(row => new_counts[row] > counts[row]).map(row => rows[row])
    expect new_mark.size == 1
      and if gainers.is_empty() { new_mark == mark } else { gainers.has(new_mark[0]) }
    expect tab.texts(css(".eruption")) == rows and tab.bounding_boxes(others) == layout
    if new_mark != mark { moves += 1 }
    counts = new_counts
    mark = new_mark
    if moves == 4 { break }
  }

  expect moves == 4
}

test "on a phone, the mark fits beside a long name and covers nothing" {
  set_time_limit(240s)
  tab = open_bare()
  for material in ["Red sulfur", "Frost", "Grit"] { tab.type(material, "0") }
  open_vents(tab, 26)
  tab.click("Gold halo")
  press(tab, (382, 355))
  tab.click("Read the ground")
  press(tab, (300, 355))
  tab.click("Fast forward")
  tab.resize(390, 1000)
  expect becomes_true(20s, () => marked(tab) == ["1. Prometheus 2"])

  (mark, row) = (tab.bounding_box(css(".surface")), tab.bounding_box(css("li")))
  expect mark.x >= 0 and mark.x + mark.width <= 390 and mark.y + mark.height <= row.y + row.height
  expect not tab.bounding_boxes(css("li > :not(.surface)")).any(other => other.overlaps(mark))
  expect not tab.overflows_horizontally(css("aside"))
    and not tab.overflows_horizontally(css(".surface"))

  // The time has room for hours.
  time = tab.bounding_box(css(".after"))
  expect time.x >= mark.x + mark.width and time.x + 2 * time.width <= 390
}

// The picture is only drawn at the end, to read the spot's color. A pixel is 3 km.
test "a row's time looks back to just before its eruption covered the spot" {
  set_time_limit(720s)
  tab = open_drawn()
  tab.set_gpu_drawing(false)
  tab.click("Pause")
  start_again(tab)
  tab.click("Gold halo")
  press(tab, (201, 356))
  run_to(tab, "2:00")
  tab.click("Read the ground")
  press(tab, (281, 356))
  noted = numbers(tab, ".grains")
  expect tab.texts(css(".eruption")) == ["1. Amirani"]

  tab.click("Open vents")
  tab.click("Frost cap")
  press(tab, (219, 356))
  run_to(tab, "3:00")
  tab.click("Read the ground")
  press(tab, (281, 356))
  expect tab.texts(css(".eruption")) == ["2. Pele", "1. Amirani"] and marked(tab) == ["2. Pele"]
  draw(tab)
  expect is_white(pixel(tab, 281, 356))

  (time, probe) = (tab.texts(css(".after"))[0], tab.bounding_box(css(".probe")))
  expect time.starts_with("after 2:0")
  tab.click(time)
  wait(200ms)
  expect tab.is_visible(time.replace("after", "Looking back at"))
  expect is_yellow(pixel(tab, 281, 356)) and tab.bounding_box(css(".probe")) == probe
  expect tab.texts(css(".eruption")) == ["1. Amirani"] and marked(tab) == ["1. Amirani"]
  expect numbers(tab, ".grains") == noted

  // The row has gone, and has left the focus on the slider.
  tab.press("right")
  wait(100ms)
  expect tab.texts(css(".eruption")) == ["2. Pele", "1. Amirani"]
  expect tab.texts(css(".after"))[0] == time
}

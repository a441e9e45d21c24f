// A finger that scrolls the controls leaves the sliders alone.
import test_tabs { BrowserTab, css, wait }
import ./helpers/page { asks_at_reload, drag, open_paused, phone }

with test_tabs

// How far a swipe scrolls depends on when Chromium's frames come, even on the bare panel, so the
// tests only ask that it plainly has.
const least_scroll = 20.0

// The moon is paused, so that nothing changes by itself.
fn select_pele_on_phone() -> BrowserTab {
  tab = open_paused(phone, has_touch_screen: true)
  tab.finger_down(css("canvas"), 104, 333)
  tab.finger_up()
  wait(100ms)
  expect tab.value("Vent") == "1"
  tab
}

fn readings(tab: BrowserTab) -> List<Text> { tab.texts(css(".reading, .moment")) }

test "a swipe up from Speed scrolls the controls, and neither steers Pele nor is work" {
  set_time_limit(120s)
  tab = select_pele_on_phone()
  track = tab.bounding_box("Speed")
  tab.finger_down("Speed", track.width / 2, track.height / 2)
  expect readings(tab)[1] == "1100 m/s" and tab.value("Speed") == "1100"
  tab.finger_move("Speed", track.width / 2, track.height / 2 - 120)
  tab.finger_up()
  expect readings(tab)[1] == "1100 m/s" and tab.bounding_box("Speed").y < track.y - least_scroll
  expect not asks_at_reload(tab)
}

test "a tap sets Speed, and so does a sideways drag of its thumb, which is work" {
  set_time_limit(120s)
  tab = select_pele_on_phone()
  tab.tap("Speed")
  speed = tab.value("Speed")
  expect 780 <= (speed.to_int() else 0) <= 820 and readings(tab)[1] == "{speed} m/s"

  track = tab.bounding_box("Speed")
  tab.finger_down("Speed", track.width / 2, track.height / 2)
  tab.finger_move("Speed", 0, track.height / 2)
  expect readings(tab)[1] == "400 m/s"
  tab.finger_up()
  expect readings(tab)[1] == "400 m/s" and asks_at_reload(tab)
}

const sliders: List<Text> = [
  "Look back", "Speed", "Tilt", "Toward", "Red sulfur", "Yellow sulfur", "Frost", "Grit",
]

fn settings(tab: BrowserTab) -> (List<Text>, List<Text>) {
  (readings(tab), sliders.map(slider => tab.value(slider)))
}

// Each stroke is a list of points, in pixels from where the finger lands. The later ones turn or
// come back, and the shortest is too short for the browser to scroll.
const swipes: List<List<(F64, F64)>> = [
  [(0, -120)], [(0, 60)], [(0, -12)], [(20, -60)], [(-38, -42)], [(38, 42)],
  [(6, 0), (6, -80)], [(0, -40), (80, -40)], [(0, -40), (0, 0)],
]

const drags: List<List<(F64, F64)>> = [
  [(-50, 0)],
  [(42, -38)],
  [(-40, -40)],
  [(-30, 10)],
  [(0, 6), (50, 6)],
  [(40, 0), (40, -120)],
]

// Scrolls the slider to the middle of the controls, and puts a finger on its track.
fn land_on(tab: BrowserTab, slider: Str) -> (F64, F64) {
  tab.scroll_by(css("aside"), 0, tab.bounding_box(slider).y - 650)
  track = tab.bounding_box(slider)
  tab.finger_down(slider, track.width / 2, track.height / 2)
  (track.x + track.width / 2, track.y + track.height / 2)
}

// The canvas is at the window's corner, and doesn't scroll as the slider does.
fn move_to(tab: BrowserTab, start: (F64, F64), offset: (F64, F64)) {
  tab.finger_move(css("canvas"), start.0 + offset.0, start.1 + offset.1)
}

test "no stroke that sets out up or down changes any slider, even for a moment, or is work" {
  set_time_limit(360s)
  tab = select_pele_on_phone()
  expect tab.count(css("input[type=range]")) == sliders.size
  (slider, before) = (sliders[each(0..8)], settings(tab))
  for swipe in swipes {
    landed = land_on(tab, slider)
    for offset in swipe {
      expect settings(tab) == before
      move_to(tab, landed, offset)
    }

    expect settings(tab) == before
    tab.finger_up()
    expect settings(tab) == before
  }

  // The controls do scroll, and a touch that's interrupted changes nothing either.
  start = land_on(tab, slider)
  presets = tab.bounding_box(css(".presets"))
  move_to(tab, start, (0, -120))
  tab.finger_up()
  expect tab.bounding_box(css(".presets")).y < presets.y - least_scroll
  _ = land_on(tab, slider)
  tab.cancel_touch()
  expect settings(tab) == before and not asks_at_reload(tab)
}

test "every stroke that sets out sideways moves just its own slider, and scrolls nothing" {
  set_time_limit(360s)
  tab = select_pele_on_phone()
  (slider, before) = (sliders[each(0..8)], settings(tab))
  low = tab.attribute(slider, "min")?.to_int() else 0
  high = tab.attribute(slider, "max")?.to_int() else panic("a slider has an end")
  for drag in drags {
    was = tab.value(slider)
    start = land_on(tab, slider)
    presets = tab.bounding_box(css(".presets"))
    for offset in drag { move_to(tab, start, offset) }
    tab.finger_up()
    amount = tab.value(slider).to_int() else panic("a slider has a number")

    // The thumb is 16 pixels wide, and ends up under the finger.
    share = 0.5 + drag[drag.size - 1].0 / (tab.bounding_box(slider).width - 16)
    expect (F64(amount - low) / F64(high - low) - share).abs() < 0.02
    expect readings(tab) != before.0 and tab.bounding_box(css(".presets")) == presets

    // It can still be set in other ways, and no other slider has moved.
    tab.type(slider, was)
    wait(100ms)
    expect settings(tab) == before
  }
}

// Helpers for every page test: they open the page, do what a viewer does, and read it back.
import test_tabs { BrowserTab, css, open_blank_tab, wait }

// A window's width and height.
pub const laptop = (1280, 800)
pub const phone = (390, 844)

// Here the canvas is 600 by 500 pixels, so a pixel is 3 km. The sky takes the top 210 rows, the
// horizon is at row 148, and the middle of the map is at (300, 355).
const usual_window = (940, 500)

// This returns before the first frame. The world runs without a GPU too, which is quicker for tests
// that only read the page, and so are fewer frames.
pub fn visit(
  window: (Int, Int) = usual_window,
  frame_rate: Int = 10,
  has_touch_screen: Bool = false,
  has_gpu: Bool = false,
) -> BrowserTab {
  tab = open_blank_tab()
  if has_touch_screen { tab.add_touch_screen() }
  if has_gpu {
    tab.add_gpu()
    tab.set_gpu_drawing(false)
  }

  tab.resize(window.0, window.1)
  tab.set_frame_rate(frame_rate)
  tab.visit("/")
  tab
}

pub fn open_running() -> BrowserTab {
  tab = visit()
  wait(300ms)
  tab
}

// It's paused before its first frame, so its world is still the same as any new one.
pub fn open_paused(
  window: (Int, Int) = usual_window,
  frame_rate: Int = 10,
  has_touch_screen: Bool = false,
) -> BrowserTab {
  tab = visit(window, frame_rate, has_touch_screen)
  if has_touch_screen { tab.tap("Pause") } else { tab.click("Pause") }
  wait(200ms)
  tab
}

// A paused moon at 0:00, with no vents.
pub fn open_bare() -> BrowserTab {
  tab = open_paused()
  start_again(tab)
  tab
}

pub fn start_again(tab: BrowserTab, answer: Str = "Clear it") {
  tab.click("Start again")
  tab.click(answer)
}

pub fn resume(tab: BrowserTab) {
  expect tab.attribute("Pause", "aria-pressed") == "true"
  tab.click("Pause")
}

// The vents that the chooser lists.
pub fn choices(tab: BrowserTab) -> List<Text> { tab.texts(css("option:not([hidden])"))[1..] }

pub fn clock(tab: BrowserTab) -> Text { tab.texts(css("[role=timer]")).join("") }

pub fn press(tab: BrowserTab, x: Int, y: Int) {
  tab.point_at(css("canvas"), F64(x), F64(y))
  tab.pointer_down()
  tab.pointer_up()
  wait(100ms)
}

// The tab always agrees to go, so a new visit follows.
pub fn asks_at_reload(tab: BrowserTab) -> Bool {
  earlier = tab.browser_messages()
  tab.reload()
  added = tab.browser_messages()[earlier.size..]
  expect added.is_empty() or added == ["Leave site?"]
  not added.is_empty()
}

pub fn look_back(tab: BrowserTab, stop: Int) {
  tab.type("Look back", "{stop}")
  wait(100ms)
}

// Runs a paused moon in fast forward until its clock shows that time, and pauses it again.
pub fn run_to(tab: BrowserTab, time: Str) {
  tab.click("Fast forward")
  for _ in 0..1000 {
    if clock(tab) == time { break }
    wait(100ms)
  }

  // Turning fast forward off also ends a pause, so it has to come first. Clicks take no time.
  tab.click("Fast forward")
  tab.click("Pause")
  wait(100ms)
  expect clock(tab) == time
}

pub fn numbers(tab: BrowserTab, selector: Str) -> List<Int> {
  tab.texts(css(selector)).filter_map(text => text.replace(",", "").to_int())
}

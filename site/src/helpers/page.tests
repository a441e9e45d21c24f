// Helpers for every page test: they open the page, do what a viewer does, and read it back.
import test_tabs { BrowserTab, css, open_blank_tab, wait }
import ../rules/books { Books }

// A window's width and height.
pub const laptop = (1280, 800)
pub const phone = (390, 844)

// Here the canvas is 600 by 500 pixels, so a pixel is 3 km. The sky takes the top 210 rows, the
// horizon is at row 148, and the middle of the map is at (300, 355).
const usual_window = (940, 500)

// In pixels from the picture's top left corner, which is also the window's.
pub type Point = (Int, Int)

// Where a new visit has its vents and its marked spot, in the usual window.
pub const amirani = (363, 408)
pub const pele = (203, 355)
pub const pele_edge_on = (203, 155)
pub const prometheus = (440, 315)
pub const first_mark = (334, 328)

// These two are in a laptop's window.
pub const pele_on_laptop = (315, 568)
pub const clear_ground_on_laptop = (120, 720)

// This returns before the first frame. The world runs without a GPU too, which is quicker for tests
// that only read the page, and so are fewer frames.
pub fn visit(
  window: (Int, Int) = usual_window,
  frame_rate: Int = 10,
  has_touch_screen: Bool = false,
  has_gpu: Bool = false,
) -> BrowserTab {
  tab = open_blank_tab()
  if has_touch_screen { tab.add_touch_screen() }
  if has_gpu {
    tab.add_gpu()
    tab.set_gpu_drawing(false)
  }

  tab.resize(window.0, window.1)
  tab.set_frame_rate(frame_rate)
  tab.visit("/")
  tab
}

pub fn open_running() -> BrowserTab {
  tab = visit()
  wait(300ms)
  tab
}

// It's paused before its first frame, so its world is still the same as any new one.
pub fn open_paused(
  window: (Int, Int) = usual_window,
  frame_rate: Int = 10,
  has_touch_screen: Bool = false,
) -> BrowserTab {
  tab = visit(window, frame_rate, has_touch_screen)
  if has_touch_screen { tab.tap("Pause") } else { tab.click("Pause") }
  wait(200ms)
  tab
}

// A paused moon at 0:00, with no vents.
pub fn open_bare() -> BrowserTab {
  tab = open_paused()
  start_again(tab)
  tab
}

pub fn start_again(tab: BrowserTab, answer: Str = "Clear it") {
  tab.click("Start again")
  tab.click(answer)
}

pub fn resume(tab: BrowserTab) {
  expect tab.attribute("Pause", "aria-pressed") == "true"
  tab.click("Pause")
}

pub fn move_mouse(tab: BrowserTab, to: Point) { tab.point_at(css("canvas"), F64(to.0), F64(to.1)) }

// The button stays down until `tab.pointer_up()`.
pub fn hold(tab: BrowserTab, at: Point) {
  move_mouse(tab, at)
  tab.pointer_down()
}

// These two then wait for a frame, unless they're told not to.
pub fn press(tab: BrowserTab, at: Point, then_wait: Duration = 100ms) {
  hold(tab, at)
  tab.pointer_up()
  wait(then_wait)
}

pub fn drag(tab: BrowserTab, from: Point, to: Point, then_wait: Duration = 100ms) {
  hold(tab, from)
  move_mouse(tab, to)
  tab.pointer_up()
  wait(then_wait)
}

// They go in a grid, too far apart for one press to select another's vent. `after` is how many of
// its places have been taken.
pub fn open_vents(tab: BrowserTab, count: Int, after: Int = 0) {
  for at in after..after + count { press(tab, (20 + at % 7 * 22, 250 + at / 7 * 22)) }
}

pub fn look_back(tab: BrowserTab, stop: Int) {
  tab.type("Look back", "{stop}")
  wait(100ms)
}

// Runs a paused moon in fast forward until its clock shows that time, and pauses it again.
pub fn run_to(tab: BrowserTab, time: Str) {
  tab.click("Fast forward")
  for _ in 0..1000 {
    if clock(tab) == time { break }
    wait(100ms)
  }

  // Turning fast forward off also ends a pause, so it has to come first. Clicks take no time.
  tab.click("Fast forward")
  tab.click("Pause")
  wait(100ms)
  expect clock(tab) == time
}

// The vents that the chooser lists.
pub fn choices(tab: BrowserTab) -> List<Text> { tab.texts(css("option:not([hidden])"))[1..] }

pub fn clock(tab: BrowserTab) -> Text { tab.texts(css("[role=timer]")).join("") }

// The tab always agrees to go, so a new visit follows.
pub fn asks_at_reload(tab: BrowserTab) -> Bool {
  earlier = tab.browser_messages()
  tab.reload()
  added = tab.browser_messages()[earlier.size..]
  expect added.is_empty() or added == ["Leave site?"]
  not added.is_empty()
}

pub fn numbers(tab: BrowserTab, selector: Str) -> List<Int> {
  tab.texts(css(selector)).filter_map(text => text.replace(",", "").to_int())
}

// The ledger and the gauge show just these figures.
pub fn expect_books(tab: BrowserTab, books: Books) {
  expect numbers(tab, ".gauge b") == [books.load, books.pressure]
  expect tab.attribute(css("progress"), "max") == "{books.pressure + 1}"
  expect tab.attribute(css("progress"), "value") == "{books.load}"
  expect tab.texts(css(".material")) == ["Red sulfur", "Yellow sulfur", "Frost", "Grit"]
  for account in books.accounts {
    expect numbers(tab, "tr:has(.of-{account.material.name}) > *")
      == [account.below, account.flying, account.landed, account.material.supply]
  }
}

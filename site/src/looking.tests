// Helpers for the tests that look at the picture.
import shading { Rgb, rgb }
import test_tabs { BrowserTab, css, open_blank_tab, wait }

// The canvas is 600 by 500 pixels, so a pixel is 3 km. The sky takes the top 210 rows, the horizon
// is at row 148, and the middle of the map is at (300, 355).
pub fn open_io() -> BrowserTab {
  tab = open_blank_tab()
  tab.add_gpu()
  tab.resize(940, 500)
  tab.set_frame_rate(10)
  tab.set_gpu_drawing(false)
  tab.visit("/")
  draw(tab)
  tab
}

// The world runs without a GPU too, which is quicker for tests that only read the page.
pub fn open_unseen() -> BrowserTab {
  tab = open_blank_tab()
  tab.resize(940, 500)
  tab.set_frame_rate(10)
  tab.visit("/")
  wait(300ms)
  tab
}

// It's paused before its first frame, so its world is still the same as any new one.
pub fn open_paused(frame_rate: Int = 60) -> BrowserTab {
  tab = open_blank_tab()
  tab.resize(940, 500)
  tab.set_frame_rate(frame_rate)
  tab.visit("/")
  tab.click("Pause")
  wait(200ms)
  tab
}

// The vents that the chooser lists.
pub fn choices(tab: BrowserTab) -> List<Text> { tab.texts(css("option:not([hidden])"))[1..] }

pub fn clock(tab: BrowserTab) -> Text { tab.texts(css("[role=timer]")).join("") }

// Drawing in software is slow, so it's only on for the frames that a test looks at.
pub fn draw(tab: BrowserTab) {
  tab.set_gpu_drawing(true)
  wait(200ms)
}

// Lets that much of the world's time pass, in fast forward, which takes fewer frames.
pub fn skip(tab: BrowserTab, time: Duration) {
  tab.set_gpu_drawing(false)
  tab.click("Fast forward")
  wait(time / 4)
  tab.click("Fast forward")
  draw(tab)
}

pub fn press(tab: BrowserTab, x: Int, y: Int) {
  tab.point_at(css("canvas"), F64(x), F64(y))
  tab.pointer_down()
  tab.pointer_up()
  wait(100ms)
}

// The tab always agrees to go, so a new visit follows.
pub fn asks_at_reload(tab: BrowserTab) -> Bool {
  earlier = tab.browser_messages()
  tab.reload()
  added = tab.browser_messages()[earlier.size..]
  expect added.is_empty() or added == ["Leave site?"]
  not added.is_empty()
}

pub fn start_again(tab: BrowserTab, answer: Str) {
  tab.click("Start again")
  tab.click(answer)
}

pub fn look_back(tab: BrowserTab, stop: Int) {
  tab.type("Look back", "{stop}")
  wait(100ms)
}

// Runs a paused moon in fast forward until its clock shows that time, and pauses it again.
pub fn run_to(tab: BrowserTab, time: Str) {
  tab.click("Fast forward")
  for _ in 0..1000 {
    if clock(tab) == time { break }
    wait(100ms)
  }

  tab.click("Pause")
  tab.click("Fast forward")
  tab.click("Pause")
  wait(100ms)
  expect clock(tab) == time
}

pub fn numbers(tab: BrowserTab, selector: Str) -> List<Int> {
  tab.texts(css(selector)).filter_map(text => text.replace(",", "").to_int())
}

// Each channel runs from 0 to 255.
pub fn pixel(tab: BrowserTab, x: Int, y: Int) -> Rgb {
  seen = tab.color_at(css("canvas"), F64(x), F64(y))
  rgb(F32(seen.r), F32(seen.g), F32(seen.b))
}

// The mean of a few pixels, since plumes and deposits are grainy.
pub fn patch(tab: BrowserTab, x: Int, y: Int) -> Rgb {
  (pixel(tab, x - 2, y - 1) + pixel(tab, x + 2, y - 1) + pixel(tab, x, y + 2)) / 3
}

// How much the red differs between neighbors in a short row. Mist is smooth, and specks aren't.
pub fn graininess(tab: BrowserTab, x: Int, y: Int) -> F32 {
  reds = List.filled_by(17, offset => pixel(tab, x + offset, y).r)
  var sum: F32 = 0
  for at in 0..16 { sum += (reds[at + 1] - reds[at]).abs() }
  sum / 16
}

pub fn is_dark(color: Rgb) -> Bool { color.r < 40 and color.g < 40 and color.b < 40 }

pub fn is_red(color: Rgb) -> Bool { color.r > 150 and color.r > color.g + 60 }

pub fn is_yellow(color: Rgb) -> Bool { color.r > 200 and color.g > 160 and color.b < 100 }

pub fn is_white(color: Rgb) -> Bool { color.r > 150 and color.g > 150 and color.b > 140 }

// Helpers for the page tests that look at what the GPU draws.
import shading { Rgb, rgb }
import test_tabs { BrowserTab, css, wait }
import ./page

pub fn open_drawn() -> BrowserTab {
  tab = page.visit(has_gpu: true)
  draw(tab)
  tab
}

// Drawing in software is slow, so it's only on for the frames that a test looks at.
pub fn draw(tab: BrowserTab) {
  tab.set_gpu_drawing(true)
  wait(200ms)
}

// Lets that much of the world's time pass, in fast forward, which takes fewer frames.
pub fn skip(tab: BrowserTab, time: Duration) {
  tab.set_gpu_drawing(false)
  tab.click("Fast forward")
  wait(time / 4)
  tab.click("Fast forward")
  draw(tab)
}

// Each channel runs from 0 to 255.
pub fn pixel(tab: BrowserTab, x: Int, y: Int) -> Rgb {
  seen = tab.color_at(css("canvas"), F64(x), F64(y))
  rgb(F32(seen.r), F32(seen.g), F32(seen.b))
}

// The mean of a few pixels, since plumes and deposits are grainy.
pub fn patch(tab: BrowserTab, x: Int, y: Int) -> Rgb {
  (pixel(tab, x - 2, y - 1) + pixel(tab, x + 2, y - 1) + pixel(tab, x, y + 2)) / 3
}

// How much the red differs between neighbors in a short row. Mist is smooth, and specks aren't.
pub fn graininess(tab: BrowserTab, x: Int, y: Int) -> F32 {
  reds = List.filled_by(17, offset => pixel(tab, x + offset, y).r)
  var sum: F32 = 0
  for at in 0..16 { sum += (reds[at + 1] - reds[at]).abs() }
  sum / 16
}

pub fn is_dark(color: Rgb) -> Bool { color.r < 40 and color.g < 40 and color.b < 40 }

pub fn is_red(color: Rgb) -> Bool { color.r > 150 and color.r > color.g + 60 }

pub fn is_yellow(color: Rgb) -> Bool { color.r > 200 and color.g > 160 and color.b < 100 }

pub fn is_white(color: Rgb) -> Bool { color.r > 150 and color.g > 150 and color.b > 140 }

import test_tabs { BrowserTab, css, open_tab, wait }
import ./helpers/page { first_mark, look_back, pele, press, run_to, start_again }
import ./helpers/pixels {
  draw, graininess, is_dark, is_red, is_white, is_yellow, open_drawn, patch, pixel, skip,
}

with test_tabs

test "a browser with no GPU is told why there's no picture" {
  expect open_tab("/").is_visible("This page needs WebGPU.")
}

test "the first picture has plumes against space, and the rings that they've painted" {
  set_time_limit(720s)
  tab = open_drawn()
  for land in [patch(tab, 570, 176), patch(tab, 560, 470)] {
    expect land.r > 60 and land.r > land.b + 20
  }

  (red_canopy, blue_canopy) = (patch(tab, 245, 88), patch(tab, 470, 110))
  expect red_canopy.r > 150 and red_canopy.r > red_canopy.b + 40
  expect blue_canopy.b > 150 and blue_canopy.b > blue_canopy.r + 40
  expect is_dark(patch(tab, 340, 20))

  expect is_red(patch(tab, 70, 355)) and not is_red(patch(tab, 40, 355))
  expect is_yellow(patch(tab, 363, 491))
  expect is_white(patch(tab, 531, 315))
  expect is_dark(patch(tab, 355, 415))

  // The red ring is the newer, so it shows where it crosses the yellow one.
  expect patch(tab, first_mark.0, first_mark.1).g < patch(tab, 363, 491).g - 60

  // The edge-on view shows the same grit.
  expect is_dark(patch(tab, 352, 164))
}

test "the sun goes behind Jupiter, and leaves the plumes glowing over dark ground" {
  set_time_limit(720s)
  tab = open_drawn()
  jupiter = patch(tab, 520, 57)
  expect jupiter.r > 150 and jupiter.r > jupiter.b + 15

  skip(tab, 45s)
  expect is_white(pixel(tab, 427, 57)) and not is_dark(patch(tab, 560, 470))

  skip(tab, 15s)
  expect is_dark(patch(tab, 427, 57)) and is_dark(patch(tab, 520, 57))
  expect is_dark(patch(tab, 560, 470)) and patch(tab, 470, 110).b > 150
}

test "a press opens a glowing vent, whose plume rises above it and paints a ring around it" {
  set_time_limit(720s)
  tab = open_drawn()
  expect is_dark(patch(tab, 545, 155)) and not is_white(patch(tab, 585, 450))

  tab.click("Frost cap")
  press(tab, (520, 450))
  skip(tab, 40s)
  expect tab.texts(css(".vent text")) == ["Pele", "Prometheus", "Loki"]
  for mouth in [pixel(tab, 521, 451), pixel(tab, 521, 184)] {
    expect mouth.r > 250 and mouth.g > 200 and mouth.b < 220
  }

  expect patch(tab, 545, 155).b > 150 and is_white(patch(tab, 585, 450))
}

test "the rings are still there after the GPU has been lost" {
  set_time_limit(720s)
  tab = open_drawn()
  tab.lose_gpu(missing_for: 1s)
  tab.set_gpu_drawing(false)
  wait(5s)
  draw(tab)
  expect is_red(patch(tab, 70, 355)) and is_yellow(patch(tab, 363, 491))
}

test "starting again leaves bare ground, where a tilted vent throws to one side" {
  set_time_limit(720s)
  tab = open_drawn()
  press(tab, pele)
  start_again(tab)
  skip(tab, 1s)
  expect tab.count(css(".vent")) == 0 and tab.value("Vent") == ""
  expect not is_red(patch(tab, 70, 355)) and is_dark(patch(tab, 245, 88))

  tab.type("Tilt", "25")
  tab.type("Toward", "270")
  press(tab, (400, 355))
  skip(tab, 5s)
  expect is_red(patch(tab, 290, 110)) and is_dark(patch(tab, 460, 110))

  // Nothing has landed here yet, so this is the plume itself, from above.
  (under, beside) = (patch(tab, 385, 335), patch(tab, 480, 345))
  expect under.r - under.g > beside.r - beside.g + 25

  // Single specks show in both views. On the map, the rock under them is a little grainy too.
  expect graininess(tab, 280, 120) > 5
  expect graininess(tab, 350, 320) > 9
}

test "grit leaves its vent red hot, stays low, and lands close by" {
  set_time_limit(720s)
  tab = open_drawn()
  tab.click("Cinders")
  tab.type("Yellow sulfur", "0")
  press(tab, (30, 240))
  skip(tab, 3s)
  jet = patch(tab, 31, 155)
  expect jet.r > 120 and jet.r > jet.b + 50 and is_dark(patch(tab, 31, 125))

  skip(tab, 12s)
  expect is_dark(patch(tab, 38, 248)) and not is_dark(patch(tab, 30, 295))
}

test "a stop shows the ground as it was, in daylight and under an empty sky, even from an eclipse" {
  set_time_limit(720s)
  tab = open_drawn()
  skip(tab, 60s)
  expect is_dark(patch(tab, 560, 470)) and patch(tab, 470, 110).b > 150

  // This stop was in the eclipse too.
  show_stop(tab, 109)
  expect not is_dark(patch(tab, 560, 470)) and is_dark(patch(tab, 470, 110))
  expect is_red(patch(tab, 70, 355)) and is_white(patch(tab, 531, 315))

  // Only Amirani had opened, and its plume stood over its grit.
  show_stop(tab, 24)
  expect not is_red(patch(tab, 70, 355)) and not is_white(patch(tab, 531, 315))
  expect is_yellow(patch(tab, 363, 491)) and is_dark(patch(tab, 385, 140))
  expect pixel(tab, 364, 409).r > 250 and pixel(tab, pele.0, pele.1).r < 200

  show_stop(tab, 0)
  expect not is_yellow(patch(tab, 363, 491)) and not is_dark(patch(tab, 355, 415))

  tab.click("Back to now")
  draw(tab)
  expect is_dark(patch(tab, 560, 470)) and patch(tab, 470, 110).b > 150
}

fn show_stop(tab: BrowserTab, stop: Int) {
  tab.set_gpu_drawing(false)
  look_back(tab, stop)
  draw(tab)
}

test "a removed vent's glow goes from both views, and it leaves no specks and no ring" {
  set_time_limit(720s)
  tab = open_drawn()
  tab.set_gpu_drawing(false)
  tab.click("Pause")
  start_again(tab)
  draw(tab)

  // These are its two mouths, and where its canopy and its ring would be.
  points = [(521, 451), (521, 184), (545, 155), (585, 450)]
  bare = points.map(((x, y)) => pixel(tab, x, y))
  tab.click("Frost cap")
  press(tab, (520, 450))
  expect points[..2].all(((x, y)) => pixel(tab, x, y).r > 250)

  tab.click("Remove")
  draw(tab)
  expect points.map(((x, y)) => pixel(tab, x, y)) == bare

  tab.set_gpu_drawing(false)
  run_to(tab, "0:20")
  draw(tab)
  for at, (x, y) in points { expect (pixel(tab, x, y).b - bare[at].b).abs() < 10 }
}

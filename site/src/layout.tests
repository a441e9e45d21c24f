// The picture and the panel fit the window. The scripts in test/ try larger fonts.
import test_tabs { css, wait }
import ./helpers/page { open_running }

with test_tabs

test "the controls fit on a laptop's screen and across a phone's" {
  set_time_limit(120s)
  tab = open_running()
  tab.resize(1366, 768)
  tab.type("Vent", "Pele · Erupting")
  wait(100ms)
  last_row = tab.bounding_box(css(".ends"))
  expect last_row.y + last_row.height < tab.bounding_box(css("aside footer")).y

  tab.resize(340, 700)
  wait(100ms)
  supply = tab.bounding_box(css("th", text: "Supply"))
  expect supply.x + supply.width <= 340 and not tab.overflows_horizontally(css("aside"))
}

test "the picture is still there on a laptop that's zoomed to 400%" {
  set_time_limit(120s)
  tab = open_running()
  tab.resize(340, 170)
  panel = tab.bounding_box(css("aside"))
  expect panel.x > 100 or panel.y > 100
}

test "in a window of any shape, the picture has room and the controls fit across" {
  set_time_limit(240s)
  tab = open_running()
  for width in [340, 450, 560, 561, 900, 901, 2000] {
    for height in [170, 320, 700, 1400] {
      tab.resize(width, height)
      (picture, panel) = (tab.bounding_box(css("canvas")), tab.bounding_box(css("aside")))
      expect picture.width > 200 and picture.height > 120 and panel.height > 120
      expect not picture.overlaps(panel) and not tab.overflows_horizontally(css("html"))
    }
  }
}

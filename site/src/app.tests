import test_tabs { open_tab }
import ./looking { open_io, patch }

with test_tabs

test "a browser with no GPU is told why there's no picture" {
  expect open_tab("/").is_visible("This page needs WebGPU.")
}

test "the first picture has Io in both views, under a red plume and a blue one" {
  set_time_limit(120s)
  tab = open_io()
  for land in [patch(tab, 560, 176), patch(tab, 560, 470)] {
    expect land.r > 70 and land.r > land.b + 20
  }

  (red_canopy, blue_canopy, space) =
    (patch(tab, 250, 78), patch(tab, 425, 106), patch(tab, 340, 20))
  expect red_canopy.r > 150 and red_canopy.r > red_canopy.b + 40
  expect blue_canopy.b > 150 and blue_canopy.b > blue_canopy.r + 40
  expect space.r < 40 and space.b < 40
}

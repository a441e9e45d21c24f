import test_tabs { css, open_blank_tab, open_tab, wait }

with test_tabs

test "a browser with no GPU is told why there's no picture" {
  expect open_tab("/").is_visible("This page needs WebGPU.")
}

test "Io is ochre in both views, under a black sky" {
  tab = open_blank_tab()
  tab.add_gpu()
  tab.resize(600, 500)
  tab.visit("/")
  wait(50ms)
  for y in [152.0, 350.0] {
    land = tab.color_at(css("canvas"), 300.0, y)
    expect land.r > 80 and land.r > land.b + 20
  }

  expect tab.color_at(css("canvas"), 300.0, 20.0).r < 20
}

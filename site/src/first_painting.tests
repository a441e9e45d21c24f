// README.md's first painting, step by step.
import test_tabs { css, wait }
import ./helpers/page { choices, laptop, look_back, numbers, press, start_again, visit }

with test_tabs

test "a newcomer opens a vent, reads a spot of its ring, and looks back" {
  set_time_limit(240s)
  tab = visit(laptop)
  wait(1s)
  start_again(tab)

  tab.click("Gold halo")
  press(tab, (470, 568))
  expect choices(tab) == ["Amirani · Erupting"]
  wait(20s)
  tab.click("Pause")

  // Any side of the ring will do.
  tab.click("Read the ground")
  for spot in [(339, 568), (470, 437), (470, 699), (601, 568)] {
    press(tab, spot)
    expect tab.texts(css(".eruption")) == ["1. Amirani"] and tab.is_visible("at the surface")
  }

  grains = numbers(tab, ".grains")[0]
  tab.click(css(".after"))
  wait(100ms)
  expect tab.is_visible("No eruption has reached this spot yet.")

  look_back(tab, 15)
  expect 0 < numbers(tab, ".grains")[0] < grains
  tab.click("Back to now")
  wait(100ms)
  expect numbers(tab, ".grains") == [grains]
}

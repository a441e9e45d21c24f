// Figures may lag a little, but are never another vent's or another stop's, and never call a spot
// bare that isn't. No claim says what a view draws, so these read the page back frame by frame.
import test_tabs { becomes_true, css, wait }
import ./helpers/page {
  expect_books, first_mark, laptop, look_back, move_mouse, numbers, open_paused, press, start_again,
  visit,
}
import ./rules/ground { Stop }
import ./world { World }

with test_tabs

// A little over one frame, which is much less than the time between readings.
const frame = 20ms

const bare_words = "No eruption has reached this spot yet."

test "from the first frame after a vent is chosen, every figure is that vent's own" {
  set_time_limit(120s)
  (tab, world) = (open_paused(frame_rate: 60), World(0))
  for number, choice in ["Amirani · Sealed", "Pele · Erupting", "Prometheus · Erupting"] {
    tab.type("Vent", choice)
    wait(frame)
    expect_books(tab, world.books(number))
  }
}

test "in every frame, the gauge says that a vent is sealed just if its figures show why" {
  set_time_limit(240s)
  tab = open_paused(frame_rate: 60)
  tab.click("Cinders")
  tab.type("Speed", "400")
  press(tab, (40, 470))

  // Of two runs that are a frame apart, at most one can seal just when a reading is due.
  wait(each(0ms, frame))
  tab.click("Fast forward")
  var is_sealed = false
  for _ in 0..200 {
    wait(frame)
    is_sealed = tab.is_visible("It's sealed for good, under the grains that lie on it.")
    figures = numbers(tab, ".gauge b")
    expect is_sealed == (figures[0] > figures[1])
    if is_sealed { break }
  }

  expect is_sealed
}

test "from the first frame at a stop, the ledger and the gauge are that stop's" {
  set_time_limit(120s)
  (tab, world) = (open_paused(frame_rate: 60), World(0))
  tab.type("Vent", "Amirani · Sealed")
  for stop in [10, 11, 12, 30, 45] {
    tab.type("Look back", "{stop}")
    wait(frame)
    expect_books(tab, world.books_at(0, Stop(stop)) else panic("Amirani is the first vent"))
  }
}

test "a new visit doesn't call its marked spot bare, until you start again" {
  set_time_limit(120s)
  tab = visit(laptop, frame_rate: 60)
  for _ in 0..20 {
    expect not tab.is_visible(bare_words) and not tab.is_visible("0 grains")
    wait(10ms)
  }

  expect tab.is_visible("21 grains")
  start_again(tab)
  wait(200ms)
  expect tab.is_visible(bare_words) and tab.is_visible("0 grains")
}

test "from the first frame after the mark leaves a bare spot, the new one isn't called bare" {
  set_time_limit(120s)
  tab = open_paused(frame_rate: 60)
  if each(false, true) { look_back(tab, 45) }
  for _ in 0..3 {
    move_mouse(tab, (580, 490))
    expect becomes_true(1s, () => tab.is_visible(bare_words))
    move_mouse(tab, first_mark)
    wait(frame)
    expect not tab.is_visible(bare_words) and tab.count(css(".eruption")) == 2
  }
}

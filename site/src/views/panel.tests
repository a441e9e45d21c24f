// No claim says what a view draws, so these read the panel back, and compare it with a World.
import test_tabs { BrowserTab, css, open_blank_tab, wait }
import ../looking { numbers }
import ../world { World }

with test_tabs

// A little over one frame, which is much less than the time between readings.
const frame = 20ms

// It's paused before its first frame, so its world is still the same as any new one.
fn open_paused() -> BrowserTab {
  tab = open_blank_tab()
  tab.resize(940, 500)
  tab.set_frame_rate(60)
  tab.visit("/")
  tab.click("Pause")
  wait(200ms)
  tab
}

test "from the first frame after a vent is chosen, every figure is that vent's own" {
  set_time_limit(120s)
  (tab, world) = (open_paused(), World(0))
  for number, choice in ["Amirani · Sealed", "Pele · Erupting", "Prometheus · Erupting"] {
    tab.type("Vent", choice)
    wait(frame)

    books = world.books(number)
    expect numbers(tab, ".gauge b") == [books.load, books.pressure]
    expect tab.attribute(css("progress"), "max") == "{books.pressure + 1}"
    expect tab.attribute(css("progress"), "value") == "{books.load}"
    expect tab.texts(css(".material")) == ["Red sulfur", "Yellow sulfur", "Frost", "Grit"]
    for account in books.accounts {
      expect numbers(tab, "tr:has(.of-{account.material.name}) > *")
        == [account.below, account.flying, account.landed, account.material.supply]
    }
  }
}

test "in every frame, the gauge says that a vent is sealed just if its figures show why" {
  set_time_limit(240s)
  tab = open_paused()
  tab.click("Cinders")
  tab.type("Speed", "400")
  looking.press(tab, 40, 470)

  // Of two runs that are a frame apart, at most one can seal just when a reading is due.
  wait(each(0ms, frame))
  tab.click("Fast forward")
  var is_sealed = false
  for _ in 0..200 {
    wait(frame)
    is_sealed = tab.is_visible("It's sealed for good, under the grains that lie on it.")
    figures = numbers(tab, ".gauge b")
    expect is_sealed == (figures[0] > figures[1])
    if is_sealed { break }
  }

  expect is_sealed
}

// The second press of a double click on a button does nothing in the picture.
import test_tabs { BrowserTab, css, open_blank_tab, wait }
import ./looking { asks_at_reload, choices, look_back }

with test_tabs

const first_three: List<Text> = ["Amirani · Sealed", "Pele · Erupting", "Prometheus · Erupting"]

// A laptop has a mouse, and a phone has a finger.
fn open_on(is_phone: Bool) -> BrowserTab {
  tab = open_blank_tab()
  if is_phone {
    tab.add_touch_screen()
    tab.resize(390, 844)
  }

  tab.set_frame_rate(10)
  tab.visit("/")
  tab.click("Pause")
  wait(200ms)
  tab
}

test "a double click on Back to now, Cancel or Clear it opens no vent, and isn't work" {
  set_time_limit(120s)
  tab = open_on(is_phone: false)
  look_back(tab, 20)
  tab.double_click("Back to now")
  wait(100ms)
  expect tab.texts(css(".moment")) == ["Now"] and choices(tab) == first_three

  for (answer, left) in [("Cancel", first_three), ("Clear it", [])] {
    tab.click("Start again")
    tab.double_click(answer)
    wait(100ms)
    expect choices(tab) == left
  }

  expect not asks_at_reload(tab)
}

// A finger that scrolls the controls leaves the sliders alone.
import test_tabs { BrowserTab, css, open_blank_tab, wait }
import ./looking { asks_at_reload }

with test_tabs

// Pele is selected, and the moon is paused, so that nothing changes by itself.
fn open_phone() -> BrowserTab {
  tab = open_blank_tab()
  tab.add_touch_screen()
  tab.resize(390, 844)
  tab.set_frame_rate(10)
  tab.visit("/")
  tab.tap("Pause")
  tab.finger_down(css("canvas"), 104, 333)
  tab.finger_up()
  wait(100ms)
  expect tab.value("Vent") == "1"
  tab
}

fn readings(tab: BrowserTab) -> List<Text> { tab.texts(css(".reading, .moment")) }

test "a swipe up from Speed scrolls the controls, and neither steers Pele nor is work" {
  set_time_limit(120s)
  tab = open_phone()
  track = tab.bounding_box("Speed")
  tab.finger_down("Speed", track.width / 2, track.height / 2)
  expect readings(tab)[1] == "1100 m/s" and tab.value("Speed") == "1100"
  tab.finger_move("Speed", track.width / 2, track.height / 2 - 120)
  tab.finger_up()
  expect readings(tab)[1] == "1100 m/s" and tab.bounding_box("Speed").y < track.y - 80
  expect not asks_at_reload(tab)
}

test "a tap sets Speed, and so does a sideways drag of its thumb, which is work" {
  set_time_limit(120s)
  tab = open_phone()
  tab.tap("Speed")
  speed = tab.value("Speed")
  expect 780 <= (speed.to_int() else 0) <= 820 and readings(tab)[1] == "{speed} m/s"

  track = tab.bounding_box("Speed")
  tab.finger_down("Speed", track.width / 2, track.height / 2)
  tab.finger_move("Speed", 0, track.height / 2)
  expect readings(tab)[1] == "400 m/s"
  tab.finger_up()
  expect readings(tab)[1] == "400 m/s" and asks_at_reload(tab)
}

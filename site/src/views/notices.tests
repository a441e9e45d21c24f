// A notice never gets in the way of a control.
import test_tabs { BrowserTab, becomes_true, css, wait }
import ../helpers/page { laptop, look_back, open_paused, phone, press, resume, start_again, visit }

with test_tabs

// A notice's own × is the one button that it may have under it.
fn expect_clear(tab: BrowserTab) {
  others = tab.bounding_boxes(css(":is(button, input, select):not(.toast *)"))
  notices = tab.bounding_boxes(css(".toast"))
  expect others.size > 15 and not notices.is_empty()
  for notice in notices { expect others.filter(other => other.overlaps(notice)) == [] }
}

// The panel cuts off what has scrolled out of it, so this goes by the panel's own box.
fn expect_clear_of_panel(tab: BrowserTab) {
  others = tab.bounding_boxes(css("aside, :is(button, input, select):not(.toast *, aside *)"))
  for notice in tab.bounding_boxes(css(".toast")) {
    expect others.filter(other => other.overlaps(notice)) == []
  }
}

fn expect_in_sight(tab: BrowserTab, width: Int, height: Int) {
  for notice in tab.bounding_boxes(css(".toast")) {
    expect notice.x >= 0 and notice.x + notice.width <= F64(width)
    expect notice.y >= 0 and notice.y + notice.height <= F64(height)
  }

  expect not tab.overflows_horizontally(css("html"))
}

test "a pointer that rests on Pause can still press it under a notice, and doesn't keep that up" {
  set_time_limit(240s)
  (width, height) = each(laptop, phone)
  tab = open_paused((width, height))
  start_again(tab)
  tab.click("Cinders")
  press(tab, (200, 400))
  resume(tab)
  tab.point_at("Pause", 14, 14)
  expect becomes_true(60s, () => tab.is_visible("Amirani has sealed."))
  wait(500ms)
  expect_in_sight(tab, width, height)
  expect_clear(tab)

  tab.pointer_down()
  tab.pointer_up()
  expect tab.is_visible("Edge on · paused") and tab.is_visible("Amirani has sealed.")
  wait(6s)
  expect not tab.is_visible("Amirani has sealed.")
}

test "three notices at once cover no control, in a dialog or at a stop either" {
  set_time_limit(240s)
  tab = visit(has_touch_screen: each(false, true))
  tab.click("Cinders")
  tab.type("Speed", "400")
  tab.click("Fast forward")
  for earlier in 0..3 {
    press(tab, (40 + earlier * 60, 470))
    expect becomes_true(5s, () => tab.count(css(".toast")) == earlier + 1)
  }

  // The last of these windows scrolls as a whole, down to its toolbar.
  wait(300ms)
  for (width, height) in [(1280, 800), (390, 844), (340, 600), (844, 390), (540, 320)] {
    tab.resize(width, height)
    expect tab.count(css(".toast")) == 3
    expect_in_sight(tab, width, height)
    expect_clear(tab)
    for (opener, closer) in [("Start again", "Cancel"), ("About", "Back to Io")] {
      tab.click(opener)
      expect_clear(tab)
      tab.click(closer)
    }

    tab.type("Look back", "10")
    expect tab.is_visible("Back to now") and tab.is_visible("Pillan has sealed.")
    expect_clear(tab)
    tab.click("Back to now")
  }
}

fn remove_pele(width: Int, height: Int) -> BrowserTab {
  tab = open_paused((width, height))
  tab.type("Vent", "Pele · Erupting")
  tab.click("Remove")
  wait(300ms)
  expect tab.is_visible("Pele removed.")
  tab
}

test "where the whole page scrolls, a notice is over no control on the way down" {
  set_time_limit(120s)
  tab = remove_pele(512, 320)
  tab.scroll_by(css("html"), 0, -2000)
  expect_in_sight(tab, 512, 320)
  for _ in 0..30 {
    expect_clear(tab)
    tab.scroll_by(css("html"), 0, 25)
  }

  expect tab.bounding_box("Pause").y < 320
}

test "in the smallest window, a notice leaves Back to now to be pressed" {
  set_time_limit(120s)
  tab = remove_pele(320, 200)
  look_back(tab, 20)
  tab.scroll_by(css("html"), 0, -2000)
  expect_in_sight(tab, 320, 200)
  expect_clear(tab)
  tab.click("Back to now")
  expect tab.texts(css(".moment")) == ["Now"] and tab.is_visible("Pele removed.")
}

// The sizes are on both sides of each one at which the layout changes.
test "from 320 by 200 up, three notices cover no control, however the page is scrolled" {
  set_time_limit(360s)
  tab = open_paused(laptop, has_touch_screen: each(false, true))
  for vent in ["Amirani · Sealed", "Pele · Erupting", "Prometheus · Erupting"] {
    tab.type("Vent", vent)
    tab.click("Remove")
  }

  wait(300ms)
  expect tab.count(css(".toast")) == 3
  screen = each("now", "a stop", "About", "Start again")
  match screen {
    "now" => {}
    "a stop" => look_back(tab, 20)
    else => tab.click(screen)
  }

  wait(300ms)
  for width in [320, 560, 561, 900, 901] {
    for height in [200, 260, 321, 600] {
      tab.resize(width, height)
      expect tab.is_visible("Prometheus removed.")
      for scroll in [-2000.0, 70.0, 150.0, 2000.0] {
        tab.scroll_by(css(if tab.count(css("dialog")) > 0 { "dialog" } else { "html" }), 0, scroll)
        expect_clear_of_panel(tab)
      }
    }
  }
}

// The second press of a double click on a button does nothing in the picture.
import test_tabs { BrowserTab, css, wait }
import ./helpers/page {
  Point, asks_at_reload, choices, drag, laptop, look_back, move_mouse, open_paused, phone,
}

with test_tabs

const first_three: List<Text> = ["Amirani · Sealed", "Pele · Erupting", "Prometheus · Erupting"]

test "a double click on Back to now, Cancel or Clear it opens no vent, and isn't work" {
  set_time_limit(120s)
  tab = open_paused(laptop)
  look_back(tab, 20)
  tab.double_click("Back to now")
  wait(100ms)
  expect tab.texts(css(".moment")) == ["Now"] and choices(tab) == first_three

  for (answer, left) in [("Cancel", first_three), ("Clear it", [])] {
    tab.click("Start again")
    tab.double_click(answer)
    wait(100ms)
    expect choices(tab) == left
  }

  expect not asks_at_reload(tab)
}

const buttons: List<Text> = ["Back to now", "Cancel", "Clear it", "Back to Io", "Dismiss"]

// Brings up a button that goes away when it's pressed, and returns a point of it that's over the
// picture. Prometheus is then selected, so that there's a vent to steer.
fn bring_up(tab: BrowserTab, button: Str) -> Point {
  if button == "Dismiss" {
    tab.type("Vent", "Pele · Erupting")
    tab.click("Remove")
  }

  tab.type("Vent", "Prometheus · Erupting")
  match button {
    "Back to now" => look_back(tab, 20)
    "Cancel" | "Clear it" => tab.click("Start again")
    "Back to Io" => tab.click("About")
    else => {}
  }

  wait(300ms)
  box = tab.bounding_box(button)
  ((box.x + box.width / 2).to_int_clamped(), box.y.to_int_clamped() + 3)
}

fn press_picture(tab: BrowserTab, is_phone: Bool, at: Point, pull: Int = 0) {
  if is_phone {
    tab.finger_down(css("canvas"), F64(at.0), F64(at.1))
    if pull != 0 { tab.finger_move(css("canvas"), F64(at.0 + pull), F64(at.1)) }
    tab.finger_up()
  } else {
    drag(tab, at, (at.0 + pull, at.1), then_wait: 0s)
    tab.hover("Open vents")
  }

  wait(100ms)
}

fn press_button(tab: BrowserTab, is_phone: Bool, button: Str, at: Point) {
  box = tab.bounding_box(button)
  (x, y) = (F64(at.0) - box.x, F64(at.1) - box.y)
  if is_phone {
    tab.finger_down(button, x, y)
    tab.finger_up()
  } else {
    tab.point_at(button, x, y)
    tab.pointer_down()
    tab.pointer_up()
    tab.hover("Open vents")
  }
}

// All that a press in the picture can change.
fn outcome(tab: BrowserTab) -> (List<Text>, Text?, Bool) {
  (
    tab.texts(css("option, option:checked, .reading")) + [tab.value("Vent")],
    tab.attribute(css(".probe"), "d"),
    tab.is_focused(css("canvas")),
  )
}

test "a second press, even a slow or a shaky one, adds nothing to what any button did" {
  set_time_limit(360s)
  (button, is_phone) = (buttons[each(0..5)], each(false, true))

  // In this window, every one of those buttons is over the picture.
  tab = open_paused(laptop, has_touch_screen: is_phone)
  (x, y) = bring_up(tab, button)
  press_button(tab, is_phone, button, (x, y))
  wait(300ms)
  once = outcome(tab)
  press_picture(tab, is_phone, (x + if is_phone { 18 } else { 4 }, y + 2), pull: -40)
  expect outcome(tab) == once
}

test "a double tap on Back to now opens no vent on a phone" {
  set_time_limit(120s)
  tab = open_paused(phone, has_touch_screen: true)
  button = bring_up(tab, "Back to now")
  press_button(tab, true, "Back to now", button)
  press_picture(tab, true, button)
  expect tab.texts(css(".moment")) == ["Now"] and choices(tab) == first_three
  expect not asks_at_reload(tab)
}

test "a press elsewhere, or a second later, still opens a vent" {
  set_time_limit(240s)
  (is_phone, (delay, away)) = (each(false, true), each((1s, 0), (0s, 40)))
  tab = open_paused(if is_phone { phone } else { laptop }, has_touch_screen: is_phone)
  (x, y) = bring_up(tab, "Back to now")
  press_button(tab, is_phone, "Back to now", (x, y))
  wait(delay)
  press_picture(tab, is_phone, (x - away, y))
  expect choices(tab) == first_three + ["Loki · Erupting"]
}

test "a double click on bare ground opens just one vent" {
  set_time_limit(120s)
  tab = open_paused(laptop)
  move_mouse(tab, (100, 700))
  tab.double_click(css("canvas"))
  wait(100ms)
  expect choices(tab) == first_three + ["Loki · Erupting"]
}

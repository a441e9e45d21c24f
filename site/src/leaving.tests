// The browser asks before the page goes, just when the viewer has work of their own on the moon.
import test_tabs { becomes_true, css, open_blank_tab, wait }
import ./helpers/page {
  amirani, asks_at_reload, drag, move_mouse, open_running, pele, press, start_again,
}

with test_tabs

test "someone who only watched isn't asked, even after Io has opened a vent" {
  set_time_limit(240s)
  tab = open_running()
  move_mouse(tab, (100, 300))
  press(tab, pele)
  expect tab.value("Vent") == "1"
  tab.click("Frost cap")
  tab.type("Speed", "900")
  tab.click("Read the ground")
  press(tab, (100, 300))
  tab.click("Pause")
  tab.click("Fast forward")
  expect becomes_true(60s, () => tab.count(css(".vent")) == 4)
  expect not asks_at_reload(tab)
}

test "a vent that's opened while paused is work at once, and the next visit has none" {
  set_time_limit(120s)
  tab = open_running()
  tab.click("Pause")
  press(tab, (100, 300), then_wait: 0s)
  expect asks_at_reload(tab)
  expect not asks_at_reload(tab)
}

test "any one slider is work if a vent is selected, and not if it's for the next vent" {
  set_time_limit(240s)
  tab = open_running()
  for (slider, amount) in [("Speed", "900"), ("Tilt", "1"), ("Toward", "91"), ("Frost", "16")] {
    tab.type(slider, amount)
    expect not asks_at_reload(tab)
    wait(300ms)
    tab.type("Vent", "Pele · Erupting")
    tab.type(slider, amount)
    expect asks_at_reload(tab)
    wait(300ms)
  }
}

test "a drag on a vent is work, unless it's sealed or the press only slips" {
  set_time_limit(120s)
  (vent, pull, is_work) = each((pele, 30, true), (pele, 5, false), (amirani, 30, false))
  tab = open_running()
  drag(tab, vent, (vent.0 + pull, vent.1), then_wait: 0s)
  expect asks_at_reload(tab) == is_work
}

test "work outlasts its vent's seal and a no to starting again, but not a yes" {
  set_time_limit(240s)
  (answer, opens_another, asks) =
    each(("Cancel", false, true), ("Clear it", false, false), ("Clear it", true, true))
  tab = open_running()
  tab.click("Cinders")
  press(tab, (40, 470))
  tab.click("Fast forward")
  expect becomes_true(30s, () => tab.is_visible("Loki has sealed."))
  start_again(tab, answer)
  if opens_another { press(tab, (100, 300)) }
  expect asks_at_reload(tab) == asks
}

test "the browser asks before a close or a move to another address too" {
  set_time_limit(120s)
  tab = open_running()
  has_work = each(false, true)
  if has_work { press(tab, (100, 300)) }

  // A closed tab can't be questioned, but another one hears what the browser showed.
  witness = open_blank_tab()
  if each(false, true) { tab.close() } else { tab.visit("/?elsewhere") }
  expect witness.browser_messages().size == if has_work { 1 } else { 0 }
}

// The ledger and the gauge, read back from the page.
import test_tabs { becomes_true, css, wait }
import ../helpers/page { numbers, open_paused, open_running, press }

with test_tabs

test "the ledger follows a new vent's grains from below, through the sky, to the ground" {
  set_time_limit(120s)
  tab = open_running()
  tab.click("Frost cap")
  tab.type("Speed", "1000")
  tab.type("Grit", "0")
  press(tab, (40, 470))
  wait(900ms)

  // At this speed it throws 3,500 grains a second, and none can have landed yet.
  early = numbers(tab, "tr:has(.of-frost) > *")
  expect 3495 <= early[1] <= 3505 and early == [200_000 - early[1], early[1], 0, 200_000]
  expect numbers(tab, "tr:has(.of-grit) > *") == [60_000, 0, 0, 60_000]
  expect numbers(tab, ".gauge b") == [0, 3282]

  wait(9s)
  late = numbers(tab, "tr:has(.of-frost) > *")
  expect late[2] > 3000 and late[..3].sum() == 200_000 and late[3] == 200_000
}

test "the viewer is told when the selected vent seals, and sees why" {
  set_time_limit(120s)
  tab = open_running()
  tab.click("Cinders")
  tab.type("Speed", "400")
  press(tab, (40, 470))
  expect becomes_true(20s, () => tab.is_visible("Loki has sealed."))
  figures = numbers(tab, ".gauge b")
  expect figures[0] > figures[1] > 3200
  expect tab.is_visible("It's sealed for good, under the grains that lie on it.")
}

test "a vent with an empty mixture is called quiet, and a new mixture wakes it" {
  set_time_limit(120s)
  tab = open_paused(frame_rate: 60)
  tab.type("Vent", "Pele · Erupting")
  for material in ["Red sulfur", "Frost", "Grit"] { tab.type(material, "0") }
  wait(20ms)
  expect tab.texts(css("option"))[1..]
    == ["Amirani · Sealed", "Pele · Quiet", "Prometheus · Erupting"]
  expect tab.is_visible("It has nothing to throw. Change its mixture to wake it.")

  tab.type("Yellow sulfur", "1")
  wait(20ms)
  expect tab.is_visible("It will seal when the weight passes its pressure.")
}

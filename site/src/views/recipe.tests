import test_tabs { css, wait }
import ../helpers/page { open_paused, open_running, pele, press }

test "one part of grit in 301 reads <1%, and none reads 0%" with test_tabs {
  set_time_limit(120s)
  tab = open_paused()
  for material in ["Red sulfur", "Yellow sulfur", "Frost"] { tab.type(material, "100") }
  tab.type("Grit", "1")
  expect tab.texts(css(".reading"))[3..] == ["33%", "33%", "33%", "<1%"]
  expect tab.attribute("Grit", "aria-valuetext") == "<1%"
  tab.type("Grit", "0")
  expect tab.texts(css(".reading"))[3..] == ["33%", "33%", "33%", "0%"]
}

test "in every mixture, just nothing reads 0%, and any other share reads as the nearest it can" {
  for part in 0..=100 {
    for whole in part..=part + 300 {
      reading = percent(part, whole)
      expect (reading == "0%") == (part == 0)
      if part == 0 { continue }
      if part * 200 < whole {
        expect reading == "<1%"
      } else {
        shown = reading.strip_suffix("%")?.to_int() else panic("it's a whole percentage")
        expect (shown * whole - part * 100).abs() * 2 <= whole
      }
    }
  }
}

test "a preset leaves the selected vent as it was" with test_tabs {
  set_time_limit(120s)
  tab = open_running()
  press(tab, pele)
  tab.click("Frost cap")
  wait(100ms)
  expect tab.value("Speed") == "680"
  tab.type("Vent", "Pele · Erupting")
  expect tab.value("Speed") == "1100"
}

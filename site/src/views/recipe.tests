import test_tabs { BrowserTab, css, wait }
import ../helpers/page { laptop, open_paused, open_running, pele, press }

test "one part of grit in 301 reads <1%, and none reads 0%" with test_tabs {
  set_time_limit(120s)
  tab = open_paused()
  for material in ["Red sulfur", "Yellow sulfur", "Frost"] { tab.type(material, "100") }
  tab.type("Grit", "1")
  expect tab.texts(css(".reading"))[3..] == ["33%", "33%", "33%", "<1%"]
  expect tab.attribute("Grit", "aria-valuetext") == "<1%"
  tab.type("Grit", "0")
  expect tab.texts(css(".reading"))[3..] == ["33%", "33%", "33%", "0%"]
}

test "in every mixture, just nothing reads 0%, and any other share reads as the nearest it can" {
  for part in 0..=100 {
    for whole in part..=part + 300 {
      reading = percent(part, whole)
      expect (reading == "0%") == (part == 0)
      if part == 0 { continue }
      if part * 200 < whole {
        expect reading == "<1%"
      } else {
        shown = reading.strip_suffix("%")?.to_int() else panic("it's a whole percentage")
        expect (shown * whole - part * 100).abs() * 2 <= whole
      }
    }
  }
}

test "a preset leaves the selected vent as it was" with test_tabs {
  set_time_limit(120s)
  tab = open_running()
  press(tab, pele)
  tab.click("Frost cap")
  wait(100ms)
  expect tab.value("Speed") == "680"
  tab.type("Vent", "Pele · Erupting")
  expect tab.value("Speed") == "1100"
}

fn pressed(tab: BrowserTab) -> List<Text> { tab.texts(css(".presets [aria-pressed=true]")) }

test "a preset is shown as pressed just while the sliders have its recipe" with test_tabs {
  set_time_limit(120s)
  tab = open_paused(laptop)
  expect pressed(tab) == ["Bullseye"]
  expect tab.texts(css(".reading")) == ["880 m/s", "0°", "90° E", "33%", "25%", "38%", "4%"]

  tab.click("Leaning")
  expect pressed(tab) == ["Leaning"]
  expect tab.texts(css(".reading")) == ["900 m/s", "22°", "70° E", "57%", "37%", "0%", "6%"]
  tab.type("Tilt", "21")
  expect pressed(tab).is_empty()
  tab.type("Tilt", "22")
  expect pressed(tab) == ["Leaning"]

  tab.type("Vent", "Pele · Erupting")
  expect pressed(tab) == ["Red giant"]
  tab.type("Vent", "Prometheus · Erupting")
  expect pressed(tab).is_empty()
}

test "Toward names the nearest point of the compass, on both sides of north" with test_tabs {
  set_time_limit(120s)
  tab = open_paused(laptop)
  for (bearing, reading) in [(22, "22° N"), (23, "23° NE"), (337, "337° NW"), (338, "338° N")] {
    tab.type("Toward", "{bearing}")
    expect tab.texts(css(".reading"))[2] == reading
  }
}

import test_tabs { css }
import ../looking { open_paused }

test "one part of grit in 301 reads <1%, and none reads 0%" with test_tabs {
  set_time_limit(120s)
  tab = open_paused(frame_rate: 10)
  for material in ["Red sulfur", "Yellow sulfur", "Frost"] { tab.type(material, "100") }
  tab.type("Grit", "1")
  expect tab.texts(css(".reading"))[3..] == ["33%", "33%", "33%", "<1%"]
  expect tab.attribute("Grit", "aria-valuetext") == "<1%"
  tab.type("Grit", "0")
  expect tab.texts(css(".reading"))[3..] == ["33%", "33%", "33%", "0%"]
}

// The names and the ruler on the map.
import test_tabs { css }
import ../helpers/page { choices, clear_ground_on_laptop, laptop, open_paused, phone, press }

with test_tabs

test "the ruler is 200 km long, at the scale of the window's picture" {
  set_time_limit(120s)
  (window, pixels) = each((laptop, 106.0), (phone, 62.0))
  tab = open_paused(window)
  expect tab.is_visible("200 km") and pixels < tab.bounding_box(css(".ruler")).width < pixels + 1
}

test "a quiet vent is named only while it's selected, and a press still selects it" {
  set_time_limit(120s)
  tab = open_paused(laptop)
  for material in ["Red sulfur", "Yellow sulfur", "Frost", "Grit"] { tab.type(material, "0") }
  press(tab, clear_ground_on_laptop)
  expect tab.texts(css("option:checked")) == ["Loki · Quiet"]
  expect tab.texts(css(".reading"))[3..] == ["0%", "0%", "0%", "0%"]
  expect tab.texts(css(".vent text")) == ["Pele", "Prometheus", "Loki"]

  tab.type("Vent", "The next vent")
  expect tab.texts(css(".vent text")) == ["Pele", "Prometheus"]
  press(tab, clear_ground_on_laptop)
  expect tab.texts(css("option:checked")) == ["Loki · Quiet"] and choices(tab).size == 4
}

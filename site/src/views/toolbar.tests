// The words that say why Io has gone still.
import test_tabs { becomes_true, css, wait }
import ../helpers/page { look_back, open_bare, open_running, open_vents, start_again }

with test_tabs

const rest_words = "Io rests after 60 vents. You can still open your own."

test "Io says that it rests just when it's restless and the moon has 60 vents or more" {
  set_time_limit(360s)
  tab = open_bare()
  open_vents(tab, 59)
  tab.click("Restless Io")
  expect tab.count(css(".vent")) == 59 and not tab.is_visible(rest_words)

  for vents in [60, 61] {
    open_vents(tab, 1, after: vents - 1)
    expect tab.count(css(".vent")) == vents and tab.is_checked("Restless Io")
    expect tab.texts(css("footer [role=status]")) == [rest_words]
  }

  // The words are about the present, as the box is, even at a stop that has no vents.
  look_back(tab, 0)
  expect tab.count(css(".vent")) == 0 and tab.is_visible(rest_words)
  tab.click("Back to now")

  box = tab.bounding_box("Restless Io")
  tab.click("Restless Io")
  expect not tab.is_visible(rest_words) and tab.bounding_box("Restless Io") == box
  tab.click("Restless Io")
  expect tab.is_visible(rest_words)

  start_again(tab)
  wait(200ms)
  tab.click("Restless Io")
  expect tab.is_checked("Restless Io") and not tab.is_visible(rest_words)
}

test "sealed vents, quiet ones and Io's own all count, and the words come with the sixtieth" {
  set_time_limit(360s)
  tab = open_running()
  tab.click("Pause")
  for material in ["Red sulfur", "Yellow sulfur", "Frost", "Grit"] { tab.type(material, "0") }
  open_vents(tab, 56)
  expect tab.count(css(".vent")) == 59 and tab.count(css(".plug")) == 1

  tab.click("Fast forward")
  expect becomes_true(60s, () => {
    expect tab.is_visible(rest_words) == (tab.count(css(".vent")) == 60)
    tab.is_visible(rest_words)
  })
}

test "the words cover no control, on a laptop or a phone" {
  set_time_limit(360s)
  tab = open_running()
  tab.click("Pause")
  open_vents(tab, 57)
  for (width, height) in [(1366, 768), (390, 800), (340, 600), (800, 390)] {
    tab.resize(width, height)
    words = tab.bounding_box(css("footer p", text: rest_words))
    expect words.x >= 0 and words.x + words.width <= F64(width)
    expect words.y >= 0 and words.y + words.height <= F64(height)
    expect not tab.bounding_boxes(css("canvas, footer :is(button, label)"))
      .any(other => other.overlaps(words))

    // The other controls scroll, and each comes out above the words when the keyboard reaches it.
    tab.focus("Red giant")
    for _ in 0..14 {
      tab.press("tab")
      control = tab.bounding_box(css(":focus"))
      expect control.y + control.height <= words.y
    }

    expect tab.is_focused("Grit")

    // Using the box doesn't scroll them.
    slider = tab.bounding_box("Grit")
    tab.press_in("About", "tab")
    expect tab.is_focused("Restless Io") and tab.bounding_box("Grit") == slider
  }
}

// A button may go away at its first click, which leaves the picture under the second. The browser
// doesn't count clicks for a pointer's press, so the second is known by its time and place.
import browser

// In milliseconds. A double click usually has to come within half a second, and this leaves slack.
const longest_gap = 750.0

// In pixels: how far the second press may be from the first.
const mouse_reach = 10.0
const finger_reach = 30.0

// Where and when a button was last let go.
var latest: PointerEvent? = none

pub fn note_release(release: PointerEvent) {
  target = browser.event_of(release.handle)?.target?.as<browser.Element>()
  if target?.closest("button") is not none { @latest = release }
}

pub fn is_second_press(press: PointerEvent) -> Bool {
  first = @latest else return false
  reach = if press.touch or press.pen { finger_reach } else { mouse_reach }
  press.time_stamp - first.time_stamp < longest_gap
    and (press.client_x - first.client_x).hypot(press.client_y - first.client_y) <= reach
}

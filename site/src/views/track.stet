// The browser's slider, made safe to scroll past with a finger.
import browser
import shading { Vec2, vec2 }
import ../finger { Finger }

fn place_of(event: PointerEvent) -> Vec2 { vec2(F32(event.client_x), F32(event.client_y)) }

pub view Track(amount: Int, is_tinted: Bool = false, on.slide: Int, ...input) {
  // While this is set, the browser's amounts are held back unless it's sliding. So it has to be
  // dropped however the touch ends, or the keyboard couldn't set the slider afterward.
  var finger: Finger? = none

  fn land(event: PointerEvent) {
    @finger = if event.touch or event.pen { Finger(event.id, place_of(event)) } else { none }
  }

  fn move(event: PointerEvent) {
    if edit @finger is some(down) and down.id == event.id { down.at = place_of(event) }
  }

  fn offer(wanted: Int) {
    if edit @finger is some(down) and not down.accepts(wanted) { return }
    on.slide(wanted)
  }

  // This ends a tap or a drag.
  fn lift(id: Int) {
    if @finger?.id != id { return }
    if @finger.take()?.tapped() is some(wanted) { on.slide(wanted) }
  }

  fn scroll() {
    if edit @finger is some(down) { down.scroll() }
  }

  // A touch that can't be canceled has landed on controls that are still gliding, and only stops
  // them.
  fn notice_glide(event: BasicEvent) {
    if browser.event_of(event.handle)?.cancelable == false { scroll() }
  }

  // Once the browser scrolls, it cancels the pointer, so `lift` never comes. It may still offer
  // amounts, so the finger is kept until the touch itself ends or is interrupted.
  fn end_touch() { @finger = none }

  <input
    type="range"
    class.tinted={is_tinted}
    value={amount}
    on.input={offer(value)}
    on.pointerdown={land(event)}
    on.pointermove={move(event)}
    on.pointerup={lift(event.id)}
    on.pointercancel={scroll()}
    on.touchstart={notice_glide(event)}
    on.touchend={end_touch()}
    on.touchcancel={end_touch()}
    ...
  />
}

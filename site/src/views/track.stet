// The browser's slider, made safe to scroll past with a finger.
import browser
import shading { Vec2, vec2 }
import ../finger { Finger }

fn place_of(event: PointerEvent) -> Vec2 { vec2(F32(event.client_x), F32(event.client_y)) }

pub view Track(amount: Int, on.slide: Int, ...input) {
  var finger: Finger? = none

  fn land(event: PointerEvent) {
    @finger = if event.touch or event.pen { Finger(event.id, place_of(event)) } else { none }
  }

  fn move(event: PointerEvent) {
    if edit @finger is some(down) and down.id == event.id { down.at = place_of(event) }
  }

  fn offer(wanted: Int) {
    if edit @finger is some(down) and not down.accepts(wanted) { return }
    on.slide(wanted)
  }

  fn lift(id: Int) {
    if @finger?.id != id { return }
    if @finger.take()?.tapped() is some(wanted) { on.slide(wanted) }
  }

  fn scroll() {
    if edit @finger is some(down) { down.scroll() }
  }

  // A touch that can't be canceled has landed on controls that are still gliding, and only stops
  // them. Once the browser scrolls, it sends no more pointer events, but may still offer amounts.
  <input
    type="range"
    value={amount}
    on.input={offer(value)}
    on.pointerdown={land(event)}
    on.pointermove={move(event)}
    on.pointerup={lift(event.id)}
    on.pointercancel={scroll()}
    on.touchstart={if browser.event_of(event.handle)?.cancelable == false { scroll() }}
    on.touchend={@finger = none}
    on.touchcancel={@finger = none}
    ...
  />
}

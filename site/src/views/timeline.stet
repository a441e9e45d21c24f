// The controls for looking back.
import ../age
import ../controls
import ../rules/ground { Stop }
import ./track { Track }

// The position after the last stop is the present.
pub view Timeline() {
  live now = controls.last_stop + 1
  live position: Int = controls.stop else @now
  live reading = controls.stop.map(age.text_of) else "Now"

  <label>
    "Look back"
    <Track
      id="look-back"
      aria-label="Look back"
      aria-valuetext={@reading}
      max={@now}
      amount={@position}
      on.slide={controls.look_at(Stop(value))}
      on.keydown.escape={controls.look_at(none)}
    />
    <span class="moment">{@reading}</span>
  </label>
}

// This is for a button that goes away once it's pressed, so the slider takes its focus.
pub fn jump_to(stop: Stop?) {
  controls.look_at(stop)
  Window.focus("look-back")
}

pub view Banner(stop: Stop) {
  <p class="banner">
    <span>"Looking back at {age.text_of(stop)}"</span>
    <button class="small primary" on.click={jump_to(none)}>"Back to now"</button>
  </p>
}

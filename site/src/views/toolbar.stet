// The buttons that act on the whole moon.
import icons { Icon }
import ../consent
import ../controls
import ../keys
import ../playback
import ../unrest

// The label shows this to a mouse, and its box to the keyboard.
const restless_tip = "Io opens vents by itself when it goes quiet"

// Someone who wants bare ground wants to paint it themselves, so Io is told to keep still.
fn ask_to_clear() {
  leave = await consent.ask() else return
  controls.clear(leave)
  playback.set_restless(false)
}

pub view Toolbar() {
  live is_resting = playback.is_restless and unrest.is_at_limit(controls.present_vent_count)

  <footer>
    // This is above the box, so that the box stays under the pointer as the words come and go.
    <p class="hint" role="status">
      if @is_resting {
        "Io rests after {unrest.most_vents} vents. You can still open your own."
      }
    </p>
    <IconButton label="Pause" aria-pressed={playback.is_paused} on.click={playback.toggle_pause()}>
      <Icon name={icons.pause}/>
    </IconButton>
    <IconButton
      label="Fast forward"
      aria-pressed={playback.is_fast}
      on.click={playback.toggle_fast()}
    >
      <Icon name={icons.fast_forward}/>
    </IconButton>
    <IconButton label="Start again" on.click={await ask_to_clear()}>
      <Icon name={icons.rotate_ccw}/>
    </IconButton>
    <IconButton label="About" on.click={keys.set_explaining(true)}>
      <Icon name={icons.info}/>
    </IconButton>
    <label data-tip={restless_tip}>
      <input
        type="checkbox"
        data-tip={restless_tip}
        checked={playback.is_restless}
        on.change={playback.set_restless(checked)}
      />
      "Restless Io"
    </label>
  </footer>
}

view IconButton(label: Str, children: view(), ...button) {
  <button class="ghost icon" aria-label={label} data-tip={label} ...>children()</button>
}

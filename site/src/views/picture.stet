// The canvas, and what's written over it.
import browser
import shading { vec2 }
import ../age
import ../controls
import ../double_click
import ../frames
import ../keys
import ../playback
import ../pointing { Pointer }
import ../rules/flight { time_lapse }
import ./overlay { Overlay }
import ./timeline { Banner }

fn pointer_of(event: PointerEvent) -> Pointer {
  Pointer { id: event.id, on_screen: vec2(F32(event.x), F32(event.y)) }
}

fn press(event: PointerEvent) {
  // The focus stays where the button left it, too.
  if double_click.is_second_press(event) { return event.prevent_default() }
  if event.button == 0 { controls.press(pointer_of(event)) }
}

pub view Picture() {
  <div class="picture" on.keydown.escape={controls.look_at(none)}>
    <canvas
      role="application"
      tabindex="0"
      aria-label="Io, edge on and from above"
      on.mount={await frames.play(element)}
      on.keydown={keys.press_in_picture(event)}
      on.pointerdown={press(event)}
      on.pointermove={controls.move(pointer_of(event))}
      on.pointerleave={controls.hover(none)}
      on.pointerup={controls.release(event.id)}
      on.pointercancel={controls.release(event.id)}
    ></canvas>
    <Overlay stage={controls.stage}/>
    <hgroup>
      <h1>"Umbrellas of Io"</h1>
      <p>
        "Edge on · "
        if playback.is_paused or controls.is_looking_back {
          "paused"
        } else {
          "{(playback.pace * time_lapse).to_fixed(0)}× time lapse"
        }
      </p>
      <p>
        "Age " <span role="timer" aria-label="Io's age">{age.text_of(controls.last_stop)}</span>
      </p>
    </hgroup>
    <p class="above">"From above"</p>
    if controls.stop is some(stop) { <Banner stop={stop}/> }
    if frames.has_gpu == false { <p class="alert danger">"This page needs WebGPU."</p> }
  </div>
}

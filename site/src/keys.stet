// The keyboard's shortcuts.
import shading { Vec2, vec2 }
import widgets/shortcuts { Command }
import ./controls
import ./playback
import ./rules/ground { cell_km }

// How far an arrow key moves the marked spot, in kilometers. With Shift it moves by one cell.
const stride: F32 = 30

pub type Action = open | read | pause | hurry | explain

pub const commands: List<Command<Action>> = [
  Command { id: :open, label: "Open vents", keys: "o" },
  Command { id: :read, label: "Read the ground", keys: "r" },
  Command { id: :pause, label: "Pause", keys: "p" },
  Command { id: :hurry, label: "Fast forward", keys: "f" },
  Command { id: :explain, label: "About this world", keys: "?" },
]

pub var is_explaining = false
var listener = shortcuts.Listener()

pub fn set_explaining(is_open: Bool) { @is_explaining = is_open }

// The chooser counts as a text field, since a letter would choose a vent by name, and the page has
// no other. The shortcuts come first there, and with Shift their letters do nothing, as elsewhere.
pub fn press_anywhere(event: KeyEvent) {
  is_shortcuts_key = commands.any(command => command.keys == event.key.lower_ascii())
  if event.in_text_field and is_shortcuts_key and not event.alt { event.prevent_default() }

  chosen = @listener.press(KeyEvent { ..event, in_text_field: false }, commands) else return
  match chosen {
    :open => controls.take_up(:open)
    :read => controls.take_up(:read)
    :pause => playback.toggle_pause()
    :hurry => playback.toggle_fast()
    :explain => @is_explaining = true
  }
}

pub fn press_in_picture(event: KeyEvent) {
  if event.alt or event.ctrl or event.meta { return }
  km: F32 = if event.shift { cell_km } else { stride }
  match event.key {
    "ArrowLeft" => move_spot(vec2(-km, 0))
    "ArrowRight" => move_spot(vec2(km, 0))
    "ArrowUp" => move_spot(vec2(0, -km))
    "ArrowDown" => move_spot(vec2(0, km))
    "Enter" => controls.tap(controls.spot)
    "Delete" | "Backspace" if controls.tool == :open => controls.remove()
    else => return
  }

  event.prevent_default()
}

fn move_spot(by: Vec2) { controls.touch(controls.spot + by) }

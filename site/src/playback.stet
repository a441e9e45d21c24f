// How quickly the world runs, and whether it opens vents by itself.

pub const fast_pace = 4

pub var is_restless = true
pub var is_paused = false
pub var is_fast = false
pub live pace: F32 = if @is_paused { 0 } else if @is_fast { fast_pace } else { 1 }

pub fn toggle_pause() { @is_paused = not @is_paused }

pub fn toggle_fast() {
  @is_fast = not @is_fast
  @is_paused = false
}

pub fn set_restless(is_on: Bool) { @is_restless = is_on }

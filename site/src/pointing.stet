// What a mouse or a finger does in the picture.
import shading { Vec2 }
import ./controls
import ./report { Report }
import ./rules/flight { Aim }

// In pixels: how near a press has to be to a thing to take hold of it, and how far a drag has to
// go.
const grip: F32 = 20
const slack: F32 = 10
const pixels_per_degree: F32 = 3

// `on_screen` is in pixels from the picture's top left corner.
pub data Pointer { id: Int, on_screen: Vec2 }

fn Pointer.place(self) -> Vec2 { controls.stage.place_under(@on_screen) }

// A vent leans by how far the pointer is from `pivot`. Only the latest finger drags.
data Drag { pointer: Int, start: Vec2, pivot: Vec2, has_moved: Bool = false }

var drag: Drag? = none

// Where the tip of an aim's handle is, in pixels from its vent.
pub fn handle_of(aim: Aim) -> Vec2 { aim.lean() * pixels_per_degree }

pub fn press(pointer: Pointer) {
  handle = handle_at(pointer.place())
  if handle is none { tap(pointer.place()) }
  @drag = Drag {
    pointer: pointer.id,
    start: pointer.on_screen,
    pivot: pointer.on_screen - (handle else Vec2.zero()),
  }
}

pub fn tap(place: Vec2) {
  controls.touch(place)
  if controls.tool == :read { return }
  if vent_at(place) is some(number) { controls.select(number) } else { controls.open(place) }
}

pub fn move(pointer: Pointer) {
  held = @drag else return controls.hover(pointer.place())
  if held.pointer != pointer.id { return }
  if controls.tool == :read { return controls.touch(pointer.place()) }

  pull = pointer.on_screen - held.pivot
  if held.has_moved or (pointer.on_screen - held.start).length() > slack {
    @drag = Drag { ..held, has_moved: true }
    controls.set_aim(controls.recipe.aim.with_lean(pull / pixels_per_degree))
  }
}

pub fn release(id: Int) {
  if @drag?.pointer == id { @drag = none }
}

fn pixels_from(vent: Report, place: Vec2) -> Vec2 { (place - vent.place) / controls.stage.pixel }

// The selected vent's handle, if its tip is at this place.
fn handle_at(place: Vec2) -> Vec2? {
  vent = try controls.selected_vent
  if controls.tool == :read or vent.state == :sealed { return none }
  tip = handle_of(vent.recipe.aim)
  if (pixels_from(vent, place) - tip).length() < grip { tip } else { none }
}

// A sealed vent is harder to hit, so that old ones don't get in the way of new ones.
fn vent_at(place: Vec2) -> Size? {
  near = controls.vents.filter(vent => {
    reach = if vent.state == :sealed { grip / 2 } else { grip }
    pixels_from(vent, place).length() < reach
  })

  near.min_by(vent => pixels_from(vent, place).length().to_int_clamped())?.number
}

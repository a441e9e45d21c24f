// What a mouse or a finger does in the picture.
import shading { Vec2 }
import ./controls
import ./report { Report }
import ./rules/flight { Aim }

// In pixels: how near a press has to be to a thing to take hold of it, and how far a drag has to
// go.
const grip: F32 = 20
const slack: F32 = 10
const pixels_per_degree: F32 = 3

// `on_screen` is in pixels from the picture's top left corner.
pub data Pointer { id: Int, on_screen: Vec2 }

fn Pointer.point(self) -> Vec2 { controls.stage.point_at(@on_screen) }

fn Pointer.place(self) -> Vec2 { controls.stage.place_under(@point()) }

// A vent leans by how far the pointer is from `pivot`. Only the latest finger drags.
data Drag { pointer: Int, start: Vec2, pivot: Vec2, has_moved: Bool = false }

var drag: Drag? = none

// Where the tip of an aim's handle is, in pixels from its vent.
pub fn handle_of(aim: Aim) -> Vec2 { aim.lean() * pixels_per_degree }

pub fn press(pointer: Pointer) {
  handle = handle_at(pointer.point())
  if handle is none { tap(pointer.point()) }
  @drag = Drag {
    pointer: pointer.id,
    start: pointer.on_screen,
    pivot: pointer.on_screen - (handle else Vec2.zero()),
  }
}

// On the map, a point of the picture and its place are the same.
pub fn tap(point: Vec2) {
  place = controls.stage.place_under(point)
  controls.touch(place)
  if controls.tool == :read { return }
  if vent_at(point) is some(vent) { controls.select(vent.number) } else { controls.open(place) }
}

pub fn move(pointer: Pointer) {
  held = @drag else return controls.hover(pointer.place())
  if held.pointer != pointer.id { return }
  if controls.tool == :read { return controls.touch(pointer.place()) }

  pull = pointer.on_screen - held.pivot
  if held.has_moved or (pointer.on_screen - held.start).length() > slack {
    @drag = Drag { ..held, has_moved: true }
    controls.set_aim(controls.recipe.aim.with_lean(pull / pixels_per_degree))
  }
}

pub fn release(id: Int) {
  if @drag?.pointer == id { @drag = none }
}

// How far a point is from a vent, in whichever view that's least.
fn pixels_from(vent: Report, point: Vec2) -> F32 {
  stage = controls.stage
  var km = min((point - vent.place).length(), (stage.place_under(point) - vent.place).length())
  shows_edge_on = vent.state != :sealed and vent.place.y >= stage.map_top()
  if shows_edge_on {
    km = min(km, (point - stage.edge_on(vent.place, 0)).length())
  }

  km / stage.pixel
}

// The selected vent's handle, if its tip is the nearest thing to this point.
fn handle_at(point: Vec2) -> Vec2? {
  vent = try controls.selected_vent
  if controls.tool == :read or vent.state == :sealed { return none }
  tip = handle_of(vent.recipe.aim)
  reach = vent_at(point).map(nearest => pixels_from(nearest, point)) else grip
  if ((point - vent.place) / controls.stage.pixel - tip).length() < reach { tip } else { none }
}

// A sealed vent is harder to hit, so that old ones don't get in the way of new ones.
fn vent_at(point: Vec2) -> Report? {
  near = controls.vents.filter(vent => {
    reach = if vent.state == :sealed { grip / 2 } else { grip }
    pixels_from(vent, point) < reach
  })

  near.min_by(vent => pixels_from(vent, point))
}

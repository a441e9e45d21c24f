// What a mouse or a finger does in the picture.
import shading { Vec2 }
import ./choices { Choices }
import ./report { Report }
import ./rules/flight { Aim }
import ./scene/stage { Stage }

// In pixels: how near a press has to be to a thing to take hold of it, and how far a drag has to
// go.
const grip: F32 = 20
const shortest_drag: F32 = 10
const pixels_per_degree: F32 = 3

// `on_screen` is in pixels from the picture's top left corner.
pub data Pointer { id: Int, on_screen: Vec2 }

// A vent leans by how far the pointer is from `pivot`. Only the latest finger drags. One that
// began at a stop has no hold on the present's vent, even if the viewer returns before letting go.
data Drag { pointer: Int, start: Vec2, pivot: Vec2, began_at_stop: Bool, has_moved: Bool = false }

pub type Hand { drag: Drag? = none }

pub fn Hand.new() -> Hand { Hand {} }

// Where the tip of an aim's handle is, in pixels from its vent.
pub fn handle_of(aim: Aim) -> Vec2 { aim.lean() * pixels_per_degree }

pub fn Hand.press(edit self, edit chosen: Choices, pointer: Pointer) {
  point = chosen.stage.point_at(pointer.on_screen)
  handle = handle_at(chosen, point)
  if handle is none { tap(edit chosen, point) }
  @drag = Drag {
    pointer: pointer.id,
    start: pointer.on_screen,
    pivot: pointer.on_screen - (handle else Vec2.zero()),
    began_at_stop: chosen.is_looking_back(),
  }
}

// On the map, a point of the picture and its place are the same.
pub fn tap(edit chosen: Choices, point: Vec2) {
  place = chosen.stage.place_under(point)
  chosen.touch(place)
  if chosen.tool == :read { return }
  if vent_at(chosen, point) is some(vent) { chosen.select(vent.number) } else { chosen.open(place) }
}

pub fn Hand.move(edit self, edit chosen: Choices, pointer: Pointer) {
  place = chosen.stage.place_under(chosen.stage.point_at(pointer.on_screen))
  held = @drag else {
    chosen.hovered = place
    return
  }

  if held.pointer != pointer.id { return }
  if chosen.tool == :read or held.began_at_stop { return chosen.touch(place) }

  pull = pointer.on_screen - held.pivot
  if held.has_moved or (pointer.on_screen - held.start).length() > shortest_drag {
    @drag = Drag { ..held, has_moved: true }
    chosen.set_aim(chosen.present_recipe.aim.with_lean(pull / pixels_per_degree))
  }
}

pub fn Hand.release(edit self, id: Int) {
  if @drag?.pointer == id { @drag = none }
}

// How far a point is from a vent, in whichever view that's least.
fn pixels_from(vent: Report, point: Vec2, stage: Stage) -> F32 {
  var km = min((point - vent.place).length(), (stage.place_under(point) - vent.place).length())
  shows_edge_on = vent.state != :sealed and vent.place.y >= stage.map_top()
  if shows_edge_on {
    km = min(km, (point - stage.edge_on(vent.place, 0)).length())
  }

  km / stage.pixel
}

// The selected vent's handle, if its tip is the nearest thing to this point.
fn handle_at(chosen: Choices, point: Vec2) -> Vec2? {
  vent = try chosen.present_vent()
  if chosen.tool == :read or not chosen.can_steer() { return none }
  tip = handle_of(vent.recipe.aim)
  reach = vent_at(chosen, point).map(nearest => pixels_from(nearest, point, chosen.stage)) else grip
  if ((point - vent.place) / chosen.stage.pixel - tip).length() < reach { tip } else { none }
}

// A sealed vent is harder to hit, so that old ones don't get in the way of new ones.
fn vent_at(chosen: Choices, point: Vec2) -> Report? {
  near = chosen.shown_vents().filter(vent => {
    reach = if vent.state == :sealed { grip / 2 } else { grip }
    pixels_from(vent, point, chosen.stage) < reach
  })

  near.min_by(vent => pixels_from(vent, point, chosen.stage))
}

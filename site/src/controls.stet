// What the viewer has chosen, and what the page shows of the world. The world is too large to keep
// in a var, which is copied when it's edited. So the frame loop owns it, and lends it to `advance`.
import shading { Vec2, vec2 }
import widgets/toasts
import ./presets { Preset }
import ./report { Report }
import ./rules/books { Books }
import ./rules/flight { Aim }
import ./rules/ground { Cell }
import ./rules/history { History }
import ./rules/materials { Material }
import ./world { World }

// In pixels: how near a press has to be to a vent to take hold of it, and how far a drag has to go.
const grip: F32 = 20
const slack: F32 = 10
const pixels_per_degree: F32 = 3

// `place` is on Io, and `on_screen` is in pixels.
pub data Pointer { place: Vec2, on_screen: Vec2, km_per_pixel: F32 }

// What a press does.
pub type Tool = open | read

pub var tool = Tool.open

// This is the selected vent's recipe, and the one that the next vent will have.
pub var recipe = Preset.target.recipe()
pub var selected: Size? = none
pub var vents: List<Report> = []
pub var books: Books? = none
pub live selected_vent: Report? = @vents.first_where(vent => vent.number == @selected)

// The ground is read under the mouse, or else where it was last touched. That begins where two of
// the first rings cross.
var hovered: Vec2? = none
var touched = vec2(102, -81)
pub live spot = @hovered else @touched
pub var history = History {}

// What the next frame is to do.
var is_clearing = false
var openings: List<Cell> = []

var drag_start: Vec2? = none
var is_aiming = false

pub fn take_up(chosen: Tool) { @tool = chosen }

// A preset is for the next vent, so the selected one is let go.
pub fn choose(preset: Preset) {
  @selected = none
  @recipe = preset.recipe()
}

pub fn select(number: Size?) {
  @selected = number
  if @selected_vent is some(vent) { @recipe = vent.recipe }
}

pub fn set_aim(aim: Aim) { @recipe.aim = aim }

pub fn set_parts(material: Material, parts: Int) {
  @recipe.mixture.add(material, parts - @recipe.mixture.get(material))
}

pub fn touch(place: Vec2) {
  @touched = place
  @hovered = none
}

pub fn press(pointer: Pointer) {
  @drag_start = pointer.on_screen
  touch(pointer.place)
  if @tool == :read { return }

  select(vent_near(pointer.place, grip * pointer.km_per_pixel))
  if @selected is none { @openings.push(Cell.at(pointer.place)) }
}

// A sealed vent is harder to hit, so that old ones don't get in the way of new ones.
fn vent_near(place: Vec2, reach: F32) -> Size? {
  near = @vents.filter(
    vent => (vent.place - place).length() < (if vent.state == :sealed { reach / 2 } else { reach })
  )
  near.min_by(vent => (vent.place - place).length().to_int_clamped())?.number
}

pub fn move(pointer: Pointer) {
  match (@drag_start, @tool) {
    (none, _) => @hovered = pointer.place
    (some(_), :read) => touch(pointer.place)
    (some(start), :open) => lean_by(pointer.on_screen - start)
  }
}

pub fn leave() { @hovered = none }

fn lean_by(pull: Vec2) {
  if pull.length() > slack { @is_aiming = true }
  if @is_aiming { set_aim(@recipe.aim.with_lean(pull / pixels_per_degree)) }
}

pub fn release() {
  @drag_start = none
  @is_aiming = false
}

// Where the tip of an aim's handle is, in pixels from its vent.
pub fn handle_of(aim: Aim) -> Vec2 { aim.lean() * pixels_per_degree }

pub fn clear() { @is_clearing = true }

pub fn advance(edit world: World, seconds: F32) {
  if @is_clearing {
    world.clear()
    @selected = none
    @is_clearing = false
  }

  for cell in @openings { @selected = world.open(cell, @recipe) }
  @openings = []
  if @selected is some(number) { world.steer(number, @recipe) }
  if seconds > 0 { world.step(seconds) }
  observe(world)
}

fn observe(world: World) {
  was_erupting = @selected_vent?.state == :erupting
  @vents = world.reports()
  @history = world.history(Cell.at(@spot))
  @books = @selected.map(number => world.books(number))
  if was_erupting and @selected_vent is some(vent) and vent.state == :sealed {
    toasts.show("{vent.name()} has sealed.")
  }
}

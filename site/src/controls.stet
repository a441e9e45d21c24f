// What the viewer has chosen, and what the page shows of the world. The frame loop owns the world,
// and lends it to `advance`.
import shading { Vec2, vec2 }
import widgets/toasts
import ./consent { Consent }
import ./presets { Preset }
import ./report { Report }
import ./rules/books { Books }
import ./rules/flight { Aim }
import ./rules/ground { Cell }
import ./rules/history { History }
import ./rules/materials { Material }
import ./rules/vent { Recipe, Vent }
import ./scene/stage { Stage }
import ./world { World }

// What a press does.
pub type Tool = open | read

pub var tool = Tool.open

// The canvas's layout, with `pixel` as the size of one of CSS's.
pub var stage = Stage(800, 600)

// These already show any orders that are waiting for a frame.
pub var vents: List<Report> = []

// This is the selected vent's recipe, and the one that the next vent will have.
pub var recipe = Preset.target.recipe()
pub var selected: Size? = none
pub var books: Books? = none
pub live selected_vent: Report? = @vents.first_where(vent => vent.number == @selected)
pub live can_steer = @selected_vent?.state != :sealed

// The selected vent, as it was when `books` were read.
var last_read: Report? = none

// The ground is read under the mouse, or else where it was last touched. That begins where two of
// the first rings cross.
var hovered: Vec2? = none
var touched = vec2(102, -81)
pub live spot = @stage.nearest_on_map(@hovered else @touched)
pub var history = History {}

// An order says all that it means, since the controls may change again before it's carried out.
type Order = open(Cell, Recipe) | steer(Size, Recipe)

// What the next frame is to do.
var clearing: Consent? = none
var orders: List<Order> = []

pub fn fit(measured: Stage) { @stage = measured }

pub fn take_up(chosen: Tool) { @tool = chosen }

// A preset is for the next vent, so the selected one is let go.
pub fn choose(preset: Preset) {
  @selected = none
  @recipe = preset.recipe()
}

pub fn select(number: Size?) {
  @selected = number
  if @selected_vent is some(vent) { @recipe = vent.recipe }
}

pub fn set_aim(aim: Aim) { set_recipe(Recipe { ..@recipe, aim }) }

pub fn set_parts(material: Material, parts: Int) {
  var mixture = @recipe.mixture
  mixture.add(material, parts - mixture.get(material))
  set_recipe(Recipe { ..@recipe, mixture })
}

fn set_recipe(changed: Recipe) {
  if not @can_steer { return }
  @recipe = changed
  number = @selected else return
  @vents[number].recipe = changed
  @orders.push(:steer(number, changed))
}

pub fn touch(place: Vec2) {
  @touched = place
  @hovered = none
}

pub fn hover(place: Vec2?) { @hovered = place }

pub fn open(place: Vec2) {
  (number, cell) = (@vents.size, Cell.at(place))
  @vents.push(Report(number, Vent(cell, @recipe)))
  @selected = number
  @orders.push(:open(cell, @recipe))
}

pub fn clear(leave: Consent) {
  @clearing = leave
  @orders = []
  @vents = []
  @selected = none
}

// `is_stirring` lets Io open a vent by itself.
pub fn advance(edit world: World, seconds: F32, is_stirring: Bool = false) {
  claim if (old @clearing) is none { world.has_kept(old world) }

  if @clearing is not none {
    world.clear()
    @clearing = none
  }

  for order in @orders {
    match order {
      :open(cell, chosen) => _ = world.open(cell, chosen)
      :steer(number, chosen) => world.steer(number, chosen)
    }
  }

  @orders = []

  // This comes after the orders, whose vents have already been given their numbers.
  if is_stirring { world.stir(@stage.map_size()) }
  if seconds > 0 { world.step(seconds) }
  observe(world)
}

fn observe(world: World) {
  was_erupting = @selected_vent?.state == :erupting
  @vents = world.reports()
  if was_erupting and @selected_vent is some(vent) and vent.state == :sealed {
    toasts.show("{vent.name()} has sealed.")
  }

  // Figures may lag a little, but never stand beside another vent's name, or another state.
  if @last_read?.number != @selected or @last_read?.state != @selected_vent?.state {
    take_readings(world)
  }
}

pub fn take_readings(world: World) {
  claim @history == world.history(Cell.at(@spot))
  claim if @selected is some(number) { @books == world.books(number) } else { @books is none }

  @last_read = @selected_vent
  @history = world.history(Cell.at(@spot))
  @books = @selected.map(number => world.books(number))
}

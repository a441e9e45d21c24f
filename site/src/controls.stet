// The page's state: the viewer's choices, and what's shown of the world. The frame loop owns the
// world, and lends it to `advance`.
import shading { Vec2 }
import widgets/toasts
import ./choices { Choices, Tool }
import ./consent { Consent }
import ./pointing { Hand, Pointer }
import ./presets { Preset }
import ./report { Report, name_of }
import ./rules/books { Books }
import ./rules/flight { Aim }
import ./rules/ground { Cell, Stop }
import ./rules/history { History }
import ./rules/materials { Material }
import ./scene/stage { Stage }
import ./world { World }

var chosen = Choices()
var hand = Hand()

pub live tool = @chosen.tool
pub live stage = @chosen.stage
pub live can_steer = @chosen.can_steer()
pub live can_remove = @chosen.can_remove()
pub live spot = @chosen.spot()
pub live has_work = @chosen.has_work
pub live last_stop = @chosen.last_stop
pub live stop = @chosen.stop()
pub live is_looking_back = @chosen.is_looking_back()

// Removed vents count too.
pub live present_vent_count = @chosen.present_reports.size

// These are of the stop while the viewer looks back, and otherwise of the present.
pub live shown_vents: List<Report> = @chosen.shown_vents()
pub live shown_recipe = @chosen.shown_recipe()
pub live shown_selection = @chosen.shown_selection()
pub live shown_vent = @chosen.shown_vent()
pub live shown_absence = @chosen.shown_absence()

// This is none until it's first read, since an empty one means a bare spot.
pub var history: History? = none
pub var books: Books? = none

// The selected vent and the stop, as they were when `books` were read.
var last_read: Report? = none
var stop_read: Stop? = none

pub fn fit(measured: Stage) { @chosen.stage = measured }
pub fn take_up(wanted: Tool) { @chosen.tool = wanted }
pub fn choose(preset: Preset) { @chosen.choose(preset) }
pub fn select(number: Size?) { @chosen.select(number) }
pub fn set_aim(aim: Aim) { @chosen.set_aim(aim) }
pub fn set_parts(material: Material, parts: Int) { @chosen.set_parts(material, parts) }
pub fn touch(place: Vec2) { @chosen.touch(place) }
pub fn hover(place: Vec2?) { @chosen.hovered = place }
pub fn look_at(moment: Stop?) { @chosen.look_at(moment) }
pub fn clear(leave: Consent) { @chosen.clear(leave) }

pub fn remove() {
  number = @chosen.remove() else return

  // A drag that had hold of it would go on to tilt the recipe that it left.
  @hand = Hand()
  toasts.show("{name_of(number)} removed.")
}

pub fn tap(point: Vec2) { pointing.tap(edit @chosen, point) }
pub fn press(pointer: Pointer) { @hand.press(edit @chosen, pointer) }
pub fn move(pointer: Pointer) { @hand.move(edit @chosen, pointer) }
pub fn release(id: Int) { @hand.release(id) }

pub fn advance(edit world: World, seconds: F32, is_stirring: Bool = false) {
  claim if not (old @chosen).has_consent() { world.has_kept(old world) }
  claim if (old @chosen).is_looking_back() { toasts.show never called }

  // Counts may lag, but no frame calls a spot bare that isn't.
  claim if @history is some(shown) and shown.layers.is_empty() {
    if @stop is some(stop) {
      world.history_at(Cell.at(@spot), stop).layers.is_empty()
    } else {
      world.history(Cell.at(@spot)).layers.is_empty()
    }
  }

  was_erupting = not @is_looking_back and @shown_vent?.state == :erupting
  @chosen.advance(edit world, seconds, is_stirring)
  if was_erupting and @shown_vent is some(vent) and vent.state == :sealed {
    toasts.show("{vent.name()} has sealed.")
  }

  // Figures may lag a little, but never stand beside another vent's name, state or time.
  if @last_read?.number != @shown_vent?.number
      or @last_read?.state != @shown_vent?.state
      or @stop_read != @stop
      or is_wrongly_bare(world) {
    take_readings(world)
  }
}

// Only a history that has no rows is read at every frame, and that costs next to nothing.
fn is_wrongly_bare(world: World) -> Bool {
  (@history?.layers.is_empty() else true) and not read_history(world).layers.is_empty()
}

fn read_history(world: World) -> History {
  cell = Cell.at(@spot)
  if @stop is some(stop) { world.history_at(cell, stop) } else { world.history(cell) }
}

pub fn take_readings(world: World) {
  claim if @stop is some(stop) {
    @history == world.history_at(Cell.at(@spot), stop)
      and if @shown_selection is some(number) { @books == world.books_at(number, stop) }
  } else {
    @history == world.history(Cell.at(@spot))
      and if @shown_selection is some(number) { @books == world.books(number) }
  }

  claim if @shown_selection is none { @books is none }

  @last_read = @shown_vent
  @stop_read = @stop
  @history = read_history(world)
  if @stop is some(stop) {
    @books = if @shown_selection is some(number) { world.books_at(number, stop) } else { none }
  } else {
    @books = @shown_selection.map(number => world.books(number))
  }
}

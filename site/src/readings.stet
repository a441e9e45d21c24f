// A reading is the figures that the panel shows: the marked spot's history, and the selected vent's
// books. They're copied from the world now and then, and not at every frame.
import shading { Vec2 }
import ./controls
import ./report { State }
import ./rules/books { Books }
import ./rules/ground { Cell, Stop }
import ./rules/history { History }
import ./world { World }

// Figures that changed at every frame would be hard to read, and slow to lay out.
const milliseconds_between = 90.0

// What the page says beside the figures: the stop, and the selected vent with its state.
data Subject { stop: Stop? = none, vent: Size? = none, state: State? = none }

// There's no history until it's first read, since an empty one means a bare spot.
data Reading { subject: Subject = Subject {}, history: History? = none, books: Books? = none }

var latest = Reading {}
var milliseconds_waited = 0.0

pub live history = @latest.history
pub live books = @latest.books

live shown_subject = Subject {
  stop: controls.stop,
  vent: controls.shown_vent?.number,
  state: controls.shown_vent?.state,
}

// Every frame calls this, with the time since the last. Figures may lag until a reading is due, but
// they never stand beside another subject, or call a spot bare that isn't.
pub fn refresh(world: World, milliseconds: F64) {
  claim is_empty_only_if_bare(@history, world, controls.spot, controls.stop)

  @milliseconds_waited += milliseconds
  is_due = @milliseconds_waited > milliseconds_between
  if is_due { @milliseconds_waited = 0 }
  if is_due or @latest.subject != @shown_subject or is_wrongly_bare(world) { take_reading(world) }
}

pub spec fn is_empty_only_if_bare(shown: History?, world: World, spot: Vec2, stop: Stop?) -> Bool {
  if shown is some(rows) and rows.layers.is_empty() {
    if stop is some(past) {
      world.history_at(Cell.at(spot), past).layers.is_empty()
    } else {
      world.history(Cell.at(spot)).layers.is_empty()
    }
  }
}

// A spot that had no rows is read at every frame. Without any books, that costs next to nothing.
fn is_wrongly_bare(world: World) -> Bool {
  if @latest.history?.layers.is_empty() == false { return false }
  (found, _) = figures_of(world, none)
  not found.layers.is_empty()
}

fn take_reading(world: World) {
  claim @history == figures_of(world, controls.shown_selection).0
  claim @books == figures_of(world, controls.shown_selection).1

  figures = figures_of(world, controls.shown_selection)
  @latest = Reading { subject: @shown_subject, history: figures.0, books: figures.1 }
}

// The marked spot's history and a vent's books, at the moment that's shown.
fn figures_of(world: World, vent: Size?) -> (History, Books?) {
  claim if controls.stop is some(stop) {
    result.0 == world.history_at(Cell.at(controls.spot), stop)
      and if vent is some(number) { result.1 == world.books_at(number, stop) }
  } else {
    result.0 == world.history(Cell.at(controls.spot))
      and if vent is some(number) { result.1 == world.books(number) }
  }

  claim if vent is none { result.1 is none }

  cell = Cell.at(controls.spot)
  match (controls.stop, vent) {
    (none, none) => (world.history(cell), none)
    (none, some(number)) => (world.history(cell), world.books(number))
    (some(stop), none) => (world.history_at(cell, stop), none)
    (some(stop), some(number)) => (world.history_at(cell, stop), world.books_at(number, stop))
  }
}

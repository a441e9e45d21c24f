// What the viewer has chosen, and what the next frame is to do about it. A name with `present` is
// of the moon as it is now. One with `shown` is of the moment that's on the page, which is a stop
// while the viewer looks back, and otherwise the present too.
import shading { Vec2, vec2 }
import ./consent { Consent }
import ./presets { Preset }
import ./report { Report }
import ./rules/flight { Aim }
import ./rules/ground { Cell, Stop }
import ./rules/materials { Material }
import ./rules/vent { Recipe, Vent }
import ./scene/stage { Stage }
import ./world { World }

// What a press does.
pub type Tool = open | read

// An order says all that it means, since the choices may change again before it's carried out.
type Order = open(Cell, Recipe) | steer(Size, Recipe) | remove(Size)

// The stop that the viewer is looking back at. It has its own selection, so the present's is kept.
data Lookback { stop: Stop, reports: List<Report>, selection: Size? }

// A selected vent that isn't there at a stop. If it hadn't been removed, it hadn't opened yet.
pub data Absence { number: Size, is_removed: Bool }

pub type Choices {
  pub tool: Tool = :open,
  // The canvas's layout, with `pixel` as the size of one of CSS's.
  pub stage: Stage,
  // These already show any orders that are waiting for a frame.
  pub readonly present_reports: List<Report> = [],
  pub readonly present_selection: Size? = none,
  // This is the selected vent's recipe, and the one that the next vent will have.
  pub readonly present_recipe: Recipe,
  // Whether the viewer has opened, changed or removed a vent since the moon was last cleared.
  pub readonly has_work: Bool = false,
  // The moon's age, rounded down.
  pub readonly last_stop: Stop = 0,
  lookback: Lookback? = none,
  pub hovered: Vec2? = none,
  touched: Vec2,
  clearing: Consent? = none,
  orders: List<Order> = [],
}
  // No order is ever on its way to the moon without counting as work.
  claim @has_work or @orders.is_empty()
  // Work begins just when the viewer adds or removes a vent or changes a recipe, and only a yes
  // ends it.
  claim every method except [clear, advance] {
    @has_work == (old @has_work or not are_left_alone(@present_reports, old @present_reports))
  }
  // Nothing that's done at a stop touches the present, or gives the moon an order.
  claim every method except [clear, advance] {
    if old @lookback is not none {
      identical(
        (@present_reports, @present_selection, @present_recipe),
        old (@present_reports, @present_selection, @present_recipe),
      ) and identical((@orders, @clearing), old (@orders, @clearing))
    }
  }

spec fn are_left_alone(vents: [Report], earlier: [Report]) -> Bool {
  vents.size == earlier.size and every number, vent in vents {
    vent.recipe == earlier[number].recipe and vent.is_removed == earlier[number].is_removed
  }
}

// The marked spot begins where two of the first rings cross.
pub fn Choices.new() -> Choices {
  claim not result.has_work

  Choices {
    stage: Stage(800, 600),
    present_recipe: Preset.bullseye.recipe(),
    touched: vec2(102, -81),
  }
}

pub fn Choices.present_vent(self) -> Report? {
  @present_reports.first_where(vent => vent.number == @present_selection)
}

// This is none in the present.
pub fn Choices.stop(self) -> Stop? { @lookback?.stop }

pub fn Choices.is_looking_back(self) -> Bool { @lookback is not none }

// The reports include the removed vents, which `shown_vents` leaves out.
pub fn Choices.shown_reports(self) -> [Report] {
  if @lookback is some(past) { past.reports } else { @present_reports }
}

pub fn Choices.shown_vents(self) -> List<Report> {
  claim identical(result, @shown_reports().filter(vent => not vent.is_removed))

  report.standing(@shown_reports())
}

pub fn Choices.shown_selection(self) -> Size? {
  if @lookback is some(past) { past.selection } else { @present_selection }
}

// This is none if the selected vent hadn't opened yet or had been removed, and so is the recipe.
pub fn Choices.shown_vent(self) -> Report? {
  vent = try @shown_reports().get(try @shown_selection())
  if vent.is_removed { none } else { vent }
}

pub fn Choices.shown_absence(self) -> Absence? {
  number = try @shown_selection()
  if @shown_vent() is not none { return none }
  Absence { number, is_removed: @shown_reports().get(number)?.is_removed == true }
}

pub fn Choices.shown_recipe(self) -> Recipe? {
  if @lookback?.selection is none { @present_recipe } else { @shown_vent()?.recipe }
}

pub fn Choices.can_steer(self) -> Bool {
  not @is_looking_back() and @present_vent()?.state != :sealed
}

pub fn Choices.can_remove(self) -> Bool { not @is_looking_back() and @shown_vent() is not none }

// Goes to a stop, or to the present, which comes after the last. The next frame fetches its vents.
pub fn Choices.look_at(edit self, stop: Stop?) {
  claim identical(self, Choices { ..old self, lookback: @lookback })
  claim @stop() == (if stop is some(wanted) and wanted <= @last_stop { stop } else { none })

  if stop is some(wanted) and wanted <= @last_stop {
    @lookback = Lookback { stop: wanted, reports: @shown_reports(), selection: @shown_selection() }
  } else {
    @lookback = none
  }
}

// The ground is read under the mouse, or else where it was last touched.
pub fn Choices.spot(self) -> Vec2 { @stage.nearest_on_map(@hovered else @touched) }

pub spec fn Choices.has_consent(self) -> Bool { @clearing is not none }

pub spec fn Choices.is_removing(self, number: Size) -> Bool { @orders.has(:remove(number)) }

// A preset is for the next vent, so the selected one is let go.
pub fn Choices.choose(edit self, preset: Preset) {
  if @is_looking_back() { return }
  @present_selection = none
  @present_recipe = preset.recipe()
}

pub fn Choices.select(edit self, number: Size?) {
  if edit @lookback is some(past) {
    past.selection = number
    return
  }

  if number is some(wanted) and @present_reports.get(wanted)?.is_removed == true { return }
  @present_selection = number
  if @present_vent() is some(vent) { @present_recipe = vent.recipe }
}

pub fn Choices.set_aim(edit self, aim: Aim) { @set_recipe(Recipe { ..@present_recipe, aim }) }

pub fn Choices.set_parts(edit self, material: Material, parts: Int) {
  var mixture = @present_recipe.mixture
  mixture.add(material, parts - mixture.get(material))
  @set_recipe(Recipe { ..@present_recipe, mixture })
}

fn Choices.set_recipe(edit self, recipe: Recipe) {
  if not @can_steer() { return }
  @present_recipe = recipe
  number = @present_selection else return

  // A drag can ask for the aim that a vent already has, and that isn't work.
  if recipe == @present_reports[number].recipe { return }
  @present_reports[number].recipe = recipe
  @has_work = true
  @orders.push(:steer(number, recipe))
}

pub fn Choices.touch(edit self, place: Vec2) {
  @touched = place
  @hovered = none
}

pub fn Choices.open(edit self, place: Vec2) {
  if @is_looking_back() { return }
  (number, cell) = (@present_reports.size, Cell.at(place))
  @present_reports.push(Report(number, Vent(cell, @present_recipe)))
  @present_selection = number
  @has_work = true
  @orders.push(:open(cell, @present_recipe))
}

// Removes the selected vent, and returns its number. Its recipe is left for the next vent.
pub fn Choices.remove(edit self) -> Size? {
  claim result == (if old @can_remove() { old @present_selection } else { none })
  claim if result is some(number) {
    @present_selection is none
      and @present_recipe == old @present_recipe
      and @has_work
      and @is_removing(number)
  } else {
    identical(self, old self)
  }

  // Every other vent is just as it was.
  claim @present_reports.size == old @present_reports.size
    and every number, was in old @present_reports {
      identical(
        @present_reports[number],
        if result == number { Report { ..was, is_removed: true } } else { was },
      )
    }

  if not @can_remove() { return none }
  number = try @present_selection
  @present_reports[number].is_removed = true
  @present_selection = none
  @has_work = true
  @orders.push(:remove(number))
  number
}

pub fn Choices.clear(edit self, leave: Consent) {
  claim not @has_work and @has_consent() and not @is_looking_back()

  @clearing = leave
  @orders = []
  @present_reports = []
  @present_selection = none
  @has_work = false
  @last_stop = 0
  @lookback = none
}

// `is_stirring` lets Io open a vent by itself.
pub fn Choices.advance(edit self, edit world: World, seconds: F32, is_stirring: Bool = false) {
  claim if not old @has_consent() { world.has_kept(old world) }
  claim world.is_reported_by(@present_reports)

  // A vent that the viewer has removed is gone before any time passes, so it throws nothing more.
  claim every number: Size {
    if (old self).is_removing(number) and not old @has_consent() {
      world.is_removed(number) and world.thrown_by(number) == (old world).thrown_by(number)
    }
  }

  // Nothing that the moon does is work or ends it, and nothing is done for someone who has none.
  claim @has_work == old @has_work
  claim if not old @has_work {
    World.open never called and World.steer never called and World.remove never called
  }

  // At a stop, no time passes and Io opens nothing. Only what was asked for before it is done.
  claim if old @is_looking_back() { World.step never called and World.stir never called }
  claim if old @is_looking_back() and old @orders.is_empty() and not old @has_consent() {
    identical(world, old world)
  }

  claim @stop() == old @stop()
    and @present_selection == old @present_selection
    and @present_recipe == old @present_recipe
  claim @last_stop == world.last_stop()
  claim if @stop() is some(stop) { identical(@shown_reports(), world.reports_at(stop)[..]) }

  if @clearing.take() is not none { world.clear() }
  spec before = world
  for at, order in @orders {
    invariant world.has_kept(before)
    invariant every number: Size { world.thrown_by(number) == before.thrown_by(number) }
    invariant every number: Size {
      if @orders[..at].has(:remove(number)) { world.is_removed(number) }
    }

    match order {
      :open(cell, recipe) => _ = world.open(cell, recipe)
      :steer(number, recipe) => world.steer(number, recipe)
      :remove(number) => world.remove(number)
    }
  }

  @orders = []

  // The present waits while the viewer looks back.
  if edit @lookback is some(past) {
    past.reports = world.reports_at(past.stop)
  } else {
    // This comes after the orders, whose vents have already been given their numbers.
    if is_stirring { world.stir(@stage.map_size()) }
    if seconds > 0 { world.step(seconds) }
  }

  @present_reports = world.reports()
  @last_stop = world.last_stop()
}

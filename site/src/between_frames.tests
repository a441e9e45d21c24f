// A page test has a frame after each step. These make the choices directly, so that several things
// can happen before the next one, as they do with two fingers or on a slow screen.
import shading { vec2 }
import ./consent { Consent }
import ./choices { Choices }
import ./presets { Preset }
import ./report { Report }
import ./rules/flight { Aim }
import ./rules/ground { Cell, Stop }
import ./rules/materials { Material }
import ./rules/vent { Recipe }
import ./world { World }

test "a finger on an old vent doesn't change the recipe of one that another has just opened" {
  set_time_limit(120s)
  var world = World(1)
  var chosen = Choices()
  chosen.advance(edit world, 0)
  chosen.choose(:frost)
  chosen.open(vec2(0, 0))
  chosen.select(1)
  chosen.advance(edit world, 0)

  expect world.reports()[3].recipe == Preset.frost.recipe()
}

test "a vent that Io is due to open gives way to one that the person has just opened" {
  set_time_limit(120s)
  var world = World(1)
  world.clear()
  var chosen = Choices()
  chosen.open(vec2(0, 0))
  chosen.set_aim(Aim { speed: 400 })
  chosen.advance(edit world, 0, is_stirring: true)
  expect chosen.present_reports.size == 1 and chosen.present_vent()?.place == vec2(3, 3)
  expect chosen.present_vent()?.recipe.aim.speed == 400
}

test "a vent that's opened just before starting again goes with the rest" (leave: Consent) {
  set_time_limit(120s)
  var world = World(1)
  expect perform(edit world, [(:open(0), false), (:clear(leave), false)]).vents.is_empty()
}

test "a vent that's opened just after starting again is work, once the frame has cleared the rest" (
  leave: Consent,
) {
  set_time_limit(120s)
  var world = World(1)
  outcome = perform(edit world, [(:clear(leave), false), (:open(0), false)])
  expect outcome.vents.size == 1 and outcome.has_work
}

test "asking for the recipe that a vent already has isn't work, but changing it and back is" {
  set_time_limit(120s)
  var world = World(1)
  var chosen = Choices()
  chosen.advance(edit world, 0)
  chosen.select(1)
  chosen.set_aim(Aim { speed: 1100 })
  chosen.set_parts(:frost, 15)
  expect not chosen.has_work

  for parts in [16, 15] { chosen.set_parts(:frost, parts) }
  expect chosen.has_work
}

test "a vent that has just been removed can't be selected, steered or removed again" {
  set_time_limit(120s)
  var world = World(1), chosen = Choices()
  chosen.advance(edit world, 0)
  below = world.books(1).accounts.map(account => account.below)
  chosen.select(1)
  expect chosen.remove() == 1
  chosen.select(1)
  chosen.set_aim(Aim { speed: 400 })
  expect chosen.present_selection is none and chosen.remove() is none

  // Not even the frame that carries out the order lets it throw.
  chosen.advance(edit world, 0.4)
  expect world.books(1).accounts.map(account => account.below) == below
  expect chosen.present_reports[1].recipe == Preset.giant.recipe()
    and chosen.shown_vents().size == 2
}

type Act =
  | choose(Preset)
  | select(u8)
  | let_go
  | aim(Aim)
  | mix(Material, u8)
  | open(i8)
  | remove
  | clear(Consent)
  | look_back(Bool)

data Outcome { vents: List<Report>, selected: Size?, recipe: Recipe, has_work: Bool }

// Each act comes with whether a frame follows it. Time stands still.
fn perform(edit world: World, acts: [(Act, Bool)]) -> Outcome {
  var chosen = Choices()
  world.clear()
  var vents = 0
  for (act, has_frame) in acts {
    match act {
      :choose(preset) => chosen.choose(preset)
      :select(lot) => if vents > 0 { chosen.select(lot % vents) }
      :let_go => chosen.select(none)
      :aim(aim) => chosen.set_aim(aim)
      :mix(material, parts) => chosen.set_parts(material, parts)
      :open(east) => {
        chosen.open(vec2(F32(east), 0))
        if not chosen.is_looking_back() { vents += 1 }
      }
      :remove => _ = chosen.remove()
      :clear(leave) => {
        chosen.clear(leave)
        vents = 0
      }
      :look_back(is_leaving) => chosen.look_at(if is_leaving { 0 } else { none })
    }

    if has_frame { chosen.advance(edit world, 0) }
  }

  chosen.advance(edit world, 0)
  Outcome {
    vents: world.reports(),
    selected: chosen.present_selection,
    recipe: chosen.present_recipe,
    has_work: chosen.has_work,
  }
}

test "what a person's acts do doesn't depend on where the frames fall" (
  sessions: [[(Act, Bool); 16]; 20],
) {
  set_time_limit(240s)

  // A World is slow to make, so each is used for many sessions.
  var world = World(1)
  for acts in sessions {
    unhurried = perform(edit world, acts.map(((act, _)) => (act, true)))
    expect perform(edit world, acts) == unhurried
  }
}

// Each frame is a tenth of a second, in fast forward, with Io restless.
fn hurry(edit chosen: Choices, edit world: World, frames: Int) {
  for _ in 0..frames { chosen.advance(edit world, 0.4, is_stirring: true) }
}

test "a moon that was looked back at goes on just as one that was paused" {
  set_time_limit(240s)
  var paused = World(5), recalled = World(5), idler = Choices(), looker = Choices()
  looker.advance(edit recalled, 0)
  looker.select(1)
  hurry(edit idler, edit paused, 25)
  hurry(edit looker, edit recalled, 25)

  for frame in 0..600 {
    idler.advance(edit paused, 0)
    looker.look_at(Stop(frame % 61))
    looker.select(frame % 3)
    looker.set_aim(Aim { speed: 400 })
    looker.set_parts(:grit, 100)
    looker.choose(:cinder)
    looker.open(vec2(0, 0))
    hurry(edit looker, edit recalled, 1)
  }

  expect idler.last_stop == 60 and looker.last_stop == 60
  looker.look_at(none)
  expect looker.present_selection == 1
    and looker.present_recipe == Preset.giant.recipe()
    and not looker.has_work

  hurry(edit idler, edit paused, 300)
  hurry(edit looker, edit recalled, 300)
  expect looker.last_stop == 180 and looker.present_reports.size > 3
  expect recalled.snapshot() == paused.snapshot()
  expect looker.present_reports.all(
    vent => recalled.books(vent.number) == paused.books(vent.number)
  )
  for column in -225..225 {
    for row in -135..135 {
      expect recalled.history(Cell { column, row }) == paused.history(Cell { column, row })
    }
  }
}

test "a vent that's opened just before looking back is kept for the present, and isn't in the past" {
  set_time_limit(120s)
  var world = World(1), chosen = Choices()
  chosen.advance(edit world, 0)
  chosen.open(vec2(0, 0))
  chosen.look_at(50)
  hurry(edit chosen, edit world, 5)
  expect chosen.shown_vents().size == 3 and chosen.shown_selection() == 3
  expect chosen.shown_vent() is none and chosen.shown_recipe() is none

  chosen.look_at(51)
  expect chosen.stop() is none and chosen.shown_vent()?.number == 3 and chosen.has_work
  expect world.reports().size == 4
}

// A page test has a frame after each step. These make the choices directly, so that several things
// can happen before the next one, as they do with two fingers or on a slow screen.
import shading { vec2 }
import ./consent { Consent }
import ./choices { Choices }
import ./presets { Preset }
import ./report { Report }
import ./rules/flight { Aim }
import ./rules/materials { Material }
import ./rules/vent { Recipe }
import ./world { World }

test "a finger on an old vent doesn't change the recipe of one that another has just opened" {
  set_time_limit(120s)
  var world = World(1)
  var chosen = Choices()
  chosen.advance(edit world, 0)
  chosen.choose(:frost)
  chosen.open(vec2(0, 0))
  chosen.select(1)
  chosen.advance(edit world, 0)

  expect world.reports()[3].recipe == Preset.frost.recipe()
}

test "a vent that Io is due to open gives way to one that the person has just opened" {
  set_time_limit(120s)
  var world = World(1)
  world.clear()
  var chosen = Choices()
  chosen.open(vec2(0, 0))
  chosen.set_aim(Aim { speed: 400 })
  chosen.advance(edit world, 0, is_stirring: true)
  expect chosen.vents.size == 1 and chosen.selected_vent()?.place == vec2(3, 3)
  expect chosen.selected_vent()?.recipe.aim.speed == 400
}

test "a vent that's opened just before starting again goes with the rest" (leave: Consent) {
  set_time_limit(120s)
  var world = World(1)
  expect perform(edit world, [(:open(0), false), (:clear(leave), false)]).vents.is_empty()
}

test "a vent that's opened just after starting again is work, once the frame has cleared the rest" (
  leave: Consent,
) {
  set_time_limit(120s)
  var world = World(1)
  outcome = perform(edit world, [(:clear(leave), false), (:open(0), false)])
  expect outcome.vents.size == 1 and outcome.has_work
}

test "asking for the recipe that a vent already has isn't work, but changing it and back is" {
  set_time_limit(120s)
  var world = World(1)
  var chosen = Choices()
  chosen.advance(edit world, 0)
  chosen.select(1)
  chosen.set_aim(Aim { speed: 1100 })
  chosen.set_parts(:frost, 15)
  expect not chosen.has_work

  for parts in [16, 15] { chosen.set_parts(:frost, parts) }
  expect chosen.has_work
}

type Act =
  | choose(Preset)
  | select(u8)
  | let_go
  | aim(Aim)
  | mix(Material, u8)
  | open(i8)
  | clear(Consent)

data Outcome { vents: List<Report>, selected: Size?, recipe: Recipe, has_work: Bool }

// Each act comes with whether a frame follows it. Time stands still.
fn perform(edit world: World, acts: [(Act, Bool)]) -> Outcome {
  var chosen = Choices()
  world.clear()
  var vents = 0
  for (act, has_frame) in acts {
    match act {
      :choose(preset) => chosen.choose(preset)
      :select(lot) => if vents > 0 { chosen.select(lot % vents) }
      :let_go => chosen.select(none)
      :aim(aim) => chosen.set_aim(aim)
      :mix(material, parts) => chosen.set_parts(material, parts)
      :open(east) => {
        chosen.open(vec2(F32(east), 0))
        vents += 1
      }
      :clear(leave) => {
        chosen.clear(leave)
        vents = 0
      }
    }

    if has_frame { chosen.advance(edit world, 0) }
  }

  chosen.advance(edit world, 0)
  Outcome {
    vents: world.reports(),
    selected: chosen.selected,
    recipe: chosen.recipe,
    has_work: chosen.has_work,
  }
}

test "what a person's acts do doesn't depend on where the frames fall" (
  sessions: [[(Act, Bool); 16]; 20],
) {
  set_time_limit(240s)

  // A World is slow to make, so each is used for many sessions.
  var world = World(1)
  for acts in sessions {
    unhurried = perform(edit world, acts.map(((act, _)) => (act, true)))
    expect perform(edit world, acts) == unhurried
  }
}

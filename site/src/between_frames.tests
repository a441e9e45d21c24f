// A page test has a frame after each step. These call the controls directly, so that several things
// can happen before the next one, as they do with two fingers or on a slow screen.
import shading { vec2 }
import ui_model
import ./controls
import ./presets { Preset }
import ./world { World }

test "a finger on an old vent doesn't change the recipe of one that another has just opened" {
  set_time_limit(120s)
  var world = World(1)
  ui_model.run(() => {
    controls.advance(edit world, 0)
    controls.choose(:frost)
    controls.open(vec2(0, 0))
    controls.select(1)
    controls.advance(edit world, 0)
  })

  expect world.reports()[3].recipe == Preset.frost.recipe()
}

// What the viewer has chosen, and what the page shows of the world. The world is too large to keep
// in a var, which is copied when it's edited. So the frame loop owns it, and lends it to `advance`.
import shading { Vec2 }
import ./presets { Preset }
import ./report { Report }
import ./rules/ground { Cell }
import ./world { World }

pub var recipe = Preset.target.recipe()
pub var vents: List<Report> = []

// Where vents are to open at the next frame.
var openings: List<Cell> = []

pub fn choose(preset: Preset) { @recipe = preset.recipe() }

pub fn press(place: Vec2) { @openings.push(Cell.at(place)) }

pub fn advance(edit world: World, seconds: F32) {
  for cell in @openings { _ = world.open(cell, @recipe) }
  @openings = []
  world.step(seconds)
  @vents = world.reports()
}

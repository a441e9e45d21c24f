// The moon as it's played: its clock, its luck, and the vents that it begins with.
import random { Rng }
import shading { vec2 }
import ./rules/flight { Aim }
import ./rules/ground { Cell }
import ./rules/materials { Tally }
import ./rules/moon { Moon }
import ./rules/vent { Recipe }

pub type World { pub readonly moon: Moon, rng: Rng }

pub fn World.new(seed: Int) -> World {
  var world = World { moon: Moon(), rng: random.new(seed) }
  _ = world.moon.open(Cell.at(vec2(-250, 10)), Recipe {
    aim: Aim { speed: 1130 },
    mixture: Tally { red_sulfur: 80, frost: 20, grit: 5 },
  })

  _ = world.moon.open(Cell.at(vec2(330, -90)), Recipe {
    aim: Aim { speed: 780 },
    mixture: Tally { yellow_sulfur: 25, frost: 80, grit: 4 },
  })

  // The first picture should have plumes that are already full grown.
  for _ in 0..100 { world.step(0.15) }
  world
}

pub fn World.step(edit self, seconds: F32) { @moon.step(seconds, edit @rng) }

// Where and when grains come down. These throw grit, whose flight nothing disturbs.
import random
import ./flight { Aim }
import ./ground { Cell }
import ./materials { Tally }
import ./moon { Moon }
import ./vent { Recipe }

const middle = Cell { column: 0, row: 0 }

test "a leaning vent buries itself in the same time, however long the frames are" {
  set_time_limit(120s)
  frame = each(16, 400)
  var moon = Moon(), rng = random.new(1)
  _ = moon.open(middle, Recipe { aim: Aim { speed: 800, tilt: 30 }, mixture: Tally { grit: 1 } })
  for _ in 0..6000 / frame { _ = moon.step(F32(frame) / 1000, edit rng) }
  expect not moon.vents[0].is_sealed
  for _ in 0..2400 / frame { _ = moon.step(F32(frame) / 1000, edit rng) }
  expect moon.vents[0].is_sealed
}

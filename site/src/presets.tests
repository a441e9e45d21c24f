import random
import ./rules/ground { Cell }
import ./rules/moon { Moon }

test "left alone, each preset seals within a few minutes, and cinders do so first" {
  set_time_limit(240s)
  preset = each(Preset.giant, :frost, :halo, :bullseye, :leaning, :cinder)
  var moon = Moon(), rng = random.new(1), seconds = 0
  _ = moon.open(Cell { column: 0, row: 0 }, preset.recipe())
  while not moon.vents[0].is_sealed and seconds < 240 {
    for _ in 0..2 { _ = moon.step(0.5, edit rng) }
    seconds += 1
  }

  expect if preset == :cinder { seconds < 30 } else { 30 < seconds < 240 }
}

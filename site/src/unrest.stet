// The eruptions that Io starts by itself, so that there's always something to watch.
import random { Rng }
import shading { Vec2, vec2 }
import ./rules/flight { Aim }
import ./rules/ground { Cell }
import ./rules/materials { Material, Tally }
import ./rules/moon { Moon }
import ./rules/vent { Recipe, Vent }

// The ground keeps every grain, so a page that's left alone has to stop adding them at some point.
pub const most_vents = 60

const fewest_erupting = 2
const seconds_between: F32 = 15
const fine_materials = [Material.yellow_sulfur, Material.red_sulfur, Material.frost]

// Opens a vent if the moon has gone quiet. `map_size` is that of the part that can be seen.
pub fn stir(edit moon: Moon, map_size: Vec2, edit rng: Rng) {
  claim moon.has_kept(old moon) and identical(moon.land, old moon.land)

  // It never steers a vent that's already there.
  claim every number, was in old moon.vents { identical(moon.vents[number], was) }

  // Left alone, Io never has more than 60 vents.
  claim moon.vents.size <= max(old moon.vents.size, 60)

  // Below that it never rests: if nothing erupts and no vent is new, it opens one.
  claim if old moon.vents.size < 60
      and every vent in old moon.vents { not vent.is_erupting() and vent.age > 15 } {
    moon.vents.size == old moon.vents.size + 1
  }

  if not is_due(moon.vents) { return }

  // The materials take turns, so that each ring stands out from the last.
  chief = fine_materials[moon.vents.size % fine_materials.size]
  place = choose_place(moon.vents, map_size, edit rng)
  _ = moon.open(Cell.at(place), choose_recipe(chief, edit rng))
}

// The page asks this too, so that it says Io is resting just when it is.
pub fn is_at_limit(vent_count: Int) -> Bool {
  claim result == (vent_count >= 60)

  vent_count >= most_vents
}

fn is_due(vents: [Vent]) -> Bool {
  not is_at_limit(vents.size)
    and vents.count(vent => vent.is_erupting()) < fewest_erupting
    and vents.all(vent => vent.age > seconds_between)
}

// The loneliest of a few random places.
fn choose_place(vents: [Vent], map_size: Vec2, edit rng: Rng) -> Vec2 {
  places = List.filled_by(4, _ => {
    (east, south) = rng.float32_pair()
    vec2((east - 0.5) * map_size.x, (south - 0.5) * map_size.y) * 0.8
  })

  places.max_by(place => distance_from_recent(vents, place)) else Vec2.zero()
}

fn distance_from_recent(vents: [Vent], place: Vec2) -> Int {
  recent = vents[max(vents.size - 5, 0)..]
  recent.map(vent => (vent.place() - place).length().to_int_clamped()).min() else 0
}

fn choose_recipe(chief: Material, edit rng: Rng) -> Recipe {
  speed = 700 + rng.below(450)
  tilt = if rng.chance(0.35) { 6 + rng.below(16) } else { 0 }
  var mixture = Tally { grit: speed / 100 - 3 + rng.below(5) }
  mixture.add(chief, 80)
  mixture.add(fine_materials[rng.below(fine_materials.size)], rng.below(21))
  Recipe { aim: Aim { speed, tilt, bearing: rng.below(360) }, mixture }
}

test "a quiet moon opens two vents in sight, one after the other" {
  set_time_limit(120s)
  var moon = Moon(), rng = random.new(1), counts = List<Int>()
  for _ in 0..40 {
    stir(edit moon, vec2(1000, 200), edit rng)
    _ = moon.step(1, edit rng)
    counts.push(moon.vents.size)
  }

  expect counts == List.filled(16, 1) + List.filled(24, 2)
  expect moon.vents.all(vent => vent.place().x.abs() < 500 and vent.place().y.abs() < 100)
}

test "Io opens another vent as soon as one of two old ones seals" {
  set_time_limit(120s)
  var moon = Moon(), rng = random.new(1)
  for column, mixture in [Tally { frost: 1 }, Tally { frost: 80, grit: 5 }] {
    _ = moon.open(Cell { column: column * 50, row: 0 }, Recipe { aim: Aim { speed: 400 }, mixture })
  }

  for _ in 0..500 {
    _ = moon.step(0.4, edit rng)
    stir(edit moon, vec2(1000, 200), edit rng)
    expect moon.vents.size == if moon.vents[1].is_sealed { 3 } else { 2 }
    if moon.vents.size == 3 { break }
  }

  expect moon.vents.size == 3 and moon.vents[2].is_erupting()
}

test "Io rests once it has had sixty vents" {
  var moon = Moon(), rng = random.new(1)
  for column in 0..each(59, 60) {
    _ = moon.open(Cell { column, row: 0 }, Recipe { aim: Aim { speed: 400 }, mixture: Tally {} })
  }

  _ = moon.step(20, edit rng)
  stir(edit moon, vec2(1000, 200), edit rng)
  expect moon.vents.size == 60
}

test "Io takes a removed vent for one that has stopped, and still counts it toward sixty" {
  var moon = Moon(), rng = random.new(1)
  for column in 0..each(59, 60) {
    recipe = Recipe { aim: Aim { speed: 400 }, mixture: Tally { frost: 1 } }
    moon.remove(moon.open(Cell { column, row: 0 }, recipe))
  }

  _ = moon.step(20, edit rng)
  stir(edit moon, vec2(1000, 200), edit rng)
  expect moon.vents.size == 60
}

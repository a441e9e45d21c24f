import ./flight { Aim }
import ./materials { Tally }

const middle = Cell { column: 0, row: 0 }
const frosty = Recipe { aim: Aim { speed: 600 }, mixture: Tally { frost: 1 } }
const gritty = Recipe { aim: Aim { speed: 500 }, mixture: Tally { grit: 1 } }

fn run(edit moon: Moon, seconds: Int) {
  var rng = random.new(seconds)
  for _ in 0..seconds * 5 { _ = moon.step(0.2, edit rng) }
}

test "a vent throws its materials in the proportions of its mixture" {
  var moon = Moon()
  _ = moon.open(middle, Recipe {
    aim: Aim { speed: 1000 },
    mixture: Tally { red_sulfur: 3, frost: 1 },
  })

  run(edit moon, 2)

  vent = moon.vents[0]
  expect 5150 < vent.flying(:red_sulfur) < 5350 and 1650 < vent.flying(:frost) < 1850
  expect vent.flying(:yellow_sulfur) == 0 and vent.flying(:grit) == 0
}

test "a vent seals at the very step when its grit outweighs its pressure, and throws no more" {
  var moon = Moon(), rng = random.new(1)
  _ = moon.open(middle, gritty)
  expect moon.vents[0].pressure() == 3300
  for _ in 0..200 {
    _ = moon.step(0.1, edit rng)
    expect moon.vents[0].is_sealed == (moon.land.weight_on(middle) > moon.vents[0].pressure())
  }

  expect moon.vents[0].is_sealed
  moon.steer(0, frosty)
  run(edit moon, 2)
  expect moon.vents[0].grains.is_empty() and moon.vents[0].recipe == gritty
}

test "a neighbor's grit can bury a vent that would have stayed open" {
  has_neighbor = each(false, true)
  var moon = Moon()
  _ = moon.open(middle, frosty)
  if has_neighbor {
    _ = moon.open(
      Cell { column: -6, row: 0 },
      Recipe { ..gritty, aim: Aim { speed: 1000, tilt: 30 } },
    )
  }

  run(edit moon, 30)
  expect moon.vents[0].is_sealed == has_neighbor
}

test "a vent seals at the very step when a newer neighbor's grit outweighs it" {
  var moon = Moon(), rng = random.new(1)
  _ = moon.open(middle, frosty)
  _ = moon.open(Cell { column: -1, row: 0 }, Recipe { ..gritty, aim: Aim { speed: 500, tilt: 30 } })
  for _ in 0..100 {
    _ = moon.step(0.2, edit rng)
    expect moon.vents[0].is_sealed == (moon.land.weight_on(middle) > moon.vents[0].pressure())
  }

  expect moon.vents[0].is_sealed
}

test "a vent that's opened under too much weight is sealed at once, and throws nothing" {
  var moon = Moon()
  _ = moon.open(middle, gritty)
  run(edit moon, 20)
  expect moon.land.weight_on(middle) > 3300

  _ = moon.open(middle, frosty)
  expect moon.vents[1].is_sealed
  run(edit moon, 1)
  expect moon.vents[1].below.frost == 200_000
}

test "a vent that runs dry isn't sealed, and a new mixture wakes it" {
  var moon = Moon()
  _ = moon.open(middle, Recipe { ..frosty, aim: Aim { speed: 1200 } })
  run(edit moon, 90)
  expect moon.vents[0].landed == Tally { frost: 200_000 }
  expect not moon.vents[0].is_erupting() and not moon.vents[0].is_sealed

  moon.steer(0, gritty)
  expect moon.vents[0].is_erupting()
}

test "one vent's mixture sorts itself on the ground: grit, then yellow, red and frost" {
  set_time_limit(120s)
  var moon = Moon()
  _ = moon.open(middle, Recipe { aim: Aim { speed: 1000 }, mixture: Tally.by(_ => 1) })
  run(edit moon, 15)

  var km = Tally {}
  for column in -90..=90 {
    for row in -90..=90 {
      cell = Cell { column, row }
      for grain in moon.land.pile(cell) {
        km.add(ground.material_of(grain.deposit), cell.center().length().to_int_clamped())
      }
    }
  }

  mean = Tally.by(material => km.get(material) / moon.vents[0].landed.get(material))
  expect mean.grit < 100
    and 170 < mean.yellow_sulfur < 270 < mean.red_sulfur < 360 < mean.frost < 460
}

test "slowing a vent doesn't blur the ring of the specks that it has already thrown" {
  set_time_limit(120s)
  var moon = Moon()
  _ = moon.open(middle, Recipe { ..frosty, aim: Aim { speed: 1200 } })
  run(edit moon, 5)
  moon.steer(0, Recipe { aim: Aim { speed: each(1200, 400) }, mixture: Tally { grit: 1 } })
  run(edit moon, 12)

  var in_ring = 0
  for column in -110..=110 {
    for row in -110..=110 {
      cell = Cell { column, row }
      if 550 < cell.center().length() < 610 { in_ring += moon.land.pile(cell).size }
    }
  }

  expect 100 * in_ring / moon.vents[0].landed.frost > 60
}

test "a vent's aim has no hold on the grains that have left it" (first: Aim, second: Aim) {
  set_time_limit(120s)
  var left_alone = Moon()
  _ = left_alone.open(middle, Recipe { aim: first, mixture: Tally.by(_ => 1) })
  run(edit left_alone, 1)

  var steered = copy left_alone
  left_alone.steer(0, Recipe { aim: first, mixture: Tally {} })
  steered.steer(0, Recipe { aim: second, mixture: Tally {} })
  run(edit left_alone, 10)
  run(edit steered, 10)
  expect steered.land == left_alone.land
}

test "a new vent gushes, and then settles" {
  (age, thrown) = each((0, 1260), (21, 504))
  var moon = Moon()
  _ = moon.open(middle, frosty)
  run(edit moon, age)
  before = moon.vents[0].below.frost
  run(edit moon, 1)
  expect (before - moon.vents[0].below.frost - thrown).abs() <= 5
}

test "many vents share a limited flow" {
  var moon = Moon()
  for column in 0..40 { _ = moon.open(Cell { column, row: 0 }, frosty) }
  run(edit moon, 1)
  expect moon.vents.all(vent => 195 <= vent.grains.size <= 205)
}

test "vents that aren't erupting take none of the shared flow" {
  var moon = Moon()
  for column in 0..40 {
    _ = moon.open(Cell { column, row: 0 }, Recipe { ..frosty, mixture: Tally {} })
  }

  _ = moon.open(middle, frosty)
  run(edit moon, 1)
  expect (moon.vents[40].grains.size - 1260).abs() <= 5
}

test "a removed vent throws no more and can't be woken, but what it has thrown comes down" {
  var moon = Moon()
  _ = moon.open(middle, frosty)
  run(edit moon, 2)
  thrown = 200_000 - moon.vents[0].below.frost
  expect moon.vents[0].flying(:frost) > 2000

  moon.remove(0)
  moon.steer(0, gritty)
  run(edit moon, 10)
  vent = moon.vents[0]
  expect vent.grains.is_empty() and vent.landed == Tally { frost: thrown }
  expect vent.recipe == frosty and not vent.is_sealed
}

test "removed vents take none of the shared flow" {
  var moon = Moon()
  for column in 0..40 { moon.remove(moon.open(Cell { column, row: 0 }, frosty)) }
  expect moon.open(middle, frosty) == 40
  run(edit moon, 1)
  expect (moon.vents[40].grains.size - 1260).abs() <= 5
}

test "the books balance, whatever vents are opened" (plans: [(i8, Aim, [u8; 4]); 2]) {
  var moon = Moon(), rng = random.new(1)
  for plan in plans {
    (column, aim, parts) = plan
    _ = moon.open(
      Cell { column, row: 0 },
      Recipe { aim, mixture: Tally.by(material => parts[Int(material)]) },
    )
    for _ in 0..3 { _ = moon.step(0.7, edit rng) }
  }

  for number, vent in moon.vents {
    for material in Material.all {
      on_ground = vent.landed.get(material)
      claim moon.land.count(deposit_of(number, material)) == on_ground
      expect vent.below.get(material) + vent.flying(material) + on_ground == material.supply
    }
  }
}

// The claims say what a step can't lose. These tests see that it does something, in worlds that are
// larger and deeper than the page's tests can wait for.
import ./rules/materials { Material }
import ./scene/paint

const middle = Cell { column: 0, row: 0 }
const gentle = Aim { speed: 400 }
const deep_frost: u32 = 0xff_f2_e8_de

fn bare_world() -> World {
  World { time: 0, moon: Moon(), paint: Paint(), rng: random.new(1) }
}

fn pixel_at(snapshot: Snapshot, cell: Cell) -> u32 {
  snapshot.paint[(cell.row + 135) * paint.columns + cell.column + 225]
}

test "each of seventy vents throws its share, and paints a ring around itself" {
  set_time_limit(120s)
  cells = List.filled_by(70, at => Cell { column: at % 10 * 40 - 180, row: at / 10 * 36 - 108 })
  var world = bare_world()
  for cell in cells {
    _ = world.open(cell, Recipe { aim: gentle, mixture: Tally { frost: 1 } })
  }

  world.run_for(15)

  snapshot = world.snapshot()
  expect snapshot.vents.size == 70
  for number, vent in cells {
    // Its share of 8,000 grains a second comes to 1,714.
    frost = world.books(number).accounts[Int(Material.frost)]
    expect 1700 <= frost.flying + frost.landed <= 1730 and frost.landed > 1300

    var found = 0
    for east in -17..=17 {
      for south in -17..=17 {
        cell = Cell { column: vent.column + east, row: vent.row + south }
        history = world.history(cell)
        expect history.layers.all(layer => layer.vent == number)
        expect (pixel_at(snapshot, cell) != 0) == (history.grains > 0)
        found += history.grains
      }
    }

    expect found == frost.landed
  }
}

test "an eruption under hundreds of grains is still listed, and the newest gives the color" {
  set_time_limit(120s)

  // At this speed a yellow ring is six cells from its vent, and a ring of frost is eleven.
  spot = Cell { column: 6, row: 0 }
  var world = bare_world()
  cover(edit world, spot, middle, Tally { yellow_sulfur: 1 }, 1)
  cover(edit world, spot, middle, Tally { yellow_sulfur: 1 }, 300)
  cover(edit world, spot, Cell { column: -5, row: 0 }, Tally { frost: 1 }, 8)

  history = world.history(spot)
  expect history.layers.map(layer => layer.vent) == [0, 1, 2]
  expect history.layers[1].grains >= 300
  expect pixel_at(world.snapshot(), spot) == deep_frost
}

// Runs a new vent until it has put that many grains on a spot, and then lets its plume fall.
fn cover(edit world: World, spot: Cell, vent: Cell, mixture: Tally, grains: Int) {
  wanted = world.moon.land.pile(spot).size + grains
  number = world.open(vent, Recipe { aim: gentle, mixture })
  for _ in 0..300 {
    if world.moon.land.pile(spot).size < wanted { world.run_for(1) }
  }

  world.steer(number, Recipe { aim: gentle, mixture: Tally {} })
  world.run_for(5)
}

test "every flying grain is drawn where it is, even after its vent has sealed" {
  var world = bare_world()
  _ = world.open(
    Cell { column: -30, row: 10 },
    Recipe {
      aim: Aim { speed: 1200, tilt: 20 },
      mixture: Tally { red_sulfur: 1, yellow_sulfur: 1, frost: 1 },
    },
  )

  _ = world.open(middle, Recipe { aim: gentle, mixture: Tally { grit: 1 } })
  for _ in 0..100 {
    if not world.moon.vents[1].is_sealed { world.step(0.1) }
  }

  expect world.moon.vents[1].is_sealed and world.moon.vents.all(vent => vent.grains.size > 100)
  specks = world.snapshot().specks
  var drawn = 0
  for number, origin in [vec2(-177, 63), vec2(3, 3)] {
    for grain in world.moon.vents[number].grains {
      seen = speck.unpack(specks, drawn)
      expect seen.material == grain.material and seen.at.z == grain.flight.at.y
      expect seen.at.xy() == origin + grain.flight.offset()
      drawn += 1
    }
  }

  expect specks.size == drawn * speck.numbers_each
}

// A frame lasts at most 0.1 seconds, or four times that in fast forward.
type FrameMilliseconds = Int where 1 <= it <= 400

test "every grain comes down, however its vent is steered meanwhile" (
  first: Aim,
  second: Aim,
  material: Material,
  frame: FrameMilliseconds,
) {
  set_time_limit(120s)
  var world = bare_world(), mixture = Tally {}
  mixture.add(material, 1)
  _ = world.open(middle, Recipe { aim: first, mixture })
  for _ in 0..2 { world.step(F32(frame) / 1000) }
  thrown = material.supply - world.moon.vents[0].below.get(material)

  // The fastest flight, straight up, takes 8.9 seconds.
  world.steer(0, Recipe { aim: second, mixture: Tally {} })
  world.run_for(11)
  expect world.moon.vents[0].landed.get(material) == thrown
}

test "every visit begins with the same three vents and rings, and then goes its own way" {
  set_time_limit(120s)
  var one = World(1), other = World(2)
  expect one.reports().map(vent => vent.state) == [:sealed, :erupting, :erupting]
  expect one.snapshot() == other.snapshot()

  one.step(0.1)
  other.step(0.1)
  expect one.snapshot().specks != other.snapshot().specks
}

// The claims say what a step can't lose. These tests see that it does something, in worlds that are
// larger and deeper than the page's tests can wait for.
import ./presets { Preset }
import ./scene/paint

const middle = Cell { column: 0, row: 0 }
const gentle = Aim { speed: 400 }
const deep_frost: u32 = 0xff_f2_e8_de

fn bare_world() -> World {
  World { time: 0, moon: Moon(), paint: Paint(), rng: random.new(1) }
}

fn pixel_at(snapshot: Snapshot, cell: Cell) -> u32 {
  snapshot.paint[(cell.row + 135) * paint.columns + cell.column + 225]
}

test "each of seventy vents throws its share, and paints a ring around itself" {
  set_time_limit(120s)
  cells = List.filled_by(70, at => Cell { column: at % 10 * 40 - 180, row: at / 10 * 36 - 108 })
  var world = bare_world()
  for cell in cells {
    _ = world.open(cell, Recipe { aim: gentle, mixture: Tally { frost: 1 } })
  }

  world.run_for(15)

  snapshot = world.snapshot()
  expect snapshot.vents.size == 70
  for number, vent in cells {
    // Its share of 8,000 grains a second comes to 1,714.
    frost = world.books(number).accounts[Int(Material.frost)]
    expect 1700 <= frost.flying + frost.landed <= 1730 and frost.landed > 1300

    var found = 0
    for east in -17..=17 {
      for south in -17..=17 {
        cell = Cell { column: vent.column + east, row: vent.row + south }
        history = world.history(cell)
        expect history.layers.all(layer => layer.vent == number)
        expect (pixel_at(snapshot, cell) != 0) == (history.grains > 0)
        found += history.grains
      }
    }

    expect found == frost.landed
  }
}

test "an eruption under hundreds of grains is still listed, and the newest gives the color" {
  set_time_limit(120s)

  // At this speed a yellow ring is six cells from its vent, and a ring of frost is eleven.
  spot = Cell { column: 6, row: 0 }
  var world = bare_world()
  cover(edit world, spot, middle, Tally { yellow_sulfur: 1 }, 1)
  cover(edit world, spot, middle, Tally { yellow_sulfur: 1 }, 300)
  cover(edit world, spot, Cell { column: -5, row: 0 }, Tally { frost: 1 }, 8)

  history = world.history(spot)
  expect history.layers.map(layer => layer.vent) == [0, 1, 2]
  expect history.layers[1].grains >= 300
  expect pixel_at(world.snapshot(), spot) == deep_frost
}

// Runs a new vent until it has put that many grains on a spot, and then lets its plume fall.
fn cover(edit world: World, spot: Cell, vent: Cell, mixture: Tally, grains: Int) {
  wanted = world.moon.land.pile(spot).size + grains
  number = world.open(vent, Recipe { aim: gentle, mixture })
  for _ in 0..300 {
    if world.moon.land.pile(spot).size < wanted { world.run_for(1) }
  }

  world.steer(number, Recipe { aim: gentle, mixture: Tally {} })
  world.run_for(5)
}

test "every flying grain is drawn where it is, even after its vent has sealed" {
  var world = bare_world()
  _ = world.open(
    Cell { column: -30, row: 10 },
    Recipe {
      aim: Aim { speed: 1200, tilt: 20 },
      mixture: Tally { red_sulfur: 1, yellow_sulfur: 1, frost: 1 },
    },
  )

  _ = world.open(middle, Recipe { aim: gentle, mixture: Tally { grit: 1 } })
  for _ in 0..100 {
    if not world.moon.vents[1].is_sealed { world.step(0.1) }
  }

  expect world.moon.vents[1].is_sealed and world.moon.vents.all(vent => vent.grains.size > 100)
  specks = world.snapshot().specks
  var drawn = 0
  for number, origin in [vec2(-177, 63), vec2(3, 3)] {
    for grain in world.moon.vents[number].grains {
      seen = speck.unpack(specks, drawn)
      expect seen.material == grain.material and seen.at.z == grain.flight.at.y
      expect seen.at.xy() == origin + grain.flight.offset()
      drawn += 1
    }
  }

  expect specks.size == drawn * speck.numbers_each
}

// A frame lasts at most 0.1 seconds, or four times that in fast forward.
type FrameMilliseconds = Int where 1 <= it <= 400

test "every grain comes down, however its vent is steered meanwhile" (
  first: Aim,
  second: Aim,
  material: Material,
  frame: FrameMilliseconds,
) {
  set_time_limit(120s)
  var world = bare_world(), mixture = Tally {}
  mixture.add(material, 1)
  _ = world.open(middle, Recipe { aim: first, mixture })
  for _ in 0..2 { world.step(F32(frame) / 1000) }
  thrown = material.supply - world.moon.vents[0].below.get(material)

  // The fastest flight, straight up, takes 8.9 seconds.
  world.steer(0, Recipe { aim: second, mixture: Tally {} })
  world.run_for(11)
  expect world.moon.vents[0].landed.get(material) == thrown
}

test "every visit begins with the same three vents and rings, and then goes its own way" {
  set_time_limit(120s)
  var one = World(1), other = World(2)
  expect one.reports().map(vent => vent.state) == [:sealed, :erupting, :erupting]
  expect one.snapshot() == other.snapshot()

  one.step(0.1)
  other.step(0.1)
  expect one.snapshot().specks != other.snapshot().specks
}

test "while nothing erupts or flies, an hour's stops add nothing to keep" {
  set_time_limit(120s)
  var world = bare_world()
  _ = world.open(middle, Recipe { aim: gentle, mixture: Tally { grit: 1 } })
  _ = world.open(Cell { column: 90, row: 0 }, Recipe { aim: gentle, mixture: Tally {} })
  _ = world.open(Cell { column: -90, row: 0 }, Recipe { aim: gentle, mixture: Tally { frost: 1 } })
  world.run_for(2)
  world.remove(2)
  world.run_for(18)
  expect world.reports().map(vent => vent.state) == [:sealed, :quiet, :quiet]

  kept = copy world.diary
  world.run_for(3600)
  expect world.last_stop() == 3620 and world.diary == kept
  expect world.books_at(0, 3000) == world.books(0) and world.reports_at(3000).size == 3
}

// A stop has to show what was there. The model is a copy of all that the world showed at the time.
data Sight { vents: List<Report>, books: List<Books?>, spots: List<History>, paint: List<u32> }

const spots = List.filled_by(40, at => Cell { column: at - 20, row: 0 })

// Only a vent that's erupting is drawn by its age.
fn as_drawn(vent: Report) -> Report {
  if vent.state == :erupting { vent } else { Report { ..vent, age: 0 } }
}

// Both of these also ask for the books of one vent too many.
fn sight_of(world: World) -> Sight {
  vents = world.reports()
  Sight {
    vents: vents.map(as_drawn),
    books: vents.map(vent => some(world.books(vent.number))) + [none],
    spots: spots.map(cell => world.history(cell)),
    paint: world.snapshot().paint,
  }
}

fn sight_at(world: World, stop: Stop) -> Sight {
  snapshot = world.snapshot_at(stop)
  expect snapshot.specks.is_empty() and snapshot.vents == world.reports_at(stop)
  Sight {
    vents: snapshot.vents.map(as_drawn),
    books: List.filled_by(snapshot.vents.size + 1, number => world.books_at(number, stop)),
    spots: spots.map(cell => world.history_at(cell, stop)),
    paint: snapshot.paint,
  }
}

// The vents are slow and close together, so that they soon cover and seal each other.
type Column = Int where -3 <= it <= 3
type Mixture = nothing | frost | cinders
type Act = wait | open(Column, Mixture) | steer(u8, Mixture, is_tilted: Bool) | remove(u8)

// These are exact as floats. The longest step passes two stops at once.
type Sixteenths = Int where 0 <= it <= 40

fn recipe_of(kind: Mixture, is_tilted: Bool = false) -> Recipe {
  mixture = match kind {
    :nothing => Tally {}
    :frost => Tally { frost: 1 }
    :cinders => Tally { red_sulfur: 1, grit: 9 }
  }

  Recipe { aim: Aim { speed: 400, tilt: if is_tilted { 20 } else { 0 } }, mixture }
}

test "every stop shows just what the world showed then, whatever has happened since" (
  acts: [(Act, Sixteenths); 16],
) {
  set_time_limit(240s)
  var world = bare_world(), age = 0
  var seen: List<Sight> = [sight_of(world)]
  _ = world.open(middle, recipe_of(:cinders))
  for (act, length) in acts {
    match act {
      :wait => {}
      :open(column, kind) => _ = world.open(Cell { column, row: 0 }, recipe_of(kind))
      :steer(lot, kind, is_tilted) =>
        world.steer(lot % world.reports().size, recipe_of(kind, is_tilted))
      :remove(lot) => world.remove(lot % world.reports().size)
    }

    world.step(F32(length) / 16)
    age += length
    while seen.size <= age / 16 { seen.push(sight_of(world)) }
    expect world.last_stop() == age / 16
  }

  for stop, sight in seen { expect sight_at(world, Stop(stop)) == sight }
}

test "a new visit has fifty seconds of stops, and starting again leaves only a bare one" {
  set_time_limit(120s)
  var world = World(1)
  expect world.last_stop() == 50 and sight_at(world, 50) == sight_of(world)
  expect [0, 1, 25, 26].map(stop => world.reports_at(Stop(stop)).size) == [0, 1, 1, 3]
  first = sight_at(world, 0)

  world.clear()
  expect world.last_stop() == 0 and sight_of(world) == first
  _ = world.open(middle, recipe_of(:frost))
  world.step(1)
  expect sight_at(world, 0) == first and sight_at(world, 1) == sight_of(world)
}

test "a cinder cone that has sealed is still erupting at 0:05, and its books add up at every stop" {
  set_time_limit(120s)
  var world = bare_world()
  _ = world.open(middle, Preset.cinder.recipe())
  for _ in 0..300 { world.step(0.1) }
  expect world.reports()[0].state == :sealed
  expect world.books(0).accounts.all(account => account.flying == 0)

  expect world.reports_at(5)[0].state == :erupting
  expect world.books_at(0, 5) is some(early)
    and 9500 < early.accounts[Int(Material.grit)].flying < 9900
  for stop in 1..=world.last_stop() {
    books = world.books_at(0, stop) else panic("it opened before the first stop")
    expect books.accounts.map(row => row.below + row.flying + row.landed)
      == [200_000, 200_000, 200_000, 60_000]
    expect (world.reports_at(stop)[0].state == :sealed) == (books.load > books.pressure)
  }
}

test "a vent that's removed before time passes leaves no speck, and bare ground at 0:20" {
  set_time_limit(120s)
  var world = bare_world()
  world.remove(world.open(middle, Preset.frost.recipe()))
  for _ in 0..20 {
    world.run_for(1)
    expect world.snapshot().specks.is_empty()
  }

  expect world.last_stop() == 20 and world.moon.land.piles.size == 0
}

test "a removed vent's flying grains are still drawn, and only later stops have it removed" {
  set_time_limit(120s)
  var world = bare_world()
  _ = world.open(middle, recipe_of(:frost))
  world.step(1)
  before = world.snapshot()
  world.remove(0)
  expect world.snapshot().specks == before.specks and not before.specks.is_empty()

  world.step(1)
  expect world.reports_at(1) == before.vents and world.reports_at(2)[0].is_removed
}

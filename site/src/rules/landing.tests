// Where and when grains come down. These throw grit, whose flight nothing disturbs.
import random
import shading { Vec2, sqrt, vec2 }
import ./flight { Aim, gravity }
import ./ground { Cell, vent_of }
import ./materials { Tally }
import ./moon { Moon }
import ./vent { Recipe }

const middle = Cell { column: 0, row: 0 }

test "a leaning vent buries itself in the same time, however long the frames are" {
  set_time_limit(120s)
  frame = each(16, 400)
  var moon = Moon(), rng = random.new(1)
  _ = moon.open(middle, Recipe { aim: Aim { speed: 800, tilt: 30 }, mixture: Tally { grit: 1 } })
  for _ in 0..6000 / frame { _ = moon.step(F32(frame) / 1000, edit rng) }
  expect not moon.vents[0].is_sealed
  for _ in 0..2400 / frame { _ = moon.step(F32(frame) / 1000, edit rng) }
  expect moon.vents[0].is_sealed
}

test "of two vents that are alike, the older isn't the first to reach more spots" {
  set_time_limit(120s)
  var moon = Moon(), rng = random.new(1)
  for _ in 0..2 {
    _ = moon.open(middle, Recipe { aim: Aim { speed: 1200 }, mixture: Tally { grit: 1 } })
  }

  for _ in 0..12 { _ = moon.step(0.4, edit rng) }

  var firsts = [0, 0]
  for column in -8..=8 {
    for row in -8..=8 {
      firsts[vent_of(moon.land.pile(Cell { column, row })[0].deposit)] += 1
    }
  }

  expect (firsts[0] - firsts[1]).abs() < 40
}

// A frame lasts at most 0.1 seconds, or four times that in fast forward.
type FrameMilliseconds = Int where 4 <= it <= 400

data Touchdown { vent: Int, place: Vec2, time: F32 }

// Works out from its parabola where and when each flying grain will meet the ground.
fn foretell(moon: Moon) -> List<Touchdown> {
  var foretold = List<Touchdown>()
  for number, vent in moon.vents {
    for grain in vent.grains {
      (height, rise) = (grain.flight.at.y, grain.flight.velocity.y)
      time = (rise + sqrt(rise * rise + 2 * gravity * height)) / gravity
      place = vent.place() + grain.flight.offset() + grain.flight.ground_velocity() * time
      foretold.push(Touchdown { vent: number, place, time })
    }
  }

  foretold.sorted_by(touchdown => touchdown.time)
}

// Rounding can put a grain on either side of a border that's within ten meters of it.
fn doubtful_cells(foretold: [Touchdown]) -> Set<Cell> {
  corners = [vec2(-1, -1), vec2(-1, 1), vec2(1, -1), vec2(1, 1)]
  var doubtful = Set<Cell>()
  for touchdown in foretold {
    cells = corners.map(corner => Cell.at(touchdown.place + corner * 0.01))
    if cells.all(cell => cell == cells[0]) { continue }
    for cell in cells { _ = doubtful.add(cell) }
  }

  doubtful
}

test "grains lie where they came down, and in that order, however long the frames are" (
  aims: [Aim; 3],
  frame: FrameMilliseconds,
) {
  set_time_limit(120s)
  var moon = Moon(), rng = random.new(1)
  for column, aim in aims {
    _ = moon.open(Cell { column, row: 5 }, Recipe { aim, mixture: Tally { grit: 1 } })
  }

  _ = moon.step(0.1, edit rng)
  foretold = foretell(moon)
  for number, aim in aims { moon.steer(number, Recipe { aim, mixture: Tally {} }) }
  for _ in 0..5000 / frame { _ = moon.step(F32(frame) / 1000, edit rng) }

  var piles = Map<Cell, List<Touchdown>>()
  for touchdown in foretold {
    piles.get_or_insert(Cell.at(touchdown.place), []).push(touchdown)
  }

  doubtful = doubtful_cells(foretold)
  expect doubtful.size < piles.size
  for cell, pile in piles {
    if doubtful.has(cell) { continue }
    expect moon.land.pile(cell).size == pile.size

    // Rounding can swap two grains that land within a millisecond.
    for at, grain in moon.land.pile(cell) {
      expect pile.any(
        touchdown => touchdown.vent == vent_of(grain.deposit)
          and (touchdown.time - pile[at].time).abs() < 0.001
      )
    }
  }
}

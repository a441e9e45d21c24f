// The canopy, where falling specks run into rising ones. Nothing here draws an umbrella. Specks
// that meet share their momentum, so the jet holds up a crowded sheet that slides off its sides.
import shading { Vec2, exp }
import ./flight { Flight }

const columns = 48
const rows = 32
const cells_to_ceiling = 28

// How readily specks meet. At 0 each would fly alone, and they'd fill a disk instead of a ring.
const stickiness: F32 = 150

data Crowd { count: F32 = 0, falling: F32 = 0, momentum: Vec2 = Vec2.zero() }

// A census of one plume's specks, on a grid that goes outward from its axis and upward.
pub type Canopy { crowds: List<Crowd>, cells_per_km: F32, shift: Vec2, total: F32 = 0 }

// `shift` moves the grid by a part of a cell. Vary it, or the cells will show in the plume.
pub fn Canopy.new(ceiling: F32, shift: Vec2) -> Canopy {
  Canopy {
    crowds: List.filled(columns * rows, Crowd {}),
    cells_per_km: cells_to_ceiling / ceiling,
    shift,
  }
}

fn Canopy.cell_of(self, flight: Flight) -> Int? {
  column = (flight.at.x * @cells_per_km + @shift.x).to_int_clamped(0, columns)
  row = (flight.at.y * @cells_per_km + @shift.y).to_int_clamped(0, rows)
  if column < columns and row < rows { row * columns + column } else { none }
}

pub fn Canopy.count(edit self, speck: Flight) {
  @total += 1
  cell = @cell_of(speck) else return
  edit crowd = @crowds[cell]
  crowd.count += 1
  crowd.momentum += speck.velocity
  if speck.velocity.y < 0 { crowd.falling += 1 }
}

// Pulls a speck that has been counted toward the mean velocity of those around it. All in a cell
// are pulled by the same share, so their momentum is kept.
pub fn Canopy.jostle(self, edit speck: Flight, seconds: F32) {
  cell = @cell_of(speck) else return
  crowd = @crowds[cell]
  if crowd.falling == 0 { return }

  share = 1 - exp(-stickiness * seconds * crowd.falling / @total)
  speck.velocity = speck.velocity.mix(crowd.momentum / crowd.count, share)
}

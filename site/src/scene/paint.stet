// A picture of the deposits, with a pixel for each cell of the region that can be seen.
import shading { Rgba, sqrt, transparent }
import ../rules/ground { Cell, Deposit, Ground, cell_km, deposit_of }
import ../rules/materials { Material }
import ../rules/surface
import ./colors
import ./stage { region_height, region_width }

pub const columns = region_width / cell_km
const rows = region_height / cell_km

// A pixel's alpha is the square root of its pile's depth, as a share of this many grains. Its color
// is already scaled by that.
pub const deepest: F32 = 256

pub type Paint { pub readonly pixels: List<u32> }

pub fn Paint.new() -> Paint { Paint { pixels: List.filled(columns * rows, u32(0)) } }

pub fn Paint.refresh(edit self, cells: [Cell], land: Ground) {
  for cell in cells {
    at = position_of(cell) else continue
    @pixels[at] = color_of(land.pile(cell)).to_bytes()
  }
}

fn position_of(cell: Cell) -> Int? {
  (column, row) = (cell.column + columns / 2, cell.row + rows / 2)
  if 0 <= column < columns and 0 <= row < rows { row * columns + column } else { none }
}

fn color_of(pile: [Deposit]) -> Rgba {
  showing = surface.showing(pile)
  var sum = transparent
  for material in Material.all {
    // A lump of grit is larger than a speck.
    area = if material == :grit { 3 } else { 1 }
    sum += colors.landed(material).opaque() * F32(showing.get(material) * area)
  }

  sum / max(sum.a, 1) * sqrt(min(F32(pile.size) / deepest, 1))
}

test "a fall beyond the region's east edge doesn't wrap round to its west" {
  beyond = Cell { column: columns / 2, row: 0 }
  var land = Ground(), paint = Paint()
  land.receive(beyond, deposit_of(0, :frost))
  paint.refresh([beyond], land)
  expect paint.pixels.all(pixel => pixel == 0)
}

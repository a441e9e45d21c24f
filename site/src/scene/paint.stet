// A picture of the deposits, with a pixel for each cell of the region that can be seen.
import shading { Rgba, sqrt, transparent }
import ../rules/ground { Cell, Dated, Ground, Stop, cell_km, fallen_by }
import ../rules/materials { Material, Tally }
import ../rules/surface
import ./colors
import ./stage { region_height, region_width }

pub const columns = region_width / cell_km
const rows = region_height / cell_km

// A pixel's alpha is the square root of its pile's depth, as a share of this many grains. Its color
// is already scaled by that.
pub const deepest: F32 = 256

pub type Paint { pub readonly pixels: List<u32> }
  claim @pixels.size == columns * rows

// Every pixel is that of the pile which now lies on its cell.
pub spec fn Paint.shows(self, land: Ground) -> Bool { is_picture_of(@pixels, land) }

pub spec fn is_picture_of(pixels: [u32], land: Ground) -> Bool {
  pixels.size == columns * rows
    and every at in 0..pixels.size { pixels[at] == pixel_of(land.pile(cell_at(at))) }
}

// The pixels go in rows from the north-west corner, and the map's middle is the picture's.
spec fn cell_at(position: Int) -> Cell {
  Cell { column: position % columns - columns / 2, row: position / columns - rows / 2 }
}

pub fn Paint.new() -> Paint { Paint { pixels: List.filled(columns * rows, pixel_of([])) } }

// The picture as it was at a stop. It's made afresh from the piles, since keeping one for each
// second would take gigabytes.
pub fn pixels_at(land: Ground, stop: Stop) -> List<u32> {
  claim result.size == columns * rows
  claim every at in 0..result.size { result[at] == pixel_of(land.pile_at(cell_at(at), stop)) }

  var pixels = List.filled(columns * rows, pixel_of([]))

  // Going through the piles is much quicker than looking up each pixel's.
  for cell, pile in land.piles {
    invariant pixels.size == columns * rows and every at in 0..pixels.size {
      pixels[at]
        == (if _rest.has(cell_at(at)) {
          pixel_of([])
        } else {
          pixel_of(land.pile_at(cell_at(at), stop))
        })
    }

    at = position_of(cell) else continue
    pixels[at] = pixel_of(fallen_by(pile, stop))
  }

  pixels
}

pub fn Paint.refresh(edit self, cells: [Cell], land: Ground) {
  claim every at in 0..@pixels.size {
    @pixels[at]
      == (if cells.has(cell_at(at)) { pixel_of(land.pile(cell_at(at))) } else { (old @pixels)[at] })
  }

  for cell in cells {
    at = position_of(cell) else continue
    @pixels[at] = pixel_of(land.pile(cell))
  }
}

fn position_of(cell: Cell) -> Int? {
  claim every at in 0..columns * rows { (result == at) == (cell_at(at) == cell) }

  (column, row) = (cell.column + columns / 2, cell.row + rows / 2)
  if 0 <= column < columns and 0 <= row < rows { row * columns + column } else { none }
}

fn pixel_of(pile: [Dated]) -> u32 {
  // However deep a pile is, its color is that of the grains that show. Depth only scales it.
  claim result == (color_of(surface.showing(pile)) * thickness(pile.size)).to_bytes()

  (color_of(surface.showing(pile)) * thickness(pile.size)).to_bytes()
}

fn thickness(grains: Size) -> F32 { sqrt(min(F32(grains) / deepest, 1)) }

fn color_of(showing: Tally) -> Rgba {
  var sum = transparent
  for material in Material.all {
    // A lump of grit is larger than a speck.
    area = if material == :grit { 3 } else { 1 }
    sum += colors.landed(material).opaque() * F32(showing.get(material) * area)
  }

  sum / max(sum.a, 1)
}

import ../rules/ground { dated, deposit_of }

// Each run is a number of grains of one material, from the bottom up.
fn pile_of(runs: [(Material, Int)]) -> List<Dated> {
  runs.flat_map(((material, grains)) => List.filled(grains, dated(deposit_of(0, material), 0)))
}

// Red, green, blue and alpha, from 0 to 255.
fn channels(runs: [(Material, Int)]) -> List<Int> {
  pixel = pixel_of(pile_of(runs))
  List.filled_by(4, channel => Int(u8.wrap(pixel >> (8 * channel))))
}

test "eight grains hide any depth of another material" {
  (under, depth) = (each(Material.all), each(248, 1000, 70_000))
  expect channels([(under, depth), (:red_sulfur, 8)]) == [214, 64, 20, 255]
  expect channels([(under, depth), (:yellow_sulfur, 8)]) == [245, 204, 61, 255]
  expect channels([(under, depth), (:frost, 8)]) == [222, 232, 242, 255]
  expect channels([(under, depth), (:grit, 8)]) == [23, 20, 23, 255]
}

test "the grains that show mix their colors, and a lump of grit counts for three specks" {
  expect channels([(:red_sulfur, 300), (:frost, 4)]) == [218, 148, 131, 255]
  expect channels([(:frost, 300), (:grit, 2)]) == [122, 126, 133, 255]
}

test "bare ground is clear, and a pixel grows with the square root of its pile's depth" {
  expect channels([]) == [0, 0, 0, 0]
  expect channels([(:red_sulfur, 1)]) == [13, 4, 1, 16]
  expect channels([(:red_sulfur, 16)]) == [54, 16, 5, 64]
}

test "a fall paints the one pixel that the terrain reads for its place" {
  cell = Cell { column: each(-225, -1, 0, 224), row: each(-135, 7, 134) }
  var land = Ground(), paint = Paint()
  land.receive(cell, deposit_of(0, :frost))
  paint.refresh([cell], land)

  uv = stage.region_uv(cell.center())
  (across, down) = ((uv.x * 450).floor().to_int_clamped(), (uv.y * 270).floor().to_int_clamped())
  expect paint.pixels[down * 450 + across] != 0 and paint.pixels.count(pixel => pixel != 0) == 1
}

test "a fall beyond the region's east edge doesn't wrap round to its west" {
  beyond = Cell { column: columns / 2, row: 0 }
  var land = Ground(), paint = Paint()
  land.receive(beyond, deposit_of(0, :frost))
  paint.refresh([beyond], land)
  expect paint.pixels.all(pixel => pixel == 0)
}

import ../rules/ground { Cell, Ground, deposit_of }

fn dust_of(grains: Int) -> Rgba {
  north_west = Cell { column: -225, row: -135 }
  var land = Ground(), picture = paint.Paint()
  for _ in 0..grains { land.receive(north_west, deposit_of(0, :frost)) }
  picture.refresh([north_west], land)
  Rgba.from_bytes(picture.pixels[0])
}

test "rock shows through a few grains, and eight hide it" {
  (bare, thin, enough, deep) = (dust_of(0), dust_of(4), dust_of(8), dust_of(1000))
  for step in 0..100 {
    place = vec2(F32(step) * 0.7, 3)
    expect cover(bare, place) == 0 and 0.49 < cover(thin, place) < 0.76
    expect cover(enough, place) > 0.99 and cover(deep, place) == 1
  }
}

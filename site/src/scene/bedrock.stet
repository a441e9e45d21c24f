// Io's old surface, on which the plumes paint. It's only scenery, and is worked out just once.
import graphics { Texture }
import shading { Rgb, Rgba, Vec2, floor, noise, random, rgb, smoothstep, vec2 }
import ./stage { region_height, region_width }

const ochre = rgb(0.215, 0.135, 0.04)
const olive = rgb(0.145, 0.105, 0.036)
const rust = rgb(0.17, 0.078, 0.026)
const straw = rgb(0.28, 0.2, 0.07)
const basalt = rgb(0.018, 0.015, 0.014)

// At most one old crater lies in each square that's this many kilometers wide.
const crater_spacing: F32 = 210

// The texture's alpha is the height of the land. `detail` sets its size, in steps of 900 pixels.
pub fn bake(detail: Int) -> Texture {
  (width, height) = (region_width / 3 * detail, region_height / 3 * detail)
  km_per_pixel = 3 / F32(detail)
  texture = graphics.create_writable_texture(width, height)
  texture.fill((column, row) => surface(vec2(F32(column), F32(row)) * km_per_pixel))
  texture
}

fn surface(place: Vec2) -> Rgba {
  warped = place + vec2(rough(place / 130), rough(place / 130 + 31)) * 110
  (broad, patches, grain) = (rough(warped / 520), rough(warped / 210 + 9), rough(place / 22))
  plains = olive
    .mix(ochre, smoothstep(0.3, 0.55, broad))
    .mix(rust, smoothstep(0.46, 0.25, patches) * 0.8)
    .mix(straw, smoothstep(0.55, 0.72, patches) * 0.8)

  crater = crater_distance(warped) + (grain - 0.5) * 0.7
  pit = smoothstep(1.05, 0.9, crater)
  color = plains
    .mix(straw, smoothstep(3.2, 2.2, crater) * 0.35)
    .mix(rust, smoothstep(2.2, 1, crater) * 0.85)
    .mix(basalt, pit * 0.92)

  mesas = smoothstep(0.57, 0.585, patches) * 0.25 + smoothstep(0.4, 0.39, broad) * 0.2
  mountains = smoothstep(0.62, 0.8, broad) * (0.6 + rough(place / 60)) * 2
  (color * (0.85 + grain * 0.3)).with_alpha(mesas + mountains + grain * 0.12 - pit * 0.3)
}

// Noise at five scales. Each is turned from the last, which hides the grid that it's made on.
pub fn rough(at: Vec2) -> F32 {
  var sum: F32 = 0, strength: F32 = 0.516, point = at
  for _ in 0..5 {
    sum += noise(point) * strength
    point = point.rotate(vec2(1.7, 1.2)) + 5
    strength *= 0.5
  }

  sum
}

// How far a place is from the middle of its square's crater, in that crater's radii.
fn crater_distance(place: Vec2) -> F32 {
  square = (place / crater_spacing).map(floor)
  seed = (square.x * 57 + square.y * 1301).to_int_clamped(0, 1_000_000) * 4
  if random(seed) < 0.5 { return 9 }

  middle = (square + 0.3 + vec2(random(seed + 1), random(seed + 2)) * 0.4) * crater_spacing
  (place - middle).length() / (5 + random(seed + 3).powi(2) * 16)
}

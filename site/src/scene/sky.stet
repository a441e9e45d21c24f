// Stars, Jupiter and the sun. Io keeps one face to Jupiter, so that hangs still while the sun goes
// round, and passes behind it once in each orbit. It's only scenery, and isn't to scale.
import math { tau }
import shading {
  Rgb, Vec2, Vec3, abs, cos, exp, floor, noise, random, rgb, sin, smoothstep, sqrt, vec2, vec3,
}
import ./bedrock { rough }
import ./stage { Stage }

// Both are in seconds.
const orbit: F32 = 180
const first_eclipse: F32 = 62

const cream = rgb(0.72, 0.62, 0.47)
const tan = rgb(0.36, 0.17, 0.075)
const slate = rgb(0.2, 0.18, 0.17)
const brick = rgb(0.55, 0.15, 0.05)
const sunshine = rgb(1, 0.92, 0.78)

// `angle` is how far the sun has gone past Jupiter. `daylight` runs from 0, in an eclipse, to 1.
pub type Sky {
  time: F32,
  angle: F32,
  jupiter: Vec2,
  radius: F32,
  sun: Vec2,
  pub readonly daylight: F32,
}

pub fn Sky.new(time: F32, stage: Stage) -> Sky {
  radius = stage.sky_height() * 0.225
  jupiter = vec2(stage.size.x / 2 - radius * 1.45, stage.camera().top_left.y + radius * 1.2)
  angle = (time - first_eclipse) / orbit * tau
  radii_to_sun = (angle / 2).tan().clamp(-50, 50) * 7.4
  Sky {
    time,
    angle,
    jupiter,
    radius,
    sun: jupiter + vec2(radii_to_sun * radius, 0),
    daylight: smoothstep(0.85, 1.15, abs(radii_to_sun)),
  }
}

// `pixel` is the size of one.
pub fn Sky.color_at(self, point: Vec2, pixel: F32) -> Rgb {
  to_sun = (point - @sun).length()
  glare = sunshine * (@daylight * (exp(-to_sun / 9) + 0.07 * exp(-to_sun / 45)))
  space = stars(point, pixel) * (1 - @daylight * 0.65) + sunshine * smoothstep(7, 4, to_sun)

  on_disk = (point - @jupiter) / @radius
  past_limb = (on_disk.length() - 1) * @radius
  if past_limb > 60 { return space + glare }

  // With the sun behind it, Jupiter's air shines as a thin ring.
  halo = rgb(1, 0.5, 0.25) * (exp(-abs(past_limb) / 2.2) * exp(-to_sun / @radius * 1.1) * 1.2)
  space.mix(@clouds(on_disk), smoothstep(pixel, -pixel, past_limb)) + halo + glare
}

// Each square of the sky has one star, and most are too faint to see.
fn stars(point: Vec2, pixel: F32) -> Rgb {
  square = (point / 34).map(floor)
  seed = (square.x * 131 + square.y * 7919 + 500_000).to_int_clamped(0, 1_000_000) * 4
  star = (square + 0.15 + vec2(random(seed), random(seed + 1)) * 0.7) * 34
  tint = rgb(0.7, 0.8, 1).mix(rgb(1, 0.85, 0.7), random(seed + 2))
  tint
    * (random(seed + 3).powi(9) * 2 * smoothstep(max(2, pixel * 1.1), 0, (point - star).length()))
}

// `on_disk` is in Jupiter's radii, from its middle.
fn Sky.clouds(self, on_disk: Vec2) -> Rgb {
  normal = Vec3.of(on_disk, sqrt(max(1 - on_disk.dot(on_disk), 0.001)))
  lit = smoothstep(-0.08, 0.9, normal.dot(vec3(sin(@angle), 0, -cos(@angle))))
  tipped = on_disk.rotate(shading.direction(0.14))
  longitude = tipped.x.atan2(normal.z) - @time * 0.02
  belts(longitude, tipped.y) * (0.004 + lit * (0.45 + normal.z * 0.45))
}

fn belts(longitude: F32, south: F32) -> Rgb {
  eddies = rough(vec2(longitude * 5, south * 17)) - 0.5
  band = south + eddies * 0.085
  darkness = smoothstep(0.15, 0.06, abs(abs(band) - 0.23)) * 0.65 + noise(vec2(band * 19, 3)) * 0.45
  color = cream.mix(tan, darkness + eddies * 0.3).mix(slate, smoothstep(0.5, 1, abs(band)))

  from_spot = vec2(sin((longitude + 0.45) / 2) * 9, (band - 0.37) * 10).length()
  color.mix(cream, smoothstep(1.35, 1.1, from_spot)).mix(brick, smoothstep(1.05, 0.7, from_spot))
}

test "the sun is hidden for a short while in each orbit" {
  stage = Stage(800, 600)
  dark_seconds =
    List.filled_by(360, second => second).filter(second => Sky(F32(second), stage).daylight < 0.5)
  expect dark_seconds.size == 30 and dark_seconds[0] == 55 and dark_seconds[15] == 235
}

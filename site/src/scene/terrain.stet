// The ground, as both views show it.
import graphics { Texture }
import shading { Rgb, Rgba, Vec2, clamp, noise, saturate, sqrt, vec2 }
import ../rules/surface
import ./paint
import ./stage { region_uv }

const sunward = vec2(-2.5, -2)

pub fn color_at(place: Vec2, bedrock: Texture, deposits: Texture) -> Rgb {
  (rock, dust) = (bedrock.sample(region_uv(place)), dust_at(place, deposits))
  shade = rock.rgb().map(sqrt).mix(dust.rgb() / max(dust.a, 0.001), cover(dust, place))

  // Slopes that face the sun are brighter, so a ring still stands out when it's been painted over.
  rock_slope = rock.a - bedrock.sample(region_uv(place + sunward)).a
  dust_slope = dust.a - dust_at(place + sunward * 3, deposits).a
  shade.times(shade) * clamp(0.92 + rock_slope * 3 + dust_slope * 1.7, 0.35, 1.2)
}

// How much of the rock the dust hides. The noise makes a thin fall look powdery.
fn cover(dust: Rgba, place: Vec2) -> F32 {
  grains = dust.a * dust.a * paint.deepest
  saturate(grains / surface.depth * (1 + noise(place / 1.7) * 0.5))
}

// The deposits are blurred and roughened by about a cell, which hides the cells' corners.
fn dust_at(place: Vec2, deposits: Texture) -> Rgba {
  near = place + (vec2(noise(place / 2), noise(place / 2 + 50)) - 0.5) * 11
  var sum = shading.transparent
  for offset in [vec2(4, 2), vec2(-2, 4), vec2(-4, -2), vec2(2, -4)] {
    sum += deposits.sample(region_uv(near + offset))
  }

  sum / 4
}

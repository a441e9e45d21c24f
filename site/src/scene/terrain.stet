// The ground, as both views show it.
import graphics { Texture }
import shading { Rgb, Rgba, Vec2, clamp, noise, saturate, sqrt, vec2 }
import ./stage { region_uv }

pub fn color_at(place: Vec2, bedrock: Texture, deposits: Texture) -> Rgb {
  rock = bedrock.sample(region_uv(place))
  sunward = bedrock.sample(region_uv(place + vec2(-2.5, -2)))
  dust = dust_at(place, deposits)

  // The noise makes a thin fall look powdery.
  cover = saturate(dust.a * (0.85 + noise(place / 1.7) * 0.45))
  shade = rock.rgb().map(sqrt).mix(dust.rgb() / max(dust.a, 0.001), cover)
  shade.times(shade) * clamp(1 + (rock.a - sunward.a) * 3, 0.35, 1.3)
}

// The deposits are blurred and roughened by about a cell, which hides the cells' corners.
fn dust_at(place: Vec2, deposits: Texture) -> Rgba {
  near = place + (vec2(noise(place / 2), noise(place / 2 + 50)) - 0.5) * 11
  var sum = shading.transparent
  for offset in [vec2(4, 2), vec2(-2, 4), vec2(-4, -2), vec2(2, -4)] {
    sum += deposits.sample(region_uv(near + offset))
  }

  sum / 4
}

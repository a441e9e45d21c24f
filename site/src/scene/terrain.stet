// The ground, as both views show it.
import graphics { Texture }
import shading { Rgb, Vec2, clamp, vec2 }
import ./stage { region_uv }

pub fn color_at(place: Vec2, bedrock: Texture) -> Rgb {
  rock = bedrock.sample(region_uv(place))
  sunward = bedrock.sample(region_uv(place + vec2(-2.5, -2)))
  rock.rgb() * clamp(1 + (rock.a - sunward.a) * 2.4, 0.35, 1.6)
}

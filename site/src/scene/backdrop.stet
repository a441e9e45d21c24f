// All that lies behind the specks: the sky, the ground and the mist.
import graphics { Texture }
import shading { Rgb, Vec2, exp, rgb, smoothstep, white }
import ./sky { Sky }
import ./specks { mist_over_map, mist_over_sky }
import ./stage { Stage }
import ./terrain

// What little light reaches the ground in an eclipse.
const starlight = rgb(0.04, 0.052, 0.11)

pub data Backdrop { stage: Stage, sky: Sky, rock: Texture, deposits: Texture, mist: Texture }

// `uv` is where the point is in the picture.
pub fn Backdrop.color_at(self, point: Vec2, uv: Vec2) -> Rgb {
  if point.y > @stage.map_top() {
    mist_over_map(@ground(point) * @unshadowed(point, uv), @mist.sample(uv), @sky.daylight)
  } else {
    mist_over_sky(@edge_on(point), @mist.sample(uv))
  }
}

fn Backdrop.ground(self, place: Vec2) -> Rgb {
  terrain.color_at(place, @rock, @deposits).times(starlight.mix(white, @sky.daylight))
}

// A plume's shadow is its mist, moved a little. It fades near the map's top, where that mist would
// be the other view's.
fn Backdrop.unshadowed(self, place: Vec2, uv: Vec2) -> F32 {
  shadow = @mist.sample(uv - 0.008).a * smoothstep(15, 50, place.y - @stage.map_top())
  0.6 + 0.4 * exp(-shadow * 1.5)
}

fn Backdrop.edge_on(self, point: Vec2) -> Rgb {
  depth = point.y - @stage.horizon(point.x)

  // The near ground fades into night, which parts the two views and lets low plumes stand out.
  land = @ground(@stage.place_seen_at(point)) * smoothstep(185, -20, depth).powi(2)
  @sky.color_at(point, @stage.pixel).mix(land, smoothstep(-@stage.pixel, @stage.pixel, depth))
}

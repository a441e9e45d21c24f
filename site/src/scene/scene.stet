// Draws each frame.
import browser
import graphics { Frame, Sampler, Texture }
import shading { Rgb, Vec2, black, exp, rgb, smoothstep, transparent, vec2, white }
import ../world { Snapshot }
import ./bedrock
import ./lava
import ./paint
import ./sky { Sky }
import ./specks { Swarm }
import ./stage { Stage }
import ./terrain

// What little light reaches the ground in an eclipse.
const starlight = rgb(0.04, 0.052, 0.11)

// All that's kept on the GPU. It can be made again at any time.
pub type Scene { detail: Int, rock: Texture }

pub fn Scene.new(canvas: HTMLCanvasElement) -> Scene {
  detail = detail_for(canvas)
  Scene { detail, rock: bedrock.bake(detail) }
}

fn detail_for(canvas: HTMLCanvasElement) -> Int { ((canvas.height + 150) / 450).clamp(1, 3) }

pub fn Scene.suits(self, canvas: HTMLCanvasElement) -> Bool { detail_for(canvas) <= @detail }

pub fn Scene.draw(self, canvas: HTMLCanvasElement, snapshot: Snapshot) {
  var frame = Frame.new(canvas)
  stage = Stage(F32(frame.width), F32(frame.height))
  sky = Sky(snapshot.time, stage)
  swarm = Swarm(snapshot.specks)
  deposits = graphics.create_texture(snapshot.paint, paint.columns, Sampler {
    repeats: false,
    srgb: false,
    mipmaps: false,
  })

  // Mist is soft, so a small picture of it is enough.
  mist = frame.render_to_texture(
    frame.width.ceil_div(3),
    frame.height.ceil_div(3),
    transparent,
    (edit pass) => {
      pass.camera = stage.camera()
      swarm.draw_mist(edit pass, stage)
    },
  )

  frame.render_to_screen(black, (edit pass) => {
    pass.camera = stage.camera()
    pass.fill(pixel => {
      (point, haze) = (pixel.position_2d(), mist.sample(pixel.uv))
      if point.y > stage.map_top() {
        // The plumes' shadows fall away from the sun that lights the hills.
        shadow = mist.sample(pixel.uv - vec2(0.008, 0.008)).a
          * smoothstep(15, 50, point.y - stage.map_top())
        land = ground(point, sky, @rock, deposits) * (0.6 + 0.4 * exp(-shadow * 1.5))
        specks.mist_over_map(land, haze, sky.daylight)
      } else {
        specks.mist_over_sky(edge_on(point, stage, sky, @rock, deposits), haze)
      }
    })

    swarm.draw(edit pass, stage)
    lava.draw(edit pass, snapshot.vents, stage)
  })
}

fn ground(place: Vec2, sky: Sky, rock: Texture, deposits: Texture) -> Rgb {
  terrain.color_at(place, rock, deposits).times(starlight.mix(white, sky.daylight))
}

fn edge_on(point: Vec2, stage: Stage, sky: Sky, rock: Texture, deposits: Texture) -> Rgb {
  depth = point.y - stage.horizon(point.x)

  // The near ground fades into night, which parts the two views and lets low plumes stand out.
  land =
    ground(stage.place_seen_at(point), sky, rock, deposits) * smoothstep(185, -20, depth).powi(2)
  sky.color_at(point, stage.pixel).mix(land, smoothstep(-stage.pixel, stage.pixel, depth))
}

// Draws each frame.
import browser
import graphics { Frame, Texture }
import shading { Rgb, Vec2, black, smoothstep, transparent }
import ../world { World }
import ./bedrock
import ./specks
import ./stage { Stage }
import ./terrain

// All that's kept on the GPU. It can be made again at any time.
pub type Scene { detail: Int, rock: Texture }

pub fn Scene.new(canvas: HTMLCanvasElement) -> Scene {
  detail = detail_for(canvas)
  Scene { detail, rock: bedrock.bake(detail) }
}

fn detail_for(canvas: HTMLCanvasElement) -> Int { ((canvas.height + 150) / 450).clamp(1, 3) }

pub fn Scene.draw(edit self, canvas: HTMLCanvasElement, world: World) {
  if detail_for(canvas) > @detail { self = Scene(canvas) }

  var frame = Frame.new(canvas)
  stage = Stage(F32(frame.width), F32(frame.height))
  flying = specks.gather(world.moon.vents)
  deposits = world.paint.texture()

  // Mist is soft, so a small picture of it is enough.
  mist = frame.render_to_texture(
    frame.width.ceil_div(3),
    frame.height.ceil_div(3),
    transparent,
    (edit pass) => {
      pass.camera = stage.camera()
      specks.draw_mist(edit pass, flying, stage)
    },
  )

  frame.render_to_screen(black, (edit pass) => {
    pass.camera = stage.camera()
    pass.fill(pixel => {
      (point, haze) = (pixel.position_2d(), mist.sample(pixel.uv))
      behind = backdrop(point, stage, @rock, deposits)
      if point.y > stage.map_top() {
        specks.mist_over_map(behind, haze)
      } else {
        specks.mist_over_sky(behind, haze)
      }
    })

    specks.draw(edit pass, flying, stage)
  })
}

fn backdrop(point: Vec2, stage: Stage, rock: Texture, deposits: Texture) -> Rgb {
  if point.y > stage.map_top() { return terrain.color_at(point, rock, deposits) }

  depth = point.y - stage.horizon(point.x)
  land = terrain.color_at(stage.place_seen_at(point), rock, deposits)

  // The near ground fades into night, which parts the two views and lets low plumes stand out.
  land * (smoothstep(170, -30, depth).powi(2) * smoothstep(-stage.pixel, stage.pixel, depth))
}

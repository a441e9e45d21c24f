// Draws each frame.
import browser
import graphics { Frame, Texture }
import shading { Rgb, Vec2, black, smoothstep }
import ./bedrock
import ./stage { Stage }
import ./terrain

// All that's kept on the GPU. It can be made again at any time.
pub type Scene { detail: Int, rock: Texture }

pub fn Scene.new(canvas: HTMLCanvasElement) -> Scene {
  detail = detail_for(canvas)
  Scene { detail, rock: bedrock.bake(detail) }
}

fn detail_for(canvas: HTMLCanvasElement) -> Int { ((canvas.height + 150) / 450).clamp(1, 3) }

pub fn Scene.draw(edit self, canvas: HTMLCanvasElement) {
  if detail_for(canvas) > @detail { self = Scene(canvas) }

  frame = Frame.new(canvas)
  stage = Stage(F32(frame.width), F32(frame.height))
  frame.render_to_screen(black, (edit pass) => {
    pass.camera = stage.camera()
    pass.fill(pixel => backdrop(pixel.position_2d(), stage, @rock))
  })
}

fn backdrop(point: Vec2, stage: Stage, rock: Texture) -> Rgb {
  if point.y > stage.map_top() { return terrain.color_at(point, rock) }

  depth = point.y - stage.horizon(point.x)
  land = terrain.color_at(stage.place_seen_at(point), rock)

  // The near ground fades into night, which parts the two views and lets low plumes stand out.
  land * (smoothstep(170, -30, depth).powi(2) * smoothstep(-stage.pixel, stage.pixel, depth))
}

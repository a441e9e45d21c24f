// Draws each frame.
import browser
import graphics { Frame, Sampler, Texture }
import shading { black, transparent }
import ../world { Snapshot }
import ./backdrop { Backdrop }
import ./bedrock
import ./lava
import ./paint
import ./sky { Sky }
import ./specks { Swarm }
import ./stage { Stage }

const paint_sampler = Sampler { repeats: false, srgb: false, mipmaps: false }

// All that's kept on the GPU. It can be made again at any time.
pub type Scene { detail: Int, rock: Texture }

pub fn Scene.new(canvas: HTMLCanvasElement) -> Scene {
  detail = detail_for(canvas)
  Scene { detail, rock: bedrock.bake(detail) }
}

fn detail_for(canvas: HTMLCanvasElement) -> Int { ((canvas.height + 150) / 450).clamp(1, 3) }

pub fn Scene.suits(self, canvas: HTMLCanvasElement) -> Bool { detail_for(canvas) <= @detail }

pub fn Scene.draw(self, canvas: HTMLCanvasElement, snapshot: Snapshot) {
  var frame = Frame.new(canvas)
  stage = Stage(F32(frame.width), F32(frame.height))
  swarm = Swarm(snapshot.specks)
  behind = Backdrop {
    stage,
    sky: Sky(snapshot.time, stage),
    rock: @rock,
    deposits: graphics.create_texture(snapshot.paint, paint.columns, paint_sampler),
    mist: render_mist(edit frame, swarm, stage),
  }

  frame.render_to_screen(black, (edit pass) => {
    pass.camera = stage.camera()
    pass.fill(pixel => behind.color_at(pixel.position_2d(), pixel.uv))
    swarm.draw(edit pass, stage)
    lava.draw(edit pass, snapshot.vents, stage)
  })
}

// Mist is soft, so a small picture of it is enough.
fn render_mist(edit frame: Frame, swarm: Swarm, stage: Stage) -> Texture {
  (width, height) = (frame.width.ceil_div(3), frame.height.ceil_div(3))
  frame.render_to_texture(
    width,
    height,
    transparent,
    (edit pass) => swarm.draw_mist(edit pass, stage),
  )
}

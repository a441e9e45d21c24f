// The glow at the mouth of each vent that isn't sealed or removed.
import gpu
import graphics { RenderPass }
import shading { Quad, Vec2, exp, noise, rgb, smoothstep, vec2 }
import ../report { Report }
import ./colors
import ./stage { Stage }

// `size` is the whole glow's, and `heat` runs from 0 to about 1.
data Glow { at: Vec2, size: Vec2, heat: F32 }

pub fn draw(edit pass: RenderPass, vents: [Report], stage: Stage) {
  var glows = List<Glow>()
  for vent in report.standing(vents) {
    if vent.state == :sealed or vent.place.y < stage.map_top() { continue }
    glows.push(Glow { at: vent.place, size: vec2(130, 130), heat: heat(vent) })
    glows.push(Glow { at: stage.edge_on(vent.place, 0), size: vec2(130, 55), heat: heat(vent) })
  }

  pass.draw_quads(
    gpu.Buffer.of(glows),
    :premultiplied,
    glow => Quad.rectangle(glow.at, glow.size, 0),
    (pixel, glow) => {
      out = (pixel.uv - 0.5).length() * 2
      light = colors.lava * (exp(-out * 7) * 3) + rgb(1, 0.85, 0.4) * smoothstep(0.12, 0.03, out)
      (light * (glow.heat * smoothstep(1, 0.6, out))).with_alpha(smoothstep(0.35, 0.1, out))
    },
  )
}

// A vent flares as it opens, flickers while it erupts, and is an ember when it's quiet.
fn heat(vent: Report) -> F32 {
  if vent.state == :quiet { return 0.15 }
  0.75 + noise(vec2(vent.age * 6, 0)) * 0.4 + exp(-vent.age * 3) * 4
}

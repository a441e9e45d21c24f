// The grains in flight. Each is drawn in both views, as a sharp speck and as a puff of mist.
import gpu
import graphics { Fragment, RenderPass }
import shading { Quad, Rgb, Rgba, Vec2, Vec3, exp, smoothstep }
import ../speck { Speck, numbers_each, unpack }
import ./colors
import ./stage { Stage }

// A speck is drawn as a streak, as if the camera's shutter stayed open for this many seconds.
const exposure: F32 = 0.055

type View = edge_on | above

// One frame's specks, on the GPU.
pub type Swarm { indexes: gpu.Buffer<u32>, numbers: gpu.Buffer<F32> }

pub fn Swarm.new(numbers: [F32]) -> Swarm {
  Swarm {
    indexes: gpu.Buffer.of(List.filled_by(numbers.size / numbers_each, index => u32(index))),
    numbers: gpu.Buffer.of(numbers),
  }
}

fn Swarm.at(self, index: u32) -> Speck { unpack(@numbers.items(), index) }

fn View.point(self, at: Vec3, stage: Stage) -> Vec2 {
  if self == :edge_on { stage.edge_on(at.xy(), at.z) } else { at.xy() }
}

// Neither view may spill into the other, and Io hides what's behind its horizon.
fn shows_at(grain: Speck, point: Vec2, side: View, stage: Stage) -> Bool {
  if side == :above { return point.y > stage.map_top() }
  point.y < (if grain.at.y < stage.map_top() { stage.horizon(point.x) } else { stage.map_top() })
}

fn falloff(pixel: Fragment) -> F32 { smoothstep(0.5, 0, (pixel.uv - 0.5).length()) }

// Adds up the mist's color, and in alpha, its thickness.
pub fn Swarm.draw_mist(self, edit pass: RenderPass, stage: Stage) {
  for side in View.all {
    pass.draw_quads(
      @indexes,
      :sum,
      index => puff(@at(index), side, stage),
      (pixel, index) => {
        grain = @at(index)
        if not shows_at(grain, pixel.position_2d(), side, stage) { return none }
        colors.aloft(grain.material).opaque() * (falloff(pixel) * 0.016)
      },
    )
  }
}

pub fn Swarm.draw(self, edit pass: RenderPass, stage: Stage) {
  for side in View.all {
    pass.draw_quads(
      @indexes,
      :premultiplied,
      index => streak(@at(index), side, stage),
      (pixel, index) => {
        grain = @at(index)
        if not shows_at(grain, pixel.position_2d(), side, stage) { return none }

        // A speck that's smaller than a pixel is drawn fainter instead.
        color(grain, side) * (falloff(pixel) * min(radius(grain) / stage.pixel, 1).powi(2))
      },
    )
  }
}

// A puff spreads as it gets older.
fn puff(grain: Speck, side: View, stage: Stage) -> Quad {
  Quad.square(side.point(grain.at, stage), min(7 + grain.age * 5, 26))
}

fn streak(grain: Speck, side: View, stage: Stage) -> Quad {
  tail = grain.at - grain.velocity * min(exposure, grain.age)
  Quad.stroke(side.point(tail, stage), side.point(grain.at, stage), max(radius(grain), stage.pixel))
}

fn radius(grain: Speck) -> F32 {
  if grain.material == :grit { 2 + grain.glint } else { 1.6 + grain.glint * 0.7 }
}

// Against the sky, fine specks mostly add light. Grit leaves the vent red hot, and cools to black.
fn color(grain: Speck, side: View) -> Rgba {
  tint = colors.aloft(grain.material)
  if grain.material == :grit {
    return (tint + colors.lava * (3 * exp(-grain.age * 1.8))).opaque()
  }

  cover: F32 = if side == :above { 0.9 } else { 0.3 }
  strength: F32 = if side == :above { 0.75 } else { 0.3 }
  (tint * 0.9 + 0.1).with_alpha(cover) * (strength * (0.3 + grain.glint.powi(6)))
}

pub fn mist_over_sky(behind: Rgb, mist: Rgba) -> Rgb {
  // Thin mist is dimmed further, or each stray speck's puff would show as a blot.
  crowding = mist.a / (mist.a + 0.22)
  behind * exp(-mist.a * crowding * 3) + mist.rgb().map(light => 1 - exp(-light * crowding))
}

// In an eclipse the plumes glow by themselves, as Jupiter's radiation belts light them.
pub fn mist_over_map(behind: Rgb, mist: Rgba, daylight: F32) -> Rgb {
  veiled = behind.mix(mist.rgb() / max(mist.a, 0.0001), 0.5 * (1 - exp(-mist.a * 0.9)))
  mist_over_sky(behind, mist).mix(veiled, daylight)
}

// The grains in flight. Each is drawn in both views, as a sharp speck and as a puff of mist.
import gpu
import graphics { Blend, RenderPass }
import shading { Quad, Rgb, Rgba, Vec2, Vec3, exp, smoothstep, vec2 }
import ../speck { Speck, numbers_each, unpack }
import ./colors
import ./stage { Stage }

// A speck is drawn as a streak, as if the camera's shutter stayed open for this many seconds.
const exposure: F32 = 0.055

// A quad's two triangles. One long list of these draws faster than many tiny instances.
const corners = [vec2(-1, -1), vec2(1, -1), vec2(-1, 1), vec2(-1, 1), vec2(1, -1), vec2(1, 1)]

type View = edge_on | above

// A soft oval of color that fills a quad.
data Dab { quad: Quad, color: Rgba }

// What a dab's corners give its pixels. `from_middle` is 1 long at the oval's edge.
data Corner { from_middle: Vec2, color: Rgba, clearance: F32 }

// One frame's specks, on the GPU.
pub type Swarm { numbers: gpu.Buffer<F32> }

pub fn Swarm.new(numbers: [F32]) -> Swarm { Swarm { numbers: gpu.Buffer.of(numbers) } }

// Adds up the mist's color, and in alpha, its thickness.
pub fn Swarm.draw_mist(self, edit pass: RenderPass, stage: Stage) {
  for side in View.all {
    @draw_dabs(edit pass, side, stage, :sum, grain => puff(grain, side, stage))
  }
}

pub fn Swarm.draw(self, edit pass: RenderPass, stage: Stage) {
  for side in View.all {
    @draw_dabs(edit pass, side, stage, :premultiplied, grain => streak(grain, side, stage))
  }
}

fn Swarm.draw_dabs(
  self,
  edit pass: RenderPass,
  side: View,
  stage: Stage,
  blend: Blend,
  dab_of: pure fn(Speck) -> Dab,
) {
  pass.draw(
    :triangles,
    @numbers.size / numbers_each * corners.size,
    1,
    blend,
    (number, _) => {
      grain = unpack(@numbers.items(), number / corners.size)
      dab = dab_of(grain)
      from_middle = corners[number % corners.size]
      point = dab.quad.center + dab.quad.across * from_middle.x + dab.quad.down * from_middle.y
      corner = Corner {
        from_middle,
        color: dab.color,
        clearance: side.clearance(point, grain, stage),
      }

      (stage.camera().project(point), corner)
    },
    (_, corner, _) => {
      if corner.clearance < 0 { return none }
      corner.color * smoothstep(1, 0, corner.from_middle.length())
    },
  )
}

fn View.point(self, at: Vec3, stage: Stage) -> Vec2 {
  if self == :edge_on { stage.edge_on(at.xy(), at.z) } else { at.xy() }
}

// How far a point is from being hidden. Neither view may spill into the other, and Io hides what's
// behind its horizon.
fn View.clearance(self, point: Vec2, grain: Speck, stage: Stage) -> F32 {
  if self == :above { return point.y - stage.map_top() }
  (if grain.at.y < stage.map_top() { stage.horizon(point.x) } else { stage.map_top() }) - point.y
}

// A puff spreads as it gets older.
fn puff(grain: Speck, side: View, stage: Stage) -> Dab {
  Dab {
    quad: Quad.square(side.point(grain.at, stage), min(7 + grain.age * 5, 26)),
    color: colors.aloft(grain.material).opaque() * 0.016,
  }
}

// A speck that's smaller than a pixel is drawn fainter instead.
fn streak(grain: Speck, side: View, stage: Stage) -> Dab {
  tail = grain.at - grain.velocity * min(exposure, grain.age)
  Dab {
    quad: Quad.stroke(
      side.point(tail, stage),
      side.point(grain.at, stage),
      max(radius(grain), stage.pixel),
    ),
    color: color(grain, side) * min(radius(grain) / stage.pixel, 1).powi(2),
  }
}

fn radius(grain: Speck) -> F32 {
  if grain.material == :grit { 2 + grain.glint } else { 1.6 + grain.glint * 0.7 }
}

// Against the sky, fine specks mostly add light. Grit leaves the vent red hot, and cools to black.
fn color(grain: Speck, side: View) -> Rgba {
  tint = colors.aloft(grain.material)
  if grain.material == :grit {
    return (tint + colors.lava * (3 * exp(-grain.age * 1.8))).opaque()
  }

  cover: F32 = if side == :above { 0.9 } else { 0.3 }
  strength: F32 = if side == :above { 0.75 } else { 0.3 }
  (tint * 0.9 + 0.1).with_alpha(cover) * (strength * (0.3 + grain.glint.powi(6)))
}

pub fn mist_over_sky(behind: Rgb, mist: Rgba) -> Rgb {
  // Thin mist is dimmed further, or each stray speck's puff would show as a blot.
  crowding = mist.a / (mist.a + 0.22)
  behind * exp(-mist.a * crowding * 3) + mist.rgb().map(light => 1 - exp(-light * crowding))
}

// In an eclipse the plumes glow by themselves, as Jupiter's radiation belts light them.
pub fn mist_over_map(behind: Rgb, mist: Rgba, daylight: F32) -> Rgb {
  veiled = behind.mix(mist.rgb() / max(mist.a, 0.0001), 0.5 * (1 - exp(-mist.a * 0.9)))
  mist_over_sky(behind, mist).mix(veiled, daylight)
}

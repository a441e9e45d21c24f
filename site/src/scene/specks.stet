// The grains in flight. Each is drawn in both views, as a sharp speck and as a puff of mist.
import gpu
import graphics { Fragment, RenderPass }
import shading { Quad, Rgb, Rgba, Vec2, Vec3, exp, smoothstep }
import ../rules/materials { Material }
import ../rules/vent { Vent }
import ./colors
import ./stage { Stage }

// A speck is drawn as a streak, as if the camera's shutter stayed open for this many seconds.
const exposure: F32 = 0.055

// In `at` and `velocity`, z is the height. `glint` runs from 0 to 1, and is the same all flight.
pub data Speck { at: Vec3, velocity: Vec3, age: F32, glint: F32, material: Material }

type View = edge_on | above

pub fn gather(vents: [Vent]) -> gpu.Buffer<Speck> {
  var specks = List<Speck>()
  for vent in vents {
    origin = vent.place()
    for grain in vent.grains {
      flight = grain.flight
      specks.push(Speck {
        at: Vec3.of(origin + flight.offset(), flight.at.y),
        velocity: Vec3.of(flight.ground_velocity(), flight.velocity.y),
        age: flight.age,
        glint: shading.fract(flight.heading.x * 4096),
        material: grain.material,
      })
    }
  }

  gpu.Buffer.of(specks)
}

fn View.point(self, at: Vec3, stage: Stage) -> Vec2 {
  if self == :edge_on { stage.edge_on(at.xy(), at.z) } else { at.xy() }
}

// Neither view may spill into the other, and Io hides what's behind its horizon.
fn Speck.shows_at(self, point: Vec2, side: View, stage: Stage) -> Bool {
  if side == :above { return point.y > stage.map_top() }
  point.y < (if @at.y < stage.map_top() { stage.horizon(point.x) } else { stage.map_top() })
}

fn falloff(pixel: Fragment) -> F32 { smoothstep(0.5, 0, (pixel.uv - 0.5).length()) }

// Adds up the mist's color, and in alpha, its thickness. A puff spreads as it gets older.
pub fn draw_mist(edit pass: RenderPass, specks: gpu.Buffer<Speck>, stage: Stage) {
  for side in View.all {
    pass.draw_quads(
      specks,
      :sum,
      speck => Quad.square(side.point(speck.at, stage), min(7 + speck.age * 5, 26)),
      (pixel, speck) => {
        if not speck.shows_at(pixel.position_2d(), side, stage) { return none }
        colors.aloft(speck.material).opaque() * (falloff(pixel) * 0.016)
      },
    )
  }
}

pub fn draw(edit pass: RenderPass, specks: gpu.Buffer<Speck>, stage: Stage) {
  for side in View.all {
    pass.draw_quads(
      specks,
      :premultiplied,
      speck => speck.streak(side, stage),
      (pixel, speck) => {
        if not speck.shows_at(pixel.position_2d(), side, stage) { return none }

        // A speck that's smaller than a pixel is drawn fainter instead.
        speck.color(side) * (falloff(pixel) * min(speck.radius() / stage.pixel, 1).powi(2))
      },
    )
  }
}

fn Speck.streak(self, side: View, stage: Stage) -> Quad {
  tail = @at - @velocity * min(exposure, @age)
  Quad.stroke(side.point(tail, stage), side.point(@at, stage), max(@radius(), stage.pixel))
}

fn Speck.radius(self) -> F32 {
  if @material == :grit { 2 + @glint } else { 1.6 + @glint * 0.7 }
}

// Against the sky, fine specks mostly add light. Grit leaves the vent red hot, and cools to black.
fn Speck.color(self, side: View) -> Rgba {
  tint = colors.aloft(@material)
  if @material == :grit {
    return (tint + colors.lava * (3 * exp(-@age * 1.8))).opaque()
  }

  cover: F32 = if side == :above { 0.9 } else { 0.3 }
  strength: F32 = if side == :above { 0.75 } else { 0.3 }
  (tint * 0.9 + 0.1).with_alpha(cover) * (strength * (0.3 + @glint.powi(6)))
}

pub fn mist_over_sky(behind: Rgb, mist: Rgba) -> Rgb {
  // Thin mist is dimmed further, or each stray speck's puff would show as a blot.
  crowding = mist.a / (mist.a + 0.22)
  behind * exp(-mist.a * crowding * 3) + mist.rgb().map(light => 1 - exp(-light * crowding))
}

// In an eclipse the plumes glow by themselves, as Jupiter's radiation belts light them.
pub fn mist_over_map(behind: Rgb, mist: Rgba, daylight: F32) -> Rgb {
  veiled = behind.mix(mist.rgb() / max(mist.a, 0.0001), 0.5 * (1 - exp(-mist.a * 0.9)))
  mist_over_sky(behind, mist).mix(veiled, daylight)
}

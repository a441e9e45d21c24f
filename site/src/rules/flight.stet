// How one grain flies. Distances are in kilometers, and times are in the viewer's seconds.
import math { pi, tau }
import random { Rng }
import shading { Vec2, cos, direction, noise, sin, sqrt, vec2 }
import ./materials { Material }

// Io's time passes this many times faster than the viewer's.
pub const time_lapse = 150

// One meter a second on Io, in this module's units.
const meter_a_second: F32 = 0.001 * time_lapse

// Io's gravity is 1.796 m/s².
pub const gravity: F32 = 1.796 * meter_a_second * time_lapse

// A jet is a cone, whose side is this many radians from its axis.
const cone_angle: F32 = 0.52
const strand_count = 26

// In meters a second. Io's own Prometheus reaches about 500, and Pele over 1,000.
pub type Speed = Int where 400 <= it <= 1200

// In degrees from upright.
pub type Tilt = Int where 0 <= it <= 30

// In degrees clockwise from north.
pub type Bearing = Int where 0 <= it < 360

pub data Aim { speed: Speed, tilt: Tilt = 0, bearing: Bearing = 90 }

fn radians(degrees: Int) -> F32 { F32(degrees) * pi / 180 }

pub fn Aim.rise(self) -> F32 { F32(@speed) * meter_a_second * cos(radians(@tilt)) }

// How fast the tilt carries the whole jet across the ground. On the map, y runs south.
pub fn Aim.drift(self) -> Vec2 {
  direction(radians(@bearing - 90)) * (F32(@speed) * meter_a_second * sin(radians(@tilt)))
}

// The tilt as an arrow on the map, whose length is in degrees.
pub fn Aim.lean(self) -> Vec2 { direction(radians(@bearing - 90)) * F32(@tilt) }

pub fn Aim.with_lean(self, lean: Vec2) -> Aim {
  Aim {
    speed: @speed,
    tilt: lean.length().round().to_int_clamped(0, 30),
    bearing: (lean.x.atan2(-lean.y) * 180 / pi).round().to_int_clamped().floor_mod(360),
  }
}

// How high a speck would get if it met nothing.
pub fn Aim.ceiling(self) -> F32 { @rise() * @rise() / (2 * gravity) }

// A plume is the same all round its axis. So in `at` and `velocity`, x is outward from the axis
// along `heading`, and y is upward. The axis itself moves away from the vent at `drift`. `ceiling`
// is that of the aim that threw it.
pub data Flight {
  at: Vec2 = Vec2.zero(),
  velocity: Vec2,
  heading: Vec2,
  drift: Vec2,
  ceiling: F32,
  age: F32 = 0,
}

// The gas brings lighter grains closer to its own speed, so a mixture sorts itself into rings, and
// grit lands close by. `time` is how long the vent has been open.
pub fn Flight.new(material: Material, aim: Aim, time: F32, edit rng: Rng) -> Flight {
  match material {
    :frost => launch_speck(aim, 1, time, edit rng)
    :red_sulfur => launch_speck(aim, 0.89, time, edit rng)
    :yellow_sulfur => launch_speck(aim, 0.74, time, edit rng)
    :grit => {
      (outward, around) = rng.float32_pair()
      launch(aim, 0.14 + 0.3 * F32(rng.float()), outward, around)
    }
  }
}

// The spreading gas carries most specks toward the side of the cone, which keeps the ring's middle
// clear. Some follow strands that wander slowly, like the filaments in pictures of Tvashtar.
fn launch_speck(aim: Aim, pace: F32, time: F32, edit rng: Rng) -> Flight {
  (scatter, _) = rng.normal32_pair()
  (outward, around) = rng.float32_pair()
  if rng.chance(0.65) {
    return launch(aim, pace + scatter * 0.035, sqrt(outward) * 0.9, around)
  }

  strand = F32(rng.below(strand_count))
  wander = vec2(strand * 7.3, time * 0.12)
  launch(
    aim,
    pace + scatter * 0.004,
    0.3 + noise(wander) * 0.7 + outward * 0.02,
    strand / strand_count + noise(wander + 40) * 0.1 + around * 0.003,
  )
}

// `pace` is a share of the vent's speed. The others run from 0 to 1, and choose a line in the cone.
fn launch(aim: Aim, pace: F32, outward: F32, around: F32) -> Flight {
  angle = cone_angle * sqrt(outward)
  Flight {
    velocity: vec2(sin(angle), cos(angle)) * (aim.rise() * pace),
    heading: direction(around * tau),
    drift: aim.drift() * pace,
    ceiling: aim.ceiling(),
  }
}

// There's no air, so the path is a parabola, which this follows exactly.
pub fn Flight.advance(edit self, seconds: F32) {
  @at.x += @velocity.x * seconds
  @at.y += (@velocity.y - gravity * seconds / 2) * seconds
  @velocity.y -= gravity * seconds
  @age += seconds
}

pub fn Flight.has_landed(self) -> Bool { @at.y < 0 }

// Where it is on the map, from its vent.
pub fn Flight.offset(self) -> Vec2 { @heading * @at.x + @drift * @age }

pub fn Flight.ground_velocity(self) -> Vec2 { @heading * @velocity.x + @drift }

// A step carries a grain on past the ground. These say when and where it crossed it.
pub fn Flight.time_since_landing(self) -> F32 {
  impact = sqrt(max(@velocity.y * @velocity.y + 2 * gravity * @at.y, 0))
  (-@velocity.y - impact) / gravity
}

pub fn Flight.landing_offset(self) -> Vec2 {
  @offset() - @ground_velocity() * @time_since_landing()
}

// The grains that one vent has in flight.
import random { Rng }
import shading { vec2 }
import ./canopy { Canopy }
import ./flight { Flight }
import ./materials { Material }

pub data Grain { material: Material, flight: Flight }

pub fn count(grains: [Grain], material: Material) -> Int {
  grains.count(grain => grain.material == material)
}

// Fine specks jostle each other as they go. Grit is too heavy to notice them.
pub fn fly(edit grains: List<Grain>, seconds: F32, edit rng: Rng) {
  claim every material: Material { count(grains, material) == count(old grains, material) }

  // The vent may have been steered, so the canopy is made to fit the grains themselves.
  var ceiling: F32 = 0
  for grain in grains { ceiling = max(ceiling, grain.flight.ceiling) }

  (across, up) = rng.float32_pair()
  var canopy = Canopy(ceiling, vec2(across, up))
  for grain in grains {
    if grain.material != :grit { canopy.count(grain.flight) }
  }

  for edit grain in grains {
    if grain.material != :grit { canopy.jostle(edit grain.flight, seconds) }
    grain.flight.advance(seconds)
  }
}

// Removes the grains that have reached the ground, and returns them.
pub fn take_landed(edit grains: List<Grain>) -> List<Grain> {
  claim every material: Material {
    count(grains, material) + count(result, material) == count(old grains, material)
  }

  // None lands in mid-air, and none flies on below the ground.
  claim every grain in result { grain.flight.at.y < 0 }
  claim every grain in grains { not (grain.flight.at.y < 0) }

  var landed = List<Grain>(), at = 0
  while at < grains.size {
    if grains[at].flight.has_landed() { landed.push(grains.swap_remove(at)) } else { at += 1 }
  }

  landed
}

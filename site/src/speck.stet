// A flying grain, as it's drawn. Tens of thousands go from Wasm to the GPU for each frame, so they
// travel as one list of plain numbers.
import shading { Vec3, fract, vec3 }
import ./rules/materials { Material }
import ./rules/vent { Vent }

pub const numbers_each = 9

// In `at` and `velocity`, z is the height. `glint` runs from 0 to 1, and is the same all flight.
pub data Speck { at: Vec3, velocity: Vec3, age: F32, glint: F32, material: Material }

pub fn pack(vents: [Vent]) -> List<F32> {
  claim result.size == vents.sum(vent => vent.grains.size) * numbers_each

  var numbers = List<F32>()
  for vent in vents {
    origin = vent.place()
    for grain in vent.grains {
      flight = grain.flight
      speck = Speck {
        at: Vec3.of(origin + flight.offset(), flight.at.y),
        velocity: Vec3.of(flight.ground_velocity(), flight.velocity.y),
        age: flight.age,
        glint: fract(flight.heading.x * 4096),
        material: grain.material,
      }

      numbers.extend(speck.numbers())
    }
  }

  numbers
}

fn Speck.numbers(self) -> [F32; numbers_each] {
  [@at.x, @at.y, @at.z, @velocity.x, @velocity.y, @velocity.z, @age, @glint, F32(Int(@material))]
}

pub fn unpack(numbers: [F32], index: Size) -> Speck {
  start = index * numbers_each
  Speck {
    at: vec3(numbers[start], numbers[start + 1], numbers[start + 2]),
    velocity: vec3(numbers[start + 3], numbers[start + 4], numbers[start + 5]),
    age: numbers[start + 6],
    glint: numbers[start + 7],
    material: Material.all[numbers[start + 8].to_int_clamped(0, Material.all.size - 1)],
  }
}

test "a speck comes back from its numbers" (material: Material) {
  speck = Speck { at: vec3(1, 2, 3), velocity: vec3(4, 5, 6), age: 7, glint: 0.5, material }
  var numbers = List.filled(numbers_each, F32(0))
  numbers.extend(speck.numbers())
  expect unpack(numbers, 1) == speck
}

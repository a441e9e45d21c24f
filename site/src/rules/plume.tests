import ./flight { Aim }

data Outcome { flying: List<Grain>, landed: List<Grain> }

// Throws one material for twelve seconds.
fn erupt(material: Material, aim: Aim) -> Outcome {
  var rng = random.new(1), flying = List<Grain>(), landed = List<Grain>()
  for step in 0..240 {
    for _ in 0..20 {
      flying.push(Grain { material, flight: Flight(material, aim, F32(step) / 20, edit rng) })
    }

    fly(edit flying, 0.05, edit rng)
    landed.append(take_landed(edit flying))
  }

  Outcome { flying, landed }
}

fn percent_between(grains: [Grain], near: F32, far: F32) -> Int {
  100 * grains.count(grain => near <= grain.flight.offset().length() < far) / grains.size
}

test "fine specks rain down in a ring" {
  landed = erupt(:frost, Aim { speed: 1000 }).landed
  expect percent_between(landed, 340, 460) >= 80
  expect percent_between(landed, 0, 200) <= 1
}

test "frost outflies red sulfur, and red outflies yellow, so each has a ring of its own" {
  (material, near, far) =
    each((Material.yellow_sulfur, 170, 270), (:red_sulfur, 270, 360), (:frost, 360, 460))
  landed = erupt(material, Aim { speed: 1000 }).landed
  expect percent_between(landed, F32(near), F32(far)) >= 70
}

test "grit lands close by" {
  expect percent_between(erupt(:grit, Aim { speed: 1000 }).landed, 0, 100) == 100
}

test "specks crowd into a canopy below the height that they'd reach alone" {
  flying = erupt(:frost, Aim { speed: 1000 }).flying
  bands =
    List.filled_by(6, band => flying.count(grain => (grain.flight.at.y / 50).floor() == F32(band)))
  expect bands[4] > 2 * bands[0] and bands[4] > 2 * bands[5]
}

test "a falling speck and a rising one slow each other, and keep their momentum" {
  rising = Flight {
    at: vec2(0, 100),
    velocity: vec2(0, 50),
    heading: vec2(1, 0),
    drift: vec2(0, 0),
    ceiling: 200,
  }

  falling = Flight { ..rising, velocity: vec2(0, -50) }
  var rng = random.new(1)
  var grains: List<Grain> = [
    Grain { material: :frost, flight: rising },
    Grain { material: :frost, flight: falling },
    Grain { material: :grit, flight: rising },
  ]

  fly(edit grains, 0.01, edit rng)
  speeds = grains.map(grain => grain.flight.velocity.y + flight.gravity * 0.01)
  expect 0 < speeds[0] < 40 and (speeds[0] + speeds[1]).abs() < 0.001
  expect (speeds[2] - 50).abs() < 0.001
}

test "a tilt carries the ring toward its bearing" {
  landed = erupt(:frost, Aim { speed: 800, tilt: 20, bearing: 270 }).landed
  var middle = vec2(0, 0)
  for grain in landed { middle += grain.flight.offset() / F32(landed.size) }
  expect middle.x < -150 and middle.y.abs() < 20
}

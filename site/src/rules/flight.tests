test "a kilometer a second reaches 278 km, as it would on Io" {
  expect (Aim { speed: 1000 }.ceiling() - 278.4).abs() < 0.1
}

test "bearings go clockwise from north" {
  north = Aim { speed: 1000, tilt: 30, bearing: 0 }.drift()
  east = Aim { speed: 1000, tilt: 30, bearing: 90 }.drift()
  expect (north - vec2(0, -75)).length() < 0.01
  expect (east - vec2(75, 0)).length() < 0.01
}

test "a lone grain follows the same parabola, however long the steps are" {
  var coarse = launch(Aim { speed: 800 }, 1, 0.5, 0), fine = launch(Aim { speed: 800 }, 1, 0.5, 0)
  coarse.advance(2)
  for _ in 0..100 { fine.advance(0.02) }
  expect (coarse.at - fine.at).length() < 0.01
}

test "a tilted aim comes back from its arrow" (aim: Aim) {
  expect aim.tilt == 0 or Aim { speed: aim.speed }.with_lean(aim.lean()) == aim
}

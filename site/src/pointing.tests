import shading { vec2 }

type Pixels = Int where 200 <= it <= 2500
type Percent = Int where -95 <= it <= 95
type Slip = Int where -6 <= it <= 6

// A picture of any size, and a place anywhere on its map.
data Setting { width: Pixels, height: Pixels, east: Percent, south: Percent }

fn Setting.open_vent(self, edit chosen: Choices, aim: Aim) -> Report {
  chosen.stage = Stage(F32(@width), F32(@height))
  chosen.set_aim(aim)
  size = chosen.stage.map_size()
  chosen.open(vec2(size.x * F32(@east), size.y * F32(@south)) / 200)
  chosen.present_reports[0]
}

// Where the scene's camera puts a point of the picture.
fn on_screen(stage: Stage, point: Vec2) -> Vec2 { (point - stage.camera().top_left) / stage.pixel }

fn stroke(edit chosen: Choices, from: Vec2, by: Vec2) {
  var hand = Hand()
  hand.press(edit chosen, Pointer { id: 1, on_screen: from })
  hand.move(edit chosen, Pointer { id: 1, on_screen: from + by })
  hand.release(1)
}

test "a press that only slips never changes an aim, wherever on the handle it is" (
  setting: Setting,
  aim: Aim,
  along: u8,
  slip: (Slip, Slip),
) {
  var chosen = Choices()
  vent = setting.open_vent(edit chosen, aim)
  stroke(
    edit chosen,
    on_screen(chosen.stage, vent.place) + handle_of(aim) * F32(along) / 255,
    vec2(F32(slip.0), F32(slip.1)),
  )
  expect chosen.present_reports.all(other => other.recipe.aim == aim)
}

fn mouth_of(chosen: Choices, vent: Report, is_edge_on: Bool) -> Vec2 {
  on_screen(chosen.stage, if is_edge_on { chosen.stage.edge_on(vent.place, 0) } else { vent.place })
}

test "a press near where a vent is drawn selects it, in either view" (
  setting: Setting,
  is_edge_on: Bool,
  miss: (Slip, Slip),
) {
  var chosen = Choices()
  vent = setting.open_vent(edit chosen, Aim { speed: 400 })
  chosen.select(none)
  stroke(
    edit chosen,
    mouth_of(chosen, vent, is_edge_on) + vec2(F32(miss.0), F32(miss.1)) * 2,
    Vec2.zero(),
  )
  expect chosen.present_selection == 0 and chosen.present_reports.size == 1
}

test "a press that's well clear of a vent opens another, in either view" (
  setting: Setting,
  is_edge_on: Bool,
) {
  var chosen = Choices()
  vent = setting.open_vent(edit chosen, Aim { speed: 400 })
  stroke(
    edit chosen,
    mouth_of(chosen, vent, is_edge_on) + vec2(if setting.east > 0 { -25 } else { 25 }, 0),
    Vec2.zero(),
  )
  expect chosen.present_selection == 1 and chosen.present_reports.size == 2
}

test "a press right on a vent selects it, even if a neighbor's handle is close by" (
  setting: Setting,
  aim: Aim,
  is_edge_on: Bool,
) {
  var chosen = Choices()
  neighbor = setting.open_vent(edit chosen, aim)
  place = neighbor.place + (handle_of(aim) + vec2(15, 0)) * chosen.stage.pixel
  chosen.open(chosen.stage.nearest_on_map(place))
  vent = chosen.present_reports[1]

  // No press could tell two things apart that are drawn on top of each other.
  apart = (vent.place - neighbor.place) / chosen.stage.pixel
  if apart.length() < 2 or (apart - handle_of(aim)).length() < 2 { return }

  chosen.select(0)
  stroke(edit chosen, mouth_of(chosen, vent, is_edge_on), Vec2.zero())
  expect chosen.present_selection == 1 and chosen.present_reports.size == 2
}

test "a press just above the map selects a vent at its north edge" {
  var chosen = Choices()
  vent = Setting { width: 200, height: 200, east: 0, south: -80 }.open_vent(edit chosen, Aim {
    speed: 400,
  })

  chosen.select(none)
  stroke(edit chosen, on_screen(chosen.stage, vent.place) - vec2(0, 12), Vec2.zero())
  expect chosen.present_selection == 0
}

test "a vent that's 15 pixels from the selected one can be pressed" {
  var chosen = Choices()
  chosen.stage = Stage(600, 500)
  chosen.open(vec2(3, 3))
  chosen.open(vec2(48, 3))
  stroke(edit chosen, on_screen(chosen.stage, vec2(3, 3)), Vec2.zero())
  expect chosen.present_selection == 0
}

test "the marked spot stays in sight, wherever it's dragged and however the window changes" (
  first: (Pixels, Pixels),
  second: (Pixels, Pixels),
  pull: (i16, i16),
) {
  var chosen = Choices()
  chosen.stage = Stage(F32(first.0), F32(first.1))
  chosen.tool = :read
  stroke(edit chosen, vec2(100, 100), vec2(F32(pull.0), F32(pull.1)))
  for (width, height) in [first, second] {
    chosen.stage = Stage(F32(width), F32(height))
    marker = on_screen(chosen.stage, chosen.spot())
    expect 0 < marker.x < F32(width) and F32(height) * 0.42 < marker.y < F32(height)
  }
}

test "a drag that began at a stop tilts nothing, even after a return to the present" {
  var chosen = Choices(), hand = Hand()
  chosen.open(vec2(3, 3))
  chosen.look_at(0)
  hand.press(edit chosen, Pointer { id: 1, on_screen: vec2(100, 400) })
  hand.move(edit chosen, Pointer { id: 1, on_screen: vec2(130, 400) })
  chosen.look_at(none)
  hand.move(edit chosen, Pointer { id: 1, on_screen: vec2(160, 400) })
  expect chosen.present_reports.map(vent => vent.recipe.aim.tilt) == [0]
}

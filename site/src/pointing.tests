import shading { vec2 }
import ui_model
import ./scene/stage { Stage }

type Pixels = Int where 200 <= it <= 2500
type Percent = Int where -95 <= it <= 95
type Slip = Int where -6 <= it <= 6

// A picture of any size, and a place anywhere on its map.
data Setting { width: Pixels, height: Pixels, east: Percent, south: Percent }

fn Setting.open_vent(self, aim: Aim) -> Report {
  controls.fit(Stage(F32(@width), F32(@height)))
  controls.set_aim(aim)
  size = controls.stage.map_size()
  controls.open(vec2(size.x * F32(@east), size.y * F32(@south)) / 200)
  controls.vents[0]
}

// Where the scene's camera puts a point of the picture.
fn on_screen(point: Vec2) -> Vec2 {
  (point - controls.stage.camera().top_left) / controls.stage.pixel
}

fn stroke(from: Vec2, by: Vec2) {
  press(Pointer { id: 1, on_screen: from })
  move(Pointer { id: 1, on_screen: from + by })
  release(1)
}

test "a press that only slips never changes an aim, wherever on the handle it is" (
  setting: Setting,
  aim: Aim,
  along: u8,
  slip: (Slip, Slip),
) {
  ui_model.run(() => {
    vent = setting.open_vent(aim)
    stroke(
      on_screen(vent.place) + handle_of(aim) * F32(along) / 255,
      vec2(F32(slip.0), F32(slip.1)),
    )
    expect controls.vents.all(other => other.recipe.aim == aim)
  })
}

fn mouth_of(vent: Report, is_edge_on: Bool) -> Vec2 {
  on_screen(if is_edge_on { controls.stage.edge_on(vent.place, 0) } else { vent.place })
}

test "a press near where a vent is drawn selects it, in either view" (
  setting: Setting,
  is_edge_on: Bool,
  miss: (Slip, Slip),
) {
  ui_model.run(() => {
    vent = setting.open_vent(Aim { speed: 400 })
    controls.select(none)
    stroke(mouth_of(vent, is_edge_on) + vec2(F32(miss.0), F32(miss.1)) * 2, Vec2.zero())
    expect controls.selected == 0 and controls.vents.size == 1
  })
}

test "a press that's well clear of a vent opens another, in either view" (
  setting: Setting,
  is_edge_on: Bool,
) {
  ui_model.run(() => {
    vent = setting.open_vent(Aim { speed: 400 })
    stroke(
      mouth_of(vent, is_edge_on) + vec2(if setting.east > 0 { -25 } else { 25 }, 0),
      Vec2.zero(),
    )
    expect controls.selected == 1 and controls.vents.size == 2
  })
}

test "a press right on a vent selects it, even if a neighbor's handle is close by" (
  setting: Setting,
  aim: Aim,
  is_edge_on: Bool,
) {
  ui_model.run(() => {
    neighbor = setting.open_vent(aim)
    place = neighbor.place + (handle_of(aim) + vec2(15, 0)) * controls.stage.pixel
    controls.open(controls.stage.nearest_on_map(place))
    vent = controls.vents[1]

    // No press could tell two things apart that are drawn on top of each other.
    apart = (vent.place - neighbor.place) / controls.stage.pixel
    if apart.length() < 2 or (apart - handle_of(aim)).length() < 2 { return }

    controls.select(0)
    stroke(mouth_of(vent, is_edge_on), Vec2.zero())
    expect controls.selected == 1 and controls.vents.size == 2
  })
}

test "a press just above the map selects a vent at its north edge" {
  ui_model.run(() => {
    vent = Setting { width: 200, height: 200, east: 0, south: -80 }.open_vent(Aim { speed: 400 })
    controls.select(none)
    stroke(on_screen(vent.place) - vec2(0, 12), Vec2.zero())
    expect controls.selected == 0
  })
}

test "a vent that's 15 pixels from the selected one can be pressed" {
  ui_model.run(() => {
    controls.fit(Stage(600, 500))
    controls.open(vec2(3, 3))
    controls.open(vec2(48, 3))
    stroke(on_screen(vec2(3, 3)), Vec2.zero())
    expect controls.selected == 0
  })
}

test "the marked spot stays in sight, wherever it's dragged and however the window changes" (
  first: (Pixels, Pixels),
  second: (Pixels, Pixels),
  pull: (i16, i16),
) {
  ui_model.run(() => {
    controls.fit(Stage(F32(first.0), F32(first.1)))
    controls.take_up(:read)
    stroke(vec2(100, 100), vec2(F32(pull.0), F32(pull.1)))
    for (width, height) in [first, second] {
      controls.fit(Stage(F32(width), F32(height)))
      marker = on_screen(controls.spot)
      expect 0 < marker.x < F32(width) and F32(height) * 0.42 < marker.y < F32(height)
    }
  })
}

import shading { vec2 }
import ui_model
import ./scene/stage { Stage }

type Pixels = Int where 200 <= it <= 2500
type Percent = Int where -95 <= it <= 95
type Slip = Int where -6 <= it <= 6

// A picture of any size, and a place anywhere on its map.
data Setting { width: Pixels, height: Pixels, east: Percent, south: Percent }

fn Setting.open_vent(self, aim: Aim) -> Report {
  controls.fit(Stage(F32(@width), F32(@height)))
  controls.set_aim(aim)
  size = controls.stage.map_size()
  controls.open(vec2(size.x * F32(@east), size.y * F32(@south)) / 200)
  controls.vents[0]
}

// Where the scene's camera puts a point of the picture.
fn on_screen(point: Vec2) -> Vec2 {
  (point - controls.stage.camera().top_left) / controls.stage.pixel
}

fn stroke(from: Vec2, by: Vec2) {
  press(Pointer { id: 1, on_screen: from })
  move(Pointer { id: 1, on_screen: from + by })
  release(1)
}

test "a press that only slips never changes an aim, wherever on the handle it is" (
  setting: Setting,
  aim: Aim,
  along: u8,
  slip: (Slip, Slip),
) {
  ui_model.run(() => {
    vent = setting.open_vent(aim)
    stroke(
      on_screen(vent.place) + handle_of(aim) * F32(along) / 255,
      vec2(F32(slip.0), F32(slip.1)),
    )
    expect controls.vents.all(other => other.recipe.aim == aim)
  })
}

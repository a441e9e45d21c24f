// The page's state: the viewer's choices, and the vents that are shown. The frame loop owns the
// world, and lends it to `advance`.
import shading { Vec2 }
import widgets/toasts
import ./choices { Choices, Tool }
import ./consent { Consent }
import ./pointing { Hand, Pointer }
import ./presets { Preset }
import ./report { Report, name_of }
import ./rules/flight { Aim }
import ./rules/ground { Stop }
import ./rules/materials { Material }
import ./scene/stage { Stage }
import ./world { World }

var chosen = Choices()
var hand = Hand()

pub live tool = @chosen.tool
pub live stage = @chosen.stage
pub live can_steer = @chosen.can_steer()
pub live can_remove = @chosen.can_remove()
pub live spot = @chosen.spot()
pub live has_work = @chosen.has_work
pub live last_stop = @chosen.last_stop
pub live stop = @chosen.stop()
pub live is_looking_back = @chosen.is_looking_back()

// Removed vents count too.
pub live present_vent_count = @chosen.present_reports.size

// These are of the stop while the viewer looks back, and otherwise of the present.
pub live shown_vents: List<Report> = @chosen.shown_vents()
pub live shown_recipe = @chosen.shown_recipe()
pub live shown_selection = @chosen.shown_selection()
pub live shown_vent = @chosen.shown_vent()
pub live shown_absence = @chosen.shown_absence()

pub fn fit(measured: Stage) { @chosen.stage = measured }
pub fn take_up(wanted: Tool) { @chosen.tool = wanted }
pub fn choose(preset: Preset) { @chosen.choose(preset) }
pub fn select(number: Size?) { @chosen.select(number) }
pub fn set_aim(aim: Aim) { @chosen.set_aim(aim) }
pub fn set_parts(material: Material, parts: Int) { @chosen.set_parts(material, parts) }
pub fn touch(place: Vec2) { @chosen.touch(place) }
pub fn hover(place: Vec2?) { @chosen.hovered = place }
pub fn look_at(moment: Stop?) { @chosen.look_at(moment) }
pub fn clear(leave: Consent) { @chosen.clear(leave) }

pub fn remove() {
  number = @chosen.remove() else return

  // A drag that had hold of it would go on to tilt the recipe that it left.
  @hand = Hand()
  toasts.show("{name_of(number)} removed.")
}

pub fn tap(point: Vec2) { pointing.tap(edit @chosen, point) }
pub fn press(pointer: Pointer) { @hand.press(edit @chosen, pointer) }
pub fn move(pointer: Pointer) { @hand.move(edit @chosen, pointer) }
pub fn release(id: Int) { @hand.release(id) }

pub fn advance(edit world: World, seconds: F32, is_stirring: Bool = false) {
  claim if not (old @chosen).has_consent() { world.has_kept(old world) }
  claim if (old @chosen).is_looking_back() { toasts.show never called }

  was_erupting = not @is_looking_back and @shown_vent?.state == :erupting
  @chosen.advance(edit world, seconds, is_stirring)
  if was_erupting { announce_if_sealed() }
}

fn announce_if_sealed() {
  if @shown_vent is some(vent) and vent.state == :sealed {
    toasts.show("{vent.name()} has sealed.")
  }
}

// The controls for a vent's recipe.
import ../controls
import ../presets { Preset }
import ../rules/flight { Aim }
import ../rules/materials { Material, Tally }
import ../rules/vent { Recipe }
import ./track { Track }

const compass: List<Text> = ["N", "NE", "E", "SE", "S", "SW", "W", "NW"]

// The sliders rest here for a vent that wasn't there at a stop, and have no readings.
const blank = Recipe { aim: Aim { speed: 400, bearing: 0 }, mixture: Tally {} }

pub view Presets() {
  <div class="presets" role="group" aria-label="Kind of vent">
    for preset in Preset.all {
      <button
        class="small"
        aria-pressed={controls.shown_recipe == preset.recipe()}
        disabled={controls.is_looking_back}
        data-tip={preset.hint}
        on.click={controls.choose(preset)}
      >
        <i class="ring ring-{preset.name}"></i>
        {preset.label}
      </button>
    }
  </div>
}

// The button is disabled once it's pressed, so the chooser takes its focus.
fn remove_vent() {
  controls.remove()
  Window.focus("vent-chooser")
}

pub view VentChooser() {
  <div class="chooser">
    <select
      id="vent-chooser"
      aria-label="Vent"
      value={controls.shown_selection}
      on.change={controls.select(value)}
    >
      <option value="">"The next vent"</option>
      if controls.shown_absence is some(absent) {
        <option value="{absent.number}" hidden disabled>"Choose a vent"</option>
      }
      for vent in controls.shown_vents {
        <option value="{vent.number}">"{vent.name()} · {vent.state.label}"</option>
      }
    </select>
    <button disabled={not controls.can_remove} on.click={remove_vent()}>"Remove"</button>
  </div>
}

pub view Sliders() {
  live aim = (controls.shown_recipe else blank).aim
  live mixture = (controls.shown_recipe else blank).mixture

  <fieldset
    aria-label="Speed, tilt and mixture"
    class.past={controls.is_looking_back}
    disabled={not controls.can_steer}
  >
    <Slider
      label="Speed"
      low={400}
      high={1200}
      amount={@aim.speed}
      reading="{@aim.speed} m/s"
      on.slide={controls.set_aim(Aim { ..@aim, speed: value })}
    />
    <Slider
      label="Tilt"
      high={30}
      amount={@aim.tilt}
      reading="{@aim.tilt}°"
      on.slide={controls.set_aim(Aim { ..@aim, tilt: value })}
    />
    <Slider
      label="Toward"
      high={359}
      amount={@aim.bearing}
      reading="{@aim.bearing}° {compass[(@aim.bearing + 22) / 45 % 8]}"
      on.slide={controls.set_aim(Aim { ..@aim, bearing: value })}
    />
    for material in Material.all {
      parts = @mixture.get(material)
      <div class="of-{material.name}">
        <Slider
          label={material.label}
          high={100}
          amount={parts}
          reading={percent(parts, @mixture.total())}
          on.slide={controls.set_parts(material, value)}
        />
      </div>
    }
  </fieldset>
}

fn percent(part: Int, whole: Int) -> Text {
  rounded = (F64(part * 100) / F64(max(whole, 1))).to_fixed(0)
  if part > 0 and rounded == "0" { "<1%" } else { "{rounded}%" }
}

view Slider(label: Str, high: Int, amount: Int, reading: Str, low: Int = 0, on.slide: Int) {
  live shown = if controls.shown_recipe is none { "–" } else { reading }

  <label>
    {label}
    <Track
      is_tinted
      aria-label={label}
      aria-valuetext={@shown}
      min={low}
      max={high}
      amount={amount}
      on.slide={on.slide(value)}
    />
    <span class="reading">{@shown}</span>
  </label>
}

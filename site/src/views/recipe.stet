// The controls for a vent's recipe.
import ../controls
import ../presets { Preset }

pub view Presets() {
  <div class="presets" role="group" aria-label="Kind of vent">
    for preset in Preset.all {
      <button
        class="small"
        aria-pressed={controls.recipe == preset.recipe()}
        data-tip={preset.hint}
        on.click={controls.choose(preset)}
      >
        <i class="ring ring-{preset.name}"></i>
        {preset.label}
      </button>
    }
  </div>
}

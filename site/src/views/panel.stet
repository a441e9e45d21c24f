// The controls beside the picture.
import icons { Icon }
import widgets/tabs
import ../choices { Tool }
import ../controls
import ../readings
import ../report { name_of }
import ./ledger { Gauge, Ledger }
import ./recipe { Presets, Sliders, VentChooser }
import ./timeline { Timeline }
import ./toolbar { Toolbar }
import ./what_fell_here { WhatFellHere }

pub view Panel() {
  <aside aria-label="Controls">
    <Timeline/>
    <tabs.Tabs
      id="tools"
      aria-label="What a press does"
      items={Tool.all}
      selected={controls.tool}
      on.select={controls.take_up(value)}
    >
      view label(tool) {
        match tool {
          :open => { <Icon name={icons.flame}/> "Open vents" }
          :read => { <Icon name={icons.layers}/> "Read the ground" }
        }
      }
    </tabs.Tabs>
    <tabs.Panel id="tools" class="tool">
      match controls.tool {
        :open => <VentControls/>
        :read => <p class="hint">
          "Touch the map to see which eruptions covered a spot, in order."
        </p>
      }
    </tabs.Panel>
    if readings.history is some(history) { <WhatFellHere history={history}/> }
    <Toolbar/>
  </aside>
}

view VentControls() {
  <p class="hint">
    if controls.is_looking_back {
      "You're looking back. The past can't be changed."
    } else {
      "Press the map to open a vent, and drag to tilt it."
    }
  </p>
  <Presets/>
  <VentChooser/>
  if controls.shown_absence is some(absent) {
    why = if absent.is_removed { "had been removed" } else { "hadn't opened yet" }
    <p role="status">"{name_of(absent.number)} {why}."</p>
  }
  <Sliders/>
  if controls.shown_vent is some(vent) and readings.books is some(books) {
    <Ledger books={books}/>
    <Gauge vent={vent} books={books}/>
  }
}

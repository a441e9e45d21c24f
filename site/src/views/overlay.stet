// Names and markers over the map. The drawing is measured in the screen's pixels.
import ../controls
import ../pointing
import ../report { Report }
import ../scene/stage { Stage }

const ruler_km = 200

pub view Overlay(stage: Stage) {
  live size = stage.map_size() / stage.pixel
  live spot = controls.spot / stage.pixel

  <svg viewBox="{-@size.x / 2} {-@size.y / 2} {@size.x} {@size.y}" aria-hidden="true">
    for vent in controls.shown_vents { <Marker vent={vent} km_per_pixel={stage.pixel}/> }
    <path class="probe" d="M {@spot.x} {@spot.y} m -7 0 l 7 -7 l 7 7 l -7 7 z"/>
    <g transform="translate({@size.x / 2 - 16} {@size.y / 2 - 14})">
      <path class="ruler" d="M 0 -4 v 4 h {-ruler_km / stage.pixel} v -4"/>
      <text x={-ruler_km / stage.pixel / 2} y="-7">"{ruler_km} km"</text>
    </g>
  </svg>
}

view Marker(vent: Report, km_per_pixel: F32) {
  live at = vent.place / km_per_pixel
  live is_selected = controls.shown_selection == vent.number

  <g class="vent" transform="translate({@at.x} {@at.y})">
    if @is_selected { <Handle vent={vent}/> }
    if vent.state == :sealed { <circle class="plug" r="2.5"/> }
    if vent.state == :erupting or @is_selected { <text y="29">{vent.name()}</text> }
  </g>
}

view Handle(vent: Report) {
  live tip = pointing.handle_of(vent.recipe.aim)

  <g class="handle">
    <circle r="14"/>
    if vent.recipe.aim.tilt > 0 and vent.state != :sealed {
      <line x2={@tip.x} y2={@tip.y}/>
      <circle cx={@tip.x} cy={@tip.y} r="3" fill="white"/>
    }
  </g>
}

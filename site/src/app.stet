// The page: Io's picture, and a panel of controls.
import widgets/tooltips
import ./views/picture { Picture }
import ./views/recipe { Presets }

view Page() {
  <main class="dark">
    <Picture/>
    <aside aria-label="Controls">
      <p class="hint">"Press the map to open a vent."</p>
      <Presets/>
    </aside>
    <tooltips.Tooltips/>
  </main>
}

// The page: Io's picture, and a panel of controls.
import site
import widgets/toasts
import widgets/tooltips
import ./controls
import ./views/ledger { Gauge, Ledger }
import ./views/picture { Picture }
import ./views/recipe { Presets, Sliders, VentChooser }

const config = site.Config { wasm: ["site/src/world"] }

view Page() {
  <main class="dark">
    <Picture/>
    <aside aria-label="Controls">
      <p class="hint">"Press the map to open a vent, and drag to tilt it."</p>
      <Presets/>
      <VentChooser/>
      <Sliders/>
      if controls.selected_vent is some(vent) and controls.books is some(books) {
        <Ledger books={books}/>
        <Gauge vent={vent} books={books}/>
      }
    </aside>
    <toasts.ToastList/>
    <tooltips.Tooltips/>
  </main>
}

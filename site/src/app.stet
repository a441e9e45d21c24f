// The page: Io's picture, and a panel of controls.
import site
import widgets/dialog
import widgets/toasts
import widgets/tooltips
import ./views/panel { Panel }
import ./views/picture { Picture }

const config = site.Config { wasm: ["site/src/world"] }

view Page() {
  <main class="dark">
    <Picture/>
    <Panel/>
    <dialog.ConfirmDialog/>
    <toasts.ToastList/>
    <tooltips.Tooltips/>
  </main>
}

// The page: Io's picture, and a panel of controls.
import site
import widgets/dialog
import widgets/toasts
import widgets/tooltips
import ./keys
import ./views/about { About }
import ./views/panel { Panel }
import ./views/picture { Picture }

const config = site.Config { wasm: ["site/src/world"] }

view Page() {
  <main class="dark" on.keydown={keys.press_anywhere(event)}>
    <Picture/>
    <Panel/>
    if keys.is_explaining { <About on.close={keys.set_explaining(false)}/> }
    <dialog.ConfirmDialog/>
    <toasts.ToastList/>
    <tooltips.Tooltips/>
  </main>
}

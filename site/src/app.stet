// The page: Io's picture, and a panel of controls.
import router
import site
import widgets/dialog
import widgets/tooltips
import ./controls
import ./double_click
import ./keys
import ./views/about { About }
import ./views/notices { Notices }
import ./views/panel { Panel }
import ./views/picture { Picture }
import ./views/toolbar
import ./world { World }

const config = site.Config { wasm: ["site/src/world"] }

task ask_before_losing_work {
  run while controls.has_work

  await router.ask_before_leaving("Leave Io? Your painting isn't saved.")
}

view Page() {
  // There's one way to clear the moon, and it goes through the toolbar's question.
  claim never uses controls.clear except [toolbar.ask_to_clear]
  claim never uses World.clear except [controls.advance]

  <main
    class="dark"
    on.keydown={keys.press_anywhere(event)}
    on.pointerup={double_click.note_release(event)}
  >
    <Picture/>
    <Panel/>
    if keys.is_explaining { <About on.close={keys.set_explaining(false)}/> }
    <dialog.ConfirmDialog/>
    <Notices/>
    <tooltips.Tooltips/>
  </main>
}

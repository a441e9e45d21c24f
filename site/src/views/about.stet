// A dialog that explains the world and lists its keys.
import widgets/dialog
import widgets/shortcuts
import ../keys

pub view About(on.close) {
  <dialog.Dialog aria-label="About this world" on.close={on.close()}>
    <h2>"Why umbrellas?"</h2>
    <p>
      "Jupiter's tides knead its moon Io until the rock melts. Io has almost no air, and under a "
      "fifth of Earth's gravity, so what its volcanoes throw arches for hundreds of kilometers."
    </p>
    <p>
      "Falling specks run into rising ones, crowd into a canopy, and slide off it in a ring. Here "
      "frost flies farthest, then red sulfur, then yellow. Grit lands close by, and a vent seals "
      "when the grains on it outweigh its pressure."
    </p>
    <p>
      "Press a vent to steer it as it erupts. Try slowing one to paint a smaller ring, or leaning "
      "a spray of cinders onto a neighbor to bury it."
    </p>
    <p>
      "“Remove” takes away the selected vent at once. What it has already thrown still comes down "
      "and stays, and you can look back to when it was there."
    </p>
    <p>
      "The clock shows Io's age, and every second of it is kept until you start again. Slide "
      "“Look back” to see a buried ring, or press a time in “What fell here” to see the spot just "
      "before that eruption reached it. The past can't be changed, and the present waits for you."
    </p>
    <p>"Nothing is saved. If you reload, close or leave this page, your painting is gone."</p>
    <shortcuts.Sheet commands={keys.commands}/>
    <p class="hint">
      "In the picture, the arrow keys move the ◇ and Enter presses there. Hold Shift for small "
      "steps. Under “Open vents”, Delete or Backspace removes the selected vent. Escape goes back "
      "to now."
    </p>
    <footer><button class="primary" on.click={on.close()}>"Back to Io"</button></footer>
  </dialog.Dialog>
}

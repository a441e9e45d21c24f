// The page, and the loop that draws each frame.
import browser
import gpu
import graphics
import ./scene/scene { Scene }
import ./world { World }

var screen: HTMLCanvasElement? = none
var has_gpu: Bool? = none

// A browser may take its GPU away, as after a long sleep, and then have none for a while.
task find_gpu {
  loop {
    @has_gpu = await gpu.start()
    if @has_gpu == true {
      await gpu.lost()
      @has_gpu = none
    }

    await sleep(2s)
  }
}

task play {
  run while @has_gpu == true and @screen is some(canvas)

  graphics.resize_to_display(canvas)
  var scene = Scene(canvas), world = World(Random.below(1 << 30))
  var last_frame = await Window.next_frame()
  loop {
    now = await Window.next_frame()

    // A hidden tab gets no frames, so the gap is limited.
    world.step(F32(min((now - last_frame) / 1000.0, 0.1)))
    last_frame = now
    graphics.resize_to_display(canvas)
    scene.draw(canvas, world)
  }
}

view Page() {
  <main>
    <canvas
      role="img"
      aria-label="Io, edge on and from above"
      on.mount={@screen = element}
    ></canvas>
    if @has_gpu == false { <p>"This page needs WebGPU."</p> }
  </main>
}

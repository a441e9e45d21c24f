// The loop that moves the world and draws it.
import browser
import gpu
import graphics
import ./controls
import ./playback
import ./readings
import ./rules/ground { Stop }
import ./scene/scene { Scene }
import ./scene/stage { Stage }
import ./world { Snapshot, World }

// A stop's picture is slow to make and never changes, so it's kept while it's looked at.
data Still { stop: Stop, snapshot: Snapshot }

pub var has_gpu: Bool? = none

var scene: Scene? = none

// A browser may take its GPU away, as after a long sleep, and then have none for a while. Only the
// scene is lost with it.
task find_gpu {
  loop {
    @has_gpu = await gpu.start()
    if @has_gpu == true {
      await gpu.lost()
      @has_gpu = none
      @scene = none
    }

    await sleep(2s)
  }
}

pub fn play(canvas: HTMLCanvasElement) {
  // The world is never swapped for a new one.
  claim World.new.calls.size <= 1

  var world = World(Random.below(1 << 30))

  // A press can come before the first frame, so the controls are made ready now.
  measure(canvas)
  move_on(edit world, 0)
  var last_frame = await Window.next_frame()
  var still: Still? = none
  loop {
    now = await Window.next_frame()
    measure(canvas)
    is_stirring = playback.is_restless and not playback.is_paused
    move_on(edit world, now - last_frame, is_stirring)
    last_frame = now

    if still?.stop != controls.stop {
      still = controls.stop.map(stop => Still { stop, snapshot: world.snapshot_at(stop) })
    }

    if @has_gpu == true {
      if still is some(past) { draw(canvas, past.snapshot) } else { draw(canvas, world.snapshot()) }
    }
  }
}

fn move_on(edit world: World, milliseconds: F64, is_stirring: Bool = false) {
  claim readings.is_empty_only_if_bare(readings.history, world, controls.spot, controls.stop)

  // A hidden tab gets no frames, so the gap is limited.
  seconds = F32(min(milliseconds / 1000.0, 0.1)) * playback.pace
  controls.advance(edit world, seconds, is_stirring)
  readings.refresh(world, milliseconds)
}

fn measure(canvas: HTMLCanvasElement) {
  controls.fit(Stage(F32(canvas.client_width), F32(canvas.client_height)))
}

fn draw(canvas: HTMLCanvasElement, snapshot: Snapshot) {
  graphics.resize_to_display(canvas)
  if not (@scene?.suits(canvas) else false) { @scene = Scene(canvas) }
  if @scene is some(scene) { scene.draw(canvas, snapshot) }
}

// The page's state: the world, and the task that keeps it moving and on the screen.
import browser
import gpu
import graphics
import ./draw/scene
import ./life/lagoon { steps_a_second }
import ./life/world { World }

const step_ms = 1000.0 / F64(steps_a_second)

pub var world = World.opening()
pub var has_gpu: Bool? = none
var screen: HTMLCanvasElement? = none

pub fn show_on(canvas: HTMLCanvasElement) { @screen = canvas }

// A browser may take its GPU away, as after a long sleep. The world waits, and loses nothing.
task find_gpu {
  loop {
    @has_gpu = await gpu.start()
    if @has_gpu == true {
      await gpu.lost()
      @has_gpu = none
    }

    await sleep(2s)
  }
}

task play {
  run while @has_gpu == true and @screen is some(canvas)

  var last_frame = await Window.next_frame(), unspent_ms = step_ms / 4.0
  loop {
    now = await Window.next_frame()

    // Steps are all the same length. A hidden tab gets no frames, so the gap is limited.
    unspent_ms += min(now - last_frame, 250.0)
    last_frame = now
    graphics.resize_to_display(canvas, most_pixels: 3_000_000)
    @world.resize(F32(max(canvas.width, 1)) / F32(max(canvas.height, 1)))
    while unspent_ms >= step_ms {
      @world.step()
      unspent_ms -= step_ms
    }

    scene.draw(@world, canvas)
  }
}

// The page: it steps the world 60 times a second, and draws it on each frame.
import browser
import gpu
import graphics
import ./camera
import ./life/units { ticks_per_second }
import ./picture/picture
import ./world { World }

var screen: HTMLCanvasElement? = none
var has_gpu: Bool? = none

// A browser may take its GPU away, as after a long sleep, and then have none for a while.
task find_gpu {
  loop {
    @has_gpu = await gpu.start()
    if @has_gpu == true {
      await gpu.lost()
      @has_gpu = none
    }

    await sleep(2s)
  }
}

fn fit_to_window(canvas: HTMLCanvasElement) -> F32 {
  graphics.resize_to_display(canvas)
  F32(max(canvas.width, 1)) / F32(max(canvas.height, 1))
}

task play {
  run while @has_gpu == true and @screen is some(canvas)

  var world = World.under_way(camera.sea_width_for(fit_to_window(canvas)))
  var last_frame = await Window.next_frame(), ticks_due = 0.25
  loop {
    now = await Window.next_frame()

    // A hidden tab gets no frames, so the gap is limited.
    ticks_due += min(now - last_frame, 250.0) / 1000.0 * F64(ticks_per_second)
    last_frame = now
    while ticks_due >= 1.0 {
      world.step()
      ticks_due -= 1.0
    }

    picture.draw(canvas, world, camera.overview(world.width, fit_to_window(canvas)))
  }
}

view Page() {
  <main>
    <canvas
      role="img"
      aria-label="A cold sea, seen from the side."
      on.mount={@screen = element}
    ></canvas>
    if @has_gpu == false { <p>"This page needs WebGPU."</p> }
  </main>
}

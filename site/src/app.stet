// The page.
import browser
import gpu
import graphics
import ./camera
import ./draw/painter { Painter }
import ./world { World }

const step_seconds = 1.0 / 60.0

var screen: HTMLCanvasElement? = none
var has_gpu: Bool? = none

// A browser may take its GPU away, as after a long sleep, and then have none for a while.
task find_gpu {
  loop {
    @has_gpu = await gpu.start()
    if @has_gpu == true {
      await gpu.lost()
      @has_gpu = none
    }

    await sleep(2s)
  }
}

task play {
  run while @has_gpu == true and @screen is some(canvas)

  var world = World(:old_gallery)
  var painter = Painter(world)
  var last_frame = await Window.next_frame(), unspent = step_seconds / 4.0
  loop {
    now = await Window.next_frame()

    // Steps are all the same length. A hidden tab gets no frames, so the gap is limited.
    unspent += min((now - last_frame) / 1000.0, 0.1)
    last_frame = now
    while unspent >= step_seconds {
      world.step()
      unspent -= step_seconds
    }

    changed = world.drain_changes()
    painter.catch_up(world, changed)
    graphics.resize_to_display(canvas)
    painter.draw(
      canvas,
      world,
      camera.whole(F32(canvas.width) / F32(max(canvas.height, 1))),
      F32(now / 1000.0),
    )
  }
}

view Page() {
  <main>
    <canvas
      role="img"
      aria-label="A slice through a limestone hill"
      on.mount={@screen = element}
    ></canvas>
    if @has_gpu == false { <p>"This page needs WebGPU."</p> }
  </main>
}

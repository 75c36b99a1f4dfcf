// The page: it steps the world 60 times a second, and draws it on each frame.
import browser
import gpu
import graphics
import ./camera
import ./paint/picture
import ./world { World }

const step_ms = 1000.0 / F64(world.steps_per_second)

var screen: HTMLCanvasElement? = none
var has_gpu: Bool? = none

// A browser may take its GPU away, as after a long sleep, and then have none for a while.
task find_gpu {
  loop {
    @has_gpu = await gpu.start()
    if @has_gpu == true {
      await gpu.lost()
      @has_gpu = none
    }

    await sleep(2s)
  }
}

// The world isn't kept on the GPU, so it just waits while there's none.
task play {
  run while @screen is some(canvas)

  var world = World.new()
  var last_frame = await Window.next_frame(), unspent_ms = step_ms / 4.0
  loop {
    now = await Window.next_frame()

    // Steps are all the same length. A hidden tab gets no frames, so the gap is limited.
    unspent_ms = min(unspent_ms + now - last_frame, 4.25 * step_ms)
    last_frame = now
    if @has_gpu != true { continue }

    while unspent_ms >= step_ms {
      world.step()
      unspent_ms -= step_ms
    }

    graphics.resize_to_display(canvas, most_pixels: 2_500_000)
    aspect = F32(canvas.width) / F32(max(canvas.height, 1))
    picture.draw(world, camera.frame(aspect, world.fish.at.x), canvas)
  }
}

view Page() {
  <main>
    <canvas
      role="img"
      aria-label="A cutaway of the sea, with daylight fading into the deep."
      on.mount={@screen = element}
    ></canvas>
    if @has_gpu == false { <p role="alert">"This page needs WebGPU."</p> }
  </main>
}

// The page: it passes input to the world, steps it 60 times a second, and draws it on each frame.
import browser
import gpu
import graphics
import shading { Vec2, vec2 }
import ./camera
import ./paint/picture
import ./world { Order, World }

const step_ms = 1000.0 / F64(world.steps_per_second)

var screen: HTMLCanvasElement? = none
var has_gpu: Bool? = none
var shown = camera.frame(2, 88)

// What the player has done since the last frame. It's a list, so that a quick tap isn't missed.
var orders: List<Order> = []

fn place_of(event: PointerEvent) -> Vec2 {
  in_window = vec2(F32(event.x / max(event.width, 1.0)), F32(event.y / max(event.height, 1.0)))
  @shown.top_left + in_window * @shown.size
}

// A browser may take its GPU away, as after a long sleep, and then have none for a while.
task find_gpu {
  loop {
    @has_gpu = await gpu.start()
    if @has_gpu == true {
      await gpu.lost()
      @has_gpu = none
    }

    await sleep(2s)
  }
}

// The world isn't kept on the GPU, so it just waits while there's none.
task play {
  run while @screen is some(canvas)

  var world = World.new()
  var last_frame = await Window.next_frame(), unspent_ms = step_ms / 4.0
  loop {
    now = await Window.next_frame()

    // Steps are all the same length. A hidden tab gets no frames, so the gap is limited.
    unspent_ms = min(unspent_ms + now - last_frame, 4.25 * step_ms)
    last_frame = now
    for order in replace(edit @orders, []) { world.obey(order) }
    if @has_gpu != true { continue }

    while unspent_ms >= step_ms {
      world.step()
      unspent_ms -= step_ms
    }

    graphics.resize_to_display(canvas, most_pixels: 2_500_000)
    aspect = F32(canvas.width) / F32(max(canvas.height, 1))
    @shown = camera.frame(aspect, world.focus_x)
    picture.draw(world, @shown, canvas)
  }
}

view Page() {
  <main>
    <canvas
      role="img"
      aria-label="A cutaway of the sea, with daylight fading into the deep."
      on.mount={@screen = element}
      on.pointerdown={if event.button == 0 { @orders.push(:press(place_of(event))) }}
      on.pointermove={@orders.push(:point(place_of(event)))}
      on.pointerup={@orders.push(:let_go)}
      on.pointercancel={@orders.push(:leave)}
      on.pointerleave={@orders.push(:leave)}
    ></canvas>
    if @has_gpu == false { <p role="alert">"This page needs WebGPU."</p> }
  </main>
}

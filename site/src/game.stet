// The page's state. It passes input to the world, steps it 60 times a second, and draws it.
import browser
import gpu
import graphics
import shading { Camera2d, Vec2, vec2 }
import ./camera
import ./hand { Target }
import ./inbox { Inbox }
import ./lamps { Tuning }
import ./ledger
import ./paint/picture
import ./report { Report }
import ./world { Order, World }

const step_ms = 1000.0 / F64(world.steps_per_second)

var screen: HTMLCanvasElement? = none
pub var has_gpu: Bool? = none
pub var shown = camera.frame(2, 88)
pub var latest: Report? = none
pub var counted: List<ledger.Line> = []
pub var shows_packets = false
pub var pointed_at: Target? = none

var orders = Inbox.new()

pub fn draw_on(canvas: HTMLCanvasElement) { @screen = canvas }

pub fn show_packets(is_shown: Bool) { @shows_packets = is_shown }

pub fn order(next: Order) { @orders.post(next) }

// The sliders show the new tuning at once, so that none jumps back while it waits for a frame.
pub fn tune(tuning: Tuning) {
  order(:tune(tuning))
  if edit @latest is some(report) { report.lamps.tuning = tuning }
}

// The finger that's down. Any others are ignored, or the hand would jump between them.
var pressing_id: Int? = none

fn is_other_finger(event: PointerEvent) -> Bool { @pressing_id is some(id) and id != event.id }

// Where the pointer is, from (0, 0) at the top left of the picture to (1, 1). It's none while the
// pointer is away.
var pointer: Vec2? = none

pub fn press(event: PointerEvent) {
  if event.button != 0 or is_other_finger(event) { return }
  (@pressing_id, @pointer) = (event.id, place_of(event))
  order(:press(in_world(place_of(event))))
}

pub fn point(event: PointerEvent) {
  if is_other_finger(event) { return }
  @pointer = place_of(event)
  order(:point(in_world(place_of(event))))
}

pub fn release(event: PointerEvent, ending: Order) {
  if is_other_finger(event) { return }
  @pressing_id = none
  if ending == :leave { @pointer = none }
  order(ending)
}

fn place_of(event: PointerEvent) -> Vec2 {
  vec2(F32(event.x / max(event.width, 1.0)), F32(event.y / max(event.height, 1.0)))
}

fn in_world(place: Vec2) -> Vec2 { @shown.top_left + place * @shown.size }

// When the picture slides, a pointer that's at rest comes to be over something else.
fn show(part: Camera2d) {
  if part == @shown { return }
  @shown = part
  if @pointer is some(place) { order(:point(in_world(place))) }
}

// A browser may take its GPU away, as after a long sleep, and then have none for a while.
task find_gpu {
  loop {
    @has_gpu = await gpu.start()
    if @has_gpu == true {
      await gpu.lost()
      @has_gpu = none
    }

    await sleep(2s)
  }
}

// The world isn't kept on the GPU, so it just waits while there's none.
task play {
  run while @screen is some(canvas)

  var world = World.new()
  var last_frame = await Window.next_frame(), unspent_ms = step_ms / 4.0, next_count = 0.0
  loop {
    now = await Window.next_frame()

    // Steps are all the same length. A hidden tab gets no frames, so the gap is limited.
    unspent_ms = min(unspent_ms + now - last_frame, 4.25 * step_ms)
    last_frame = now
    while @orders.next_due() is some(order) { world.obey(order) }
    while unspent_ms >= step_ms {
      if @has_gpu == true { world.step() }
      @orders.step()
      unspent_ms -= step_ms
    }

    // Once the panel is there, it goes on working without a GPU.
    if @has_gpu == true or @latest is not none { @latest = Report.of(world) }
    if @has_gpu != true { continue }

    graphics.resize_to_display(canvas, most_pixels: 2_500_000)
    aspect = F32(canvas.width) / F32(max(canvas.height, 1))
    show(camera.frame(aspect, world.focus_x))
    picture.draw(world, @shown, @shows_packets, canvas)
    @pointed_at = world.hand.target(world.fish)

    // Counting is slow, and figures that changed at every frame couldn't be read.
    if now >= next_count {
      (@counted, next_count) = (ledger.lines(world.sea), now + 500.0)
    }
  }
}

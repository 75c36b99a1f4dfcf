// The page's state. It passes input to the world, steps it 60 times a second, and draws it.
import browser
import gpu
import graphics
import shading { Camera2d, Vec2, vec2 }
import ./best_time
import ./camera
import ./hand { Target }
import ./inbox { Inbox }
import ./ledger
import ./paint/picture
import ./presses
import ./report { Report }
import ./saved_times
import ./visit { Choice, Request, Visit }
import ./world { Order }

const step_ms = 1000.0 / F64(world.steps_per_second)

var screen: HTMLCanvasElement? = none
pub var has_gpu: Bool? = none
pub var is_upright = false

// In the page's pixels, at the latest frame.
pub var picture_size = (0, 0)
pub var shown = camera.frame(2, 88)
pub var latest: Report? = none
pub var counted: List<ledger.Line> = []
pub var shows_packets = false
pub var pointed_at: Target? = none

var orders = Inbox.new()

pub fn draw_on(canvas: HTMLCanvasElement) { @screen = canvas }

pub fn show_packets(is_shown: Bool) { @shows_packets = is_shown }

// No sea takes orders while the list is open, or while the next sea has yet to appear. Remember
// changes no sea, so it's never turned away.
fn ask(request: Request) {
  if request is :remember or (not @is_list_open and @chosen is none) { @orders.post(request) }
}

pub fn order(next: Order) { ask(:order(next)) }

// The panel can be used again before the next frame, so it shows what this will do at once.
pub fn ask_and_preview(request: Request) {
  ask(request)
  if edit @latest is some(report) { report.preview(request) }
}

// ## The hand

pub type Source = pointer(id: Int) | keys

// What's holding the hand down. Any others are ignored, or the hand would jump between them.
var pressing: Source? = none

// Where the hand is or last was, from (0, 0) at the top left of the picture to (1, 1).
pub var aim = vec2(0.5, 0.25)
var is_aiming = false

fn is_shut_out(source: Source) -> Bool { @pressing is some(holder) and holder != source }

fn aim_in_world() -> Vec2 { @shown.top_left + @aim * @shown.size }

// The dark beside the sea is no part of the picture, though a drag can go on across it.
fn is_aim_beside_sea() -> Bool { camera.from_side(aim_in_world().x) < 0 }

fn move_hand() {
  order(if @pressing is none and is_aim_beside_sea() { :leave } else { :point(aim_in_world()) })
}

pub fn press(source: Source, place: Vec2) {
  if is_shut_out(source) { return }
  (@aim, @is_aiming) = (place, true)
  if is_aim_beside_sea() { return }
  @pressing = source
  order(:press(aim_in_world()))
}

pub fn point(source: Source, place: Vec2) {
  let_go_if_resized()
  if is_shut_out(source) { return }
  (@aim, @is_aiming) = (place, true)
  move_hand()
}

pub fn release(source: Source, ending: Order) {
  if is_shut_out(source) { return }
  @pressing = none
  if ending == :leave { @is_aiming = false }
  order(ending)
}

fn drop_hand() { (@pressing, @is_aiming) = (none, false) }

fn size_of(canvas: HTMLCanvasElement) -> (Int, Int) { (canvas.client_width, canvas.client_height) }

// In a picture of another size, a finger that has kept still is somewhere else in the sea.
fn let_go_if_resized() {
  if @pressing is none or @screen.map(size_of) == @picture_size { return }
  drop_hand()
  order(:leave)
}

// When the picture slides, a pointer that's at rest comes to be over something else.
fn show(part: Camera2d) {
  if part == @shown { return }
  @shown = part
  if @is_aiming { move_hand() }
}

// ## Changing seas

pub var is_list_open = false
pub var seas_entered = 0

// The list was open at the latest frame, so it's on the screen even if it has since been closed.
var is_list_drawn = false

// The loop acts on this at its next frame.
var chosen: Choice? = none

pub fn open_list() {
  drop_hand()
  order(:leave)
  saved_times.list_records()
  @is_list_open = true
}

pub fn close_list() {
  if @is_list_drawn { presses.hold_off() }
  @is_list_open = false
}

pub fn choose(choice: Choice) {
  if @is_list_open { presses.hold_off() }
  (@chosen, @is_list_open) = (choice, false)
}

// Free play comes back with its packets shown or not, as it was left.
var free_play_shows_packets = false

fn change_sea(edit visit: Visit, choice: Choice) {
  if visit.attempt is none { @free_play_shows_packets = @shows_packets }
  if choice == :free_play { @shows_packets = @free_play_shows_packets }
  visit.change_sea(choice, @orders.take_all())
  drop_hand()
  presses.hold_off()
  @seas_entered += 1
  @counted = ledger.lines(visit.world().sea)
}

// ## The loop

fn publish(report: Report) {
  saved_times.note(report)
  @latest = report
}

// A browser may take its GPU away, as after a long sleep, and then have none for a while.
task find_gpu {
  loop {
    @has_gpu = await gpu.start()
    if @has_gpu == true {
      await gpu.lost()
      @has_gpu = none
    }

    await sleep(2s)
  }
}

// The world isn't kept on the GPU, so it just waits while there's none.
task play {
  run while @screen is some(canvas)

  earlier_best = best_time.load()
  var visit = Visit.new()
  var last_frame = await Window.next_frame(), unspent_ms = step_ms / 4.0, next_count = 0.0
  loop {
    now = await Window.next_frame()

    // Steps are all the same length. A hidden tab gets no frames, so the gap is limited.
    unspent_ms = min(unspent_ms + now - last_frame, 4.25 * step_ms)
    last_frame = now
    @is_upright = Window.matches_media("(orientation: portrait)")
    let_go_if_resized()
    @picture_size = size_of(canvas)
    if @chosen.take() is some(choice) {
      change_sea(edit visit, choice)
      unspent_ms = step_ms / 4.0
    }

    // The first sea's controls appear in this frame.
    if @has_gpu == true and @latest is none { presses.hold_off() }
    @is_list_drawn = @is_list_open
    presses.note_frame(now)
    while @orders.next_due() is some(request) { visit.carry_out(request) }
    while unspent_ms >= step_ms {
      if @has_gpu == true and not @is_list_open { visit.step() }
      @orders.step()
      unspent_ms -= step_ms
    }

    // Once the panel is there, it goes on working without a GPU.
    if @has_gpu == true or @latest is not none { publish(Report.of_visit(visit, earlier_best)) }
    if @has_gpu != true { continue }

    world = visit.world()
    graphics.resize_to_display(canvas, most_pixels: 2_500_000)
    aspect = F32(canvas.width) / F32(max(canvas.height, 1))
    show(camera.frame(aspect, world.focus_x))
    picture.draw(world, @shown, @shows_packets, canvas)
    @pointed_at = if @latest?.is_over() == true { none } else { world.pointed_at() }

    // Counting is slow, and figures that changed at every frame couldn't be read.
    if now >= next_count {
      (@counted, next_count) = (ledger.lines(world.sea), now + 500.0)
    }
  }
}

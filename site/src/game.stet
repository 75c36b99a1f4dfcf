// The loop, which passes requests to the sea that's on show, steps it and draws it.
import browser
import ./best_time
import ./display
import ./hand { Target }
import ./ledger
import ./pace { Pace }
import ./paint/picture
import ./pointer
import ./presses
import ./report { Report }
import ./requests
import ./saved_times
import ./seas
import ./visit { Choice, Request, Visit }
import ./world { World }

// What the page shows of the sea. Each frame replaces these, except that `counted` is slower.
pub var latest: Report? = none
pub var pointed_at: Target? = none
pub var counted: List<ledger.Line> = []

// The panel can be used again before the next frame, so it shows what this will do at once.
pub fn ask_and_preview(request: Request) {
  requests.post(request)
  if edit @latest is some(report) { report.preview(request) }
}

pub fn open_list() {
  // This comes first, since no sea takes an order once the list is open.
  pointer.let_go()
  saved_times.list_records()
  seas.open_list()
}

// ## A frame

// The world isn't kept on the GPU, so it just waits while there's none.
task play {
  run while display.canvas is some(canvas)

  earlier_best = best_time.load()
  var visit = Visit.new()
  var pace = Pace.new(await Window.next_frame())
  loop {
    now = await Window.next_frame()
    pace.advance_to(now)
    notice_display(canvas)
    if seas.chosen is some(choice) {
      change_sea(edit visit, choice)
      pace = Pace.new(now)  // The next sea is owed none of the last one's time.
    }

    // The lines above can change the scene, so this has to follow them.
    presses.note_frame(now)
    run_sea(edit visit, pace.take_steps())

    // This comes before the drawing, which asks the report whether an attempt is over.
    if display.has_panels { publish(Report.of_visit(visit, earlier_best)) }
    if display.has_gpu == true {
      draw(visit.world(), canvas)
      count_if_due(visit.world(), now)
    }
  }
}

fn notice_display(canvas: HTMLCanvasElement) {
  // This comes first, since it needs the size that was measured at the last frame.
  pointer.let_go_if_resized()
  display.measure(canvas)
}

fn change_sea(edit visit: Visit, choice: Choice) {
  // This comes first, while the visit still has the sea that's being left.
  seas.enter_chosen(is_leaving_free_play: visit.attempt is none)
  visit.change_sea(choice, requests.take_all())
  pointer.forget()
  @counted = ledger.lines(visit.world().sea)
}

// Requests are carried out even while the sea waits, so that the panel goes on working.
fn run_sea(edit visit: Visit, steps: Int) {
  requests.carry_out_due(edit visit)
  for _ in 0..steps {
    if display.has_gpu == true and seas.list != :open { visit.step() }
    requests.step()
  }
}

fn publish(report: Report) {
  saved_times.note(report)
  @latest = report
}

fn draw(world: World, canvas: HTMLCanvasElement) {
  if display.center_on(world.focus_x, canvas) { pointer.point_again() }
  picture.draw(world, display.shown, seas.shows_packets, canvas)
  @pointed_at = if @latest?.is_over() == true { none } else { world.pointed_at() }
}

// Counting is slow, and figures that changed at every frame couldn't be read.
const ms_between_counts = 500.0
var next_count = 0.0

fn count_if_due(world: World, now: F64) {
  if now < @next_count { return }
  (@counted, @next_count) = (ledger.lines(world.sea), now + ms_between_counts)
}

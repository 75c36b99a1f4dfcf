// The loop, which passes requests to the sea that's on show, steps it and draws it.
import browser
import ./best_time
import ./display
import ./hand { Target }
import ./ledger
import ./paint/picture
import ./pointer
import ./presses
import ./report { Report }
import ./requests
import ./saved_times
import ./seas
import ./timing
import ./visit { Choice, Request, Visit }

const step_ms = 1000.0 / F64(timing.steps_per_second)

// What the page shows of the sea. Each frame replaces these, except that `counted` is slower.
pub var latest: Report? = none
pub var pointed_at: Target? = none
pub var counted: List<ledger.Line> = []

// The panel can be used again before the next frame, so it shows what this will do at once.
pub fn ask_and_preview(request: Request) {
  requests.post(request)
  if edit @latest is some(report) { report.preview(request) }
}

pub fn open_list() {
  // This comes first, since no sea takes an order once the list is open.
  pointer.let_go()
  saved_times.list_records()
  seas.open_list()
}

fn change_sea(edit visit: Visit, choice: Choice) {
  seas.enter_chosen(visit.attempt is none)
  visit.change_sea(choice, requests.take_all())
  pointer.forget()
  @counted = ledger.lines(visit.world().sea)
}

fn publish(report: Report) {
  saved_times.note(report)
  @latest = report
}

// The world isn't kept on the GPU, so it just waits while there's none.
task play {
  run while display.canvas is some(canvas)

  earlier_best = best_time.load()
  var visit = Visit.new()
  var last_frame = await Window.next_frame(), unspent_ms = step_ms / 4.0, next_count = 0.0
  loop {
    now = await Window.next_frame()

    // Steps are all the same length. A hidden tab gets no frames, so the gap is limited.
    unspent_ms = min(unspent_ms + now - last_frame, 4.25 * step_ms)
    last_frame = now
    pointer.let_go_if_resized()
    display.measure(canvas)
    if seas.chosen is some(choice) {
      change_sea(edit visit, choice)
      unspent_ms = step_ms / 4.0
    }

    presses.note_frame(now)
    requests.carry_out_due(edit visit)
    while unspent_ms >= step_ms {
      if display.has_gpu == true and seas.list != :open { visit.step() }
      requests.step()
      unspent_ms -= step_ms
    }

    if display.has_panels { publish(Report.of_visit(visit, earlier_best)) }
    if display.has_gpu != true { continue }

    world = visit.world()
    if display.center_on(world.focus_x, canvas) { pointer.point_again() }
    picture.draw(world, display.shown, seas.shows_packets, canvas)
    @pointed_at = if @latest?.is_over() == true { none } else { world.pointed_at() }

    // Counting is slow, and figures that changed at every frame couldn't be read.
    if now >= next_count {
      (@counted, next_count) = (ledger.lines(world.sea), now + 500.0)
    }
  }
}

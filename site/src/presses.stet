// Turns away a press that was aimed at something other than what it would land on. On a slow phone
// the screen can be seconds behind the page, and the browser saves up the taps that are made on it.
import browser

// A phone that was slow to draw a frame is slow to show it too, so it's given as long again, up to
// this many milliseconds.
const longest_lag = 250.0

// `began` is on the frames' clock, and `since` on the events', which is another in a test's tab.
type Screen = behind | drawing(began: F64) | up_to_date(since: F64)

var screen = Screen.up_to_date(0.0)

// The page's controls are no longer the ones on the screen, and won't be until it has had a frame.
pub fn hold_off() { @screen = :behind }

pub fn note_frame(began: F64) {
  catch_up()
  if @screen != :behind { return }
  @screen = :drawing(began)
  catch_up_after_frame()
}

// The next frame may be a long way off, and a timer can't go off until this one has been drawn.
action catch_up_after_frame() {
  restart if running

  await sleep(1ms)
  catch_up()
}

fn catch_up() {
  :drawing(began) = @screen else return
  lag = min(window.performance.now() - began, longest_lag)
  @screen = :up_to_date(Event("now").time_stamp + lag)
}

// When a pointer last went down, until that has ended in a click.
var pressed_at: F64? = none

fn turn_away_if_unseen(event: Event, began: F64?) {
  made_at = min(began else event.time_stamp, event.time_stamp)
  if @screen is :up_to_date(since) and made_at >= since { return }
  event.prevent_default()
  event.stop_immediate_propagation()
}

// These hear a press before any control does. The picture acts on a pointerdown, a slider on a
// mousedown, which a finger sends as it lifts, and the rest on a click, which a key can send too.
pub fn watch() {
  window.on_pointerdown(event => {
    @pressed_at = event.time_stamp
    turn_away_if_unseen(event, @pressed_at)
  }, capture: true)

  window.on_mousedown(event => turn_away_if_unseen(event, @pressed_at), capture: true)
  window.on_click(
    event => turn_away_if_unseen(event, if event.detail > 0 { @pressed_at.take() } else { none }),
    capture: true,
  )
}

// Turns away a press that was aimed at something other than what it would land on. On a slow phone
// the screen can be seconds behind the page, and the browser saves up the taps that are made on it.
import browser

// A phone that was slow to draw a frame is slow to show it too, so it's given as long again, up to
// this many milliseconds.
const longest_lag = 250.0

// `began` is on the frames' clock, and `since` on the events', which is another in a test's tab.
type Screen = behind | drawing(began: F64) | up_to_date(since: F64)

var screen = Screen.up_to_date(0.0)

// The page's controls are no longer the ones on the screen, and won't be until it has had a frame.
pub fn hold_off() { @screen = :behind }

pub fn note_frame(began: F64) {
  catch_up()
  notice_resize()
  if @screen != :behind { return }
  @screen = :drawing(began)
  catch_up_after_frame()
}

// The next frame may be a long way off, and a timer can't go off until this one has been drawn.
action catch_up_after_frame() {
  restart if running

  await sleep(1ms)
  catch_up()
}

fn catch_up() {
  :drawing(began) = @screen else return
  lag = min(window.performance.now() - began, longest_lag)
  @screen = :up_to_date(Event("now").time_stamp + lag)
}

var window_size = Window.size()

// A new size moves the controls out from under any press.
fn notice_resize() {
  if Window.size() == @window_size { return }
  @window_size = Window.size()
  hold_off()
}

// When the pointer went down, unless a click or a key has come since.
var pressed_at: F64? = none

// The browser has moved a slider by the time that it can be turned away, so it has to be made anew.
pub var slides_turned_away = 0

fn turn_away_if_unseen(event: Event) {
  notice_resize()
  made_at = min(@pressed_at else event.time_stamp, event.time_stamp)
  if @screen is :up_to_date(since) and made_at >= since { return }
  event.prevent_default()
  event.stop_immediate_propagation()
  if event.type == "input" { @slides_turned_away += 1 }
}

// These hear a press before any control does. The picture acts on a pointerdown, a slider on a
// mousedown, which a finger sends as it lifts, and the rest on a click, which a key can send too.
pub fn watch() {
  window.on_pointerdown(event => {
    @pressed_at = event.time_stamp
    turn_away_if_unseen(event)
  }, capture: true)

  window.on_mousedown(event => turn_away_if_unseen(event), capture: true)
  window.on_input(event => if @pressed_at is not none { turn_away_if_unseen(event) }, capture: true)
  window.on_click(event => {
    turn_away_if_unseen(event)
    @pressed_at = none
  }, capture: true)

  window.on_keydown(_ => @pressed_at = none, capture: true)
}

// Turns away a press that was aimed at something other than what it would land on. On a slow phone
// the screen can be seconds behind the page, and the browser saves up the taps that are made on it.
//
// The rule is that once the page's scene has changed, a press only counts if it was made after the
// new scene reached the screen.
import browser
import ./display
import ./seas { ListState }

// ## The scene

// What decides which controls the page has, and where they are. That goes by the window's size,
// which can move the panels and leave the picture as it was. pointer.stet goes by the picture's.
data Scene { window_size: (Int, Int), has_panels: Bool, seas_entered: Int, list: ListState }

fn current_scene() -> Scene {
  Scene {
    window_size: Window.size(),
    has_panels: display.has_panels,
    seas_entered: seas.entered,
    list: seas.list,
  }
}

// Opening the list is the one difference that doesn't count, so a press on the list works at once.
fn Scene.has_changed_from(self, earlier: Scene) -> Bool {
  self != earlier and self != Scene { ..earlier, list: :open }
}

// ## The screen

// A phone that was slow to draw a frame is slow to show it too, so it's given as long again, up to
// this many milliseconds.
const longest_lag = 250.0

// `began` is on the frames' clock, and `since` on the events', which is another in a test's tab.
type Screen = behind | drawing(began: F64) | up_to_date(since: F64)

var screen = Screen.up_to_date(0.0)

// This is the scene of the latest frame.
var drawn = current_scene()

fn notice_change() {
  if current_scene().has_changed_from(@drawn) { @screen = :behind }
}

// A frame calls this once it has made its own changes to the scene.
pub fn note_frame(began: F64) {
  catch_up()
  notice_change()
  @drawn = current_scene()
  if @screen != :behind { return }
  @screen = :drawing(began)
  catch_up_after_frame()
}

// The next frame may be a long way off, and a timer can't go off until this one has been drawn.
action catch_up_after_frame() {
  restart if running

  await sleep(1ms)
  catch_up()
}

fn catch_up() {
  :drawing(began) = @screen else return
  lag = min(window.performance.now() - began, longest_lag)
  @screen = :up_to_date(Event("now").time_stamp + lag)
}

// ## The presses

// When the pointer went down, unless a click or a key has come since.
var pressed_at: F64? = none

// The browser has moved a slider by the time that it can be turned away, so it has to be made anew.
pub var slides_turned_away = 0

fn turn_away_if_unseen(event: Event) {
  notice_change()
  made_at = min(@pressed_at else event.time_stamp, event.time_stamp)
  if @screen is :up_to_date(since) and made_at >= since { return }
  event.prevent_default()
  event.stop_immediate_propagation()
  if event.type == "input" { @slides_turned_away += 1 }
}

// These hear a press before any control does. The picture acts on a pointerdown, a slider on a
// mousedown, which a finger sends as it lifts, and the rest on a click, which a key can send too.
pub fn watch() {
  window.on_pointerdown(event => {
    @pressed_at = event.time_stamp
    turn_away_if_unseen(event)
  }, capture: true)

  window.on_mousedown(event => turn_away_if_unseen(event), capture: true)
  window.on_input(event => if @pressed_at is not none { turn_away_if_unseen(event) }, capture: true)
  window.on_click(event => {
    turn_away_if_unseen(event)
    @pressed_at = none
  }, capture: true)

  window.on_keydown(_ => @pressed_at = none, capture: true)
}

// How many steps each frame takes. Steps are all the same length, whatever the screen's rate.
import ./timing

const step_ms = 1000.0 / F64(timing.steps_per_second)

// Frames come a little early or late. With nothing in hand, a screen that has 60 a second would
// often take no step in one frame, and two in the next.
const slack_ms = step_ms / 4.0

// This keeps up with 15 frames a second. Any more time is lost, so that a slow device isn't given
// ever more to do, and a tab that was hidden doesn't race to catch up.
const most_steps = 4.0

// These are in milliseconds, on the frames' clock.
pub type Pace { last_frame: F64, unspent: F64 = slack_ms }

pub fn Pace.new(now: F64) -> Pace { Pace { last_frame: now } }

pub fn Pace.advance_to(edit self, now: F64) {
  @unspent = min(@unspent + now - @last_frame, most_steps * step_ms + slack_ms)
  @last_frame = now
}

pub fn Pace.take_steps(edit self) -> Int {
  var steps = 0
  while @unspent >= step_ms { (@unspent, steps) = (@unspent - step_ms, steps + 1) }
  steps
}

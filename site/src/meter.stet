// How near an attempt is to being won. Times are counted in the world's steps.
import ./timing { is_tick, steps_per_second, steps_per_tenth }

pub const full = 450
pub const time_limit = 90 * steps_per_second

pub type Meter { pub readonly level: Int = 0, pub readonly steps: Int = 0 }
  // It can rise only at a tick, which is every second step.
  claim 0 <= @level <= 450 and 2 * @level <= @steps <= 5400

pub fn Meter.new() -> Meter { Meter {} }

// A win's time is in tenths of a second.
pub type Ending = won(tenths: Int) | lost

pub fn Meter.ending(self) -> Ending? {
  // Only a full meter wins, even at the very last step, and its time is rounded down.
  claim (result is some(:won(_))) == (@level == 450)
  claim if result is some(:won(tenths)) { tenths * 6 <= @steps < (tenths + 1) * 6 }
  claim (result == :lost) == (@level < 450 and @steps == 90 * 60)

  if @level == full { return :won(@steps / steps_per_tenth) }
  if @steps == time_limit { :lost } else { none }
}

pub fn Meter.winning_time(self) -> Int? {
  if @ending() is some(:won(tenths)) { tenths } else { none }
}

pub fn Meter.step(edit self, is_hidden: Bool, is_sighted: Bool) {
  require @ending() is none
  claim @steps == old @steps + 1

  // A sighting empties it, even at the tick that would have filled it.
  claim @level
    == if is_sighted {
      0
    } else if is_hidden and @steps % 2 == 0 {
      old @level + 1
    } else {
      old @level
    }

  @steps += 1
  if is_hidden and is_tick(@steps) { @level += 1 }
  if is_sighted { @level = 0 }
}

// This is rounded up, so it's only 0 when the time has run out.
pub fn Meter.seconds_left(self) -> Int {
  claim (result - 1) * 60 < 90 * 60 - @steps <= result * 60

  (time_limit - @steps).ceil_div(steps_per_second)
}

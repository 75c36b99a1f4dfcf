// The steps that are taken in frames that come at these times, after one at 0.
fn steps_at(frames: [F64]) -> List<Int> {
  var pace = Pace.new(0.0), taken = List<Int>()
  for now in frames {
    pace.advance_to(now)
    taken.push(pace.take_steps())
  }

  taken
}

test "at 60 frames a second, each takes one step, even if it's a little early or late" {
  expect steps_at([16.6, 33.4, 47.0, 70.0, 83.3]) == [1, 1, 1, 1, 1]
}

test "a faster screen has frames with no step, and a slower one has several in each" {
  expect steps_at([8.3, 16.7, 25.0, 33.3]) == [0, 1, 0, 1]
  expect steps_at([66.7, 133.3, 200.0]) == [4, 4, 4]
}

test "after a long gap, a frame takes four steps, and the next is as usual" {
  expect steps_at([60_000.0, 60_016.6, 60_033.3]) == [4, 1, 1]
}

expect most_steps * step_ms + slack_ms == 4.25 * step_ms
